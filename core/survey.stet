// Finds what each field of a batch holds, and what it leaves unused.

part proofs/survey

import ./cells { can_store_all, holds_numbers, is_unused }
import ./choice { smallest_representation }
import ./column { Column }
import ./field { Cell, Field, Kind, Marker, Reason, Width }
import ./layout { Layout, Slot }
import ./search { Search, window_is_enough }
import ./usage { Usage }
import ./view { View }
import ./walk { Question, answer_all }

pub data Tally { reason: Reason, count: Size }

pub data FieldSurvey {
  name: Text,
  kind: Kind,
  number_count: Size,
  blanks: List<Tally>,  // Each reason that occurs, from lowest to highest.
  unused: List<Int>,    // The highest values that no number equals, highest first.
  stored_bits: Width? = none,
}

// Returns the kind that its unused values are from, which has the field's stored width.
pub fn FieldSurvey.stored_kind(self) -> Kind { @kind.narrowed_to(@stored_bits) }

// Whether its counts are exactly those of these cells.
spec fn has_counts(survey: FieldSurvey, cells: [Cell]) -> Bool {
  survey.number_count == cells.count(cell => cell is :number(_))
    and are_tallies_of(survey.blanks, cells)
    and survey.blanks.all(tally => tally.count > 0)
    and lists_every_reason(survey.blanks, cells)
}

// Whether each count is right, and the reasons go from lowest to highest.
spec fn are_tallies_of(tallies: [Tally], cells: [Cell]) -> Bool {
  every j, tally in tallies {
    tally.count == cells.count_of(:blank(tally.reason))
      and every i in 0..j { tallies[i].reason < tally.reason }
  }
}

spec fn lists_every_reason(tallies: [Tally], cells: [Cell]) -> Bool {
  every cell in cells {
    if cell is :blank(reason) { tallies.any(tally => tally.reason == reason) }
  }
}

// Whether these are the `wanted` highest values that no number equals, or all of them if there are
// fewer.
spec fn are_highest_unused(values: [Int], wanted: Int, kind: Kind, cells: [Cell]) -> Bool {
  values.size <= wanted
    and (every j, value in values {
      is_unused(value, kind, cells) and every i in 0..j { values[i] > value }
    })
    and every value: Int {
      if is_unused(value, kind, cells) and not values.has(value) {
        values.size == wanted and values.all(each => each > value)
      }
    }
}

internal spec fn describes_cells(survey: FieldSurvey, cells: [Cell], unused_wanted: Int) -> Bool {
  has_counts(survey, cells)
    and are_highest_unused(
      survey.unused,
      max(survey.blanks.size, unused_wanted),
      survey.stored_kind(),
      cells,
    )
    and holds_numbers(survey.stored_kind(), cells)
}

// Whether it tells the truth about one of the records' fields.
spec fn describes(survey: FieldSurvey, records: View, index: Int, unused_wanted: Int) -> Bool {
  records.layout.slots.get(index) is some(slot)
    and survey.name == slot.field.name
    and survey.kind == slot.field.kind
    and describes_cells(survey, records.column(index), unused_wanted)
}

pub type Survey { pub readonly fields: List<FieldSurvey> }
  claim @fields.size > 0 and @fields.all_distinct(field => field.name)
  claim every field in @fields { can_choose(field) }

// Whether its reasons are all different, and its unused values are different values of its kind.
internal spec fn can_choose(survey: FieldSurvey) -> Bool {
  survey.blanks.all_distinct(tally => tally.reason)
    and survey.unused.all_distinct(value => value)
    and (if survey.stored_bits is some(bits) { bits <= survey.kind.bits })
    and survey.unused.all(value => survey.stored_kind().has(value))
}

internal spec fn Survey.is_of(self, records: View, unused_wanted: Int) -> Bool {
  @fields.size == records.layout.slots.size and every index, field in @fields {
    describes(field, records, index, unused_wanted)
      and field.stored_bits == records.layout.slots[index].field.stored_bits
  }
}

// Lists an unused value for each of a field's reasons, or `unused_wanted` values if that's more. A
// list is only shorter than that if it has all of the field's unused values.
pub fn Survey.new(records: View, unused_wanted: Size = 0) -> Survey {
  claim result.is_of(records, unused_wanted)
  claim never panics
  claim terminates

  widths = records.layout.slots.map(slot => slot.field.stored_bits)
  Survey { fields: survey_fields(records, widths, unused_wanted) }
}

// Surveys each field as if it had the given stored width, which has to hold its numbers.
internal fn survey_fields(
  records: View,
  widths: [Width?],
  unused_wanted: Size,
) -> List<FieldSurvey> {
  proved require widths.size == records.layout.slots.size
  proved require every i, slot in records.layout.slots {
    holds_numbers(slot.field.kind.narrowed_to(widths[i]), records.column(i))
  }

  claim result.size == widths.size and every i, field in result {
    describes(field, records, i, unused_wanted) and field.stored_bits == widths[i]
  }

  claim never panics

  var fields = List<FieldSurvey>(), searches = List<Search>()
  for index, census in take_census(records) {
    invariant fields.size == index and every i, field in fields { field.stored_bits == widths[i] }
    invariant every j, search in searches {
      search.index < index
        and is_ready(search, fields[search.index], records, unused_wanted)
        and every i in 0..j { searches[i].index < search.index }
    }

    // A field's survey is either finished, or waiting for a search.
    invariant every i, field in fields {
      describes(field, records, i, unused_wanted) or searches.any(search => search.index == i)
    }

    var field = counted(records, index, census, widths[index])
    (kind, wanted) = (field.stored_kind(), max(field.blanks.size, unused_wanted))
    highest = max(census.highest, kind.lowest())

    // Most fields have room above their highest number, and need no second pass.
    if i128(kind.highest()) - highest >= wanted {
      field.unused = highest_values(kind, wanted)
      proof top_is_unused(field.unused, kind, highest, records.column(index))
    } else {
      searches.push(Search { index, wanted, usage: Usage(kind, field.number_count + wanted) })
    }

    fields.push(field)
  }

  spec planned = fields
  usages = answer_all(records, searches)
  for done, search in searches {
    invariant every i, field in fields {
      describes(field, records, i, unused_wanted)
        or any j in done..searches.size { searches[j].index == i }
    }

    invariant every j in done..searches.size {
      fields[searches[j].index] == planned[searches[j].index]
    }

    unused = usages[done].unused(search.wanted)
    spec (kind, cells) = (fields[search.index].stored_kind(), records.column(search.index))
    prove are_highest_unused(unused, search.wanted, kind, cells) by {
      if unused.size < search.wanted { window_is_enough(unused, search.wanted, kind, cells) }
    }

    fields[search.index].unused = unused
  }

  fields
}

// Returns a field's survey, but for its unused values.
fn counted(records: View, index: Int, census: Census, stored_bits: Width?) -> FieldSurvey {
  proved require 0 <= index < records.layout.slots.size
    and census.is_of(records.layout.slots[index], records.column(index))
  claim result.name == records.layout.slots[index].field.name
    and result.kind == records.layout.slots[index].field.kind
    and result.stored_bits == stored_bits
  claim has_counts(result, records.column(index))
  claim never panics

  Field { name, kind, .. } = records.layout.slots[index].field
  blanks = census.tallies.filter(tally => tally.count > 0)
  prove lists_every_reason(census.tallies, records.column(index))
  proof blanks_add_up(blanks, records.column(index))
  number_count = records.size - blanks.sum(tally => Int(tally.count))
  FieldSurvey { name, kind, number_count, blanks, unused: [], stored_bits }
}

fn highest_values(kind: Kind, count: Size) -> List<Int> {
  claim result.size == count and every depth, value in result { value == kind.highest() - depth }

  List.filled_by(count, depth => kind.highest() - depth)
}

// Returns the smallest layout that can store the records that were surveyed, with the same widths.
pub fn Survey.smallest_layout(self) -> Layout {
  claim every records: View {
    every unused_wanted: Size {
      if @is_of(records, unused_wanted) { is_smallest_layout(result, records) }
    }
  }

  claim never panics

  Layout.packed(@fields.map(field => smallest_field(field))) catch e {
    panic("a survey chose a bad layout: {e}")
  }
}

// Whether it has the records' fields with no gaps, and each is the smallest that loses nothing.
internal spec fn is_smallest_layout(layout: Layout, records: View) -> Bool {
  layout.is_packed() and layout.has_fields_of(records.layout) and every i, slot in layout.slots {
    slot.field.stored_bits == records.layout.slots[i].field.stored_bits
      and is_smallest_field(slot.field, records.column(i))
  }
}

// Whether a field can store these cells, and no field of its stored kind could with fewer bits.
spec fn is_smallest_field(field: Field, cells: [Cell]) -> Bool {
  can_store_all(field, cells) and every other: Field {
    if other.stored_kind() == field.stored_kind()
        and other.is_valid()
        and can_store_all(other, cells) {
      other.representation.tag_bits() >= field.representation.tag_bits()
    }
  }
}

internal fn smallest_field(survey: FieldSurvey) -> Field {
  proved require can_choose(survey)
  claim result.name == survey.name and result.kind == survey.kind
  claim result.stored_bits == survey.stored_bits and result.is_valid()
  claim (result.representation is :reserved(_)) == (survey.unused.size >= survey.blanks.size)
  claim if result.representation.tag_kind() is some(kind) {
    1 << (kind.bits - 1) <= survey.blanks.size
  }

  claim every cells: List<Cell> {
    every unused_wanted: Size {
      if describes_cells(survey, cells, unused_wanted) { is_smallest_field(result, cells) }
    }
  }

  claim never panics

  reasons = survey.blanks.map(tally => tally.reason)
  proof pigeonhole_in_range(reasons, reason => Int(reason), 0, 256)
  field = Field {
    name: survey.name,
    kind: survey.kind,
    representation: smallest_representation(reasons, survey.unused),
    stored_bits: survey.stored_bits,
  }

  prove every cells: List<Cell> {
    every unused_wanted: Size {
      if describes_cells(survey, cells, unused_wanted) { is_smallest_field(field, cells) }
    }
  } by {
    prove every other: Field {
      if other.stored_kind() == field.stored_kind()
          and other.is_valid()
          and can_store_all(other, cells) {
        other.representation.tag_bits() >= field.representation.tag_bits()
      }
    } by {
      if field.representation is not :reserved(_) {
        needs_room(other, reasons, survey.unused, cells)
      }
    }
  }

  field
}

// No number in the field is above `highest`.
type Census { highest: Int, tallies: List<Tally> }

fn Census.new(slot: Slot) -> Census {
  claim result.is_of(slot, [])

  tallies = slot.field.representation.reasons().map(reason => Tally { reason, count: 0 })
  Census { highest: slot.field.stored_kind().lowest(), tallies }
}

fn Census.note(edit self, column: Column) {
  claim @highest >= old @highest and every cell in column.cells() {
    if cell is :number(value) { value <= @highest }
  }

  claim @tallies.size == old @tallies.size and every i, was in old @tallies {
    @tallies[i].reason == was.reason
      and @tallies[i].count == was.count + column.cells().count_of(:blank(was.reason))
  }

  @highest = column.highest_number(@highest)
  for edit tally in @tallies { tally.count += column.count(tally.reason) }
}

fn Census.add(edit self, other: Census) {
  require other.tallies.size == @tallies.size
  claim @highest == max(old @highest, other.highest)
  claim @tallies.size == old @tallies.size and every i, was in old @tallies {
    @tallies[i].reason == was.reason and @tallies[i].count == was.count + other.tallies[i].count
  }

  @highest = max(@highest, other.highest)
  for i, tally in other.tallies { @tallies[i].count += tally.count }
}

// Asks for one field's census.
type CensusOf { index: Size, slot: read Slot }

CensusOf is Question {
  fn field(self) -> Size { @index }

  spec fn is_answer(self, census: Census, cells: [Cell]) -> Bool { census.is_of(@slot, cells) }

  fn start(self) -> Census { Census(@slot) }
  fn note(self, edit census: Census, column: Column) { census.note(column) }
  fn merge(self, edit census: Census, next: Census) { census.add(next) }
}

fn take_census(records: View) -> List<Census> {
  claim result.size == records.layout.slots.size
  claim every i, census in result { census.is_of(records.layout.slots[i], records.column(i)) }
  claim never panics

  slots = records.layout.slots
  answer_all(records, List.filled_by(slots.size, index => CensusOf { index, slot: slots[index] }))
}
