// Finds what each field of a batch holds, and what it leaves unused.

import parallel
import ./choice { smallest_representation }
import ./column { Column }
import ./field { Field, Kind, Reason }
import ./layout { Layout, Slot }
import ./usage { Usage }
import ./view { View }

pub data Tally { reason: Reason, count: Size }

pub data FieldSurvey {
  name: Text,
  kind: Kind,
  number_count: Size,
  blanks: List<Tally>,  // Each reason that occurs, from lowest to highest.
  unused: List<Int>,    // The highest values that no number equals, highest first.
}

pub type Survey { pub readonly fields: List<FieldSurvey> }

// Lists an unused value for each of a field's reasons, or `unused_wanted` values if that's more. A
// list is only shorter than that if it has all of the field's unused values.
pub fn Survey.new(records: View, unused_wanted: Size = 0) -> Survey {
  slots = records.layout.slots
  var fields = List<FieldSurvey>(), searches = List<Search>()
  for index, census in take_census(records) {
    Field { name, kind, .. } = slots[index].field
    blanks = census.tallies.filter(tally => tally.count > 0)
    number_count = records.size - blanks.sum(tally => Int(tally.count))
    wanted = max(blanks.size, unused_wanted)

    // Most fields have room above their highest number, and need no second pass.
    var unused = List<Int>()
    if i128(kind.highest()) - census.highest >= wanted {
      unused = List.filled_by(wanted, depth => kind.highest() - depth)
    } else {
      searches.push(Search { index, wanted, usage: Usage(kind, number_count + wanted) })
    }

    fields.push(FieldSurvey { name, kind, number_count, blanks, unused })
  }

  for search in with_numbers(records, searches) {
    fields[search.index].unused = search.usage.unused(search.wanted)
  }

  Survey { fields }
}

// Returns the smallest layout that can store the records that were surveyed.
pub fn Survey.smallest_layout(self) -> Layout {
  fields = @fields.map(field => {
    reasons = field.blanks.map(tally => tally.reason)
    Field {
      name: field.name,
      kind: field.kind,
      representation: smallest_representation(reasons, field.unused),
    }
  })

  Layout.packed(fields) catch e { panic("a survey chose a bad layout: {e}") }
}

// No number in the field is above `highest`.
type Census { highest: Int, tallies: List<Tally> }

fn Census.new(slot: Slot) -> Census {
  tallies = slot.field.representation.reasons().map(reason => Tally { reason, count: 0 })
  Census { highest: slot.field.kind.lowest(), tallies }
}

fn Census.add(edit self, other: Census) {
  @highest = max(@highest, other.highest)
  for i, tally in other.tallies { @tallies[i].count += tally.count }
}

fn take_census(records: View) -> List<Census> {
  slots = records.layout.slots
  parts = records.parts()
  parallel.fold(
    parts.count,
    max(1, parts.count),
    slots.map(slot => Census(slot)),
    (edit censuses, part) => {
      var column = Column.new()
      parts.each_block(part, (_, block) => {
        for index, slot in slots {
          column.decode(block, slot)
          edit census = censuses[index]
          census.highest = column.highest_number(census.highest)
          for edit tally in census.tallies { tally.count += column.count(tally.reason) }
        }
      })
    },
    (edit censuses, take others) => {
      for i, other in others { censuses[i].add(other) }
    },
  )
}

// A search for gaps among one field's numbers.
type Search { index: Size, wanted: Size, usage: Usage }

// Returns the searches, with each number of their fields noted.
fn with_numbers(records: View, take empty: List<Search>) -> List<Search> {
  if empty.is_empty() { return empty }

  parts = records.parts()
  parallel.fold(
    parts.count,
    max(1, parts.count),
    empty,
    (edit searches, part) => {
      var column = Column.new()
      parts.each_block(part, (_, block) => {
        for edit search in searches {
          column.decode(block, records.layout.slots[search.index])
          column.note_numbers(edit search.usage)
        }
      })
    },
    (edit searches, take others) => {
      for i, other in others { searches[i].usage.add(other.usage) }
    },
  )
}
