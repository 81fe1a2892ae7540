// Gives reasons the reserved values that a caller prefers, once a layout has been chosen. Doing
// that last is what keeps the list from changing any width.

part proofs/prefer

import ./cells { can_store_all, is_unused }
import ./column { Column }
import ./field { Cell, Field, Marker }
import ./layout { Layout }
import ./unlisted { are_enough, are_unlisted, unlisted_values }
import ./view { View }
import ./walk { Question, answer_all }

// Whether two layouts have everything in the same place, and differ only in which values they
// reserve.
internal spec fn has_shape_of(layout: Layout, plain: Layout) -> Bool {
  layout.has_places_of(plain)
    and every i, slot in plain.slots { differs_only_in_values(layout.slots[i].field, slot.field) }
}

spec fn differs_only_in_values(field: Field, plain: Field) -> Bool {
  field.name == plain.name
    and field.kind == plain.kind
    and field.stored_bits == plain.stored_bits
    and if plain.representation is :reserved(was) {
      field.representation is :reserved(markers) and has_reasons_of(markers, was)
    } else {
      field.representation == plain.representation
    }
}

spec fn has_reasons_of(markers: [Marker], others: [Marker]) -> Bool {
  markers.size == others.size and every i, other in others { markers[i].reason == other.reason }
}

// Whether each field that reserves values has the entries that it can.
internal spec fn follows_list(layout: Layout, records: View, preferred: [Marker]) -> Bool {
  every i, slot in layout.slots { field_follows_list(slot.field, records.column(i), preferred) }
}

spec fn field_follows_list(field: Field, cells: [Cell], preferred: [Marker]) -> Bool {
  if field.representation is :reserved(markers) {
    every j, entry in preferred {
      if cells.has(:blank(entry.reason)) and is_unused(entry.value, field.stored_kind(), cells) {
        is_settled(j, preferred, markers)
      }
    }
  }
}

// Whether the markers have this entry, or an earlier one with its value or its reason.
spec fn is_settled(j: Int, preferred: [Marker], markers: [Marker]) -> Bool {
  0 <= j < preferred.size and any i in 0..=j {
    markers.has(preferred[i])
      and (preferred[i].value == preferred[j].value or preferred[i].reason == preferred[j].reason)
  }
}

// Whether a listed value only stands for another reason in a field with no unlisted one left.
internal spec fn spares_listed_values(layout: Layout, records: View, preferred: [Marker]) -> Bool {
  every i, slot in layout.slots {
    field_spares_listed(slot.field, records.column(i), preferred)
  }
}

spec fn field_spares_listed(field: Field, cells: [Cell], preferred: [Marker]) -> Bool {
  if field.representation is :reserved(markers)
      and markers.any(marker => is_listed(marker.value, preferred) and not preferred.has(marker)) {
    every value: Int {
      if is_unused(value, field.stored_kind(), cells) and not is_listed(value, preferred) {
        markers.any(marker => marker.value == value)
      }
    }
  }
}

spec fn is_listed(value: Int, preferred: [Marker]) -> Bool {
  preferred.any(entry => entry.value == value)
}

// Takes the layout that compacting or narrowing chose for the records.
internal fn with_preferred(take layout: Layout, records: View, preferred: [Marker]) -> Layout {
  proved require layout.has_fields_of(records.layout) and stores_columns(layout, records)
  claim has_shape_of(result, old layout) and stores_columns(result, records)
  claim follows_list(result, records, preferred)
  claim spares_listed_values(result, records, preferred)
  claim if preferred.is_empty() { result == old layout }
  claim never panics

  if preferred.is_empty() { return layout }

  listed = Set.of(preferred.map(entry => entry.value))
  var grants = List<Grants>()
  for index, used in numbers_among(listed, layout, records) {
    invariant grants.size == index and every i, each in grants {
      are_grants_for(each, layout.slots[i].field, records.column(i), preferred)
    }

    grants.push(grants_for(layout.field(index), used, preferred, proof_only(records.column(index))))
  }

  wanted = grants.map(each => each.missing())
  for index, unlisted in unlisted_values(listed, wanted, layout, records) {
    invariant has_shape_of(layout, old layout) and stores_columns(layout, records)
    invariant every i, slot in layout.slots {
      if i < index {
        field_follows_list(slot.field, records.column(i), preferred)
          and field_spares_listed(slot.field, records.column(i), preferred)
      } else {
        slot == (old layout).slots[i]
      }
    }

    prefer_in_field(
      edit layout,
      index,
      grants[index],
      unlisted,
      proof_only(Inputs { cells: records.column(index), preferred, listed }),
    )
  }

  layout
}

// The value that the list gives each of a field's markers, if any, and those of the markers' own
// values that it gives to none.
data Grants { granted: List<Int?>, spare: List<Int> }

fn Grants.missing(self) -> Size { @granted.count(each => each is none) }

// Gives the markers that weren't granted a value the unlisted ones, for as long as those last.
fn prefer_in_field(
  edit layout: Layout,
  index: Int,
  grants: Grants,
  unlisted: [Int],
  given: ProofOnly<Inputs>,
) {
  proved require 0 <= index < layout.slots.size
    and can_store_all(layout.slots[index].field, given.cells)
  proved require are_grants_for(grants, layout.slots[index].field, given.cells, given.preferred)
  proved require every value: Int { given.listed.has(value) == is_listed(value, given.preferred) }
  proved require are_unlisted(
    unlisted,
    given.listed,
    layout.slots[index].field.stored_kind(),
    given.cells,
  )
    and are_enough(
      unlisted,
      grants.missing(),
      given.listed,
      layout.slots[index].field.stored_kind(),
      given.cells,
    )

  claim layout.only_differs_in_markers(old layout, index)
  claim differs_only_in_values(layout.slots[index].field, (old layout).slots[index].field)
  claim can_store_all(layout.slots[index].field, given.cells)
  claim field_follows_list(layout.slots[index].field, given.cells, given.preferred)
  claim field_spares_listed(layout.slots[index].field, given.cells, given.preferred)
  claim never panics

  :reserved(markers) = layout.field(index).representation else return
  chosen = with_values(markers, grants.granted, followed_by(unlisted, grants.spare))
  prove every j in 0..given.preferred.size {
    if is_granted_by(j, given.preferred, markers, grants.granted) {
      is_settled(j, given.preferred, chosen)
    }
  }

  layout.set_reserved(index, chosen)
}

// Returns the first values, and then the others that aren't among them.
fn followed_by(first: [Int], others: [Int]) -> List<Int> {
  proved require first.all_distinct(value => value) and others.all_distinct(value => value)
  claim first.is_prefix_of(result)
    and result.size >= others.size
    and result.all_distinct(value => value)
  claim every value in result { first.has(value) or others.has(value) }

  values = first + others.filter(value => not first.has(value))
  proof pigeonhole(others, value => value, values)
  values
}

// Takes a field as it is with no list, and the preferred values that its numbers equal.
fn grants_for(
  field: Field,
  used: Set<Int>,
  preferred: [Marker],
  cells: ProofOnly<List<Cell>>,
) -> Grants {
  proved require field.is_valid() and can_store_all(field, cells)
  proved require if reserves_values(field) {
    every entry in preferred { used.has(entry.value) == cells.has(:number(entry.value)) }
  }

  claim are_grants_for(result, field, cells, preferred)
  claim never panics

  :reserved(markers) = field.representation else return Grants { granted: [], spare: [] }
  kind = field.stored_kind()
  var granted = List<Int?>.filled(markers.size, none), spare = markers.map(marker => marker.value)
  for done, entry in preferred {
    invariant granted.size == markers.size and can_fill(granted, spare)
    invariant every value in spare { markers.any(marker => marker.value == value) }
    invariant every at, each in granted {
      if each is some(value) {
        kind.has(value)
          and not used.has(value)
          and any i in 0..done { preferred[i] == Marker { value, reason: markers[at].reason } }
      }
    }

    invariant every j in 0..done {
      if markers.any(marker => marker.reason == preferred[j].reason)
          and kind.has(preferred[j].value)
          and not used.has(preferred[j].value) {
        is_granted_by(j, preferred, markers, granted)
      }
    }

    at = markers.find_where(marker => marker.reason == entry.reason) else continue
    if granted[at] is not none or granted.has(entry.value) { continue }
    if not kind.has(entry.value) or used.has(entry.value) { continue }

    granted[at] = entry.value
    if spare.find(entry.value) is some(i) { _ = spare.remove(i) }
  }

  Grants { granted, spare }
}

// Gives each marker its granted value, or else the next spare one.
fn with_values(markers: [Marker], granted: [Int?], spare: [Int]) -> List<Marker> {
  proved require granted.size == markers.size and can_fill(granted, spare)
  spec taken = spare[..granted.count(each => each is none)]

  claim has_reasons_of(result, markers) and result.all_distinct(marker => marker.value)
  claim every at, marker in result { has_value_from(marker, granted[at], taken) }
  claim every value in taken { result.any(marker => marker.value == value) }
  claim never panics

  var chosen = List<Marker>(), next = 0
  for at, marker in markers {
    invariant chosen.size == at and next == granted[..at].count(each => each is none)
    invariant every i, each in chosen {
      each.reason == markers[i].reason and has_value_from(each, granted[i], spare[..next])
    }

    chosen.push(Marker { value: granted[at] else spare[next], reason: marker.reason })
    next += Int(granted[at] is none)
  }

  chosen
}

// Returns those of the values that each field's numbers equal. It only looks at the fields that
// reserve values in the layout.
fn numbers_among(values: Set<Int>, layout: Layout, records: View) -> List<Set<Int>> {
  proved require layout.slots.size == records.layout.slots.size
  claim result.size == layout.slots.size and every i, found in result {
    if reserves_values(layout.slots[i].field) { is_found(found, values, records.column(i)) }
  }

  claim never panics

  var questions = List<NumbersAmong>()
  for index, slot in layout.slots {
    invariant every question in questions { question.index < index and question.values == values }
    invariant every i in 0..index {
      if reserves_values(layout.slots[i].field) { questions.any(question => question.index == i) }
    }

    if reserves_values(slot.field) { questions.push(NumbersAmong { index, values }) }
  }

  var by_field = List.filled(layout.field_count(), Set<Int>())
  answers = answer_all(records, questions)
  for done, found in take answers {
    invariant by_field.size == layout.slots.size and every question in questions[..done] {
      is_found(by_field[question.index], values, records.column(question.index))
    }

    by_field[questions[done].index] = found
  }

  by_field
}

type NumbersAmong { index: Size, values: read Set<Int> }

NumbersAmong is Question {
  fn field(self) -> Size { @index }

  spec fn is_answer(self, found: Set<Int>, cells: [Cell]) -> Bool {
    is_found(found, @values, cells)
  }

  fn start(self) -> Set<Int> { Set() }

  fn note(self, edit found: Set<Int>, column: Column) {
    column.collect_numbers(@values, edit found)
  }

  fn merge(self, edit found: Set<Int>, next: Set<Int>) { found.add_all(next) }
}

fn reserves_values(field: Field) -> Bool {
  field.representation is :reserved(markers) and not markers.is_empty()
}
