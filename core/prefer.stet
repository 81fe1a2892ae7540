// Gives reasons the reserved values that a caller prefers, once a layout has been chosen. Doing
// that last is what keeps the list from changing any width.
//
// A value is listed if any entry has it. Each field that reserves values goes through four steps:
//
// 1. `numbers_among` finds the listed values that its real numbers equal, which it can't reserve.
// 2. `grants_for` takes the entries in order, and grants each reason the first that it can use.
// 3. `unlisted_values` finds the highest unused values that aren't listed, for the other reasons.
// 4. `reserve_values` gives those out from the lowest reason up. If they run out, it falls back on
//    values that the field would have reserved with no list, which are unused but may be listed.
//
// Steps 1 and 3 read the records, so each is done for all of the fields at once.

part proofs/prefer

import ./cells { can_store_all, is_unused }
import ./column { Column }
import ./field { Cell, Field, Marker, Reason }
import ./layout { Layout }
import ./unlisted { are_enough, are_unlisted, unlisted_values }
import ./view { View }
import ./walk { Question, answer_all }

// Takes the layout that compacting or narrowing chose for the records.
internal fn with_preferred(take layout: Layout, records: View, preferred: [Marker]) -> Layout {
  proved require layout.has_fields_of(records.layout) and stores_columns(layout, records)
  claim has_shape_of(result, old layout) and stores_columns(result, records)
  claim follows_list(result, records, preferred)
  claim avoids_listed_values(result, records, preferred)
  claim if preferred.is_empty() { result == old layout }
  claim never panics

  if preferred.is_empty() { return layout }

  listed = Set.of(preferred.map(entry => entry.value))
  var grants = List<Grants>()
  for index, used in numbers_among(listed, layout, records) {
    invariant grants.size == index and every i, each in grants {
      are_grants_for(each, layout.slots[i].field, records.column(i), preferred)
    }

    grants.push(grants_for(layout.field(index), used, preferred, proof_only(records.column(index))))
  }

  wanted = grants.map(each => each.ungranted_count())
  for index, unlisted in unlisted_values(listed, wanted, layout, records) {
    invariant has_shape_of(layout, old layout) and stores_columns(layout, records)
    invariant every i, slot in layout.slots {
      if i < index {
        field_follows_list(slot.field, records.column(i), preferred)
          and field_avoids_listed(slot.field, records.column(i), preferred)
      } else {
        slot == (old layout).slots[i]
      }
    }

    reserve_values(
      edit layout,
      index,
      grants[index],
      unlisted,
      proof_only(records.column(index)),
      proof_only(preferred),
      proof_only(listed),
    )
  }

  layout
}

// Returns those of the values that each field's numbers equal. It only looks at the fields that
// reserve values in the layout.
fn numbers_among(values: Set<Int>, layout: Layout, records: View) -> List<Set<Int>> {
  proved require layout.slots.size == records.layout.slots.size
  claim result.size == layout.slots.size and every i, found in result {
    if has_reserved_values(layout.slots[i].field) { is_found(found, values, records.column(i)) }
  }

  claim never panics

  var questions = List<NumbersAmong>()
  for index, slot in layout.slots {
    invariant every question in questions { question.index < index and question.values == values }
    invariant every i in 0..index {
      if has_reserved_values(layout.slots[i].field) {
        questions.any(question => question.index == i)
      }
    }

    if has_reserved_values(slot.field) { questions.push(NumbersAmong { index, values }) }
  }

  var by_field = List.filled(layout.field_count(), Set<Int>())
  answers = answer_all(records, questions)
  for done, found in take answers {
    invariant by_field.size == layout.slots.size and every question in questions[..done] {
      is_found(by_field[question.index], values, records.column(question.index))
    }

    by_field[questions[done].index] = found
  }

  by_field
}

type NumbersAmong { index: Size, values: read Set<Int> }

NumbersAmong is Question {
  fn field(self) -> Size { @index }

  spec fn is_answer(self, found: Set<Int>, cells: [Cell]) -> Bool {
    is_found(found, @values, cells)
  }

  fn start(self) -> Set<Int> { Set() }

  fn note(self, edit found: Set<Int>, column: Column) {
    column.collect_numbers(@values, edit found)
  }

  fn merge(self, edit found: Set<Int>, next: Set<Int>) { found.add_all(next) }
}

fn has_reserved_values(field: Field) -> Bool {
  field.representation is :reserved(markers) and not markers.is_empty()
}

// A reason, and the value that the list gives it, if any.
data Grant { reason: Reason, value: Int? }

data Grants {
  by_reason: List<Grant>,  // In the order that the field lists its markers.
  fallbacks: List<Int>,    // The values that it reserves with no list, if they weren't granted.
}

fn Grants.ungranted_count(self) -> Size { @by_reason.count(grant => grant.value is none) }

// Takes a field as it is with no list, and the listed values that its numbers equal.
fn grants_for(
  field: Field,
  used: Set<Int>,
  preferred: [Marker],
  cells: ProofOnly<List<Cell>>,
) -> Grants {
  proved require field.is_valid() and can_store_all(field, cells)
  proved require if has_reserved_values(field) {
    every entry in preferred { used.has(entry.value) == cells.has(:number(entry.value)) }
  }

  claim are_grants_for(result, field, cells, preferred)
  claim never panics

  :reserved(markers) = field.representation else return Grants { by_reason: [], fallbacks: [] }
  kind = field.stored_kind()
  var by_reason = markers.map(marker => Grant { reason: marker.reason, value: none })
  var fallbacks = markers.map(marker => marker.value)
  for done, entry in preferred {
    invariant has_grant_for_each(by_reason, markers) and can_fill(by_reason, fallbacks)
    invariant every value in fallbacks { markers.any(marker => marker.value == value) }
    invariant every grant in by_reason {
      if grant.value is some(value) {
        kind.has(value)
          and not used.has(value)
          and any i in 0..done { preferred[i] == Marker { value, reason: grant.reason } }
      }
    }

    invariant every j in 0..done {
      if markers.any(marker => marker.reason == preferred[j].reason)
          and kind.has(preferred[j].value)
          and not used.has(preferred[j].value) {
        is_settled_by_grant(j, preferred, by_reason)
      }
    }

    at = by_reason.find_where(grant => grant.reason == entry.reason) else continue
    if by_reason[at].value is not none { continue }
    if by_reason.any(grant => grant.value == entry.value) { continue }
    if not kind.has(entry.value) or used.has(entry.value) { continue }

    by_reason[at].value = entry.value
    if fallbacks.find(entry.value) is some(i) { _ = fallbacks.remove(i) }
  }

  Grants { by_reason, fallbacks }
}

// Has a field reserve its granted values, and unlisted ones for its other reasons while those last.
fn reserve_values(
  edit layout: Layout,
  index: Int,
  grants: Grants,
  unlisted: [Int],
  cells: ProofOnly<List<Cell>>,
  preferred: ProofOnly<List<Marker>>,
  listed: ProofOnly<Set<Int>>,
) {
  proved require 0 <= index < layout.slots.size and can_store_all(layout.slots[index].field, cells)
  proved require are_grants_for(grants, layout.slots[index].field, cells, preferred)
  proved require every value: Int { listed.has(value) == is_listed(value, preferred) }
  proved require are_unlisted(unlisted, listed, layout.slots[index].field.stored_kind(), cells)
  proved require are_enough(
    unlisted,
    grants.ungranted_count(),
    listed,
    layout.slots[index].field.stored_kind(),
    cells,
  )

  claim layout.only_differs_in_markers(old layout, index)
  claim differs_only_in_values(layout.slots[index].field, (old layout).slots[index].field)
  claim can_store_all(layout.slots[index].field, cells)
  claim field_follows_list(layout.slots[index].field, cells, preferred)
  claim field_avoids_listed(layout.slots[index].field, cells, preferred)
  claim never panics

  if layout.field(index).representation is not :reserved(_) { return }

  markers = markers_for(grants.by_reason, values_on_offer(unlisted, grants.fallbacks))
  prove every j in 0..preferred.size {
    if is_settled_by_grant(j, preferred, grants.by_reason) { is_settled(j, preferred, markers) }
  }

  layout.set_reserved(index, markers)
}

// Returns the values for the reasons that weren't granted one, best first and with no repeats.
fn values_on_offer(unlisted: [Int], fallbacks: [Int]) -> List<Int> {
  proved require unlisted.all_distinct(value => value) and fallbacks.all_distinct(value => value)
  claim unlisted.is_prefix_of(result)
    and result.size >= fallbacks.size
    and result.all_distinct(value => value)
  claim every value in result { unlisted.has(value) or fallbacks.has(value) }

  values = unlisted + fallbacks.filter(value => not unlisted.has(value))
  proof pigeonhole(fallbacks, value => value, values)
  values
}

// Gives each reason its granted value, or else the next one on offer.
fn markers_for(grants: [Grant], on_offer: [Int]) -> List<Marker> {
  proved require can_fill(grants, on_offer)
  spec taken = on_offer[..grants.count(grant => grant.value is none)]

  claim has_grant_for_each(grants, result) and result.all_distinct(marker => marker.value)
  claim every at, marker in result { has_value_from(marker, grants[at], taken) }
  claim every value in taken { result.any(marker => marker.value == value) }
  claim never panics

  var markers = List<Marker>(), next = 0
  for at, grant in grants {
    invariant markers.size == at and next == grants[..at].count(each => each.value is none)
    invariant every i, marker in markers {
      marker.reason == grants[i].reason and has_value_from(marker, grants[i], on_offer[..next])
    }

    markers.push(Marker { value: grant.value else on_offer[next], reason: grant.reason })
    next += Int(grant.value is none)
  }

  markers
}

// --- The words that the claims use ---

// Whether two layouts have everything in the same place, and differ only in which values they
// reserve.
internal spec fn has_shape_of(layout: Layout, plain: Layout) -> Bool {
  layout.has_places_of(plain)
    and every i, slot in plain.slots { differs_only_in_values(layout.slots[i].field, slot.field) }
}

spec fn differs_only_in_values(field: Field, plain: Field) -> Bool {
  field.name == plain.name
    and field.kind == plain.kind
    and field.stored_bits == plain.stored_bits
    and if plain.representation is :reserved(was) {
      field.representation is :reserved(markers) and has_reasons_of(markers, was)
    } else {
      field.representation == plain.representation
    }
}

spec fn has_reasons_of(markers: [Marker], others: [Marker]) -> Bool {
  markers.size == others.size and every i, other in others { markers[i].reason == other.reason }
}

// Whether each field that reserves values has the entries that it can.
internal spec fn follows_list(layout: Layout, records: View, preferred: [Marker]) -> Bool {
  every i, slot in layout.slots { field_follows_list(slot.field, records.column(i), preferred) }
}

spec fn field_follows_list(field: Field, cells: [Cell], preferred: [Marker]) -> Bool {
  if field.representation is :reserved(markers) {
    every j, entry in preferred {
      if cells.has(:blank(entry.reason)) and is_unused(entry.value, field.stored_kind(), cells) {
        is_settled(j, preferred, markers)
      }
    }
  }
}

// Whether the markers have this entry, or an earlier one with its value or its reason.
spec fn is_settled(j: Int, preferred: [Marker], markers: [Marker]) -> Bool {
  0 <= j < preferred.size and any i in 0..=j {
    markers.has(preferred[i])
      and (preferred[i].value == preferred[j].value or preferred[i].reason == preferred[j].reason)
  }
}

// Whether a listed value only stands for another reason in a field with no unlisted one left.
internal spec fn avoids_listed_values(layout: Layout, records: View, preferred: [Marker]) -> Bool {
  every i, slot in layout.slots {
    field_avoids_listed(slot.field, records.column(i), preferred)
  }
}

spec fn field_avoids_listed(field: Field, cells: [Cell], preferred: [Marker]) -> Bool {
  if field.representation is :reserved(markers)
      and markers.any(marker => is_listed(marker.value, preferred) and not preferred.has(marker)) {
    every value: Int {
      if is_unused(value, field.stored_kind(), cells) and not is_listed(value, preferred) {
        markers.any(marker => marker.value == value)
      }
    }
  }
}

spec fn is_listed(value: Int, preferred: [Marker]) -> Bool {
  preferred.any(entry => entry.value == value)
}
