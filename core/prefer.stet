// Gives reasons the reserved values that a caller prefers, once a layout has been chosen. Doing
// that last is what keeps the list from changing any width.

import parallel
import ./column { Column }
import ./field { Field, Kind, Marker }
import ./layout { Layout }
import ./parts { Parts }
import ./survey { read_column }
import ./view { View }

// Takes the layout that compacting or narrowing chose for the records.
internal fn with_preferred(take layout: Layout, records: View, preferred: [Marker]) -> Layout {
  if preferred.is_empty() { return layout }

  values = Set.of(preferred.map(entry => entry.value))
  for index, used in numbers_among(values, layout, records) {
    field = layout.field(index)
    :reserved(markers) = field.representation else continue
    chosen = preferred_markers(markers, field.stored_kind(), used, preferred)
    layout.set_reserved(index, chosen)
  }

  layout
}

// Takes the markers that a field has with no list, and the preferred values that its numbers equal.
// The reasons that get no entry share the markers' other values, in the same order.
fn preferred_markers(
  markers: [Marker],
  kind: Kind,
  used: Set<Int>,
  preferred: [Marker],
) -> List<Marker> {
  var granted = List<Int?>.filled(markers.size, none), spare = markers.map(marker => marker.value)
  for entry in preferred {
    at = markers.find_where(marker => marker.reason == entry.reason) else continue
    if granted[at] is not none or granted.has(entry.value) { continue }
    if not kind.has(entry.value) or used.has(entry.value) { continue }

    granted[at] = entry.value
    if spare.find(entry.value) is some(i) { _ = spare.remove(i) }
  }

  var chosen = List<Marker>()
  for at, marker in markers {
    chosen.push(Marker { value: granted[at] else spare.remove(0), reason: marker.reason })
  }

  chosen
}

// Returns those of the values that each field's numbers equal. It only looks at the fields that
// reserve values in the layout.
fn numbers_among(values: Set<Int>, layout: Layout, records: View) -> List<Set<Int>> {
  parts = records.parts()
  var found = List.filled(records.layout.field_count(), Set<Int>())
  by_part =
    parallel.filled_by(parts.count, part => numbers_of_part(values, layout, records, parts, part))
  for others in by_part {
    for index, other in others { found[index].add_all(other) }
  }

  found
}

fn numbers_of_part(
  values: Set<Int>,
  layout: Layout,
  records: View,
  parts: Parts,
  part: Int,
) -> List<Set<Int>> {
  var found = List.filled(records.layout.field_count(), Set<Int>()), column = Column.new()
  parts.each_block(part, (first, block) => {
    for index in 0..found.size {
      if not reserves_values(layout.field(index)) { continue }
      read_column(records, index, first, block, edit column)
      column.collect_numbers(values, edit found[index])
    }
  })

  found
}

fn reserves_values(field: Field) -> Bool {
  field.representation is :reserved(markers) and not markers.is_empty()
}
