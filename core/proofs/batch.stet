// Says what each way of making room has to do.

part of batch

// Whether a cell is in a field's range, but needs another marker or collides with one.
spec fn is_misfit(layout: Layout, field: Int, cell: Cell) -> Bool {
  0 <= field < layout.slots.size
    and not layout.slots[field].field.can_store(cell)
    and (if cell is :number(value) { layout.slots[field].field.kind.has(value) })
}

spec fn are_misfits(layout: Layout, misfits: [(Int, Cell)]) -> Bool {
  every j, (field, cell) in misfits {
    is_misfit(layout, field, cell) and every i in 0..j { misfits[i].0 < field }
  }
}

// Whether these cells can now be stored, while the other fields and all the cells are as they were.
spec fn has_made_room(was: Batch, now: Batch, misfits: [(Int, Cell)]) -> Bool {
  now.size == was.size
    and now.layout.has_fields_of(was.layout)
    and keeps_cells(was, now)
    and (every (field, cell) in misfits { now.can_store(field, cell) })
    and every index, slot in was.layout.slots {
      now.layout.slots[index].field == slot.field or misfits.any(misfit => misfit.0 == index)
    }
}

// Whether one field has changed its markers to store a cell, while everything stayed in its place.
spec fn has_changed_markers(was: Batch, now: Batch, field: Int, cell: Cell) -> Bool {
  now.size == was.size
    and keeps_cells(was, now)
    and now.can_store(field, cell)
    and now.layout.only_differs_in_markers(was.layout, field)
}

// Whether a field can take another's place, and store all that it can.
spec fn has_room_of(field: Field, other: Field) -> Bool {
  field.name == other.name
    and field.kind == other.kind
    and field.is_valid()
    and field.representation.tag_bits() >= other.representation.tag_bits()
    and (every reason: Reason {
      if other.representation.can_mark(reason) { field.representation.can_mark(reason) }
    })
    and every cell: Cell {
      if other.can_store(cell) { field.can_store(cell) }
    }
}

// Whether a field reserves values, and could reserve this one, which no marker or record has.
spec fn Batch.is_spare(self, field: Int, value: Int) -> Bool {
  0 <= field < @layout.slots.size
    and @layout.slots[field].field.representation is :reserved(_)
    and @layout.slots[field].field.can_store(:number(value))
    and every record in 0..@size { @layout.value_in(@bytes, record, field) != value }
}

// Making room in other fields takes no spare value from this one.
proof fn stays_spare(was: Batch, now: Batch, field: Int) {
  require now.size == was.size and keeps_cells(was, now) and now.layout.has_places_of(was.layout)
  require 0 <= field < was.layout.slots.size and now.layout.slots[field] == was.layout.slots[field]
  claim every value: Int {
    if was.is_spare(field, value) { now.is_spare(field, value) }
  }
}

// Whether the first `done` records have had one field's value replaced, and no other cell has
// changed.
spec fn is_replaced(
  layout: Layout,
  was: [u8],
  now: [u8],
  count: Int,
  done: Int,
  field: Int,
  from: Int,
  to: Int,
) -> Bool {
  every record in 0..count {
    value = layout.value_in(was, record, field)
    layout.value_in(now, record, field)
        == (if record < done and value == from { to } else { value })
      and every other in 0..layout.slots.size {
        other == field or layout.cell_in(now, record, other) == layout.cell_in(was, record, other)
      }
  }
}

proof fn roomier_layout_fits(records: View, layout: Layout) {
  require layout.slots.size == records.layout.slots.size
  require every i, slot in records.layout.slots { has_room_of(layout.slots[i].field, slot.field) }
  claim can_convert(records, layout)
}

// Whether the unused values are just the field's spare ones, in a window that's larger than all
// that's used.
spec fn Batch.has_usage(self, field: Int, usage: Usage) -> Bool {
  @layout.slots.get(field) is some(slot) and every value: Int {
    usage.is_unused(value)
      == (@is_spare(field, value)
        and slot.field.stored_kind().highest() - value < 2 * (@size + slot.markers.size + 1))
  }
}

// If a field has a spare value anywhere, it has one in the window.
proof fn window_has_spare(batch: Batch, field: Int, usage: Usage) {
  require batch.has_usage(field, usage)
  claim every value: Int {
    if batch.is_spare(field, value) {
      any other: Int { usage.is_unused(other) }
    }
  } by {
    slot = batch.layout.slots[field]
    used = slot.markers.map(marker => marker.value)
      + range_list(0, batch.size).map(record => batch.layout.value_in(batch.bytes, record, field))
    top = slot.field.stored_kind().highest()
    prove not usage.is_unused(value)
    prove every other in top - used.size..top + 1 { used.has(other) } by {
      prove not usage.is_unused(other)
    }

    pigeonhole(range_list(top - used.size, top + 1), other => other, used)
  }
}
