// Says what each way of making room has to do.

part of batch

// Whether a cell is in a field's declared range.
spec fn is_accepted(layout: Layout, field: Int, cell: Cell) -> Bool {
  0 <= field < layout.slots.size
    and (if cell is :number(value) { layout.slots[field].field.kind.has(value) })
}

spec fn are_accepted(layout: Layout, wanted: [(Int, Cell)]) -> Bool {
  every j, (field, cell) in wanted {
    is_accepted(layout, field, cell) and every i in 0..j { wanted[i].0 < field }
  }
}

// Whether a cell is in a field's stored range, but needs another marker or collides with one.
spec fn is_misfit(layout: Layout, field: Int, cell: Cell) -> Bool {
  0 <= field < layout.slots.size
    and not layout.slots[field].field.can_store(cell)
    and not layout.slots[field].field.is_too_narrow_for(cell)
}

// Whether all the cells are as they were, and so are the fields that no cell is wanted for.
spec fn keeps_the_rest(was: Batch, now: Batch, wanted: [(Int, Cell)]) -> Bool {
  now.size == was.size
    and now.layout.has_fields_of(was.layout)
    and keeps_cells(was, now)
    and every index, slot in was.layout.slots {
      now.layout.slots[index].field == slot.field or wanted.any(each => each.0 == index)
    }
}

// Whether a field has made room if it could, and is otherwise as it was and listed as crowded.
spec fn has_tried_in_place(
  was: Batch,
  now: Batch,
  wanted: (Int, Cell),
  crowded: [(Int, Cell)],
) -> Bool {
  (field, cell) = wanted
  0 <= field < was.layout.slots.size
    and field < now.layout.slots.size
    and (if was.can_stay(field, cell) { now.can_store(field, cell) } else { crowded.has(wanted) })
    and (now.layout.slots[field].field == was.layout.slots[field].field
      or (was.can_stay(field, cell) and not was.can_store(field, cell)))
}

// Whether a crowded field can now store a cell, or has gained values that it can reserve.
spec fn has_more_room(was: Field, now: Field, cell: Cell) -> Bool {
  is_widened_for(was, now, cell, false)
    and (now.can_store(cell)
      or (was.representation is :reserved(_)
        and was.is_narrowed()
        and not was.is_too_narrow_for(cell)
        and now.representation == was.representation))
}

// Whether one field has changed its markers to store a cell, while everything stayed in its place.
spec fn has_changed_markers(was: Batch, now: Batch, field: Int, cell: Cell) -> Bool {
  now.size == was.size
    and keeps_cells(was, now)
    and now.can_store(field, cell)
    and now.layout.only_differs_in_markers(was.layout, field)
}

// Whether a field can take another's place, and store all that it can.
spec fn has_room_of(field: Field, other: Field) -> Bool {
  field.name == other.name
    and field.kind == other.kind
    and field.is_valid()
    and field.stored_kind().bits >= other.stored_kind().bits
    and field.representation.tag_bits() >= other.representation.tag_bits()
    and (every reason: Reason {
      if other.representation.can_mark(reason) { field.representation.can_mark(reason) }
    })
    and every cell: Cell {
      if other.can_store(cell) { field.can_store(cell) }
    }
}

// Whether a field reserves values, and could reserve this one, which no marker or record has.
spec fn Batch.is_spare(self, field: Int, value: Int) -> Bool {
  0 <= field < @layout.slots.size
    and @layout.slots[field].field.representation is :reserved(_)
    and @layout.slots[field].field.can_store(:number(value))
    and every record in 0..@size { @layout.value_in(@bytes, record, field) != value }
}

// Whether a marker has found a spare value if there is one, and passed no other on its way.
spec fn Batch.is_next_spare(self, field: Int, from: Int, found: Int?) -> Bool {
  @layout.slots.get(field) is some(slot)
    and (if found is some(value) { @is_spare(field, value) })
    and every other: Int {
      if @is_spare(field, other) {
        found is some(value)
          and steps_between(slot.value.kind, from, value)
            <= steps_between(slot.value.kind, from, other)
      }
    }
}

// Making room in other fields doesn't change this one's spare values.
proof fn stays_spare(was: Batch, now: Batch, field: Int) {
  require now.size == was.size and keeps_cells(was, now) and now.layout.has_places_of(was.layout)
  require 0 <= field < was.layout.slots.size and now.layout.slots[field] == was.layout.slots[field]
  claim every value: Int { was.is_spare(field, value) == now.is_spare(field, value) }
}

// No marker or record has the highest value of a field that has just been widened.
proof fn gains_spare(was: Batch, now: Batch, field: Int) {
  require now.size == was.size and keeps_cells(was, now) and now.layout.has_fields_of(was.layout)
  require 0 <= field < was.layout.slots.size

  spec (before, after) = (was.layout.slots[field].field, now.layout.slots[field].field)

  claim if before.representation is :reserved(_)
      and after.representation == before.representation
      and after.stored_kind().bits > before.stored_kind().bits {
    now.is_spare(field, after.stored_kind().highest())
  } by {
    top = after.stored_kind().highest()
    prove after.can_store(:number(top)) and not before.can_store(:number(top))
    prove every record in 0..now.size { now.layout.value_in(now.bytes, record, field) != top } by {
      prove was.cell(record, field) != :number(top)
      prove now.cell(record, field) != :number(top)
    }
  }
}

// Whether the first `done` records have had one field's value replaced, and no other cell has
// changed.
spec fn is_replaced(
  layout: Layout,
  was: [u8],
  now: [u8],
  count: Int,
  done: Int,
  field: Int,
  from: Int,
  to: Int,
) -> Bool {
  every record in 0..count {
    value = layout.value_in(was, record, field)
    layout.value_in(now, record, field)
        == (if record < done and value == from { to } else { value })
      and every other in 0..layout.slots.size {
        other == field or layout.cell_in(now, record, other) == layout.cell_in(was, record, other)
      }
  }
}

proof fn roomier_layout_fits(records: View, layout: Layout) {
  require layout.slots.size == records.layout.slots.size
  require every i, slot in records.layout.slots { has_room_of(layout.slots[i].field, slot.field) }
  claim can_convert(records, layout)
}

// Whether the unused values are just the field's spare ones, in a window that's larger than all
// that's used.
spec fn Batch.has_usage(self, field: Int, usage: Usage) -> Bool {
  @layout.slots.get(field) is some(slot) and every value: Int {
    usage.is_unused(value)
      == (@is_spare(field, value)
        and slot.field.stored_kind().highest() - value < 2 * (@size + slot.markers.size + 1))
  }
}

// If a field has a spare value anywhere, it has one in the window.
proof fn window_has_spare(batch: Batch, field: Int, usage: Usage) {
  require batch.has_usage(field, usage)
  claim every value: Int {
    if batch.is_spare(field, value) {
      any other: Int { usage.is_unused(other) }
    }
  } by {
    slot = batch.layout.slots[field]
    used = slot.markers.map(marker => marker.value)
      + range_list(0, batch.size).map(record => batch.layout.value_in(batch.bytes, record, field))
    top = slot.field.stored_kind().highest()
    prove not usage.is_unused(value)
    prove every other in top - used.size..top + 1 { used.has(other) } by {
      prove not usage.is_unused(other)
    }

    pigeonhole(range_list(top - used.size, top + 1), other => other, used)
  }
}
