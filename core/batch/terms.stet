// Defines the words that a batch's claims use. None of this runs.

part of batch

// --- What a write does to the cells ---

internal spec fn Batch.cell(self, record: Int, field: Int) -> Cell? {
  @layout.cell_in(@bytes, record, field)
}

// Whether one cell is now the given one, and all the others are as they were.
spec fn is_set(was: Batch, now: Batch, record: Int, field: Int, cell: Cell) -> Bool {
  now.size == was.size and every r in 0..was.size {
    every f in 0..was.layout.slots.size {
      now.cell(r, f) == if r == record and f == field { some(cell) } else { was.cell(r, f) }
    }
  }
}

// Whether there's one more record, which has these cells, and the others are as they were.
spec fn is_pushed(was: Batch, now: Batch, cells: [Cell]) -> Bool {
  now.size == was.size + 1
    and keeps_cells(was, now)
    and every field, cell in cells { now.cell(was.size, field) == cell }
}

spec fn keeps_cells(was: Batch, now: Batch) -> Bool {
  every record in 0..was.size {
    every field in 0..was.layout.slots.size { now.cell(record, field) == was.cell(record, field) }
  }
}

// --- What no write takes from a layout ---

spec fn keeps_stored_bits(was: Layout, now: Layout) -> Bool {
  now.slots.size == was.slots.size and every i, slot in was.slots {
    now.slots[i].field.stored_kind().bits >= slot.field.stored_kind().bits
  }
}

spec fn keeps_tag_bits(before: Layout, after: Layout) -> Bool {
  after.slots.size == before.slots.size and every i, slot in before.slots {
    after.slots[i].field.representation.tag_bits() >= slot.field.representation.tag_bits()
  }
}

spec fn keeps_reasons(was: Layout, now: Layout) -> Bool {
  now.slots.size == was.slots.size and every i, slot in was.slots {
    every reason: Reason {
      if slot.field.representation.can_mark(reason) {
        now.slots[i].field.representation.can_mark(reason)
      }
    }
  }
}

// --- How much has to change before a field can store a cell ---

// Whether a field can store a cell as it is. This and the next two each allow a larger change than
// the one before, and are true whenever that one is.
spec fn Batch.can_store(self, field: Int, cell: Cell) -> Bool {
  0 <= field < @layout.slots.size and @layout.slots[field].field.can_store(cell)
}

// Whether a field can store a cell as it is, or by taking a free code.
spec fn Batch.can_store_with_free_code(self, field: Int, cell: Cell) -> Bool {
  @can_store(field, cell)
    or (0 <= field < @layout.slots.size
      and cell is :blank(_)
      and @layout.slots[field].field.representation.has_free_code())
}

// Whether a field can store a cell as it is, by taking a free code, or by reserving another value.
// If it can't, the batch has to be laid out again.
spec fn Batch.can_store_without_moving(self, field: Int, cell: Cell) -> Bool {
  @can_store_with_free_code(field, cell)
    or (0 <= field < @layout.slots.size
      and not @layout.slots[field].field.is_too_narrow_for(cell)
      and any value: Int { @is_spare(field, value) })
}

// --- How far a field widens ---

spec fn has_widened(was: Batch, now: Batch, field: Int, cell: Cell) -> Bool {
  0 <= field < was.layout.slots.size
    and field < now.layout.slots.size
    and is_widened_for(
      was.layout.slots[field].field,
      now.layout.slots[field].field,
      cell,
      was.can_store_without_moving(field, cell),
    )
}

// Whether a field has widened just as far as it had to for a cell. It needs no more bits if it can
// stay in its place.
spec fn is_widened_for(was: Field, now: Field, cell: Cell, keeps_place: Bool) -> Bool {
  (old_bits, bits) = (was.stored_kind().bits, now.stored_kind().bits)
  if was.can_store(cell) {
    now == was
  } else if cell is :number(value) and not was.stored_kind().has(value) {
    was.kind.holds_in(bits, value)
      and not was.kind.holds_in(bits - 1, value)
      and now.representation == was.representation
  } else if was.representation is :reserved(_) and old_bits < was.kind.bits {
    bits == old_bits + Int(not keeps_place) and now.representation is :reserved(_)
  } else {
    bits == old_bits
  }
}

// --- The steps of making room, in room.stet ---

// Whether a cell is in a field's declared range.
spec fn is_accepted(layout: Layout, field: Int, cell: Cell) -> Bool {
  0 <= field < layout.slots.size
    and (if cell is :number(value) { layout.slots[field].field.kind.has(value) })
}

spec fn are_accepted(layout: Layout, wanted: [(Int, Cell)]) -> Bool {
  every j, (field, cell) in wanted {
    is_accepted(layout, field, cell) and every i in 0..j { wanted[i].0 < field }
  }
}

// Whether all the cells are as they were, and so are the fields that no cell is wanted for.
spec fn keeps_the_rest(was: Batch, now: Batch, wanted: [(Int, Cell)]) -> Bool {
  now.size == was.size
    and now.layout.has_fields_of(was.layout)
    and keeps_cells(was, now)
    and every index, slot in was.layout.slots {
      now.layout.slots[index].field == slot.field or wanted.any(each => each.0 == index)
    }
}

// Whether a field has made room if it could, and is otherwise as it was and listed as crowded.
spec fn has_tried_in_place(
  was: Batch,
  now: Batch,
  wanted: (Int, Cell),
  crowded: [(Int, Cell)],
) -> Bool {
  (field, cell) = wanted
  0 <= field < was.layout.slots.size
    and field < now.layout.slots.size
    and (if was.can_store_without_moving(field, cell) {
      now.can_store(field, cell)
    } else {
      crowded.has(wanted)
    })
    and (now.layout.slots[field].field == was.layout.slots[field].field
      or (was.can_store_without_moving(field, cell) and not was.can_store(field, cell)))
}

// Whether a crowded field can now store a cell, or has gained values that it can reserve.
spec fn has_grown_for(was: Field, now: Field, cell: Cell) -> Bool {
  is_widened_for(was, now, cell, false)
    and (now.can_store(cell)
      or (was.representation is :reserved(_)
        and was.is_narrowed()
        and not was.is_too_narrow_for(cell)
        and now.representation == was.representation))
}

// Whether a field can take another's place, and store all that it can.
spec fn can_replace(field: Field, other: Field) -> Bool {
  field.name == other.name
    and field.kind == other.kind
    and field.is_valid()
    and field.stored_kind().bits >= other.stored_kind().bits
    and field.representation.tag_bits() >= other.representation.tag_bits()
    and (every reason: Reason {
      if other.representation.can_mark(reason) { field.representation.can_mark(reason) }
    })
    and every cell: Cell {
      if other.can_store(cell) { field.can_store(cell) }
    }
}

// --- Adding and moving markers, in markers.stet ---

// Whether a cell is in a field's stored range, but needs another marker or collides with one.
spec fn is_misfit(layout: Layout, field: Int, cell: Cell) -> Bool {
  0 <= field < layout.slots.size
    and not layout.slots[field].field.can_store(cell)
    and not layout.slots[field].field.is_too_narrow_for(cell)
}

// Whether one field has changed its markers to store a cell, while everything stayed in its place.
spec fn has_changed_markers(was: Batch, now: Batch, field: Int, cell: Cell) -> Bool {
  now.size == was.size
    and keeps_cells(was, now)
    and now.can_store(field, cell)
    and now.layout.only_differs_in_markers(was.layout, field)
}

// Whether the first `done` records have had one field's value replaced, and no other cell has
// changed.
spec fn is_replaced(
  layout: Layout,
  was: [u8],
  now: [u8],
  count: Int,
  done: Int,
  field: Int,
  from: Int,
  to: Int,
) -> Bool {
  every record in 0..count {
    value = layout.value_in(was, record, field)
    layout.value_in(now, record, field)
        == (if record < done and value == from { to } else { value })
      and every other in 0..layout.slots.size {
        other == field or layout.cell_in(now, record, other) == layout.cell_in(was, record, other)
      }
  }
}

// --- Searching for a spare value, in spare.stet ---

// Whether a field reserves values, and could reserve this one, which no marker or record has.
spec fn Batch.is_spare(self, field: Int, value: Int) -> Bool {
  0 <= field < @layout.slots.size
    and @layout.slots[field].field.representation is :reserved(_)
    and @layout.slots[field].field.can_store(:number(value))
    and every record in 0..@size { @layout.value_in(@bytes, record, field) != value }
}

// Whether a marker has found a spare value if there is one, and passed no other on its way.
spec fn Batch.is_next_spare(self, field: Int, from: Int, found: Int?) -> Bool {
  @layout.slots.get(field) is some(slot)
    and (if found is some(value) { @is_spare(field, value) })
    and every other: Int {
      if @is_spare(field, other) {
        found is some(value)
          and steps_between(slot.value.kind, from, value)
            <= steps_between(slot.value.kind, from, other)
      }
    }
}

// Whether the unused values are just the field's spare ones, in a window that's larger than all
// that's used.
spec fn Batch.has_usage(self, field: Int, usage: Usage) -> Bool {
  @layout.slots.get(field) is some(slot) and every value: Int {
    usage.is_unused(value)
      == (@is_spare(field, value)
        and slot.field.stored_kind().highest() - value < 2 * (@size + slot.markers.size + 1))
  }
}
