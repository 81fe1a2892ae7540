// Says why a field has the spare values that making room counts on, and why the records fit a new
// layout.

part of batch

// Making room in other fields doesn't change this one's spare values.
proof fn stays_spare(was: Batch, now: Batch, field: Int) {
  require now.size == was.size and keeps_cells(was, now) and now.layout.has_places_of(was.layout)
  require 0 <= field < was.layout.slots.size and now.layout.slots[field] == was.layout.slots[field]
  claim every value: Int { was.is_spare(field, value) == now.is_spare(field, value) }
}

// No marker or record has the highest value of a field that has just been widened.
proof fn gains_spare(was: Batch, now: Batch, field: Int) {
  require now.size == was.size and keeps_cells(was, now) and now.layout.has_fields_of(was.layout)
  require 0 <= field < was.layout.slots.size

  spec (before, after) = (was.layout.slots[field].field, now.layout.slots[field].field)

  claim if before.representation is :reserved(_)
      and after.representation == before.representation
      and after.stored_kind().bits > before.stored_kind().bits {
    now.is_spare(field, after.stored_kind().highest())
  } by {
    top = after.stored_kind().highest()
    prove after.can_store(:number(top)) and not before.can_store(:number(top))
    prove every record in 0..now.size { now.layout.value_in(now.bytes, record, field) != top } by {
      prove was.cell(record, field) != :number(top)
      prove now.cell(record, field) != :number(top)
    }
  }
}

proof fn roomier_layout_fits(records: View, layout: Layout) {
  require layout.slots.size == records.layout.slots.size
  require every i, slot in records.layout.slots { can_replace(layout.slots[i].field, slot.field) }
  claim can_convert(records, layout)
}

// If a field has a spare value anywhere, it has one in the window.
proof fn window_has_spare(batch: Batch, field: Int, usage: Usage) {
  require batch.has_usage(field, usage)
  claim every value: Int {
    if batch.is_spare(field, value) {
      any other: Int { usage.is_unused(other) }
    }
  } by {
    slot = batch.layout.slots[field]
    used = slot.markers.map(marker => marker.value)
      + range_list(0, batch.size).map(record => batch.layout.value_in(batch.bytes, record, field))
    top = slot.field.stored_kind().highest()
    prove not usage.is_unused(value)
    prove every other in top - used.size..top + 1 { used.has(other) } by {
      prove not usage.is_unused(other)
    }

    pigeonhole(range_list(top - used.size, top + 1), other => other, used)
  }
}
