// Records that are owned, along with a layout that changes to suit whatever is written to them.
//
// This file has the public calls. A write whose cell doesn't fit goes on to batch/room.stet, which
// has batch/markers.stet add or move a marker, to a value that batch/spare.stet finds. The words
// that the claims use are defined in batch/terms.stet.

part batch/room, batch/markers, batch/spare, batch/terms, proofs/batch

import ./choice { smallest_tag }
import ./circle { circle_has_unused, first_on_circle, steps_between }
import ./convert {
  CantStore, UnmatchedField, can_convert, converted_bytes, is_converted, too_large,
}
import ./field { Cell, Field, Marker, Reason, Stored, full_code_is_narrow }
import ./layout { Layout, same_first_records, span_is_its_own }
import ./narrow { is_narrowest_layout, narrowest_layout }
import ./prefer { avoids_listed_values, follows_list, has_shape_of, with_preferred }
import ./span { same_bits_same_value }
import ./survey { Survey, is_smallest_layout }
import ./usage { Usage }
import ./view { View }

// The bytes only have a meaning together with the layout. Their padding is always 0.
pub type Batch {
  pub readonly layout: Layout,
  pub readonly bytes: List<u8>,
  pub readonly size: Size,
}
  claim @bytes.size == @size * @layout.record_size
  claim @layout.can_read(@bytes, 0, @size)
  // A write never leaves a field with fewer bits for marking blanks than it had.
  claim every method { keeps_tag_bits(old @layout, @layout) }
  // Nor does it take away a reason, even one that no cell has.
  claim every method { keeps_reasons(old @layout, @layout) }
  // Nor does it rename or reorder one, or change its declared kind.
  claim every method { @layout.has_fields_of(old @layout) }
  // Nor does it shrink a stored width. No layout has one that's above the declared width.
  claim every method { keeps_stored_bits(old @layout, @layout) }

Batch is Equal

// After `layout_changed`, the batch's bytes can't be read with an earlier copy of its layout.
pub type Write = in_place | layout_changed

// Starts a batch with no records. Its fields needn't have markers, since writes add them.
pub fn Batch.new(take layout: Layout) -> Batch {
  claim result.layout == layout and result.size == 0

  Batch { layout, bytes: [], size: 0 }
}

// Copies records into another layout, whose fields have the same names in any order. It fails at
// the first cell that the layout can't store exactly. Padding isn't copied.
pub fn Batch.convert(records: View, target: Layout) -> Batch fails UnmatchedField | CantStore {
  // Every cell is kept, and records are only refused if one couldn't be.
  claim succeeds == can_convert(records, target)
  claim if succeeds {
    result.layout == target
      and result.size == records.size
      and is_converted(records, target, result.bytes)
  }

  claim never panics except [too_large]
  claim terminates

  Batch { layout: target, bytes: converted_bytes(records, target), size: records.size }
}

// Copies records into the smallest layout that loses nothing, and keeps each field's widths. A
// field that reserves values gives each reason the first of its preferred ones that it can.
pub fn Batch.compact(records: View, preferred: [Marker] = []) -> Batch {
  claim result.size == records.size and is_smallest_layout(result.layout, records)
  claim every record in 0..records.size {
    every field in 0..records.layout.slots.size {
      result.cell(record, field) == records.cell(record, field)
    }
  }

  // The list only decides which values are reserved.
  spec plain = Survey(records).smallest_layout()
  claim has_shape_of(result.layout, plain) and follows_list(result.layout, records, preferred)
  claim if preferred.is_empty() { result.layout == plain }
  claim avoids_listed_values(result.layout, records, preferred)

  claim never panics except [too_large]
  claim terminates

  layout = with_preferred(Survey(records).smallest_layout(), records, preferred)
  Batch.convert(records, layout) catch e {
    panic("the records don't fit the layout that was chosen for them: {e}")
  }
}

// Copies records into a layout whose fields have only the bits that their cells need. Each still
// accepts every number of its declared kind, and widens when a write needs it to. Preferred values
// are used as in compacting, where they fit those bits.
pub fn Batch.narrow(records: View, preferred: [Marker] = []) -> Batch {
  claim result.size == records.size and is_narrowest_layout(result.layout, records)
  claim every record in 0..records.size {
    every field in 0..records.layout.slots.size {
      result.cell(record, field) == records.cell(record, field)
    }
  }

  // The list only decides which values are reserved.
  spec plain = narrowest_layout(records)
  claim has_shape_of(result.layout, plain) and follows_list(result.layout, records, preferred)
  claim if preferred.is_empty() { result.layout == plain }
  claim avoids_listed_values(result.layout, records, preferred)

  claim never panics except [too_large]
  claim terminates

  layout = with_preferred(narrowest_layout(records), records, preferred)
  Batch.convert(records, layout) catch e {
    panic("the records don't fit the layout that they were narrowed to: {e}")
  }
}

pub inline fn Batch.view(self) -> View {
  claim result.layout == @layout and result.bytes == @bytes and result.size == @size

  View.trusted(@layout, @bytes, @size)
}

pub inline fn Batch.get(self, record: Int, field: Int) -> Cell {
  require 0 <= record < @size, 0 <= field < @layout.field_count()

  claim result == @cell(record, field)
  claim never panics

  @view().get(record, field)
}

// Writes one cell. If it's a number that collides with a marker, or a blank with a new reason, the
// field's representation changes first, and a narrowed field widens if it has to. It only fails for
// a number that's outside the field's declared range.
pub fn Batch.set(edit self, record: Int, field: Int, cell: Cell) -> ignorable Write
    fails CantStore {
  require 0 <= record < @size, 0 <= field < @layout.field_count()

  claim fails == (cell is :number(value) and not (old self).layout.field(field).kind.has(value))
  claim if fails { identical(self, old self) }

  // The cell reads back and no other changes, whatever becomes of the layout.
  claim if succeeds { is_set(old self, self, record, field, cell) }

  // The layout only changes if it has to, and a free code moves nothing.
  claim if succeeds { (result == :in_place) == (old self).can_store(field, cell) }
  claim if succeeds and result == :in_place { @layout == old @layout }
  claim if succeeds and (old self).can_store_with_free_code(field, cell) {
    @layout.has_places_of(old @layout) and @layout.keeps_other_records(old @bytes, @bytes, record)
  }

  // Nor does any field move while there's an unused value to reserve.
  claim if (old self).can_store_without_moving(field, cell) { @layout.has_places_of(old @layout) }

  // The field widens no more than it has to, and the others keep their widths and markers.
  claim if succeeds { has_widened(old self, self, field, cell) }
  claim every other, slot in old @layout.slots {
    other == field or @layout.slots[other].field == slot.field
  }

  claim never panics except [too_large]
  claim terminates

  if @try_set(record, field, cell) { return :in_place }

  @check_range(record, field, cell)
  @make_room([(field, cell)])
  if not @try_set(record, field, cell) { panic("a cell doesn't fit the room that was made for it") }
  :layout_changed
}

// Adds a record, with a cell for each field. It makes room and fails just as `set` does.
pub fn Batch.push(edit self, cells: [Cell]) -> ignorable Write fails CantStore {
  require cells.size == @layout.field_count()

  claim fails == any field, cell in cells {
    cell is :number(value) and not (old self).layout.field(field).kind.has(value)
  }

  claim if fails { identical(self, old self) }

  // The record reads back and no other changes, whatever becomes of the layout.
  claim if succeeds { is_pushed(old self, self, cells) }

  // The layout only changes if it has to, and free codes move nothing.
  claim if succeeds {
    (result == :in_place) == every field, cell in cells { (old self).can_store(field, cell) }
  }

  claim if succeeds and result == :in_place { @layout == old @layout }
  claim if succeeds
      and every field, cell in cells { (old self).can_store_with_free_code(field, cell) } {
    @layout.has_places_of(old @layout) and (old @bytes).is_prefix_of(@bytes)
  }

  // Nor does any field move while there are unused values to reserve.
  claim if every field, cell in cells { (old self).can_store_without_moving(field, cell) } {
    @layout.has_places_of(old @layout)
  }

  // No field widens more than it has to, and one that needs no room keeps its width and markers.
  claim if succeeds {
    every field, cell in cells { has_widened(old self, self, field, cell) }
  }

  claim never panics except [too_large]
  claim terminates

  for field, cell in cells { @check_range(@size, field, cell) }
  if @try_push(cells) { return :in_place }

  @make_room(List.filled_by(cells.size, field => (field, cells[field])))
  if not @try_push(cells) { panic("a record doesn't fit the room that was made for it") }
  :layout_changed
}

inline fn Batch.try_set(edit self, record: Int, field: Int, cell: Cell) -> Bool {
  proved require 0 <= record < @size and 0 <= field < @layout.slots.size

  claim result == @layout.slots[field].field.can_store(cell) and @layout == old @layout
  claim if result { is_set(old self, self, record, field, cell) } else { identical(self, old self) }
  claim @layout.keeps_other_records(old @bytes, @bytes, record)
  claim never panics

  @layout.try_store(edit @bytes, record, field, cell)
}

fn Batch.try_push(edit self, cells: [Cell]) -> Bool {
  proved require cells.size == @layout.slots.size

  claim result == every field, cell in cells { @layout.slots[field].field.can_store(cell) }
  claim if result { is_pushed(old self, self, cells) } else { identical(self, old self) }
  claim @layout == old @layout and (old @bytes).is_prefix_of(@bytes)
  claim never panics

  start = @bytes.size

  // The extra bytes let the record's last word be written whole.
  @bytes.grow_by(@layout.record_size + 7, 0)
  for field, cell in cells {
    invariant @bytes.size == start + @layout.record_size + 7
      and every at in 0..start { @bytes[at] == (old @bytes)[at] }
    invariant every done in 0..field {
      @layout.slots[done].field.can_store(cells[done])
        and @layout.cell_in(@bytes, @size, done) == cells[done]
    }

    if not @layout.try_store(edit @bytes, @size, field, cell) {
      @bytes.truncate(start)
      return false
    }
  }

  spec written = @bytes
  @bytes.truncate(start + @layout.record_size)
  proof {
    same_first_records(@layout, written, @bytes, @size + 1)
    same_first_records(@layout, old @bytes, @bytes, @size)
  }

  @size += 1
  true
}

fn Batch.check_range(self, record: Size, index: Int, cell: Cell) fails CantStore {
  proved require 0 <= index < @layout.slots.size
  claim never panics

  field = @layout.field(index)
  if cell is :number(value) and not field.kind.has(value) { fail CantStore(record, field, cell) }
}
