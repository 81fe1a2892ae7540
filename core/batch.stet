// Records that are owned, along with a layout that changes to suit whatever is written to them.

import random
import ./choice { smallest_tag }
import ./convert { CantStore, UnmatchedField, can_convert, converted_bytes, is_converted }
import ./field { Cell, Marker }
import ./layout { Layout, same_first_records }
import ./survey { Survey }
import ./usage { Usage }
import ./view { View }

// The bytes only have a meaning together with the layout. Their padding is always 0.
pub type Batch {
  pub readonly layout: Layout,
  pub readonly bytes: List<u8>,
  pub readonly size: Size,
}
  claim @bytes.size == @size * @layout.record_size
  claim @layout.can_read(@bytes, 0, @size)
  // A write never leaves a field with fewer bits for marking blanks than it had.
  claim every method { keeps_tag_bits(old @layout, @layout) }

spec fn keeps_tag_bits(before: Layout, after: Layout) -> Bool {
  after.slots.size == before.slots.size and every i, slot in before.slots {
    after.slots[i].field.representation.tag_bits() >= slot.field.representation.tag_bits()
  }
}

internal spec fn Batch.cell(self, record: Int, field: Int) -> Cell? {
  @layout.cell_in(@bytes, record, field)
}

// Whether one cell is now the given one, and all the others are as they were.
spec fn is_set(was: Batch, now: Batch, record: Int, field: Int, cell: Cell) -> Bool {
  now.size == was.size and every r in 0..was.size {
    every f in 0..was.layout.slots.size {
      now.cell(r, f) == if r == record and f == field { some(cell) } else { was.cell(r, f) }
    }
  }
}

// Whether there's one more record, which has these cells, and the others are as they were.
spec fn is_pushed(was: Batch, now: Batch, cells: [Cell]) -> Bool {
  now.size == was.size + 1
    and keeps_cells(was, now)
    and every field, cell in cells { now.cell(was.size, field) == cell }
}

spec fn keeps_cells(was: Batch, now: Batch) -> Bool {
  every record in 0..was.size {
    every field in 0..was.layout.slots.size { now.cell(record, field) == was.cell(record, field) }
  }
}

Batch is Equal

// After `layout_changed`, the batch's bytes can't be read with an earlier copy of its layout.
pub type Write = in_place | layout_changed

// Starts a batch with no records. Its fields needn't have markers, since writes add them.
pub fn Batch.new(take layout: Layout) -> Batch { Batch { layout, bytes: [], size: 0 } }

// Copies records into another layout, whose fields have the same names in any order. It fails at
// the first cell that the layout can't store exactly. Padding isn't copied.
pub fn Batch.convert(records: View, target: Layout) -> Batch fails UnmatchedField | CantStore {
  // Every cell is kept, and records are only refused if one couldn't be.
  claim succeeds == can_convert(records, target)
  claim if succeeds {
    result.layout == target
      and result.size == records.size
      and is_converted(records, target, result.bytes)
  }

  Batch { layout: target, bytes: converted_bytes(records, target), size: records.size }
}

// Copies records into the smallest layout that loses nothing. Converting tests every number against
// the reserved values, so a mistake in the survey couldn't turn one into a blank.
pub fn Batch.compact(records: View) -> Batch {
  Batch.convert(records, Survey(records).smallest_layout()) catch e {
    panic("the records don't fit the layout that was chosen for them: {e}")
  }
}

pub inline fn Batch.view(self) -> View { View.trusted(@layout, @bytes, @size) }

pub inline fn Batch.get(self, record: Int, field: Int) -> Cell {
  require 0 <= record < @size, 0 <= field < @layout.field_count()

  claim result == @cell(record, field)

  @view().get(record, field)
}

// Writes one cell. If it's a number that collides with a marker, or a blank with a new reason, the
// field's representation changes first. It only fails for a number that's out of the field's range.
pub fn Batch.set(edit self, record: Int, field: Int, cell: Cell) -> ignorable Write
    fails CantStore {
  require 0 <= record < @size, 0 <= field < @layout.field_count()

  claim fails == (cell is :number(value) and not (old self).layout.field(field).kind.has(value))
  claim if fails { identical(self, old self) }

  if @try_set(record, field, cell) { return :in_place }

  @check_range(record, field, cell)
  @make_room([(field, cell)])
  if not @try_set(record, field, cell) { panic("a cell doesn't fit the room that was made for it") }
  :layout_changed
}

// Adds a record, with a cell for each field. It makes room and fails just as `set` does.
pub fn Batch.push(edit self, cells: [Cell]) -> ignorable Write fails CantStore {
  require cells.size == @layout.field_count()

  claim fails == any field, cell in cells {
    cell is :number(value) and not (old self).layout.field(field).kind.has(value)
  }

  claim if fails { identical(self, old self) }

  for field, cell in cells { @check_range(@size, field, cell) }
  if @try_push(cells) { return :in_place }

  var misfits = List<(Int, Cell)>()
  for field, cell in cells {
    if @layout.field(field).encode(cell) is none { misfits.push((field, cell)) }
  }

  @make_room(misfits)
  if not @try_push(cells) { panic("a record doesn't fit the room that was made for it") }
  :layout_changed
}

inline fn Batch.try_set(edit self, record: Int, field: Int, cell: Cell) -> Bool {
  proved require 0 <= record < @size and 0 <= field < @layout.slots.size

  claim result == @layout.slots[field].field.can_store(cell) and @layout == old @layout
  claim if result { is_set(old self, self, record, field, cell) } else { identical(self, old self) }
  claim @layout.keeps_other_records(old @bytes, @bytes, record)

  @layout.try_store(edit @bytes, record, field, cell)
}

fn Batch.try_push(edit self, cells: [Cell]) -> Bool {
  proved require cells.size == @layout.slots.size

  claim result == every field, cell in cells { @layout.slots[field].field.can_store(cell) }
  claim if result { is_pushed(old self, self, cells) } else { identical(self, old self) }
  claim @layout == old @layout and (old @bytes).is_prefix_of(@bytes)

  start = @bytes.size

  // The spare bytes let the record's last word be written whole.
  @bytes.grow_by(@layout.record_size + 7, 0)
  for field, cell in cells {
    invariant @bytes.size == start + @layout.record_size + 7
      and every at in 0..start { @bytes[at] == (old @bytes)[at] }
    invariant every done in 0..field {
      @layout.slots[done].field.can_store(cells[done])
        and @layout.cell_in(@bytes, @size, done) == cells[done]
    }

    if not @layout.try_store(edit @bytes, @size, field, cell) {
      @bytes.truncate(start)
      prove @bytes == old @bytes
      return false
    }
  }

  spec written = @bytes
  @bytes.truncate(start + @layout.record_size)
  proof {
    same_first_records(@layout, written, @bytes, @size + 1)
    same_first_records(@layout, old @bytes, @bytes, @size)
  }

  @size += 1
  true
}

fn Batch.check_range(self, record: Size, index: Int, cell: Cell) fails CantStore {
  field = @layout.field(index)
  if cell is :number(value) and not field.kind.has(value) { fail CantStore(record, field, cell) }
}

// Changes each of these fields so that it can store its cell too. A field keeps every reason that
// it had, even one that no cell has now, or writes that alternate could each rewrite the whole
// batch.
fn Batch.make_room(edit self, misfits: [(Int, Cell)]) {
  var crowded = List<(Int, Cell)>()
  for (field, cell) in misfits {
    has_room = match @layout.field(field).representation {
      :reserved(_) => @reserve_another_value(field, cell)
      :bitmap(_) => false
      :codes(_) => cell is :blank(reason) and @layout.take_free_code(field, reason)
    }

    if not has_room { crowded.push((field, cell)) }
  }

  if not crowded.is_empty() { @add_tags(crowded) }
}

// Gives each of these fields a bitmap or codes, and rewrites the records once for all of them.
fn Batch.add_tags(edit self, crowded: [(Int, Cell)]) {
  var fields = @layout.slots.map(slot => slot.field)
  for (field, cell) in crowded {
    before = fields[field].representation
    var reasons = before.reasons()
    if cell is :blank(reason) { reasons.push(reason) }
    fields[field].representation = smallest_tag(reasons, min_bits: before.tag_bits())
  }

  self = Batch.convert(@view(), Layout.packed(fields)) catch e {
    panic("the records don't fit a layout with more room: {e}")
  }
}

// Gives an unused value to a new reason, or to the marker that a number collides with. Everything
// stays in its place. Returns false if the field has no unused value.
fn Batch.reserve_another_value(edit self, field: Int, cell: Cell) -> Bool {
  require @layout.field(field).representation is :reserved(_)

  usage = @usage(field)
  var markers = copy @layout.slots[field].markers
  match cell {
    :blank(reason) => {
      value = usage.unused(1).first() else return false
      markers.push(Marker { value, reason })
    }
    :number(collided) => {
      // If the marker moved to the next value along, a counter would collide with it on every
      // write.
      var rng = random.stream(collided, @size)
      value = usage.any_unused(edit rng) else return false
      @replace_value(field, collided, value)
      for edit marker in markers {
        if marker.value == collided { marker.value = value }
      }
    }
  }

  @layout.set_reserved(field, markers)
  true
}

// Notes a field's numbers and its reserved values. At least half of a wide field's window is
// unused.
fn Batch.usage(self, field: Int) -> Usage {
  slot = @layout.slots[field]
  var usage = Usage(slot.field.kind, 2 * (@size + slot.markers.size + 1))
  for marker in slot.markers { usage.note(marker.value) }
  for record in 0..@size {
    usage.note(slot.value.load(@bytes, record * @layout.record_size))
  }

  usage
}

fn Batch.replace_value(edit self, field: Int, before: Int, after: Int) {
  span = @layout.slots[field].value
  for record in 0..@size {
    start = record * @layout.record_size
    if span.load(@bytes, start) == before { span.store(edit @bytes, start, after) }
  }
}
