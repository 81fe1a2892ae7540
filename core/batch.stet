// Records that are owned, along with a layout that changes to suit whatever is written to them.

part proofs/batch

import ./choice { smallest_tag }
import ./circle { circle_has_unused, first_on_circle, steps_between }
import ./convert {
  CantStore, UnmatchedField, can_convert, converted_bytes, is_converted, too_large,
}
import ./field { Cell, Field, Marker, Reason, Stored, full_code_is_narrow }
import ./layout { Layout, same_first_records, span_is_its_own }
import ./narrow { is_narrowest_layout, narrowest_layout }
import ./prefer { follows_list, has_shape_of, spares_listed_values, with_preferred }
import ./span { same_bits_same_value }
import ./survey { Survey, is_smallest_layout }
import ./usage { Usage }
import ./view { View }

// The bytes only have a meaning together with the layout. Their padding is always 0.
pub type Batch {
  pub readonly layout: Layout,
  pub readonly bytes: List<u8>,
  pub readonly size: Size,
}
  claim @bytes.size == @size * @layout.record_size
  claim @layout.can_read(@bytes, 0, @size)
  // A write never leaves a field with fewer bits for marking blanks than it had.
  claim every method { keeps_tag_bits(old @layout, @layout) }
  // Nor does it take away a reason, even one that no cell has.
  claim every method { keeps_reasons(old @layout, @layout) }
  // Nor does it rename or reorder one, or change its declared kind.
  claim every method { @layout.has_fields_of(old @layout) }
  // Nor does it shrink a stored width. No layout has one that's above the declared width.
  claim every method { keeps_stored_bits(old @layout, @layout) }

spec fn keeps_stored_bits(was: Layout, now: Layout) -> Bool {
  now.slots.size == was.slots.size and every i, slot in was.slots {
    now.slots[i].field.stored_kind().bits >= slot.field.stored_kind().bits
  }
}

spec fn keeps_tag_bits(before: Layout, after: Layout) -> Bool {
  after.slots.size == before.slots.size and every i, slot in before.slots {
    after.slots[i].field.representation.tag_bits() >= slot.field.representation.tag_bits()
  }
}

spec fn keeps_reasons(was: Layout, now: Layout) -> Bool {
  now.slots.size == was.slots.size and every i, slot in was.slots {
    every reason: Reason {
      if slot.field.representation.can_mark(reason) {
        now.slots[i].field.representation.can_mark(reason)
      }
    }
  }
}

internal spec fn Batch.cell(self, record: Int, field: Int) -> Cell? {
  @layout.cell_in(@bytes, record, field)
}

spec fn Batch.can_store(self, field: Int, cell: Cell) -> Bool {
  0 <= field < @layout.slots.size and @layout.slots[field].field.can_store(cell)
}

// Whether a field can store a cell as it is, or by taking a free code.
spec fn Batch.has_room(self, field: Int, cell: Cell) -> Bool {
  @can_store(field, cell)
    or (0 <= field < @layout.slots.size
      and cell is :blank(_)
      and @layout.slots[field].field.representation.has_free_code())
}

// Whether a field has room for a cell, or can make it by reserving another value.
spec fn Batch.can_stay(self, field: Int, cell: Cell) -> Bool {
  @has_room(field, cell)
    or (0 <= field < @layout.slots.size
      and not @layout.slots[field].field.is_too_narrow_for(cell)
      and any value: Int { @is_spare(field, value) })
}

// Whether a field has widened just as far as it had to for a cell. It needs no more bits if it can
// stay in its place.
spec fn is_widened_for(was: Field, now: Field, cell: Cell, can_stay: Bool) -> Bool {
  (old_bits, bits) = (was.stored_kind().bits, now.stored_kind().bits)
  if was.can_store(cell) {
    now == was
  } else if cell is :number(value) and not was.stored_kind().has(value) {
    was.kind.holds_in(bits, value)
      and not was.kind.holds_in(bits - 1, value)
      and now.representation == was.representation
  } else if was.representation is :reserved(_) and old_bits < was.kind.bits {
    bits == old_bits + Int(not can_stay) and now.representation is :reserved(_)
  } else {
    bits == old_bits
  }
}

spec fn has_widened(was: Batch, now: Batch, field: Int, cell: Cell) -> Bool {
  0 <= field < was.layout.slots.size
    and field < now.layout.slots.size
    and is_widened_for(
      was.layout.slots[field].field,
      now.layout.slots[field].field,
      cell,
      was.can_stay(field, cell),
    )
}

// Whether one cell is now the given one, and all the others are as they were.
spec fn is_set(was: Batch, now: Batch, record: Int, field: Int, cell: Cell) -> Bool {
  now.size == was.size and every r in 0..was.size {
    every f in 0..was.layout.slots.size {
      now.cell(r, f) == if r == record and f == field { some(cell) } else { was.cell(r, f) }
    }
  }
}

// Whether there's one more record, which has these cells, and the others are as they were.
spec fn is_pushed(was: Batch, now: Batch, cells: [Cell]) -> Bool {
  now.size == was.size + 1
    and keeps_cells(was, now)
    and every field, cell in cells { now.cell(was.size, field) == cell }
}

spec fn keeps_cells(was: Batch, now: Batch) -> Bool {
  every record in 0..was.size {
    every field in 0..was.layout.slots.size { now.cell(record, field) == was.cell(record, field) }
  }
}

Batch is Equal

// After `layout_changed`, the batch's bytes can't be read with an earlier copy of its layout.
pub type Write = in_place | layout_changed

// Starts a batch with no records. Its fields needn't have markers, since writes add them.
pub fn Batch.new(take layout: Layout) -> Batch {
  claim result.layout == layout and result.size == 0

  Batch { layout, bytes: [], size: 0 }
}

// Copies records into another layout, whose fields have the same names in any order. It fails at
// the first cell that the layout can't store exactly. Padding isn't copied.
pub fn Batch.convert(records: View, target: Layout) -> Batch fails UnmatchedField | CantStore {
  // Every cell is kept, and records are only refused if one couldn't be.
  claim succeeds == can_convert(records, target)
  claim if succeeds {
    result.layout == target
      and result.size == records.size
      and is_converted(records, target, result.bytes)
  }

  claim never panics except [too_large]
  claim terminates

  Batch { layout: target, bytes: converted_bytes(records, target), size: records.size }
}

// Copies records into the smallest layout that loses nothing, and keeps each field's widths. A
// field that reserves values gives each reason the first of its preferred ones that it can.
pub fn Batch.compact(records: View, preferred: [Marker] = []) -> Batch {
  claim result.size == records.size and is_smallest_layout(result.layout, records)
  claim every record in 0..records.size {
    every field in 0..records.layout.slots.size {
      result.cell(record, field) == records.cell(record, field)
    }
  }

  // The list only decides which values are reserved.
  spec plain = Survey(records).smallest_layout()
  claim has_shape_of(result.layout, plain) and follows_list(result.layout, records, preferred)
  claim if preferred.is_empty() { result.layout == plain }
  claim spares_listed_values(result.layout, records, preferred)

  claim never panics except [too_large]
  claim terminates

  layout = with_preferred(Survey(records).smallest_layout(), records, preferred)
  Batch.convert(records, layout) catch e {
    panic("the records don't fit the layout that was chosen for them: {e}")
  }
}

// Copies records into a layout whose fields have only the bits that their cells need. Each still
// accepts every number of its declared kind, and widens when a write needs it to. Preferred values
// are used as in compacting, where they fit those bits.
pub fn Batch.narrow(records: View, preferred: [Marker] = []) -> Batch {
  claim result.size == records.size and is_narrowest_layout(result.layout, records)
  claim every record in 0..records.size {
    every field in 0..records.layout.slots.size {
      result.cell(record, field) == records.cell(record, field)
    }
  }

  // The list only decides which values are reserved.
  spec plain = narrowest_layout(records)
  claim has_shape_of(result.layout, plain) and follows_list(result.layout, records, preferred)
  claim if preferred.is_empty() { result.layout == plain }
  claim spares_listed_values(result.layout, records, preferred)

  claim never panics except [too_large]
  claim terminates

  layout = with_preferred(narrowest_layout(records), records, preferred)
  Batch.convert(records, layout) catch e {
    panic("the records don't fit the layout that they were narrowed to: {e}")
  }
}

pub inline fn Batch.view(self) -> View {
  claim result.layout == @layout and result.bytes == @bytes and result.size == @size

  View.trusted(@layout, @bytes, @size)
}

pub inline fn Batch.get(self, record: Int, field: Int) -> Cell {
  require 0 <= record < @size, 0 <= field < @layout.field_count()

  claim result == @cell(record, field)
  claim never panics

  @view().get(record, field)
}

// Writes one cell. If it's a number that collides with a marker, or a blank with a new reason, the
// field's representation changes first, and a narrowed field widens if it has to. It only fails for
// a number that's outside the field's declared range.
pub fn Batch.set(edit self, record: Int, field: Int, cell: Cell) -> ignorable Write
    fails CantStore {
  require 0 <= record < @size, 0 <= field < @layout.field_count()

  claim fails == (cell is :number(value) and not (old self).layout.field(field).kind.has(value))
  claim if fails { identical(self, old self) }

  // The cell reads back and no other changes, whatever becomes of the layout.
  claim if succeeds { is_set(old self, self, record, field, cell) }

  // The layout only changes if it has to, and a free code moves nothing.
  claim if succeeds { (result == :in_place) == (old self).can_store(field, cell) }
  claim if succeeds and result == :in_place { @layout == old @layout }
  claim if succeeds and (old self).has_room(field, cell) {
    @layout.has_places_of(old @layout) and @layout.keeps_other_records(old @bytes, @bytes, record)
  }

  // Nor does any field move while there's an unused value to reserve.
  claim if (old self).can_stay(field, cell) { @layout.has_places_of(old @layout) }

  // The field widens no more than it has to, and the others keep their widths and markers.
  claim if succeeds { has_widened(old self, self, field, cell) }
  claim every other, slot in old @layout.slots {
    other == field or @layout.slots[other].field == slot.field
  }

  claim never panics except [too_large]
  claim terminates

  if @try_set(record, field, cell) { return :in_place }

  @check_range(record, field, cell)
  @make_room([(field, cell)])
  if not @try_set(record, field, cell) { panic("a cell doesn't fit the room that was made for it") }
  :layout_changed
}

// Adds a record, with a cell for each field. It makes room and fails just as `set` does.
pub fn Batch.push(edit self, cells: [Cell]) -> ignorable Write fails CantStore {
  require cells.size == @layout.field_count()

  claim fails == any field, cell in cells {
    cell is :number(value) and not (old self).layout.field(field).kind.has(value)
  }

  claim if fails { identical(self, old self) }

  // The record reads back and no other changes, whatever becomes of the layout.
  claim if succeeds { is_pushed(old self, self, cells) }

  // The layout only changes if it has to, and free codes move nothing.
  claim if succeeds {
    (result == :in_place) == every field, cell in cells { (old self).can_store(field, cell) }
  }

  claim if succeeds and result == :in_place { @layout == old @layout }
  claim if succeeds and every field, cell in cells { (old self).has_room(field, cell) } {
    @layout.has_places_of(old @layout) and (old @bytes).is_prefix_of(@bytes)
  }

  // Nor does any field move while there are unused values to reserve.
  claim if every field, cell in cells { (old self).can_stay(field, cell) } {
    @layout.has_places_of(old @layout)
  }

  // No field widens more than it has to, and one that needs no room keeps its width and markers.
  claim if succeeds {
    every field, cell in cells { has_widened(old self, self, field, cell) }
  }

  claim never panics except [too_large]
  claim terminates

  for field, cell in cells { @check_range(@size, field, cell) }
  if @try_push(cells) { return :in_place }

  @make_room(List.filled_by(cells.size, field => (field, cells[field])))
  if not @try_push(cells) { panic("a record doesn't fit the room that was made for it") }
  :layout_changed
}

inline fn Batch.try_set(edit self, record: Int, field: Int, cell: Cell) -> Bool {
  proved require 0 <= record < @size and 0 <= field < @layout.slots.size

  claim result == @layout.slots[field].field.can_store(cell) and @layout == old @layout
  claim if result { is_set(old self, self, record, field, cell) } else { identical(self, old self) }
  claim @layout.keeps_other_records(old @bytes, @bytes, record)
  claim never panics

  @layout.try_store(edit @bytes, record, field, cell)
}

fn Batch.try_push(edit self, cells: [Cell]) -> Bool {
  proved require cells.size == @layout.slots.size

  claim result == every field, cell in cells { @layout.slots[field].field.can_store(cell) }
  claim if result { is_pushed(old self, self, cells) } else { identical(self, old self) }
  claim @layout == old @layout and (old @bytes).is_prefix_of(@bytes)
  claim never panics

  start = @bytes.size

  // The spare bytes let the record's last word be written whole.
  @bytes.grow_by(@layout.record_size + 7, 0)
  for field, cell in cells {
    invariant @bytes.size == start + @layout.record_size + 7
      and every at in 0..start { @bytes[at] == (old @bytes)[at] }
    invariant every done in 0..field {
      @layout.slots[done].field.can_store(cells[done])
        and @layout.cell_in(@bytes, @size, done) == cells[done]
    }

    if not @layout.try_store(edit @bytes, @size, field, cell) {
      @bytes.truncate(start)
      return false
    }
  }

  spec written = @bytes
  @bytes.truncate(start + @layout.record_size)
  proof {
    same_first_records(@layout, written, @bytes, @size + 1)
    same_first_records(@layout, old @bytes, @bytes, @size)
  }

  @size += 1
  true
}

fn Batch.check_range(self, record: Size, index: Int, cell: Cell) fails CantStore {
  proved require 0 <= index < @layout.slots.size
  claim never panics

  field = @layout.field(index)
  if cell is :number(value) and not field.kind.has(value) { fail CantStore(record, field, cell) }
}

// Changes each of these fields that can't store its cell, so that it can. A field keeps every
// reason that it had, even one that no cell has now, or writes that alternate could each rewrite
// the whole batch.
fn Batch.make_room(edit self, wanted: [(Int, Cell)]) {
  proved require are_accepted(@layout, wanted)

  claim keeps_the_rest(old self, self, wanted)
  claim every (field, cell) in wanted {
    @can_store(field, cell) and has_widened(old self, self, field, cell)
  }

  claim if every (field, cell) in wanted { (old self).has_room(field, cell) } {
    @layout.has_places_of(old @layout) and @bytes == old @bytes
  }

  claim if every (field, cell) in wanted { (old self).can_stay(field, cell) } {
    @layout.has_places_of(old @layout)
  }

  claim never panics except [too_large]

  crowded = @make_room_in_place(wanted)
  spec tried = self
  if not crowded.is_empty() { @make_room_in_new_layout(crowded) }

  prove every (field, cell) in wanted {
    @can_store(field, cell) and has_widened(old self, self, field, cell)
  } by {
    prove has_tried_in_place(old self, tried, (field, cell), crowded)
    prove (old self).can_stay(field, cell) == every each in crowded { each.0 != field }
  }
}

fn Batch.make_room_in_new_layout(edit self, crowded: [(Int, Cell)]) {
  proved require are_accepted(@layout, crowded)
  proved require every (field, cell) in crowded { not @has_room(field, cell) }

  claim keeps_the_rest(old self, self, crowded)
  claim every (field, cell) in crowded {
    @can_store(field, cell)
      and is_widened_for((old @layout.slots)[field].field, @layout.slots[field].field, cell, false)
  }

  claim never panics except [too_large]

  @lay_out_again(crowded)

  // A field that has gained a bit still has to reserve one of its new values.
  if not @make_room_in_place(crowded).is_empty() {
    panic("a field is still crowded in a new layout")
  }
}

// Makes what room it can without moving any field. Returns the cells that still don't fit.
fn Batch.make_room_in_place(edit self, wanted: [(Int, Cell)]) -> List<(Int, Cell)> {
  proved require are_accepted(@layout, wanted)

  claim keeps_the_rest(old self, self, wanted) and @layout.has_places_of(old @layout)
  claim are_accepted(@layout, result)
  claim result.is_empty() == every (field, cell) in wanted { (old self).can_stay(field, cell) }
  claim every (field, cell) in result {
    wanted.has((field, cell))
      and not (old self).can_stay(field, cell)
      and not @has_room(field, cell)
  }

  claim every each in wanted { has_tried_in_place(old self, self, each, result) }
  claim if every (field, cell) in wanted { (old self).has_room(field, cell) } {
    @bytes == old @bytes
  }

  claim never panics

  var crowded = List<(Int, Cell)>()
  for done, (field, cell) in wanted {
    invariant every index, slot in old @layout.slots {
      @layout.slots[index] == slot or any i in 0..done { wanted[i].0 == index }
    }

    invariant every each in crowded {
      any i in 0..done { wanted[i] == each }
    }

    invariant every i in 0..done { has_tried_in_place(old self, self, wanted[i], crowded) }
    invariant if every (index, each) in wanted { (old self).has_room(index, each) } {
      @bytes == old @bytes
    }

    invariant every (index, misfit) in crowded { not (old self).can_stay(index, misfit) }

    proof stays_spare(old self, self, field)
    if not @try_make_room(field, cell) { crowded.push((field, cell)) }
  }

  crowded
}

// Returns false if the field can't store the cell unless the batch is laid out again.
fn Batch.try_make_room(edit self, field: Int, cell: Cell) -> Bool {
  proved require is_accepted(@layout, field, cell)

  claim result == (old self).can_stay(field, cell)
  claim if result and not (old self).can_store(field, cell) {
    has_changed_markers(old self, self, field, cell)
  } else {
    identical(self, old self)
  }

  claim if (old self).has_room(field, cell) { @bytes == old @bytes }
  claim never panics

  if @layout.field(field).encode(cell) is not none { return true }
  if @layout.field(field).is_too_narrow_for(cell) { return false }

  match @layout.field(field).representation {
    :reserved(_) => @reserve_another_value(field, cell)
    :bitmap(_) => false
    :codes(_) => cell is :blank(reason) and @take_free_code(field, reason)
  }
}

fn Batch.take_free_code(edit self, field: Int, reason: Reason) -> Bool {
  proved require 0 <= field < @layout.slots.size

  claim result == (old @layout.slots)[field].field.representation.has_free_code()
    and @bytes == old @bytes
  claim if result {
    has_changed_markers(old self, self, field, :blank(reason))
  } else {
    identical(self, old self)
  }

  claim never panics

  @layout.take_free_code(field, reason)
}

// Gives each of these fields more bits, and rewrites the records once for all of them.
fn Batch.lay_out_again(edit self, crowded: [(Int, Cell)]) {
  proved require are_accepted(@layout, crowded)
  proved require every (field, cell) in crowded { not @has_room(field, cell) }

  claim keeps_the_rest(old self, self, crowded)
  claim every (field, cell) in crowded {
    @can_stay(field, cell)
      and has_more_room((old @layout.slots)[field].field, @layout.slots[field].field, cell)
  }

  claim never panics except [too_large]

  var fields = @layout.slots.map(slot => slot.field)
  for done, (field, cell) in crowded {
    invariant fields.size == @layout.slots.size and every i, slot in @layout.slots {
      has_room_of(fields[i], slot.field)
        and (fields[i] == slot.field or any j in 0..done { crowded[j].0 == i })
    }

    invariant every j in 0..done {
      has_more_room(@layout.slots[crowded[j].0].field, fields[crowded[j].0], crowded[j].1)
    }

    fields[field] = with_more_room(fields[field], cell)
  }

  layout = Layout.packed(fields) catch e { panic("fields with more room make a bad layout: {e}") }
  proof roomier_layout_fits(@view(), layout)
  self = Batch.convert(@view(), layout) catch e {
    panic("the records don't fit a layout with more room: {e}")
  }

  prove every (field, cell) in crowded { @can_stay(field, cell) } by {
    gains_spare(old self, self, field)
  }
}

// Takes a field that can't make room for a cell in its place, and returns it wider or with a tag.
fn with_more_room(field: Field, cell: Cell) -> Field {
  proved require field.is_valid()
    and not field.can_store(cell)
    and if cell is :number(value) {
      field.kind.has(value)
    } else {
      not field.representation.has_free_code()
    }

  claim has_room_of(result, field) and has_more_room(field, result, cell)
  claim never panics

  if cell is :number(value) and field.is_too_narrow_for(cell) {
    field.stored_in(field.kind.bits_for(value))
  } else if field.representation is :reserved(_) and field.is_narrowed() {
    field.stored_in(field.stored_kind().bits + 1)
  } else {
    with_tag(field, cell)
  }
}

// Returns the field with a bitmap or codes, for its reasons and this cell's.
fn with_tag(field: Field, cell: Cell) -> Field {
  proved require field.is_valid()
    and not field.can_store(cell)
    and not field.representation.has_free_code()
    and not field.is_too_narrow_for(cell)
  claim has_room_of(result, field) and result.stored_bits == field.stored_bits
  claim result.can_store(cell)
  claim never panics

  var reasons = field.representation.reasons()
  if cell is :blank(reason) { reasons.push(reason) }
  proof {
    pigeonhole_in_range(reasons, reason => Int(reason), 0, 256)
    if field.representation is :codes(codes) { full_code_is_narrow(codes) }
  }

  Field {
    ..field,
    representation: smallest_tag(reasons, min_bits: field.representation.tag_bits()),
  }
}

// Gives an unused value to a new reason, or to the marker that a number collides with. Everything
// stays in its place. Returns false if the field has no unused value.
fn Batch.reserve_another_value(edit self, field: Int, cell: Cell) -> Bool {
  require @layout.field(field).representation is :reserved(_)
  proved require is_misfit(@layout, field, cell)

  claim result == any value: Int { (old self).is_spare(field, value) }
  claim if result {
    has_changed_markers(old self, self, field, cell)
  } else {
    identical(self, old self)
  }

  claim never panics

  match cell {
    :blank(reason) => {
      usage = @usage(field)
      proof window_has_spare(self, field, usage)
      value = usage.unused(1).first() else return false
      @add_marker(field, Marker { value, reason })
    }
    :number(collided) => {
      value = @next_spare(field, collided) else return false
      @move_marker(field, collided, value)
    }
  }

  true
}

// Returns the first spare value that a marker comes to, on its way round the circle.
fn Batch.next_spare(self, field: Int, from: Int) -> Int? {
  proved require is_misfit(@layout, field, :number(from))
  claim @is_next_spare(field, from, result)
  claim never panics

  slot = @layout.slots[field]
  (kind, most_used) = (slot.value.kind, @size + slot.markers.size)
  if i128(1) << kind.bits <= 2 * (most_used + 1) {
    usage = @usage(field)
    return first_on_circle(kind, from, 1 << kind.bits, value => usage.is_unused(value))
  }

  // The kind has more values than a usage tracks. But then most are spare, so few need a scan.
  first_on_circle(kind, from, min(most_used + 1, max_scans), value => @scan_for_spare(field, value))
    else @next_spare_by_set(field, from)
}

// With no limit, numbers that follow the circle would each cost a scan of the records.
const max_scans = 16

fn Batch.scan_for_spare(self, field: Int, value: Int) -> Bool {
  require 0 <= field < @layout.slots.size, @layout.field(field).representation is :reserved(_)
  claim result == @is_spare(field, value)
  claim never panics

  slot = @layout.slots[field]
  slot.field.encode(:number(value)) is not none
    and @size.all_below(record => slot.value.load(@bytes, record * @layout.record_size) != value)
}

// This is slower than a few scans, but takes no longer however many values it has to pass.
fn Batch.next_spare_by_set(self, field: Int, from: Int) -> Int? {
  proved require is_misfit(@layout, field, :number(from))
    and @size + @layout.slots[field].markers.size < 1 << @layout.slots[field].value.kind.bits
  claim @is_next_spare(field, from, result)
  claim never panics

  slot = @layout.slots[field]
  values = List.filled_by(@size, record => slot.value.load(@bytes, record * @layout.record_size))
    + slot.markers.map(marker => marker.value)
  used = Set.of(values)
  prove every value: Int {
    @is_spare(field, value) == (slot.value.kind.has(value) and not used.has(value))
  }

  proof circle_has_unused(slot.value.kind, from, values)
  first_on_circle(slot.value.kind, from, values.size + 1, value => not used.has(value))
}

fn Batch.add_marker(edit self, field: Int, marker: Marker) {
  proved require @is_spare(field, marker.value)
  claim has_changed_markers(old self, self, field, :blank(marker.reason))
  claim never panics

  spec was = @layout.slots[field].field
  @layout.set_reserved(field, @layout.slots[field].markers + [marker])
  prove every stored: Stored {
    stored.value == marker.value or @layout.slots[field].field.decode(stored) == was.decode(stored)
  }
}

// Has the marker at one value stand at another, in the layout and in every record.
fn Batch.move_marker(edit self, field: Int, from: Int, to: Int) {
  proved require @is_spare(field, to) and is_misfit(@layout, field, :number(from))
  claim has_changed_markers(old self, self, field, :number(from))
  claim never panics

  spec was = @layout.slots[field].field
  replace_value(@layout, edit @bytes, @size, field, from, to)
  @layout.set_reserved(field, @layout.slots[field].markers.map(marker => {
    if marker.value == from { Marker { value: to, reason: marker.reason } } else { marker }
  }))

  prove every value: Int {
    value == to
      or @layout.slots[field].field.decode(Stored {
        value: if value == from { to } else { value },
        tag: 0,
      }) == was.decode(Stored { value, tag: 0 })
  }
}

// Notes a field's numbers and its reserved values. At least half of a wide field's window is
// unused.
fn Batch.usage(self, field: Int) -> Usage {
  proved require 0 <= field < @layout.slots.size
    and @layout.slots[field].field.representation is :reserved(_)
  claim @has_usage(field, result)

  claim never panics

  slot = @layout.slots[field]
  var usage = Usage(slot.field.stored_kind(), 2 * (@size + slot.markers.size + 1))
  spec empty = usage
  for done, marker in slot.markers {
    invariant every value: Int {
      usage.is_unused(value)
        == (empty.is_unused(value) and every i in 0..done { slot.markers[i].value != value })
    }

    usage.note(marker.value)
  }

  for record in 0..@size {
    invariant every value: Int {
      usage.is_unused(value)
        == (empty.is_unused(value)
          and slot.field.can_store(:number(value))
          and every done in 0..record { @layout.value_in(@bytes, done, field) != value })
    }

    usage.note(slot.value.load(@bytes, record * @layout.record_size))
  }

  usage
}

fn replace_value(layout: Layout, edit bytes: [u8], count: Size, field: Int, from: Int, to: Int) {
  proved require bytes.size == count * layout.record_size
    and 0 <= field < layout.slots.size
    and layout.slots[field].field.stored_kind().has(to)
  claim is_replaced(layout, old bytes, bytes, count, count, field, from, to)
  claim never panics

  span = layout.slots[field].value
  for record in 0..count {
    invariant is_replaced(layout, old bytes, bytes, count, record, field, from, to)

    start = record * layout.record_size
    if span.load(bytes, start) == from {
      spec was = bytes
      span.store(edit bytes, start, to)
      proof span_is_its_own(layout, was, bytes, record, field, span)
      prove every other in 0..count {
        other == record
          or layout.value_in(bytes, other, field) == layout.value_in(was, other, field)
      } by {
        other_start = other * layout.record_size
        prove other_start + layout.record_size <= start or start + layout.record_size <= other_start
        same_bits_same_value(span, was, other_start, bytes, other_start)
      }
    }
  }
}
