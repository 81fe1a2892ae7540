// What holds for any write. moving_markers.tests, codes.tests and widen.tests each cover one way of
// making room.
import blanks { Batch, Bitmap, CantStore, Cell, Field, Layout, Placed, unsigned }
import random
import ./helpers { batch_from_bytes, cells_of, format_of, layout_of, one_field }
import ./model {
  added_bits, any_cell_for, any_format, any_kinds, any_records, can_store, field_after,
  is_out_of_room, reasons_in, widened, write,
}
import ./samples { report_bytes, report_layout }

test "a write that's refused changes nothing, even if its other cells needed room" {
  layout = report_layout()
  before = batch_from_bytes(layout, report_bytes)
  var batch = copy before
  bad = Cell.number(each(-1, 256, Int.min_value(), Int.max_value()))
  expect batch.set(1, 2, bad) fails CantStore { record: 1, obstacle: :out_of_range, .. }
  expect batch.push([:number(9999), :blank(7), bad]) fails CantStore {
    record: 4,
    field: "soap",
    ..,
  }

  expect batch == before
}

test "writes that alternate between reasons change the layout once for each" {
  var batch = one_field(unsigned(8), [:number(0)]), changes = 0
  for i in 0..100 {
    if batch.set(0, 0, :blank(u8(i % 2))) == :layout_changed { changes += 1 }
  }

  expect changes == 2
}

test "any writes agree with a plain list of cells" (seed: u32) {
  var rng = random.new(seed)
  kinds = any_kinds(edit rng)
  format = any_format(edit rng, kinds)
  var cells = any_records(edit rng, [format]).first_items(12).list()
  layout = layout_of(format)
  bytes = write(format, cells, filler: 0xff)
  var batch = batch_from_bytes(layout, bytes)

  for _ in 0..30 {
    before = copy batch.layout
    row = before.placed_fields().map(placed => any_cell_for(edit rng, placed.field))
    (outcome, did_fit) = if cells.is_empty() or rng.chance(0.3) {
      cells.push(row)
      (batch.push(row), kinds.size.all_below(i => can_store(before.field(i), row[i])))
    } else {
      (record, i) = (rng.below(cells.size), rng.below(kinds.size))
      cells[record][i] = row[i]
      (batch.set(record, i, row[i]), can_store(before.field(i), row[i]))
    }

    expect cells_of(batch.view()) == cells
    expect (outcome == :in_place) == did_fit and (batch.layout == before) == did_fit
  }

  expect batch.bytes == write(format_of(batch.layout), cells)
}

// Takes a field before and after it reserved another value for this cell.
fn expect_one_marker_changed(before: Field, after: Field, cell: Cell) {
  (:reserved(was), :reserved(now)) = (before.representation, after.representation)
    else panic("a field with an unused value took a tag")

  match cell {
    :blank(reason) =>
      expect now[..was.size] == was and now[was.size..].map(marker => marker.reason) == [reason]
    :number(collided) => {
      expect now.map(marker => marker.reason) == was.map(marker => marker.reason)
      expect was.size.all_below(i => (now[i] == was[i]) == (was[i].value != collided))
    }
  }
}

// Takes a field before and after it ran out of room for this cell.
fn expect_new_tag(before: Field, after: Field, cell: Cell) {
  blanks = List.filled_by(256, i => Cell.blank(u8(i)))
  reasons = reasons_in(blanks.filter(blank => blank == cell or can_store(before, blank)))
  var bits = max(1, added_bits(before))
  while 1 << bits <= reasons.size { bits += 1 }

  if bits == 1 {
    expect after.representation == :bitmap(Bitmap { reason: reasons[0] })
    return
  }

  :codes(codes) = after.representation else panic("a field with several reasons has no codes")
  expect codes.kind == unsigned(bits) and codes.present == 0
  expect codes.markers.map(marker => marker.value) == List.filled_by(reasons.size, i => i + 1)
  expect codes.markers.map(marker => marker.reason).sorted() == reasons
}

// Takes a batch before and after a write that left these cells in this record. Other programs read
// its bytes too, so it isn't enough that they read back through the new layout.
fn expect_least_change(before: Batch, after: Batch, record: Int, row: [Cell]) {
  (cells, placed) = (cells_of(before.view()), before.layout.placed_fields())
  fields = after.layout.placed_fields().map(now => now.field)
  var may_move = false, keeps_markers = true
  for i, was in placed {
    column = cells.map(other => other[i])
    field = widened(was.field, column, row[i])
    expect fields[i].kind == field.kind and fields[i].stored_bits == field.stored_bits
    if field != was.field { may_move = true }

    if is_out_of_room(field, column, row[i]) {
      may_move = true
      expect_new_tag(field, fields[i], row[i])
    } else if field_after(field, row[i]) is some(expected) {
      expect fields[i] == expected
    } else {
      expect_one_marker_changed(field, fields[i], row[i])
      if row[i] is :number(_) { keeps_markers = false }
    }
  }

  if may_move {
    expect after.layout == Layout.packed(fields)
    return
  }

  size = before.layout.record_size
  unmoved = List.filled_by(placed.size, i => Placed { ..placed[i], field: fields[i] })
  expect after.layout == Layout.new(size, unmoved)
  if keeps_markers {
    (start, end) = (record * size, min((record + 1) * size, before.bytes.size))
    expect after.bytes[..start] == before.bytes[..start]
    expect after.bytes[(record + 1) * size..] == before.bytes[end..]
  }
}

test "any write changes no more of a layout, or of other records, than it has to" (seed: u32) {
  var rng = random.new(seed)
  kinds = any_kinds(edit rng)
  format = any_format(edit rng, kinds)
  layout = layout_of(format)
  bytes = write(format, any_records(edit rng, [format]).first_items(12))
  var batch = batch_from_bytes(layout, bytes)

  for _ in 0..30 {
    before = copy batch
    row = before.layout.placed_fields().map(placed => any_cell_for(edit rng, placed.field))
    record = if batch.size == 0 or rng.chance(0.5) { batch.size } else { rng.below(batch.size) }
    if record == batch.size {
      batch.push(row)
    } else {
      i = rng.below(kinds.size)
      batch.set(record, i, row[i])
    }

    expect_least_change(before, batch, record, batch.view().record(record))
  }
}
