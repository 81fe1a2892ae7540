import blanks { Batch, Bitmap, Cell, Field, Kind, Layout, View, signed, unsigned }
import random
import ./helpers { cells_of, format_of, format_with_every_code, layout_of, reserving }
import ./model { Format, any_format, any_kinds, any_records, highest, lowest, narrowed, write }
import ./samples { narrow_bytes, narrow_layout, wide_bytes, wide_layout }

// Narrows records, and expects the layout and the bytes that the plain version gives.
fn narrowed_batch(format: Format, cells: [List<Cell>]) -> Batch {
  layout = layout_of(format)
  bytes = write(format, cells, filler: 0xff)
  batch = Batch.narrow(View.new(layout, bytes))
  fields = List.filled_by(
    format.fields.size,
    i => narrowed(format.fields[i].field, cells.map(row => row[i])),
  )
  expect batch.layout == Layout.packed(fields) and cells_of(batch.view()) == cells
  expect batch.bytes == write(format_of(batch.layout), cells)
  batch
}

fn narrowed_column(kind: Kind, cells: [Cell]) -> Batch {
  narrowed_batch(format_with_every_code(kind), cells.map(cell => [cell]))
}

fn cells(numbers: [Int], reasons: [u8] = []) -> List<Cell> {
  numbers.map(n => Cell.number(n)) + reasons.map(reason => Cell.blank(reason))
}

test "the sample narrows to a byte a record" {
  layout = wide_layout()
  batch = Batch.narrow(View.new(layout, wide_bytes))
  expect batch.layout == narrow_layout() and batch.bytes == narrow_bytes
}

test "reports of twelve counts below a thousand narrow to ten bits a count" {
  layout = Layout.packed(List.filled_by(12, i => Field { name: "f{i}", kind: unsigned(32) }))
  var bytes = List<u8>()
  for i in 0..12 * 5000 { bytes.put_le32(u32(i % 997)) }
  batch = Batch.narrow(View.new(layout, bytes))
  expect batch.layout.record_size == 15 and Batch.convert(batch.view(), layout).bytes == bytes
}

test "a field gets the least width that leaves a value for each reason" {
  (column, bits, representation) = each(
    (cells([0, 1, 2, 3], [1]), 3, reserving([(7, 1)])),
    (cells([0, 3], [1, 2]), 2, reserving([(2, 1), (1, 2)])),
    (cells([], [1, 2, 3]), 2, reserving([(3, 1), (2, 2), (1, 3)])),
    (cells([]), 1, reserving([])),
    (cells([0, 1, 2], [1]), 2, reserving([(3, 1)])),
  )

  expect narrowed_column(unsigned(8), column).layout.field(0)
    == Field { name: "a", kind: unsigned(8), representation, stored_bits: bits }
}

test "a signed field stays signed" {
  (column, bits) = each(
    (cells([-128, 127]), 8),
    (cells([128]), 9),
    (cells([-129]), 9),
    (cells([Int.min_value()]), 64),
    (cells([Int.max_value()], [1]), 64),
  )

  expect narrowed_column(signed(64), column).layout.field(0).stored_kind() == signed(bits)
}

test "a field takes a bitmap or codes only if its declared width has too few values" {
  expect narrowed_column(unsigned(2), cells([0, 1, 2, 3], [1])).layout.field(0)
    == Field { name: "a", kind: unsigned(2), representation: :bitmap(Bitmap { reason: 1 }) }

  batch = narrowed_column(unsigned(2), cells([0, 1], [1, 2, 3]))
  expect batch.layout.field(0).stored_kind() == unsigned(1)
  expect batch.layout.field(0).representation is :codes(codes) and codes.kind == unsigned(2)
  expect batch.bytes == [0, 1, 2, 4, 6]
}

test "every reason there is fits beside a field's numbers" {
  kind = Kind { bits: each(8, 9, 63), is_signed: each(false, true) }
  numbers = List.filled_by(each(0, 1, 2, 128), i => i)
  _ = narrowed_column(kind, cells(numbers, List.filled_by(256, i => u8(i))))
}

test "every mix of a three-bit field's numbers and up to nine reasons" {
  kind = Kind { bits: 3, is_signed: each(false, true) }
  reasons = List.filled_by(each(0..=9), i => u8(i))
  for mix in 0..256 {
    numbers = List.filled_by(8, i => i).filter(i => (mix >> i) & 1 == 1)
    _ = narrowed_column(kind, cells(numbers.map(i => lowest(kind) + i), reasons))
  }
}

test "any records narrow as the plain version says, and then accept their whole range" (seed: u32) {
  var rng = random.new(seed)
  kinds = any_kinds(edit rng)
  format = any_format(edit rng, kinds)
  var batch = narrowed_batch(format, any_records(edit rng, [format]))
  expect Batch.narrow(batch.view()) == batch and Batch.compact(batch.view()) == batch

  ends = [cells(kinds.map(kind => lowest(kind))), cells(kinds.map(kind => highest(kind)))]
  expected = cells_of(batch.view()) + ends
  for row in ends { batch.push(row) }
  expect cells_of(batch.view()) == expected
}
