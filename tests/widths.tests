// What the calls that don't write make of a field whose stored width is below its declared one.
import blanks { Batch, CantStore, Field, Layout, Obstacle, Placed, Survey, View, signed, unsigned }
import bytes
import ./helpers { cells_of, reserving }
import ./samples { narrow_bytes, narrow_layout, wide_bytes, wide_cells, wide_layout }

test "a layout tells both widths, and only the stored one takes room" {
  (wide, narrow) = (wide_layout(), narrow_layout())
  expect wide.field(0).stored_kind() == unsigned(32) and wide.field(1).stored_kind() == signed(16)
  expect narrow.field(0).kind == unsigned(32) and narrow.field(0).stored_kind() == unsigned(4)
  expect narrow.field(1).kind == signed(16) and narrow.field(1).stored_kind() == signed(3)
  expect cells_of(View.new(narrow, narrow_bytes)) == wide_cells
}

test "a stored width can't be above the declared one" {
  field = Field { name: "a", kind: unsigned(8), stored_bits: each(9, 64) }
  expect Layout.packed([field]) fails :bad_field("a", :stored_too_wide)
  expect Layout.new(8, [Placed { field, at: 0 }]) fails :bad_field("a", :stored_too_wide)
  expect Layout.packed([Field { ..field, stored_bits: 8 }]).field(0).stored_kind() == unsigned(8)
}

test "markers and byte order go by the stored width" {
  field = Field { name: "a", kind: unsigned(32), stored_bits: 12 }
  too_high = Field { ..field, representation: reserving([(4096, 1)]) }
  expect Layout.packed([too_high]) fails :bad_field("a", :marker_out_of_range)
  expect Layout.new(4, [Placed { field, at: 0, order: :big }]) fails :bad_field("a", :partial_byte)

  layout = Layout.new(2, [Placed { field: Field { ..field, stored_bits: 16 }, at: 0, order: :big }])
  expect View.new(layout, [1, 2]).get(0, 0) == :number(258)
}

test "records convert to and from a narrowed layout" {
  (wide, narrow) = (wide_layout(), narrow_layout())
  expect Batch.convert(View.new(wide, wide_bytes), narrow).bytes == narrow_bytes
  expect Batch.convert(View.new(narrow, narrow_bytes), wide).bytes == wide_bytes
}

test "converting never widens its target" {
  (wide, narrow) = (wide_layout(), narrow_layout())
  (boxes, obstacle) = each((16, Obstacle.out_of_range), (15, Obstacle.reserved_value))
  expect Batch.convert(View.new(wide, [u8(boxes), 0, 0, 0, 0, 0]), narrow) fails CantStore {
    record: 0,
    field: "boxes",
    cell: :number(boxes),
    obstacle,
  }
}

test "surveying and compacting work within the stored width" {
  (wide, narrow) = (wide_layout(), narrow_layout())
  expect Batch.compact(View.new(wide, wide_bytes)).layout.record_size == 6

  records = View.new(narrow, narrow_bytes)
  boxes = Survey(records).fields[0]
  expect boxes.unused == [15, 14]
  expect boxes.kind == unsigned(32) and boxes.stored_kind() == unsigned(4)

  batch = Batch.compact(records)
  expect batch.layout == narrow and batch.bytes == narrow_bytes
}

test "a stored width that equals the declared one is kept as it was given, until it's narrowed" {
  plain = Field { name: "a", kind: unsigned(8) }
  (left_out, given) = (Layout.packed([plain]), Layout.packed([Field { ..plain, stored_bits: 8 }]))
  expect given != left_out
  expect bytes.try_decode<Layout>(bytes.encode(given)) == given

  records = View.new(given, [200])
  expect Batch.compact(records).layout == given and Batch.narrow(records).layout == left_out
}
