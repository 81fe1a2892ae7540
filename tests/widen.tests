// What happens when a narrowed field is given a cell that it has no room for.
import blanks {
  Batch, Bitmap, CantStore, Cell, Codes, Field, Kind, Layout, Representation, View, signed,
  unsigned,
}
import bytes
import ./helpers { cells_of, markers, one_field, reserving }
import ./samples { narrow_layout, wide_bytes, wide_cells, wide_layout }

fn narrow_sample() -> Batch {
  layout = wide_layout()
  Batch.narrow(View.new(layout, wide_bytes))
}

// A field of two stored bits, whose values are all in use.
fn full_field(kind: Kind) -> Batch {
  representation = reserving([(3, 1)])
  cells = [Cell.number(0), :number(1), :number(2), :blank(1)]
  batch = one_field(kind, cells, representation, stored_bits: 2)
  expect batch.layout == Layout.packed([Field { name: "a", kind, representation, stored_bits: 2 }])
  batch
}

test "a larger number widens its field to the least width that holds it" {
  var batch = narrow_sample()
  expect batch.set(1, 0, :number(300)) == :layout_changed
  expect batch.layout.field(0) == Field { ..narrow_layout().field(0), stored_bits: 9 }
  expect batch.bytes == [12, 10, 44, 5, 15, 0, 14, 6]
  expect batch.set(1, 0, :number(511)) == :in_place

  before = copy batch
  expect batch.set(1, 0, :number(each(4_294_967_296, -1))) fails CantStore {
    obstacle: :out_of_range,
    ..,
  }

  expect batch == before

  expect batch.set(1, 0, :number(4_294_967_295)) == :layout_changed
  expect batch.layout.field(0) == Field { ..narrow_layout().field(0), stored_bits: none }
  expect batch.set(1, 0, :number(0)) == :in_place
  expect Batch.narrow(batch.view()) == narrow_sample()
  expect cells_of(batch.view()) == wide_cells
}

test "a record that's refused widens nothing" {
  var batch = narrow_sample()
  expect batch.push([:number(300), :number(40_000)]) fails CantStore { field: "change", .. }
  expect batch == narrow_sample()
}

test "one record may widen a field and reserve a value in another" {
  var batch = narrow_sample()
  expect batch.push([:number(300), :blank(2)]) == :layout_changed
  expect batch.layout.field(0).stored_kind() == unsigned(9)
  expect batch.layout.field(1)
    == Field { ..narrow_layout().field(1), representation: reserving([(3, 1), (1, 2)]) }
  expect cells_of(batch.view()) == wide_cells + [[:number(300), :blank(2)]]
}

test "one record may widen several fields" {
  var batch = narrow_sample()
  expect batch.push([:number(16), :number(-5)]) == :layout_changed
  expect batch.layout.field(0).stored_kind() == unsigned(5)
  expect batch.layout.field(1).stored_kind() == signed(4)
  expect cells_of(batch.view()) == wide_cells + [[:number(16), :number(-5)]]
}

test "a marker that collides and has nowhere to go widens its field by a bit" {
  var batch = full_field(unsigned(each(3, 8)))
  expect batch.push([:number(3)]) == :layout_changed
  field = batch.layout.field(0)
  expect field.stored_kind() == unsigned(3)
  expect field.representation is :reserved([marker])
    and 4 <= marker.value <= 7
    and marker.reason == 1
  expect cells_of(batch.view()).flatten()
    == [:number(0), :number(1), :number(2), :blank(1), :number(3)]
}

test "a new reason that has no value widens its field by a bit" {
  var batch = full_field(unsigned(8))
  expect batch.push([:blank(2)]) == :layout_changed
  expect batch.layout.field(0).stored_kind() == unsigned(3)
  expect batch.layout.field(0).representation == reserving([(3, 1), (7, 2)])
}

test "a field takes a bitmap at its declared width" {
  var batch = full_field(unsigned(2))
  expect batch.push([:number(3)]) == :layout_changed
  expect batch.layout.field(0).stored_kind() == unsigned(2)
  expect batch.layout.field(0).representation == :bitmap(Bitmap { reason: 1 })
}

test "a field keeps its codes as it widens" {
  representation =
    Representation.codes(Codes { kind: unsigned(2), markers: markers([(1, 1), (2, 2), (3, 3)]) })
  field = Field { name: "a", kind: unsigned(2), representation, stored_bits: 1 }
  cells = [Cell.number(0), :number(1), :blank(1), :blank(2), :blank(3)]
  var batch = one_field(field.kind, cells, representation, field.stored_bits)
  expect batch.layout == Layout.packed([field])

  expect batch.push([:number(3)]) == :layout_changed
  expect batch.layout.field(0) == Field { ..field, stored_bits: none }
  expect batch.bytes == [0, 1, 4, 8, 12, 3]
}

test "a layout that was read back accepts its declared range" {
  var batch = Batch(try bytes.try_decode<Layout>(bytes.encode(narrow_layout())))
  cells = [Cell.number(4_294_967_295), :number(-32_768)]
  expect batch.push(cells) == :layout_changed
  expect batch.view().record(0) == cells and batch.layout.record_size == wide_layout().record_size
}

test "a field widens a bit at a time to either end of the widest kinds" {
  (kind, is_negative) = each((unsigned(63), false), (signed(64), false), (signed(64), true))
  var batch = Batch(Layout.packed([Field { name: "a", kind, stored_bits: 1 }]))
  var cells = List<Cell>()
  for bits in 2..=kind.bits {
    next = Kind { ..kind, bits }
    cell = Cell.number(if is_negative { next.lowest() } else { next.highest() })
    cells.push(cell)
    expect batch.push([cell]) == :layout_changed and batch.layout.field(0).stored_kind() == next
  }

  expect cells_of(batch.view()).flatten() == cells
}
