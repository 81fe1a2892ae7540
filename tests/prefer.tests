import blanks {
  Batch, Cell, Codes, Field, Kind, Layout, Marker, Reason, Representation, View, signed, unsigned,
}
import bytes
import random
import ./helpers { cells_of, format_of, layout_of, markers, one_field, reserving }
import ./model {
  any_format, any_kinds, any_preferred, any_records, lowest, preferring, stored_kind, write,
}
import ./samples { narrow_bytes, wide_bytes, wide_cells, wide_layout }

// A field that starts with these takes a code for each reason, and so reserves no value.
const free_codes: Representation = :codes(Codes { kind: unsigned(9), markers: [] })

fn compacted_sample(pairs: [(Int, Reason)]) -> Batch {
  layout = wide_layout()
  Batch.compact(View.new(layout, wide_bytes), markers(pairs))
}

// Expects the layout and the bytes that the plain version makes of a batch that had no list.
fn expect_prefers(batch: Batch, plain: Batch, preferred: [Marker]) {
  cells = cells_of(plain.view())
  fields = List.filled_by(
    plain.layout.field_count(),
    i => preferring(plain.layout.field(i), cells.map(row => row[i]), preferred),
  )
  expect batch.layout == Layout.packed(fields) and cells_of(batch.view()) == cells
  expect batch.bytes == write(format_of(batch.layout), cells)
}

fn expect_agrees(records: View, preferred: [Marker]) {
  expect_prefers(Batch.compact(records, preferred), Batch.compact(records), preferred)
  expect_prefers(Batch.narrow(records, preferred), Batch.narrow(records), preferred)
}

const familiar_bytes: [u8] = [
  12, 0, 0, 0, 253, 255,
  0, 0, 0, 0, 2, 0,
  15, 39, 0, 0, 0, 0,
  14, 39, 0, 0, 15, 39,
]

test "each field reserves the preferred values of its own reasons" {
  batch = compacted_sample([(9999, 1), (9998, 2)])
  expect batch.layout.field(0).representation == reserving([(9999, 1), (9998, 2)])
  expect batch.layout.field(1).representation == reserving([(9999, 1)])
  expect batch.bytes == familiar_bytes
}

test "a reason gets the first of its values that the field can hold" {
  batch = compacted_sample([(-1, 1), (9999, 1)])
  expect batch.layout.field(0).representation == reserving([(9999, 1), (4_294_967_295, 2)])
  expect batch.layout.field(1).representation == reserving([(-1, 1)])
  expect compacted_sample([(9999, 1), (-1, 1)]).layout.field(1).representation
    == reserving([(9999, 1)])
}

test "narrowing passes over a value that its widths can't hold" {
  layout = wide_layout()
  records = View.new(layout, wide_bytes)
  batch = Batch.narrow(records, markers([(9999, 1), (9, 1)]))
  expect batch.layout == Layout.packed([
    Field { ..layout.field(0), stored_bits: 4, representation: reserving([(9, 1), (15, 2)]) },
    Field { ..layout.field(1), stored_bits: 3, representation: reserving([(3, 1)]) },
  ])
  expect batch.bytes == [92, 32, 9, 63]
  expect Batch.narrow(records, []).bytes == narrow_bytes
}

test "a field keeps its preferred values as it widens" {
  layout = wide_layout()
  var batch = Batch.narrow(View.new(layout, wide_bytes), markers([(9999, 1), (9, 1)]))
  batch.set(0, 0, :number(70_000))
  expect batch.layout.field(0).representation == reserving([(9, 1), (15, 2)])
  expect cells_of(batch.view())[1..] == wide_cells[1..]
}

test "a value goes to one reason, and the other reasons take the highest that are left" {
  (preferred, first, second) = each(
    (markers([(255, 2)]), 254, 255),
    (markers([(99, 2), (99, 1)]), 255, 99),
    (markers([(99, 7), (99, 1)]), 99, 255),
  )

  column = one_field(unsigned(8), [:number(5), :blank(1), :blank(2)], free_codes)
  batch = Batch.compact(column.view(), preferred)
  expect batch.layout.field(0).representation == reserving([(first, 1), (second, 2)])
  expect batch.bytes == [5, u8(first), u8(second)]
}

test "a value that a real number equals is passed over, in that field alone" {
  batch = compacted_sample([(12, 1), (0, 1), (2, 1), (0, 2)])
  expect batch.layout.field(0).representation == reserving([(2, 1), (4_294_967_295, 2)])
  expect batch.layout.field(1).representation == reserving([(12, 1)])
  expect cells_of(batch.view()) == wide_cells
}

test "an old marker, or the value beside a code, isn't a real number" {
  expect compacted_sample([(9998, 1), (9999, 2)]).layout.field(0).representation
    == reserving([(9998, 1), (9999, 2)])

  column = one_field(unsigned(8), [:number(5), :blank(1)], free_codes)
  expect Batch.compact(column.view(), markers([(0, 1)])).bytes == [5, 0]
}

test "a real number is found in any part of a large batch" {
  layout =
    Layout.packed([Field { name: "a", kind: unsigned(8), representation: reserving([(1, 1)]) }])
  var values = List.filled(40_000, u8(0))
  values[1] = 1
  values[each(0, 16_383, 16_384, 39_999)] = 99
  batch = Batch.compact(View.new(layout, values), markers([(99, 1), (98, 1)]))
  expect batch.layout.field(0).representation == reserving([(98, 1)])
}

test "a list has no effect on codes or a bitmap" {
  coded =
    one_field(unsigned(2), [:number(0), :number(1), :blank(1), :blank(2), :blank(3)], free_codes)
  batch = Batch.compact(coded.view(), markers([(3, 1)]))
  expect batch.layout.field(0).representation
    == :codes(Codes { kind: unsigned(2), markers: markers([(1, 1), (2, 2), (3, 3)]) })
  expect batch.bytes == [0, 1, 4, 8, 12] and batch == Batch.compact(coded.view())

  full = one_field(unsigned(1), [:number(0), :number(1), :blank(1)], free_codes)
  expect Batch.compact(full.view(), markers([(0, 1)])) == Batch.compact(full.view())
}

test "a write doesn't remember the list" {
  var batch = compacted_sample([(9999, 1), (9998, 2), (9997, 3)])
  expect batch == compacted_sample([(9999, 1), (9998, 2)]) and batch.bytes == familiar_bytes

  batch.set(1, 0, :blank(3))
  expect batch.layout.field(0).representation
    == reserving([(9999, 1), (9998, 2), (4_294_967_295, 3)])

  // A real 9999 moves that marker, like any other.
  expect batch.set(0, 0, :number(9999)) == :layout_changed
  expect batch.get(0, 0) == :number(9999) and batch.get(2, 0) == :blank(1)
}

test "a saved layout keeps its preferred values, until it's compacted with no list" {
  saved = bytes.encode(compacted_sample([(9999, 1), (9998, 2)]).layout)
  layout = try bytes.try_decode<Layout>(saved)
  records = View.new(layout, familiar_bytes)
  expect cells_of(records) == wide_cells

  batch = Batch.compact(records)
  expect batch.layout.field(0).representation == reserving([(4_294_967_295, 1), (4_294_967_294, 2)])
  expect batch.layout.field(1).representation == reserving([(32_767, 1)])
  expect compacted_sample([]) == batch
}

test "every list of three entries, for every mix of a two-bit field's numbers" {
  kind = Kind { bits: 2, is_signed: each(false, true) }
  mix = each(0..16)
  numbers = List.filled_by(4, i => i).filter(i => (mix >> i) & 1 == 1)
  reasons = List.filled_by(each(2, 3), i => Cell.blank(u8(i)))
  column = one_field(kind, numbers.map(i => Cell.number(lowest(kind) + i)) + reasons, free_codes)
  all = List.filled_by(12, i => Marker { value: lowest(kind) + i % 4, reason: u8(i / 4) })
  for i in 0..12 * 12 * 12 {
    expect_agrees(column.view(), [all[i % 12], all[i / 12 % 12], all[i / 144]])
  }
}

test "every reason there is can have a preferred value, at either end of the range" {
  kind = each(unsigned(8), signed(64))
  column = one_field(kind, List.filled_by(256, i => :blank(u8(i))), free_codes)
  step = each(1, 2)
  ends = markers([(Int.max_value(), 9), (Int.min_value(), 7)])
  expect_agrees(
    column.view(),
    ends + List.filled_by(256 / step, i => Marker { value: 255 - i, reason: u8(255 - step * i) }),
  )
}

test "any records take any list as the plain version says" (seed: u32) {
  var rng = random.new(seed)
  format = any_format(edit rng, any_kinds(edit rng))
  layout = layout_of(format)
  stored = write(format, any_records(edit rng, [format]), filler: u8.wrap(rng.next()))
  records = View.new(layout, stored)
  fields = format.fields + Batch.narrow(records).layout.placed_fields()
  expect_agrees(records, any_preferred(edit rng, fields.map(placed => stored_kind(placed.field))))
}

test "a reason with no entry avoids the list's values, even those that were passed over" {
  lone = one_field(unsigned(8), [:blank(2)], free_codes)
  expect Batch.compact(lone.view(), markers([(255, 1)])).bytes == [254]
  expect Batch.compact(lone.view()).bytes == [255]

  both = one_field(unsigned(8), [:number(5), :blank(1), :blank(2)], free_codes)
  expect Batch.compact(both.view(), markers([(99, 1), (255, 1)])).bytes == [5, 99, 254]

  small = one_field(unsigned(8), [:number(12), :blank(2)], free_codes)
  batch = Batch.narrow(small.view(), markers([(15, 1)]))
  expect batch.layout.field(0).stored_bits == 4 and batch.bytes == [12, 14]
}

test "a reason takes another's value if no other is left, and the field gains no bits" {
  full = one_field(unsigned(2), [:number(0), :number(1), :blank(2), :blank(3)], free_codes)
  compact = Batch.compact(full.view(), markers([(3, 1)]))
  expect compact.layout.field(0).representation == reserving([(2, 2), (3, 3)])
  expect compact.bytes == [0, 1, 2, 3]

  small = one_field(unsigned(8), [:number(0), :number(1), :number(2), :blank(2)], free_codes)
  field = Batch.narrow(small.view(), markers([(3, 1)])).layout.field(0)
  expect field.stored_bits == 2 and field.representation == reserving([(3, 2)])
}

test "an unlisted value is found below any run of used and listed ones, if there is one" {
  kind = each(unsigned(8), signed(9), unsigned(10), signed(64))
  run = each(1, 254, 255, 256, 257, 258, 259, 510, 511, 512, 700)
  period = each(1, 2, 1000)
  var cells: List<Cell> = [:blank(2), :blank(3)], preferred = List<Marker>()
  for depth in 0..min(run, 1 << min(kind.bits, 10)) {
    value = kind.highest() - depth
    if depth % period == 0 {
      preferred.push(Marker { value, reason: 1 })
    } else {
      cells.push(:number(value))
    }
  }

  column = one_field(kind, cells, free_codes)
  expect_agrees(column.view(), preferred)
}

test "a number in any part of a large batch rules an unlisted value out" {
  layout =
    Layout.packed([Field { name: "a", kind: unsigned(8), representation: reserving([(1, 2)]) }])
  var values = List.filled(40_000, u8(0))
  values[1] = 1
  values[each(0, 16_383, 16_384, 39_999)] = 254
  batch = Batch.compact(View.new(layout, values), markers([(255, 1)]))
  expect batch.layout.field(0).representation == reserving([(253, 2)])
}
