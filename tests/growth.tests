// A layout may come from a file, so no call's work may grow with the square of its size. At these
// sizes, such a call would use up a test's limit on steps.
import blanks {
  Batch, Cell, Codes, Field, Layout, Marker, Representation, Survey, View, signed, unsigned,
}
import bytes
import random
import ./helpers { cells_of }

// Writes the records, and takes them through each of the package's other calls.
fn expect_every_call_works(fields: [Field], records: [List<Cell>]) {
  layout = Layout.packed(fields)
  expect bytes.try_decode<Layout>(bytes.encode(layout)) == layout

  var batch = Batch(layout)
  for cells in records { expect batch.push(cells) == :layout_changed }
  view = View.new(batch.layout, batch.bytes)
  expect cells_of(view) == records and Survey(view).fields.size == fields.size
  expect Batch.convert(Batch.compact(view).view(), batch.layout) == batch
  expect Batch.convert(Batch.narrow(view).view(), batch.layout) == batch

  preferred = [Marker { value: 7, reason: 1 }, Marker { value: 7, reason: 3 }]
  expect Batch.convert(Batch.narrow(view, preferred).view(), batch.layout) == batch
}

test "every call copes with a field that has very many markers" {
  kind = unsigned(18)
  var values = List.filled_by(kind.highest() - 1, i => i + 1), rng = random.new(1)
  if each(false, true) { rng.shuffle(edit values) }
  markers = values.map(value => Marker { value, reason: u8(value % 3) })
  representation = each(Representation.reserved(markers), :codes(Codes { kind, markers }))

  // Two values are spare, and one code. These use them up, and then need a new layout.
  collision: List<Cell> = if representation is :reserved(_) { [:number(1)] } else { [] }
  cells = collision + [Cell.blank(3), :blank(4)]
  expect_every_call_works([Field { name: "a", kind, representation }], cells.map(cell => [cell]))
}

// Some formats mark a blank with any negative number. This is very slow if each marker is compared
// with all the others.
test "a field can reserve a quarter of a million values" {
  markers = List.filled_by(1 << 18, i => Marker { value: -1 - i, reason: 1 })
  field = Field { name: "a", kind: signed(19), representation: :reserved(markers) }
  expect Layout.packed([field]).field(0) == field
}

test "every call copes with very many fields" {
  count = 100_000
  fields = List.filled_by(count, i => Field { name: "f{i}", kind: signed(1) })

  // Each field reserves a value, moves it, takes a bitmap, and then takes codes.
  cells = [Cell.blank(1), :number(0), :number(-1), :blank(2)]
  expect_every_call_works(fields, cells.map(cell => List.filled(count, cell)))
}

// This is very slow if the layout is made again for each field that changes.
test "a push can change thousands of fields at once" {
  field_count = 3000
  var batch = Batch(Layout.packed(List.filled_by(field_count, i => Field {
    name: "f{i}",
    kind: unsigned(1),
  })))

  cells =
    [Cell.blank(1), :number(1), :number(0), :blank(2)].map(cell => List.filled(field_count, cell))
  for row in cells { expect batch.push(row) == :layout_changed }
  expect cells_of(batch.view()) == cells
}

test "very many fields widen at once" {
  count = 100_000
  fields = List.filled_by(count, i => Field { name: "f{i}", kind: signed(8), stored_bits: 1 })
  var batch = Batch(Layout.packed(fields))

  // Each field fills its one bit, gains another for a reason, and then more for a number.
  records =
    [Cell.number(0), :number(-1), :blank(1), :number(9)].map(cell => List.filled(count, cell))
  for cells in records { batch.push(cells) }
  expect cells_of(batch.view()) == records and 8 * batch.layout.record_size == 5 * count
}

test "a very long list isn't compared with each record" {
  count = 200_000
  var batch = Batch(Layout.packed([Field { name: "a", kind: unsigned(32) }]))
  batch.push([:blank(1)])
  for value in 0..count { batch.push([:number(value)]) }

  // Real numbers rule out every entry but the last.
  preferred = List.filled_by(count + 1, value => Marker { value, reason: 1 })
  expect Batch.compact(batch.view(), preferred).layout.field(0).representation
    == :reserved([preferred[count]])
}

test "an unlisted value is found below very many numbers and entries" {
  (count, top) = (200_000, unsigned(32).highest())
  var batch = Batch(Layout.packed([Field { name: "a", kind: unsigned(32) }]))
  for i in 0..count { batch.push([:number(top - 2 * i - 1)]) }
  batch.push([:blank(2)])

  preferred = List.filled_by(count, i => Marker { value: top - 2 * i, reason: 1 })
  expect Batch.compact(batch.view(), preferred).layout.field(0).representation
    == :reserved([Marker { value: top - 2 * count, reason: 2 }])
}
