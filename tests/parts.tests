// A large batch is split into parts for several cores, so these put each rare cell in its own part.
import blanks {
  Batch, CantStore, Codes, Field, Layout, Marker, Placed, Survey, Tally, UnknownCode, View,
  unsigned,
}

const record_count = 40_000

// A record is a byte for its value, and a byte for its code.
fn coded_layout() -> Layout {
  markers = [Marker { value: 1, reason: 1 }, Marker { value: 2, reason: 2 }]
  Layout.packed([
    Field {
      name: "a",
      kind: unsigned(8),
      representation: :codes(Codes { kind: unsigned(8), markers }),
    },
  ])
}

fn common_bytes() -> List<u8> {
  List.filled_by(2 * record_count, i => if i % 2 == 0 { u8(i / 2 % 251) } else { 0 })
}

test "numbers and reasons from every part are kept" {
  layout = coded_layout()
  var bytes = common_bytes()
  for (record, value, code) in [
    (0, 0, 1),
    (16_383, 255, 0),
    (16_384, 253, 0),
    (20_000, 0, 1),
    (39_998, 0, 2),
    (39_999, 254, 0),
  ] {
    bytes[2 * record] = u8(value)
    bytes[2 * record + 1] = u8(code)
  }

  records = View.new(layout, bytes)
  field = Survey(records).fields[0]
  expect field.unused == [252, 251] and field.number_count == record_count - 3
  expect field.blanks == [Tally { reason: 1, count: 2 }, Tally { reason: 2, count: 1 }]

  batch = Batch.compact(records)
  expect batch.bytes.size == record_count
  expect Batch.convert(batch.view(), layout).bytes == bytes
}

// Records of nine bytes spill past their ends as they're written, and the largest count's parts
// aren't whole blocks.
test "padding is 0 at the edges of every part and block" {
  count = each(16_384, 16_385, 131_073)
  field = Field { name: "a", kind: unsigned(8) }
  (narrow, wide) = (Layout.packed([field]), Layout.new(9, [Placed { field, at: 64 }]))
  values = List.filled_by(count, i => u8(1 + i % 255))
  batch = Batch.convert(View.new(narrow, values), wide)
  expect batch.bytes.size == 9 * count
  expect batch.bytes.size.all_below(
    at => batch.bytes[at] == if at % 9 == 8 { values[at / 9] } else { 0 }
  )
}

test "a highest number in just one part isn't reserved" {
  layout = coded_layout()
  var bytes = common_bytes()
  bytes[3] = 1
  bytes[2 * each(0, 20_000, 39_999)] = 255
  expect Survey(View.new(layout, bytes)).fields[0].unused == [254]
}

test "a number in just one part decides a field's width" {
  layout = coded_layout()
  var bytes = List.filled(2 * record_count, u8(0))
  bytes[2 * each(0, 16_383, 16_384, 39_999)] = 16
  batch = Batch.narrow(View.new(layout, bytes))
  expect batch.layout.field(0).stored_kind() == unsigned(5)
  expect Batch.convert(batch.view(), layout).bytes == bytes
}

test "the first problem is reported, though a later part has one too" {
  layout = coded_layout()
  record = each(16_383, 16_384, 39_998)
  var bytes = common_bytes()
  for at in [record, 39_999] { bytes[2 * at + 1] = 1 }

  no_blanks = Layout.packed([Field { name: "a", kind: unsigned(8) }])
  expect Batch.convert(View.new(layout, bytes), no_blanks) fails CantStore {
    record,
    field: "a",
    cell: :blank(1),
    obstacle: :unknown_reason,
  }

  for at in [record, 39_999] { bytes[2 * at + 1] = 3 }
  expect View.new(layout, bytes) fails :unknown_code(UnknownCode { record, field: "a", code: 3 })
}
