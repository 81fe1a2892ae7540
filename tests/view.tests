import blanks {
  BadRecords, Batch, Codes, Field, Layout, Placed, Representation, UnknownCode, View, signed,
  unsigned,
}
import ./helpers { cells_of, markers }
import ./samples { report_bytes, report_cells, report_layout }

test "all three representations are read in place" {
  layout = report_layout()
  expect cells_of(View.new(layout, report_bytes)) == report_cells
  expect View.new(layout, []).size == 0
}

test "a big-endian number has its high byte first" {
  layout = Layout.new(4, [
    Placed { field: Field { name: "a", kind: unsigned(8) }, at: 0 },
    Placed { field: Field { name: "b", kind: signed(24) }, at: 8, order: :big },
  ])

  records = View.new(layout, [7, 0xff, 0xfe, 0x00])
  expect records.get(0, 1) == :number(-512)
  var batch = Batch.convert(records, layout)
  batch.set(0, 1, :number(0x010203))
  expect batch.bytes == [7, 1, 2, 3]
}

test "a record that's cut short is refused" {
  layout = report_layout()
  expect View.new(layout, report_bytes[..each(13..18)]) fails :partial_record(2)
}

test "bytes that are cut short between two records are accepted" {
  layout = report_layout()
  expect cells_of(View.new(layout, report_bytes[..12])) == report_cells[..2]
}

test "a record that's cut short is named before an earlier one's unknown code" {
  codes = Codes { kind: unsigned(8), markers: markers([(67, 1)]) }
  layout = Layout.packed([Field { name: "b", kind: unsigned(8), representation: :codes(codes) }])
  expect View.new(layout, [5, 9, 6]) fails :partial_record(1)
  expect View.new(layout, [5, 9, 6, 0]) fails :unknown_code(UnknownCode {
    record: 0,
    field: "b",
    code: 9,
  })
}

test "the first unknown code is reported, wherever it is" {
  layout = report_layout()
  record = each(0, 255, 256, 257, 998, 999)
  var bytes = report_bytes.repeat(250)
  bytes[6 * 999 + 4] = '!'
  bytes[6 * record + 4] = '?'
  expect View.new(layout, bytes) fails :unknown_code(UnknownCode {
    record,
    field: "soap",
    code: '?',
  })
}

test "an earlier record's unknown code is reported, though it's in a later field" {
  codes = Representation.codes(Codes { kind: unsigned(8), markers: [] })
  layout =
    Layout.packed(["a", "b"].map(name => Field { name, kind: unsigned(8), representation: codes }))
  expect View.new(layout, [0, 0, 0, 7, 0, 0, 9, 0]) fails :unknown_code(UnknownCode {
    record: 0,
    field: "b",
    code: 7,
  })
}

test "a refusal says which record can't be read" {
  unknown = BadRecords.unknown_code(UnknownCode { record: 4, field: "soap", code: 63 })
  expect "{unknown}" == "record 4 has the unknown code 63 for soap"
  expect "{BadRecords.partial_record(2)}" == "record 2 is cut short"
}
