import blanks { Field, FieldSurvey, Layout, Survey, Tally, View, signed, unsigned }
import random
import ./helpers { layout_of }
import ./model { any_format, any_kinds, any_records, reasons_in, stored_kind, unused_in, write }
import ./samples { not_counted, not_stocked, report_bytes, report_layout }

test "a value that's only found under a blank counts as unused" {
  layout = report_layout()
  survey = Survey(View.new(layout, report_bytes), unused_wanted: 1000)
  expect survey.fields[1] == FieldSurvey {
    name: "masks",
    kind: unsigned(8),
    number_count: 3,
    blanks: [Tally { reason: not_counted, count: 1 }],
    unused: List.filled_by(256, i => 255 - i).filter(value => not [0, 3, 255].has(value)),
  }

  expect survey.fields[0].blanks.map(tally => tally.reason) == [not_counted, not_stocked]
}

test "a gap is found below a long run at the top of a wide field" {
  layout = Layout.packed([Field { name: "a", kind: signed(64) }])
  var bytes = List<u8>()
  for depth in 0..1000 {
    if depth != 700 { bytes.put_le_i64(Int.max_value() - depth) }
  }

  bytes.put_le_i64(Int.min_value())

  unused = Survey(View.new(layout, bytes), unused_wanted: 3).fields[0].unused
  expect unused.map(value => Int.max_value() - value) == [700, 1000, 1001]
}

test "a survey agrees with the plain version" (seed: u32, unused_wanted: u8) {
  var rng = random.new(seed)
  format = any_format(edit rng, any_kinds(edit rng))
  cells = any_records(edit rng, [format])
  layout = layout_of(format)
  bytes = write(format, cells, filler: u8.wrap(rng.next()))

  survey = Survey(View.new(layout, bytes), unused_wanted)
  expect survey.fields == List.filled_by(format.fields.size, i => {
    column = cells.map(row => row[i])
    Field { name, kind, stored_bits, .. } = format.fields[i].field
    reasons = reasons_in(column)
    FieldSurvey {
      name,
      kind,
      number_count: column.count(cell => cell is :number(_)),
      blanks: reasons.map(reason => Tally {
        reason,
        count: column.count(cell => cell == :blank(reason)),
      }),
      unused: unused_in(
        column,
        stored_kind(format.fields[i].field),
        max(reasons.size, Int(unused_wanted)),
      ),
      stored_bits,
    }
  })
}
