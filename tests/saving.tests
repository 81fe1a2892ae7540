import blanks { Batch, Layout, View }
import bytes
import random
import ./model { any_format, any_kinds }
import ./samples { cells_of, report_bytes, report_cells, report_layout }

test "a compacted batch is read again from its saved layout and its bytes" {
  old_layout = report_layout()
  batch = Batch.compact(View.new(old_layout, report_bytes))
  layout = try bytes.try_decode<Layout>(bytes.encode(batch.layout))
  expect cells_of(View.new(layout, batch.bytes)) == report_cells
}

test "any layout reads back the same" (seed: u32) {
  var rng = random.new(seed)
  format = any_format(edit rng, any_kinds(edit rng))
  layout = Layout.new(format.record_size, format.fields)
  expect bytes.try_decode<Layout>(bytes.encode(layout)) == layout
}

test "a damaged layout is refused, or is still safe to use" {
  saved = bytes.encode(report_layout())
  for bit in 0..8 * saved.size {
    var damaged = copy saved
    damaged[bit / 8] ^= u8(1) << (bit % 8)
    layout = bytes.try_decode<Layout>(damaged) else continue
    records = View.new(layout, report_bytes) catch _ { continue }
    expect cells_of(Batch.compact(records).view()) == cells_of(records)
  }
}
