import blanks { Batch, Bitmap, Codes, Field, Layout, Marker, Placed, View, unsigned }
import bytes { Bytes }
import json { Json }
import random { Rng }
import ./helpers { cells_of, layout_of, reserving }
import ./model { any_format, any_kinds }
import ./samples {
  narrow_bytes, narrow_layout, report_bytes, report_cells, report_layout, wide_cells,
}

// This is how a layout was saved before there were checksums.
data Unchecked is Bytes { record_size: Size, fields: List<Placed> }

fn saved_unchecked(layout: Layout) -> List<u8> {
  bytes.encode(Unchecked { record_size: layout.record_size, fields: layout.placed_fields() })
}

fn boxes_layout() -> Layout {
  Layout.packed([
    Field { name: "boxes", kind: unsigned(16), representation: reserving([(9999, 1)]) },
  ])
}

fn with_bit_changed(take saved: List<u8>, bit: Int) -> List<u8> {
  saved[bit / 8] ^= u8(1) << (bit % 8)
  saved
}

test "a compacted batch is read again from its saved layout and its bytes" {
  old_layout = report_layout()
  batch = Batch.compact(View.new(old_layout, report_bytes))
  layout = try bytes.try_decode<Layout>(bytes.encode(batch.layout))
  expect cells_of(View.new(layout, batch.bytes)) == report_cells
}

test "a saved layout keeps both widths" {
  layout = try bytes.try_decode<Layout>(bytes.encode(narrow_layout()))
  expect layout == narrow_layout()
  expect cells_of(View.new(layout, narrow_bytes)) == wide_cells
}

test "a layout that was saved before narrowing has no field narrowed" {
  saved: List<u8> = [
    130, 60, 99, 101, 167, 161, 4, 229, 5, 173, 66, 187, 99, 204, 200, 131, 223, 48, 80, 59, 168,
    202, 69, 98, 111, 120, 101, 115, 130, 27, 141, 242, 165, 24, 32, 0, 193, 72, 30, 161, 2, 148,
    145, 186, 166, 25, 15, 39, 1, 0, 192, 160, 121, 224, 4,
  ]

  layout = try bytes.try_decode<Layout>(saved)
  boxes = Field { name: "boxes", kind: unsigned(32), representation: reserving([(9999, 1)]) }
  expect layout == Layout.packed([boxes]) and layout.record_size == 4
  expect layout.field(0).stored_kind() == unsigned(32)
}

test "a stored width above the declared one isn't read back" {
  field = Field { name: "a", kind: unsigned(12), stored_bits: 11 }
  var saved = saved_unchecked(Layout.packed([field]))
  bits = each(0..=16)
  expect saved.count(byte => byte == 11) == 1
  saved[try saved.find(11)] = u8(bits)
  expect bytes.try_decode<Layout>(saved)?.field(0).stored_bits
    == if 1 <= bits <= 12 { some(bits) } else { none }
}

test "any layout reads back the same" (seed: u32) {
  var rng = random.new(seed)
  format = any_format(edit rng, any_kinds(edit rng))
  layout = layout_of(format)
  expect bytes.try_decode<Layout>(bytes.encode(layout)) == layout
  expect bytes.try_decode<Layout>(saved_unchecked(layout)) == layout
}

test "a damaged layout is refused, or is still safe to use" {
  saved = each(bytes.encode(report_layout()), saved_unchecked(report_layout()))
  for bit in 0..8 * saved.size {
    layout = bytes.try_decode<Layout>(with_bit_changed(saved, bit)) else continue
    records = View.new(layout, report_bytes) catch _ { continue }
    expect cells_of(Batch.compact(records).view()) == cells_of(records)
  }
}

test "a layout with any one bit changed is refused, or reads back equal" {
  boxes = Field { name: "boxes", kind: unsigned(16) }
  codes = Codes { kind: unsigned(16), markers: [Marker { value: 300, reason: 1 }] }
  coded = Field { ..boxes, representation: :codes(codes) }
  layout = each(
    boxes_layout(),
    Layout.packed([Field { ..boxes, representation: :bitmap(Bitmap { reason: 1 }) }]),
    Layout.new(4, [Placed { field: coded, at: 0, tag_at: 16, order: :big }]),
    narrow_layout(),
  )

  saved = bytes.encode(layout)
  expect bytes.try_decode<Layout>(saved) == layout
  for bit in 0..8 * saved.size {
    if bytes.try_decode<Layout>(with_bit_changed(saved, bit)) is some(other) {
      expect other == layout
    }
  }
}

test "a layout that was saved before checksums reads back" {
  saved: List<u8> = [
    130, 60, 99, 101, 167, 161, 4, 229, 5, 173, 66, 187, 99, 204, 200, 132, 117, 32, 223, 48, 80,
    59, 168, 202, 224, 69, 98, 111, 120, 101, 115, 130, 27, 141, 242, 165, 16, 0, 193, 72, 30, 161,
    2, 148, 145, 186, 166, 25, 15, 39, 1, 0, 192, 160, 121, 224, 2,
  ]

  expect bytes.try_decode<Layout>(saved) == boxes_layout()
  expect saved == saved_unchecked(boxes_layout())
}

test "a layout that was saved with a checksum goes on reading back" {
  saved: List<u8> = [
    131, 60, 99, 215, 111, 101, 167, 224, 130, 6, 15, 135, 171, 88, 57, 130, 101, 167, 255, 204, 2,
    161, 4, 229, 5, 173, 66, 187, 99, 204, 200, 132, 117, 32, 223, 48, 80, 59, 168, 202, 224, 69,
    98, 111, 120, 101, 115, 130, 27, 141, 242, 165, 16, 0, 193, 72, 30, 161, 2, 148, 145, 186, 166,
    25, 15, 39, 1, 0, 192, 160, 121, 224, 27, 182, 138, 125, 134, 224,
  ]

  expect bytes.try_decode<Layout>(saved) == boxes_layout()
}

data Report is Json { layout: Layout }

test "a layout in a caller's JSON reads back, whichever version saved it" {
  report = Report { layout: boxes_layout() }
  earlier = `{"layout":{"record_size":2,"fields":[{"field":{"name":"boxes",`
    + `"kind":{"bits":16,"is_signed":false},`
    + `"representation":{"reserved":[{"value":9999,"reason":1}]}},"at":0,"order":"little"}]}}`
  expect json.try_decode<Report>(each(json.encode(report), earlier)) == report
}

// Changes a bit, or else overwrites, removes, inserts or repeats a run of bytes.
fn with_any_damage(edit rng: Rng, saved: [u8]) -> List<u8> {
  from = rng.below(saved.size)
  to = min(from + 1 + rng.below(8), saved.size)
  (head, run, tail) = (saved[..from], saved[from..to], saved[to..])
  match rng.below(6) {
    0 => with_bit_changed(saved, 8 * from + rng.below(8))
    1 => head + rng.bytes(run.size) + tail
    2 => head + List.filled(run.size, u8(0)) + tail
    3 => head + tail
    4 => head + rng.bytes(run.size) + run + tail
    else => head + run + run + tail
  }
}

// A layout that's one value among several can't count on leftover bytes to give damage away.
fn expect_no_other_layout(damaged: [u8], layout: Layout) {
  var at = 0
  if bytes.try_decode_at<Layout>(damaged, edit at) is some(other) { expect other == layout }
}

test "any layout with any damage is refused, or reads back equal" (seed: u32) {
  var rng = random.new(seed)
  format = any_format(edit rng, any_kinds(edit rng))
  layout = layout_of(format)
  for _ in 0..100 {
    var damaged = bytes.encode(layout)
    for _ in 0..3 {
      damaged = with_any_damage(edit rng, damaged)
      expect_no_other_layout(damaged, layout)
    }
  }
}

test "no second fault lets a changed marker through, as if the layout had been saved unchecked" {
  layout = boxes_layout()
  var saved = bytes.encode(layout)
  saved[try saved.find_bytes(u16(9999).le_bytes())] -= 1
  for at in 0..saved.size {
    for byte in 0..256 {
      expect_no_other_layout(saved[..at] + [u8(byte)] + saved[at + 1..], layout)
    }

    for end in at..=saved.size { expect_no_other_layout(saved[..at] + saved[end..], layout) }
  }
}
