// What happens when a field with codes is given a new reason.
import blanks {
  Batch, Bitmap, CantStore, Cell, Codes, Field, Kind, Layout, Placed, Reason, signed, unsigned,
}
import ./helpers { batch_from_bytes, cells_of, markers, reserving }
import ./model { added_bits, lowest }

fn coded(codes: Codes) -> Field {
  Field { name: "count", kind: unsigned(16), representation: :codes(codes) }
}

// A big-endian count and then a byte-wide code, with 67 for reason 1, 83 for reason 2, and `more`.
fn count_with(more: [(Int, Reason)]) -> Placed {
  codes = Codes { kind: unsigned(8), markers: markers([(67, 1), (83, 2)]) + markers(more) }
  Placed { field: coded(codes), at: 0, tag_at: 16, order: :big }
}

fn three_reports() -> Batch {
  batch_from_bytes(Layout.new(3, [count_with([])]), [0, 120, 0, 0, 0, 67, 0, 0, 83])
}

test "a new reason takes a free code, and nothing moves until the batch is compacted" {
  var batch = three_reports()
  expect batch.push([:blank(3)]) == :layout_changed
  expect batch.bytes == [0, 120, 0, 0, 0, 67, 0, 0, 83, 0, 0, 1]
  expect batch.layout == Layout.new(3, [count_with([(1, 3)])])

  compact = Batch.compact(batch.view())
  expect compact.layout.record_size == 2
  expect compact.layout.field(0).representation
    == :reserved(markers([(65_535, 1), (65_534, 2), (65_533, 3)]))
}

test "setting a cell takes a free code too, and a reason only takes one" {
  var batch = three_reports()
  expect batch.set(0, 0, :blank(0)) == :layout_changed
  expect batch.bytes == [0, 0, 1, 0, 0, 67, 0, 0, 83]
  expect batch.push([:blank(3)]) == :layout_changed
  expect batch.push([:blank(3)]) == :in_place
  expect batch.bytes == [0, 0, 1, 0, 0, 67, 0, 0, 83, 0, 0, 2, 0, 0, 2]
}

test "a field's first reason takes a code, and not a bitmap" {
  var batch = Batch(Layout.packed([coded(Codes { kind: unsigned(8), markers: [] })]))
  batch.push([:number(120)])
  batch.push([:blank(1)])
  expect batch.bytes == [120, 0, 0, 0, 0, 1]
  expect batch.layout.field(0) == coded(Codes { kind: unsigned(8), markers: markers([(1, 1)]) })
}

test "negative codes are taken last, and then the code grows" {
  var batch = Batch(Layout.packed([coded(Codes { kind: signed(2), markers: markers([(1, 1)]) })]))
  cells = [Cell.number(5), :blank(1), :blank(2), :blank(3), :blank(4)]
  for cell in cells[..4] { batch.push([cell]) }
  full = Codes { kind: signed(2), markers: markers([(1, 1), (-1, 2), (-2, 3)]) }
  expect batch.layout == Layout.packed([coded(full)])
  expect batch.bytes == [5, 0, 0, 0, 0, 0b01, 0, 0, 0b11, 0, 0, 0b10]

  batch.push([cells[4]])
  expect batch.layout.field(0).representation is :codes(codes) and codes.kind.bits == 3
  expect cells_of(batch.view()).flatten() == cells
}

test "a free code is still taken if another field forces a new layout, but not if it's refused" {
  flag = Field { name: "flag", kind: unsigned(1) }
  layout = Layout.new(4, [count_with([]), Placed { field: flag, at: 24 }])
  before = batch_from_bytes(layout, [0, 120, 0, 0, 0, 0, 67, 1])
  var batch = copy before
  expect batch.push([:blank(3), :number(2)]) fails CantStore { obstacle: :out_of_range, .. }
  expect batch == before

  expect batch.push([:blank(3), :blank(1)]) == :layout_changed
  with_bitmap = Field { ..flag, representation: :bitmap(Bitmap { reason: 1 }) }
  expect batch.layout == Layout.packed([count_with([(1, 3)]).field, with_bitmap])
  expect cells_of(batch.view())
    == [[:number(120), :number(0)], [:blank(1), :number(1)], [:blank(3), :blank(1)]]
}

test "one record may take a free code in one field, and move a marker in another" {
  a = Field { name: "a", kind: unsigned(8), representation: reserving([(255, 1)]) }
  codes = Codes { kind: unsigned(8), markers: markers([(67, 1)]) }
  b = Field { name: "b", kind: unsigned(8), representation: :codes(codes) }
  var batch = batch_from_bytes(Layout.packed([a, b]), [255, 7, 0, 4, 0, 67])

  expect batch.push([:number(255), :blank(2)]) == :layout_changed
  expect batch.layout == Layout.packed([
    Field { ..a, representation: reserving([(130, 1)]) },
    Field { ..b, representation: :codes(Codes { ..codes, markers: markers([(67, 1), (1, 2)]) }) },
  ])
  expect batch.bytes == [130, 7, 0, 4, 0, 67, 255, 0, 1]
}

test "a field with no free code keeps its width, even if its reasons would fit in less" {
  codes = Codes { kind: unsigned(3), markers: markers(List.filled_by(7, i => (i + 1, u8(1)))) }
  var batch = Batch(Layout.packed([coded(codes)]))
  cells = [Cell.number(5), :blank(1), :blank(2)]
  for cell in cells { batch.push([cell]) }
  expect batch.layout.field(0).representation is :codes(now) and now.kind.bits == 3
  expect cells_of(batch.view()).flatten() == cells
}

test "a full code of any width gets the fewest bits that hold its reasons, but no fewer than it had" {
  kind = Kind { bits: each(1..=9), is_signed: each(false, true) }
  code_count = (1 << kind.bits) - 1
  reason_count = min(each(1, 2, 3, 4, 7, 8, 127, 254, 255), code_count)
  full = markers(List.filled_by(code_count, i => (lowest(kind) + 1 + i, u8(i % reason_count))))
  var batch = Batch(Layout.packed([coded(Codes { kind, markers: full, present: lowest(kind) })]))
  cells = [Cell.number(5)] + List.filled_by(reason_count + 1, i => Cell.blank(u8(i)))
  for cell in cells { batch.push([cell]) }

  var bits = Int(kind.bits)
  while 1 << bits < cells.size { bits += 1 }
  expect added_bits(batch.layout.field(0)) == bits
  expect cells_of(batch.view()).flatten() == cells
}
