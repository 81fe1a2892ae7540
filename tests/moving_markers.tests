// What happens when a number collides with a marker. Each move of a marker visits every record, so
// it has to stop moving if it can.
import blanks { Batch, Bitmap, Cell, Field, Kind, Layout, Marker, View, signed, unsigned }
import random
import ./helpers { batch_from_bytes, cells_of, one_field, reserving }
import ./model { any_kind, any_value }
import ./samples { not_counted, not_stocked, report_bytes, report_cells, report_layout }

fn blank_then_zeros(size: Size) -> List<Cell> {
  [Cell.blank(1)] + List.filled(size - 1, Cell.number(0))
}

fn markers_of(batch: Batch) -> List<Marker> {
  :reserved(markers) = batch.layout.field(0).representation else panic("it took a tag")
  markers
}

fn reserved_value(batch: Batch) -> Int {
  [marker] = markers_of(batch) else panic("it should have one marker")
  expect marker.reason == 1
  marker.value
}

test "a field moves its marker, then takes a bitmap, and then codes" {
  var batch =
    one_field(unsigned(2), [:number(0), :number(1), :blank(not_counted), :number(0), :number(0)])
  expect batch.layout.field(0).representation
    == :reserved([Marker { value: 3, reason: not_counted }])

  expect batch.set(3, 0, :number(3)) == :layout_changed
  expect batch.layout.field(0).representation
    == :reserved([Marker { value: 2, reason: not_counted }])

  expect batch.set(4, 0, :number(2)) == :layout_changed
  expect batch.layout.field(0).representation == :bitmap(Bitmap { reason: not_counted })

  expect batch.push([:blank(not_counted)]) == :in_place
  expect batch.push([:blank(not_stocked)]) == :layout_changed
  expect batch.layout.field(0).representation is :codes(_)
  expect cells_of(batch.view()).flatten() == [
    :number(0),
    :number(1),
    :blank(not_counted),
    :number(3),
    :number(2),
    :blank(not_counted),
    :blank(not_stocked),
  ]
}

test "a marker moves without moving any field" {
  layout = report_layout()
  var batch = batch_from_bytes(layout, report_bytes), cells = copy report_cells
  batch.set(0, 0, :number(9999))
  cells[0][0] = :number(9999)
  expect cells_of(batch.view()) == cells
  expect batch.layout.placed_fields()[1..] == layout.placed_fields()[1..]
  expect batch.layout.placed_fields()[0].order == :big
}

test "once a marker has moved, the earlier layout gives wrong cells with no error" {
  var batch = one_field(unsigned(16), [:number(12), :blank(1)], reserving([(9999, 1)]))
  earlier = copy batch.layout
  expect batch.set(0, 0, :number(9999)) == :layout_changed
  expect batch.layout.field(0).representation == reserving([(7556, 1)])
  expect batch.bytes == [15, 39, 132, 29]
  expect cells_of(View.new(earlier, batch.bytes)).flatten() == [:blank(1), :number(7556)]
}

test "a marker goes round all of a field's unused values, and back to the first" {
  var batch = one_field(unsigned(3), blank_then_zeros(2), reserving([(7, 1)]))
  for next in [4, 6, 1, 2, 3, 5, 7] {
    batch.set(1, 0, :number(reserved_value(batch)))
    batch.set(1, 0, :number(0))
    expect reserved_value(batch) == next
  }
}

test "a marker can't move to the number that's being overwritten" {
  cells = [Cell.number(0), :number(1), :number(2), :blank(1)]
  var batch = one_field(unsigned(2), cells, reserving([(3, 1)]))
  batch.set(2, 0, :number(3))
  expect batch.layout.field(0).representation == :bitmap(Bitmap { reason: 1 })
  expect batch.bytes == [0, 1, 3, 4]

  compact = Batch.compact(batch.view())
  expect compact.layout.field(0).representation == reserving([(2, 1)])
  expect compact.bytes == [0, 1, 3, 2]
}

test "the same writes move a marker to the same values, and give the same bytes" {
  var first = one_field(unsigned(16), [:blank(not_counted)]), second = copy first
  for _ in 0..20 {
    :reserved(markers) = first.layout.field(0).representation else panic("it took a tag")
    collision = [Cell.number(markers[0].value)]
    expect first.push(collision) == :layout_changed and second.push(collision) == :layout_changed
  }

  expect first == second
}

test "jobs that go through three stages let the marker rest, in a million records" {
  var batch = one_field(unsigned(3), blank_then_zeros(1_000_015)), changes = 0
  for record in 1..=10_000 {
    for stage in [5, 6, 7, 0] {
      if batch.set(record, 0, :number(stage)) == :layout_changed { changes += 1 }
      expect changes <= 100
    }
  }

  expect 1 <= reserved_value(batch) <= 4
  expect batch.size.all_below(i => batch.get(i, 0) == if i == 0 { :blank(1) } else { :number(0) })
}

test "a cell that goes round the six highest numbers lets the marker rest, at any size" {
  kind = each(unsigned(3), unsigned(4))
  lowest = kind.highest() - 5
  var batch = one_field(kind, blank_then_zeros(each(1000..1400))), changes = 0
  for i in 0..6000 {
    if batch.set(1, 0, :number(lowest + i % 6)) == :layout_changed { changes += 1 }
  }

  expect changes <= 100 and 1 <= reserved_value(batch) < lowest
}

test "while a value stays unused, no marker leaves the same value twice" (seed: u32) {
  var rng = random.new(seed)
  drawn = any_kind(edit rng)
  kind = Kind { ..drawn, bits: max(drawn.bits, 3) }
  declared = Kind { ..kind, bits: max(kind.bits, rng.below(16)) }

  reason_count = 1 + rng.below(3)
  number_count = 1 + rng.below(if rng.chance(0.5) { 4 } else { 300 })
  var cells = List.filled_by(reason_count, i => Cell.blank(u8(i)))
    + List.filled(number_count, Cell.number(any_value(edit rng, kind)))
  var batch = one_field(declared, cells, stored_bits: kind.bits)

  // The round leaves a value for each marker, one for the other records, and one that stays unused.
  round_size = 1 + rng.below((1 << min(kind.bits, 5)) - reason_count - 2)
  var round = List<Int>(), left = List<Marker>()
  is_growing = rng.chance(0.3)
  for i in 0..20 * round_size {
    // The first time round, each number is aimed at a marker.
    markers = markers_of(batch)
    if i < round_size { round.push(markers[rng.below(reason_count)].value) }

    number = round[i % round_size]
    if markers.first_where(marker => marker.value == number) is some(marker) {
      expect not left.has(marker)
      left.push(marker)
    }

    if is_growing and rng.chance(0.5) {
      batch.push([:number(number)])
      cells.push(:number(number))
    } else {
      batch.set(reason_count, 0, :number(number))
      cells[reason_count] = :number(number)
    }

    // A program may keep nothing but the layout and the bytes between writes.
    if rng.chance(0.2) { batch = batch_from_bytes(batch.layout, batch.bytes) }
  }

  expect cells_of(batch.view()).flatten() == cells and batch.layout.field(0).stored_kind() == kind
}

test "counting up or down through a field's values seldom collides" {
  (kind, is_rising) = (each(unsigned(12), unsigned(32), signed(64)), each(true, false))
  var batch = one_field(kind, [:blank(not_counted)]), changes = 0
  for i in 0..4096 {
    value = kind.highest() - if is_rising { 4095 - i } else { i }
    if batch.push([:number(value)]) == :layout_changed { changes += 1 }
  }

  expect changes <= 40
  expect batch.get(0, 0) == :blank(not_counted)
}

test "a counter with any step seldom collides" {
  kind = Kind { bits: each(6..=9), is_signed: each(false, true) }
  count = 1 << kind.bits
  for step in 1..count {
    var batch = one_field(kind, blank_then_zeros(2)), changes = 0
    for i in 0..2 * count {
      value = kind.lowest() + i * step % count
      if batch.set(1, 0, :number(value)) == :layout_changed { changes += 1 }
    }

    expect changes <= 12
  }
}

test "a counter that wraps around keeps moving a marker, but never changes a bitmap" {
  has_bitmap = each(false, true)
  var field = Field { name: "a", kind: unsigned(2) }
  if has_bitmap {
    field.representation = :bitmap(Bitmap { reason: not_counted })
  }

  var batch = Batch(Layout.packed([field])), changes = 0
  for cell in [Cell.blank(not_counted), :number(0), :number(2)] { batch.push([cell]) }
  for i in 0..30 {
    if batch.set(2, 0, :number(1 + (i + 2) % 3)) == :layout_changed { changes += 1 }
  }

  expect changes == if has_bitmap { 0 } else { 30 }
  expect cells_of(batch.view()).flatten() == [:blank(not_counted), :number(0), :number(2)]
}

// Returns the values that a marker has in turn, if each is written as soon as it's reserved.
fn trail(kind: Kind, count: Size) -> List<Int> {
  var batch = one_field(kind, blank_then_zeros(2)), values = List<Int>()
  for _ in 0..count {
    value = reserved_value(batch)
    batch.set(1, 0, :number(value))
    batch.set(1, 0, :number(0))
    values.push(value)
  }

  values
}

// The longest run would use up the test's steps, if the records were scanned for each of its
// numbers.
test "a marker passes over a run of used values to the same place, in any number of records" {
  kind = each(unsigned(8), signed(64), unsigned(32))
  run = if kind.bits == 32 { 200_000 } else { each(0..40) }
  values = trail(kind, run + 2)
  var batch = one_field(kind, blank_then_zeros(each(2, 200)))
  for value in values[1..run + 1] { batch.push([:number(value)]) }
  batch.push([:number(values[0])])
  expect reserved_value(batch) == values[run + 1] and batch.get(0, 0) == :blank(1)
}
