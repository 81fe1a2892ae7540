// Each move of a marker visits every record, so it has to stop moving if it can.
import blanks { Batch, Field, Kind, Layout, unsigned }

// Returns a batch of one-byte records, with blank 1 and then zeros.
fn blank_then_zeros(kind: Kind, size: Size) -> Batch {
  var batch = Batch(Layout.packed([Field { name: "a", kind }]))
  batch.push([:blank(1)])
  for _ in 1..size { batch.push([:number(0)]) }
  batch
}

fn reserved_value(batch: Batch) -> Int {
  :reserved([marker]) = batch.layout.field(0).representation else panic("it took a tag")
  expect marker.reason == 1
  marker.value
}

test "jobs that go through three stages let the marker rest, in a million records" {
  var batch = blank_then_zeros(unsigned(3), 1_000_015), changes = 0
  for record in 1..=10_000 {
    for stage in [5, 6, 7, 0] {
      if batch.set(record, 0, :number(stage)) == :layout_changed { changes += 1 }
      expect changes <= 100
    }
  }

  expect 1 <= reserved_value(batch) <= 4
  expect batch.size.all_below(i => batch.get(i, 0) == if i == 0 { :blank(1) } else { :number(0) })
}

test "a cell that goes round the six highest numbers lets the marker rest, at any size" {
  kind = each(unsigned(3), unsigned(4))
  lowest = kind.highest() - 5
  var batch = blank_then_zeros(kind, each(1000..1400)), changes = 0
  for i in 0..6000 {
    if batch.set(1, 0, :number(lowest + i % 6)) == :layout_changed { changes += 1 }
  }

  expect changes <= 100 and 1 <= reserved_value(batch) < lowest
}
