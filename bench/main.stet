// Times each operation on a large batch of old-style records, and checks what it gives. The one
// argument is the number of records.

import blanks { Batch, Field, Layout, Marker, Survey, View, signed, unsigned }
import random

// Each record has eight counts. The small ones use all of their values, and so need tags.
const widths = [16, 16, 32, 16, 12, 8, 4, 4]

// The old layout gives every count 32 bits, and has a negative number for each reason.
fn old_layout() -> Layout {
  markers = [Marker { value: -1, reason: 1 }, Marker { value: -2, reason: 2 }]
  Layout.packed(List.filled_by(widths.size, i => Field {
    name: "f{i}",
    kind: signed(32),
    representation: :reserved(markers),
  }))
}

fn old_bytes(count: Size) -> List<u8> {
  var rng = random.new(1), bytes = List<u8>()
  for _ in 0..count {
    for i, bits in widths {
      limit = if i < 4 { 10_000 } else { 1 << bits }
      value = if rng.below(10) == 0 { -1 - rng.below(1 + i % 2) } else { rng.below(limit) }
      bytes.put_le32(u32.wrap(value))
    }
  }

  bytes
}

// A hash of every cell, in order.
fn digest(records: View) -> Int {
  var hash = 0
  for record in 0..records.size {
    for field in 0..records.layout.field_count() {
      hash = hash *% 31 +% match records.get(record, field) {
        :number(value) => value
        :blank(reason) => -1 - Int(reason)
      }
    }
  }

  hash
}

fn timed<T, E>(what: Str, cells: Int, work: fn() -> T fails E) -> T fails E {
  start = Clock.monotonic()
  answer = work()
  ns = 1000.0 * F64((Clock.monotonic() - start).micros())
  Console.print(
    "{what.pad_end(28)}{(ns / 1e6).to_fixed(1).pad_start(8)} ms{(ns / F64(cells)).to_fixed(2).pad_start(8)} ns a cell"
  )
  answer
}

fn check(what: Str, holds: Bool) {
  if not holds { panic("wrong answer from {what}") }
}

fn time_compacting(records: View, expected: Int) {
  cells = records.size * widths.size
  _ = timed("survey", cells, () => Survey(records))
  batch = timed("compact", cells, () => Batch.compact(records))
  check("compact", digest(batch.view()) == expected)
}

// Returns the records in unsigned fields, each just as wide as its counts.
fn time_pushing(records: View) -> Batch {
  cells = records.size * widths.size
  fields = List.filled_by(widths.size, i => Field { name: "f{i}", kind: unsigned(widths[i]) })
  var batch = Batch(Layout.packed(fields)), row = records.record(0)
  timed("read and push every record", cells, () => {
    for record in 0..records.size {
      for field in 0..row.size { row[field] = records.get(record, field) }
      batch.push(row)
    }
  })

  _ = timed("check codes", cells, () => View.new(batch.layout, batch.bytes).size)
  batch
}

// Compacts the batch that was pushed, converts it back to the old layout, and returns it compacted.
fn time_crowded_fields(pushed: Batch, records: View, expected: Int) -> Batch {
  cells = records.size * widths.size
  batch = timed("compact crowded fields", cells, () => Batch.compact(pushed.view()))
  check("push", timed("read every packed cell", cells, () => digest(batch.view())) == expected)
  back = timed("convert back", cells, () => Batch.convert(batch.view(), records.layout))
  check("convert", back.bytes == records.bytes)
  batch
}

fn time_setting(take batch: Batch, records: View, expected: Int) {
  count = records.size
  timed("set a cell in every record", count, () => {
    for record in 0..count { batch.set(record, 1, records.get(record, 1)) }
  })

  _ = timed("move a marker", count, () => batch.set(0, 0, :number(65_535)))
  batch.set(0, 0, records.get(0, 0))

  // In a large batch, field 5 has 2-bit codes for two reasons, which leaves one free.
  _ = timed("take a free code", count, () => batch.set(0, 5, :blank(3)))
  _ = timed("widen a full code", count, () => batch.set(0, 5, :blank(4)))
  batch.set(0, 5, records.get(0, 5))
  check("set", digest(batch.view()) == expected)
  Console.print("{records.layout.record_size} bytes a record became {batch.layout.record_size}")
}

fn time_narrowing(records: View, expected: Int) {
  cells = records.size * widths.size
  var batch = timed("narrow", cells, () => Batch.narrow(records))
  check("narrow", timed("read every narrowed cell", cells, () => digest(batch.view())) == expected)
  before = copy batch

  _ = timed("widen a field", records.size, () => batch.set(0, 0, :number(1_000_000)))
  batch.set(0, 0, records.get(0, 0))
  check("widen", digest(batch.view()) == expected)
  check("narrow again", Batch.narrow(batch.view()) == before)
  Console.print(
    "{records.layout.record_size} bytes a record narrowed to {before.layout.record_size}"
  )
}

fn time_preferring(records: View, expected: Int) {
  cells = records.size * widths.size
  short = [
    Marker { value: 9999, reason: 1 },
    Marker { value: 9998, reason: 2 },
    Marker { value: -9, reason: 1 },
    Marker { value: -8, reason: 2 },
  ]

  // In a large batch, real numbers rule out the start of this list.
  long = List.filled_by(1_000_000, i => Marker { value: i, reason: u8(1 + i % 2) })
  for preferred in [short[..], long[..]] {
    compact =
      timed("compact, {preferred.size} entries", cells, () => Batch.compact(records, preferred))
    narrow =
      timed("narrow, {preferred.size} entries", cells, () => Batch.narrow(records, preferred))
    for batch in [compact.view(), narrow.view()] {
      check("a list", digest(batch) == expected)
      :reserved(markers) = batch.layout.field(0).representation else panic("it needs no tag")
      Console.print("the first field reserves {markers.map(marker => marker.value)}")
    }
  }
}

fn main() -> u8 {
  count = Size.of(Env.args().first()?.to_int() else 0) else 0
  if count == 0 {
    Log.line("give the number of records")
    return 2
  }

  layout = old_layout()
  bytes = old_bytes(count)
  records = View.new(layout, bytes)
  expected = timed("read every cell", count * widths.size, () => digest(records))

  time_compacting(records, expected)
  pushed = time_pushing(records)
  compacted = time_crowded_fields(pushed, records, expected)
  time_setting(compacted, records, expected)
  time_narrowing(records, expected)
  time_preferring(records, expected)
  0
}
