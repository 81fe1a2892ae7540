import blanks {
  Batch, Bitmap, CantStore, Field, Layout, Marker, Placed, Representation, UnmatchedField, View,
  signed, unsigned,
}
import random
import ./helpers { cells_of, layout_of, reserving }
import ./model { any_format, any_kind, any_kinds, any_records, can_store, write }
import ./samples { not_counted, not_stocked, report_bytes, report_cells, report_layout }

test "fields are matched by name" {
  layout = report_layout()
  records = View.new(layout, report_bytes)
  (gloves, masks, soap) = (layout.field(0), layout.field(1), layout.field(2))
  reordered = Batch.convert(records, Layout.packed([soap, masks, gloves]))
  expect cells_of(reordered.view()) == report_cells.map(cells => cells.reversed())

  extra = Field { name: "gauze", kind: signed(8) }
  expect Batch.convert(records, Layout.packed([soap, gloves])) fails UnmatchedField {
    name: "masks",
  }

  expect Batch.convert(records, Layout.packed([soap, extra, masks, gloves])) fails UnmatchedField {
    name: "gauze",
  }

  expect "{UnmatchedField { name: "gauze" }}" == "only one of the two layouts has the field gauze"
}

fn byte_fields(names: [Text]) -> Layout {
  Layout.packed(names.map(name => Field { name, kind: unsigned(8) }))
}

test "a refusal names the first source field that's unmatched, or else the first target field" {
  (from, to, name) =
    each(("a", "a b c", "b"), ("a b c", "a", "b"), ("a b", "a c", "b"), ("a b", "a d b c", "d"))

  source = byte_fields(from.words().map(word => "{word}"))
  target = byte_fields(to.words().map(word => "{word}"))
  expect Batch.convert(View.new(source, []), target) fails UnmatchedField { name: "{name}" }
}

test "the first unmatched field is named, whatever the names and their order" (seed: u32) {
  var rng = random.new(seed)
  names = List.filled_by(8, i => "f{i}")
  to = rng.sample(names, 1 + rng.below(names.size))
  pool = if rng.chance(0.5) { to } else { names }
  from = rng.sample(pool, 1 + rng.below(pool.size))
  (source, target) = (byte_fields(from), byte_fields(to))

  match (from + to).first_where(name => from.has(name) != to.has(name)) {
    some(name) => expect Batch.convert(View.new(source, []), target) fails UnmatchedField { name }
    none => expect Batch.convert(View.new(source, []), target) == Batch(target)
  }
}

test "a conversion that would lose something says what, and where" {
  layout = report_layout()
  records = View.new(layout, report_bytes)
  markers = [Marker { value: 511, reason: not_counted }, Marker { value: 510, reason: not_stocked }]
  (kind, representation, message) = each(
    (
      unsigned(9),
      Representation.reserved(markers + [Marker { value: 0, reason: 9 }]),
      "record 0 can't have the number 0 for gloves, since that value is reserved for a blank",
    ),
    (
      unsigned(9),
      Representation.bitmap(Bitmap { reason: not_counted }),
      "record 2 can't have a blank with reason 2 for gloves, since nothing stands for that reason",
    ),
    (
      unsigned(8),
      layout.field(2).representation,
      "record 3 can't have the number 258 for gloves, since it's out of range",
    ),
  )

  target = Layout.packed([
    Field { name: "gloves", kind, representation },
    layout.field(1),
    layout.field(2),
  ])
  outcome = {
    _ = Batch.convert(records, target)
    "converted"
  } catch e {
    "{e}"
  }

  expect outcome == message
}

test "a refused cell is the first by record, and then by the source's order of fields" {
  source = byte_fields(["a", "b"])
  target = Layout.packed(["b", "a"].map(name => Field { name, kind: unsigned(4) }))
  expect Batch.convert(View.new(source, [1, 20, 30, 40]), target) fails CantStore {
    record: 0,
    field: "b",
    ..,
  }

  expect Batch.convert(View.new(source, [1, 2, 30, 40]), target) fails CantStore {
    record: 1,
    field: "a",
    ..,
  }

  expect Batch.convert(View.new(source, [1, 2]), target).bytes == [18]
}

test "each of a reason's markers is read, and the first is written" {
  layout = Layout.packed([
    Field { name: "a", kind: unsigned(8), representation: reserving([(99, 1), (98, 1)]) },
  ])
  records = View.new(layout, [98, 99, 5])
  expect cells_of(records).flatten() == [:blank(1), :blank(1), :number(5)]
  expect Batch.convert(records, layout).bytes == [99, 99, 5]
  expect Batch.compact(records).bytes == [255, 255, 5]
}

test "reading and converting agree with the plain version, byte for byte" (seed: u32) {
  var rng = random.new(seed)
  kinds = any_kinds(edit rng)
  source = any_format(edit rng, kinds)
  target =
    any_format(edit rng, kinds.map(kind => if rng.chance(0.3) { any_kind(edit rng) } else { kind }))
  cells = any_records(edit rng, [source, target])
  layout = layout_of(source)
  bytes = write(source, cells, filler: u8.wrap(rng.next()))

  records = View.new(layout, bytes)
  expect cells_of(records) == cells
  converted = Batch.convert(records, layout_of(target))
  expect converted.bytes == write(target, cells)
  expect cells_of(converted.view()) == cells
}

test "the first cell that doesn't fit is refused, wherever it is" (seed: u32) {
  var rng = random.new(seed)
  kinds = any_kinds(edit rng)
  source = any_format(edit rng, kinds)
  target =
    any_format(edit rng, kinds.map(kind => if rng.chance(0.3) { any_kind(edit rng) } else { kind }))
  cells = any_records(edit rng, [source, target]) + any_records(edit rng, [source]).first_items(2)
  layout = layout_of(source)
  bytes = write(source, cells, filler: 0xff)
  records = View.new(layout, bytes)
  target_layout = layout_of(target)

  for record, row in cells {
    for i, cell in row {
      if can_store(target.fields[i].field, cell) { continue }
      _ = Batch.convert(records, target_layout) catch CantStore(e) {
        expect (e.record, e.field, e.cell) == (record, "f{i}", cell)
        return
      }

      panic("record {record} was converted")
    }
  }

  expect Batch.convert(records, target_layout).bytes == write(target, cells)
}

// A saved layout may have any record size, and this one's used to overflow the size of a part.
test "no records convert to a layout of any size" {
  field = Field { name: "a", kind: unsigned(8) }
  (small, huge) = (Layout.packed([field]), Layout.new(1 << 56, [Placed { field, at: 0 }]))
  expect Batch.convert(View.new(small, []), huge) == Batch(huge)
}
