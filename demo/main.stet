// Takes a district's supply reports out of an old layout, corrects a few, and tries to put them
// back.

import blanks {
  Batch, Cell, Field, Layout, Marker, Placed, Reason, Representation, View, signed, unsigned,
}

const not_counted: Reason = 1
const not_stocked: Reason = 2

// Each clinic's record has a big-endian count of gloves, in which 9999 means "not counted" and -1
// means "not stocked", and then a byte for fridges, of which only two bits are used.
const old_bytes: [u8] = [0, 120, 1, 0, 0, 0, 0x27, 0x0f, 3, 0xff, 0xff, 2]

fn old_layout() -> Layout {
  special = [Marker { value: 9999, reason: not_counted }, Marker { value: -1, reason: not_stocked }]
  gloves = Field { name: "gloves", kind: signed(16), representation: :reserved(special) }
  fridges = Field {
    name: "fridges",
    kind: unsigned(2),
    representation: :reserved([Marker { value: 3, reason: not_counted }]),
  }

  Layout.new(3, [Placed { field: gloves, at: 0, order: :big }, Placed { field: fridges, at: 16 }])
}

fn reason_text(reason: Reason) -> Text {
  match reason {
    main.not_counted => "not counted"
    main.not_stocked => "not stocked"
    else => "reason {reason}"
  }
}

fn cell_text(cell: Cell) -> Text {
  match cell {
    :number(count) => "{count}"
    :blank(reason) => reason_text(reason)
  }
}

fn representation_text(representation: Representation) -> Text {
  match representation {
    :reserved(markers) =>
      markers.map(marker => "{marker.value} for {reason_text(marker.reason)}").join(", ")
    :bitmap(bitmap) => "a bitmap for {reason_text(bitmap.reason)}"
    :codes(codes) => "{codes.kind.bits}-bit reason codes"
  }
}

fn show(title: Str, records: View) {
  Console.print(title)
  for index in 0..records.layout.field_count() {
    field = records.layout.field(index)
    cells =
      List.filled_by(records.size, record => cell_text(records.get(record, index)).pad_start(12))
    Console.print(
      "  {field.name.pad_end(8)}{cells.join(" ")}   ({representation_text(field.representation)})"
    )
  }
}

fn main() {
  layout = old_layout()
  reports = View.new(layout, old_bytes)
  show("The old records, read in place", reports)

  var batch = Batch.compact(reports)
  show("Compacted", batch.view())

  gloves = batch.layout.find("gloves") else panic("compacting keeps every field")
  batch.set(0, gloves, :number(32_767))
  batch.push([:number(9999), :number(3)])
  show("Real counts of 32767 and 3 collide with markers", batch.view())

  batch.push([:number(40), :blank(not_stocked)])
  show("A second reason doesn't fit in a bitmap", batch.view())

  _ = Batch.convert(batch.view(), layout) catch e {
    Console.print("The old layout is refused: {e}")
    return
  }
}
