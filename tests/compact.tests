import blanks { Batch, Bitmap, Cell, Codes, Field, Kind, Marker, Placed, View, unsigned }
import random
import ./helpers { cells_of, format_with_every_code, layout_of }
import ./model {
  Format, added_bits, any_format, any_kinds, any_records, fewest_added_bits, reasons_in,
  stored_kind, unused_in, write,
}

// Compacts records, and expects that it lost nothing and that nothing smaller would have done.
fn compacted(format: Format, cells: [List<Cell>]) -> Batch {
  layout = layout_of(format)
  bytes = write(format, cells, filler: 0xff)
  batch = Batch.compact(View.new(layout, bytes))
  expect cells_of(batch.view()) == cells

  var bits = 0
  for i, placed in format.fields {
    column = cells.map(row => row[i])
    field = batch.layout.field(i)
    kind = stored_kind(placed.field)
    expect field.kind == placed.field.kind and stored_kind(field) == kind
    expect added_bits(field) == fewest_added_bits(column, kind)
    if field.representation is :reserved(markers) {
      expect markers.all(marker => not column.has(:number(marker.value)))

      // The highest unused value goes to the lowest reason.
      expect markers.map(marker => marker.reason) == reasons_in(column)
      expect markers.map(marker => marker.value) == unused_in(column, kind, markers.size)
    }

    expect field.representation.reasons() == reasons_in(column)
    bits += kind.bits + added_bits(field)
  }

  expect batch.bytes.size == cells.size * bits.ceil_div(8)
  batch
}

fn compacted_field(kind: Kind, cells: [Cell]) -> Field {
  compacted(format_with_every_code(kind), cells.map(cell => [cell])).layout.field(0)
}

fn numbers(count: Size) -> List<Cell> { List.filled_by(count, i => :number(i)) }
fn reasons(count: Size) -> List<Cell> { List.filled_by(count, i => :blank(u8(i))) }

test "a byte's last unused value is reserved, and then it takes a bitmap or codes" {
  byte = unsigned(8)
  expect compacted_field(byte, numbers(256)).representation == :reserved([])
  expect compacted_field(byte, numbers(255) + reasons(1)).representation
    == :reserved([Marker { value: 255, reason: 0 }])
  expect compacted_field(byte, numbers(256) + reasons(1)).representation
    == :bitmap(Bitmap { reason: 0 })
  expect compacted_field(byte, numbers(255) + reasons(2)).representation is :codes(_)
}

test "codes grow a bit at a time, up to every reason there is" {
  (count, bits) = each((3, 2), (4, 3), (7, 3), (8, 4), (255, 8), (256, 9))
  expect added_bits(compacted_field(unsigned(1), numbers(2) + reasons(count))) == bits
  expect added_bits(compacted_field(unsigned(8), reasons(count))) == 0
}

test "every mix of a two-bit field's numbers and five reasons" {
  kind = Kind { bits: 2, is_signed: each(false, true) }
  all = List.filled_by(4, i => Cell.number(kind.lowest() + i)) + reasons(5)
  layout_markers = List.filled_by(5, i => Marker { value: i + 1, reason: u8(i) })
  field = Field {
    name: "a",
    kind,
    representation: :codes(Codes { kind: unsigned(3), markers: layout_markers }),
  }

  format = Format { record_size: 1, fields: [Placed { field, at: 0, tag_at: 2 }] }
  for mix in 0..512 {
    var cells = List<List<Cell>>()
    for i, cell in all {
      if (mix >> i) & 1 == 1 { cells.push([cell]) }
    }

    _ = compacted(format, cells)
  }
}

test "any records are compacted without loss, and convert back to the same bytes" (seed: u32) {
  var rng = random.new(seed)
  format = any_format(edit rng, any_kinds(edit rng))
  cells = any_records(edit rng, [format])
  batch = compacted(format, cells)
  expect Batch.convert(batch.view(), layout_of(format)).bytes == write(format, cells)
  expect Batch.compact(batch.view()) == batch
}
