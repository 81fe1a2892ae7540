// Short ways to build the package's values, for all of the test files.
import blanks {
  Batch, Cell, Codes, Field, Kind, Layout, Marker, Placed, Reason, Representation, View, Width,
  unsigned,
}
import ./model { Format }

// Takes a value and a reason for each marker, or for each entry of a preferred list.
pub fn markers(pairs: [(Int, Reason)]) -> List<Marker> {
  pairs.map(((value, reason)) => Marker { value, reason })
}

pub fn reserving(pairs: [(Int, Reason)]) -> Representation { :reserved(markers(pairs)) }

pub fn cells_of(view: View) -> List<List<Cell>> { List.filled_by(view.size, i => view.record(i)) }

pub fn layout_of(format: Format) -> Layout { Layout.new(format.record_size, format.fields) }

pub fn format_of(layout: Layout) -> Format {
  Format { record_size: layout.record_size, fields: layout.placed_fields() }
}

// Returns a batch with one field, named "a", after pushing each cell to it.
pub fn one_field(
  kind: Kind,
  cells: [Cell],
  representation: Representation = :reserved([]),
  stored_bits: Width? = none,
) -> Batch {
  layout = Layout.packed([Field { name: "a", kind, representation, stored_bits }])
  var batch = Batch(layout), has_changed = false
  for cell in cells {
    if batch.push([cell]) == :layout_changed { has_changed = true }
  }

  expect has_changed == (batch.layout != layout)
  batch
}

// Returns a batch with a copy of these records, in the same layout.
pub fn batch_from_bytes(layout: Layout, bytes: [u8]) -> Batch {
  Batch.convert(View.new(layout, bytes), layout)
}

// A format with one field, named "a", that can store any cell of its kind.
pub fn format_with_every_code(kind: Kind) -> Format {
  codes = Codes { kind: unsigned(9), markers: markers(List.filled_by(256, i => (i + 1, u8(i)))) }
  field = Field { name: "a", kind, representation: :codes(codes) }
  Format { record_size: 10, fields: [Placed { field, at: 0, tag_at: 64 }] }
}
