// Records that were worked out by hand.
import blanks { Bitmap, Cell, Codes, Field, Layout, Marker, Placed, Reason, signed, unsigned }
import ./helpers { reserving }

pub const not_counted: Reason = 1
pub const not_stocked: Reason = 2

// Each field uses a different representation, and byte 5 has padding above its one bit.
pub fn report_layout() -> Layout {
  markers = [Marker { value: -1, reason: not_counted }, Marker { value: 9999, reason: not_stocked }]
  letters = [Marker { value: 'C', reason: not_counted }, Marker { value: 'S', reason: not_stocked }]
  validity = Bitmap { reason: not_counted, is_set_for_blank: false }
  codes = Codes { kind: unsigned(8), present: ' ', markers: letters }
  Layout.new(6, [
    Placed {
      field: Field { name: "gloves", kind: signed(16), representation: :reserved(markers) },
      at: 0,
      order: :big,
    },
    Placed {
      field: Field { name: "masks", kind: unsigned(8), representation: :bitmap(validity) },
      at: 16,
      tag_at: 40,
    },
    Placed {
      field: Field { name: "soap", kind: unsigned(8), representation: :codes(codes) },
      at: 24,
      tag_at: 32,
    },
  ])
}

pub const report_bytes: [u8] = [
  0x00, 0x00, 0, 0, ' ', 0x01,
  0xff, 0xff, 77, 0, 'S', 0xfe,
  0x27, 0x0f, 255, 88, 'C', 0xff,
  0x01, 0x02, 3, 4, ' ', 0x01,
]

pub const report_cells: List<List<Cell>> = [
  [:number(0), :number(0), :number(0)],
  [:blank(not_counted), :blank(not_counted), :blank(not_stocked)],
  [:blank(not_stocked), :number(255), :blank(not_counted)],
  [:number(258), :number(3), :number(4)],
]

// An old layout whose fields are far wider than their answers.
pub fn wide_layout() -> Layout {
  Layout.packed([
    Field { name: "boxes", kind: unsigned(32), representation: reserving([(9999, 1), (9998, 2)]) },
    Field { name: "change", kind: signed(16), representation: reserving([(-9999, 1)]) },
  ])
}

pub const wide_bytes: [u8] = [
  12, 0, 0, 0, 0xfd, 0xff,
  0, 0, 0, 0, 2, 0,
  0x0f, 0x27, 0, 0, 0, 0,
  0x0e, 0x27, 0, 0, 0xf1, 0xd8,
]

pub const wide_cells: List<List<Cell>> = [
  [:number(12), :number(-3)],
  [:number(0), :number(2)],
  [:blank(1), :number(0)],
  [:blank(2), :blank(1)],
]

// The same fields and cells, narrowed.
pub fn narrow_layout() -> Layout {
  wide = wide_layout()
  Layout.packed([
    Field { ..wide.field(0), stored_bits: 4, representation: reserving([(15, 1), (14, 2)]) },
    Field { ..wide.field(1), stored_bits: 3, representation: reserving([(3, 1)]) },
  ])
}

pub const narrow_bytes: [u8] = [92, 32, 15, 62]
