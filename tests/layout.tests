import blanks {
  BadLayout, Bitmap, Codes, Field, Layout, Marker, Placed, Representation, signed, unsigned,
}

fn byte_field(name: Str, representation: Representation = :reserved([])) -> Field {
  Field { name, kind: unsigned(8), representation }
}

fn codes(markers: List<Marker>, present: Int = 0) -> Representation {
  :codes(Codes { kind: unsigned(2), markers, present })
}

test "a packed layout has its values first, and its tags share bytes" {
  layout = Layout.packed([
    byte_field("a", :bitmap(Bitmap { reason: 0 })),
    Field { name: "b", kind: signed(5) },
    byte_field("c", codes([Marker { value: 1, reason: 0 }])),
  ])

  expect layout.record_size == 3 and layout.field_count() == 3
  expect layout.placed_fields().map(placed => (placed.at, placed.tag_at))
    == [(0, 21), (8, none), (13, 22)]
  expect layout.find("c") == 2 and layout.find("d") is none and layout.field(1).name == "b"
}

test "a layout can be made again from its placed fields" {
  layout = Layout.new(5, [
    Placed { field: Field { name: "a", kind: signed(16) }, at: 16, order: :big },
    Placed {
      field: byte_field("b", :bitmap(Bitmap { reason: 0 })),
      at: 0,
      tag_at: 39,
      order: :big,
    },
  ])

  expect Layout.new(layout.record_size, layout.placed_fields()) == layout
}

test "markers that could be misread are refused" {
  one = Marker { value: 1, reason: 0 }
  ambiguous = each(Representation.reserved([one, Marker { value: 1, reason: 5 }]), codes([one], 1))
  expect Layout.packed([byte_field("a", ambiguous)]) fails :bad_field("a", :ambiguous_marker)

  too_wide = each(
    Representation.reserved([Marker { value: 256, reason: 0 }]),
    Representation.reserved([Marker { value: -1, reason: 0 }]),
    codes([Marker { value: 4, reason: 0 }]),
    codes([one], 4),
  )

  expect Layout.packed([byte_field("a", too_wide)]) fails :bad_field("a", :marker_out_of_range)
}

test "fields need different names" {
  expect Layout.packed([]) fails :no_fields
  expect Layout.packed([byte_field("a"), byte_field("a")]) fails :bad_field("a", :repeated_name)
  fields = ["a", "b", "c", "b", "a"].map(name => byte_field(name))
  expect Layout.packed(fields) fails :bad_field("b", :repeated_name)
}

test "places that don't work are refused" {
  plain = byte_field("a")
  flagged = byte_field("b", :bitmap(Bitmap { reason: 0 }))
  expect Layout.new(0, [Placed { field: plain, at: 0 }]) fails :bad_field("a", :outside_record)
  expect Layout.new(1, [Placed { field: plain, at: 1 }]) fails :bad_field("a", :outside_record)
  expect Layout.new(1, [Placed { field: flagged, at: 0, tag_at: 8 }]) fails :bad_field(
    "b",
    :outside_record,
  )
  expect Layout.new(2, [Placed { field: flagged, at: 0 }]) fails :bad_field(
    "b",
    :missing_tag_position,
  )
  expect Layout.new(2, [Placed { field: plain, at: 0, tag_at: 8 }]) fails :bad_field(
    "a",
    :needless_tag_position,
  )
  expect Layout.new(2, [Placed { field: plain, at: 4, order: :big }]) fails :bad_field(
    "a",
    :partial_byte,
  )
  expect Layout.new(2, [Placed { field: flagged, at: 0, tag_at: 7 }]) fails :bad_field(
    "b",
    :overlap,
  )

  crossing = [Placed { field: plain, at: 8 }, Placed { field: flagged, at: 1, tag_at: 0 }]
  expect Layout.new(2, crossing) fails :bad_field("a", :overlap)
}

test "an overlap is only named if no field has another flaw" {
  fields =
    [("a", 0), ("b", 4), ("c", 20)].map(((name, at)) => Placed { field: byte_field(name), at })
  expect Layout.new(3, fields) fails :bad_field("c", :outside_record)
  expect Layout.new(4, fields) fails :bad_field("b", :overlap)
}

test "flaws are named in the order that README.md gives, as each is mended" {
  wide = Marker { value: 4096, reason: 1 }
  var tag = Codes { kind: unsigned(12), markers: [wide, wide] }
  field = Field { ..byte_field("a", :codes(tag)), stored_bits: 9 }
  var fields: List<Placed> = [
    Placed { field: byte_field("a"), at: 32 },
    Placed { field, at: 99, order: :big },
    Placed { field: byte_field("a"), at: 0 },
  ]

  expect Layout.new(5, fields) fails :bad_field("a", :repeated_name)
  fields[1].field.name = "b"
  expect Layout.new(5, fields) fails :bad_field("b", :stored_too_wide)
  fields[1].field.stored_bits = none
  expect Layout.new(5, fields) fails :bad_field("b", :ambiguous_marker)
  tag.markers = [wide]
  fields[1].field.representation = :codes(tag)
  expect Layout.new(5, fields) fails :bad_field("b", :marker_out_of_range)
  tag.kind = unsigned(16)
  fields[1].field.representation = :codes(tag)
  expect Layout.new(5, fields) fails :bad_field("b", :missing_tag_position)

  // The code's place comes before the value's.
  fields[1].tag_at = 99
  expect Layout.new(5, fields) fails :bad_field("b", :outside_record)
  fields[1].tag_at = 1
  expect Layout.new(5, fields) fails :bad_field("b", :partial_byte)
  fields[1].tag_at = 24
  expect Layout.new(5, fields) fails :bad_field("b", :outside_record)
  fields[1].at = 1
  expect Layout.new(5, fields) fails :bad_field("b", :partial_byte)
  fields[1].at = 0

  expect Layout.new(5, fields) fails :bad_field("a", :repeated_name)
  fields[2].field.name = "c"

  // b and c start together at bit 0, and a starts inside b's code.
  expect Layout.new(5, fields) fails :bad_field("c", :overlap)
  fields[2].at = 8
  expect Layout.new(5, fields) fails :bad_field("a", :overlap)
}

test "a refusal says what's wrong, and with which field" {
  expect "{BadLayout.no_fields}" == "a layout needs at least one field"
  expect "{BadLayout.bad_field("a", :overlap)}" == "the field a uses a bit that's already in use"
}
