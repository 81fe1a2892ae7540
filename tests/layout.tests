import blanks {
  BadLayout, Bitmap, Codes, Field, Layout, Marker, Placed, Representation, signed, unsigned,
}

fn byte_field(name: Str, representation: Representation = :reserved([])) -> Field {
  Field { name, kind: unsigned(8), representation }
}

fn codes(markers: List<Marker>, present: Int = 0) -> Representation {
  :codes(Codes { kind: unsigned(2), markers, present })
}

test "a packed layout has its values first, and its tags share bytes" {
  layout = Layout.packed([
    byte_field("a", :bitmap(Bitmap { reason: 0 })),
    Field { name: "b", kind: signed(5) },
    byte_field("c", codes([Marker { value: 1, reason: 0 }])),
  ])

  expect layout.record_size == 3 and layout.field_count() == 3
  expect layout.placed_fields().map(placed => (placed.at, placed.tag_at))
    == [(0, 21), (8, none), (13, 22)]
  expect layout.find("c") == 2 and layout.find("d") is none and layout.field(1).name == "b"
}

test "a layout can be made again from its placed fields" {
  layout = Layout.new(5, [
    Placed { field: Field { name: "a", kind: signed(16) }, at: 16, order: :big },
    Placed {
      field: byte_field("b", :bitmap(Bitmap { reason: 0 })),
      at: 0,
      tag_at: 39,
      order: :big,
    },
  ])

  expect Layout.new(layout.record_size, layout.placed_fields()) == layout
}

test "markers that could be misread are refused" {
  one = Marker { value: 1, reason: 0 }
  ambiguous = each(Representation.reserved([one, Marker { value: 1, reason: 5 }]), codes([one], 1))
  expect Layout.packed([byte_field("a", ambiguous)]) fails :bad_field("a", :ambiguous_marker)

  too_wide = each(
    Representation.reserved([Marker { value: 256, reason: 0 }]),
    Representation.reserved([Marker { value: -1, reason: 0 }]),
    codes([Marker { value: 4, reason: 0 }]),
    codes([one], 4),
  )

  expect Layout.packed([byte_field("a", too_wide)]) fails :bad_field("a", :marker_out_of_range)
}

test "fields need different names" {
  expect Layout.packed([]) fails :no_fields
  expect Layout.packed([byte_field("a"), byte_field("a")]) fails :bad_field("a", :repeated_name)
  fields = ["a", "b", "c", "b", "a"].map(name => byte_field(name))
  expect Layout.packed(fields) fails :bad_field("b", :repeated_name)
}

test "places that don't work are refused" {
  plain = byte_field("a")
  flagged = byte_field("b", :bitmap(Bitmap { reason: 0 }))
  expect Layout.new(0, [Placed { field: plain, at: 0 }]) fails :bad_field("a", :outside_record)
  expect Layout.new(1, [Placed { field: plain, at: 1 }]) fails :bad_field("a", :outside_record)
  expect Layout.new(1, [Placed { field: flagged, at: 0, tag_at: 8 }]) fails :bad_field(
    "b",
    :outside_record,
  )
  expect Layout.new(2, [Placed { field: flagged, at: 0 }]) fails :bad_field(
    "b",
    :missing_tag_position,
  )
  expect Layout.new(2, [Placed { field: plain, at: 0, tag_at: 8 }]) fails :bad_field(
    "a",
    :needless_tag_position,
  )
  expect Layout.new(2, [Placed { field: plain, at: 4, order: :big }]) fails :bad_field(
    "a",
    :partial_byte,
  )
  expect Layout.new(2, [Placed { field: flagged, at: 0, tag_at: 7 }]) fails :bad_field(
    "b",
    :overlap,
  )

  crossing = [Placed { field: plain, at: 8 }, Placed { field: flagged, at: 1, tag_at: 0 }]
  expect Layout.new(2, crossing) fails :bad_field("a", :overlap)
}

test "a refusal says what's wrong, and with which field" {
  expect "{BadLayout.no_fields}" == "a layout needs at least one field"
  expect "{BadLayout.bad_field("a", :overlap)}" == "the field a uses a bit that's already in use"
}

// Some formats mark a blank with any negative number. This is very slow if each marker is compared
// with all the others.
test "a field can reserve a quarter of a million values" {
  markers = List.filled_by(1 << 18, i => Marker { value: -1 - i, reason: 1 })
  field = Field { name: "a", kind: signed(19), representation: :reserved(markers) }
  expect Layout.packed([field]).field(0) == field
}
