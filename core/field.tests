const byte = Kind { bits: 8, is_signed: false }

fn boxes(representation: Representation) -> Field {
  Field { name: "boxes", kind: byte, representation }
}

test "a kind has the usual range" {
  expect byte.lowest() == 0 and byte.highest() == 255
  for (bits, lowest, highest) in [
    (1, -1, 0),
    (16, -32768, 32767),
    (64, Int.min_value(), Int.max_value()),
  ] {
    kind = Kind { bits, is_signed: true }
    expect kind.lowest() == lowest and kind.highest() == highest
  }
}

test "a reserved value is a blank, and can't be stored as a number" {
  field = boxes(:reserved([Marker { value: 99, reason: 1 }, Marker { value: 98, reason: 2 }]))
  expect field.decode(Stored { value: 98, tag: 0 }) == :blank(2)
  expect field.decode(Stored { value: 0, tag: 0 }) == :number(0)
  expect field.encode(:blank(1)) == Stored { value: 99, tag: 0 }
  expect field.encode(each(:number(99), :number(256), :number(-1), :blank(3))) is none
}

test "a bitmap holds one reason, with either sense of its bit" {
  is_set_for_blank = each(true, false)
  field = boxes(:bitmap(Bitmap { reason: 1, is_set_for_blank }))
  expect field.encode(:blank(1)) == Stored { value: 0, tag: Int(is_set_for_blank) }
  expect field.decode(Stored { value: 7, tag: Int(is_set_for_blank) }) == :blank(1)
  expect field.decode(Stored { value: 0, tag: Int(not is_set_for_blank) }) == :number(0)
  expect field.encode(:blank(2)) is none
}

test "a code that has no meaning isn't read as a number" {
  field =
    boxes(:codes(Codes { kind: byte, present: 32, markers: [Marker { value: 0, reason: 1 }] }))
  expect field.decode(Stored { value: 5, tag: 32 }) == :number(5)
  expect field.decode(Stored { value: 5, tag: 0 }) == :blank(1)
  expect field.decode(Stored { value: 5, tag: 1 }) is none
}

test "a reason may have two markers, but a marker can't have two meanings" {
  nine = Marker { value: 9, reason: 1 }
  expect not Representation.reserved([nine, Marker { value: 8, reason: 1 }]).has_ambiguous_marker()
  expect Representation.reserved([nine, Marker { value: 9, reason: 2 }]).has_ambiguous_marker()
  expect Representation.codes(Codes { kind: byte, present: 9, markers: [nine] })
    .has_ambiguous_marker()
}
