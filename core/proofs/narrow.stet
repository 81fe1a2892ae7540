// Says why no field could be narrower.

part of narrow

// Whether a kind holds the cells' numbers, and none with its sign and fewer bits does.
spec fn is_tight(kind: Kind, cells: [Cell]) -> Bool {
  holds_numbers(kind, cells) and every other: Kind {
    if other.is_signed == kind.is_signed and holds_numbers(other, cells) { other.bits >= kind.bits }
  }
}

// Whether every field of this kind that can store the cells has more than `bits` in all.
spec fn needs_more_than(bits: Int, kind: Kind, cells: [Cell]) -> Bool {
  every other: Field {
    if other.kind == kind and other.is_valid() and can_store_all(other, cells) {
      total_bits(other) > bits
    }
  }
}

// A tag doesn't help where values run out. Added to the value, its bits would leave as many unused.
proof fn crowded_needs_more(survey: FieldSurvey, tight: Kind, cells: [Cell], other: Field) {
  spec kind = survey.stored_kind()

  require describes_cells(survey, cells, 0), is_crowded(survey), is_tight(tight, cells)
  require tight.is_signed == kind.is_signed
  require other.kind == survey.kind, other.is_valid(), can_store_all(other, cells)
  require other.stored_kind().bits <= kind.bits

  claim other.representation is not :reserved(_)
  claim survey.blanks.size < 1 << other.representation.tag_bits()
  claim total_bits(other) > kind.bits

  prove holds_numbers(other.stored_kind(), cells)

  needs_room(other, survey.blanks.map(tally => tally.reason), survey.unused, cells)

  // Every value above the tight kind's is unused, and yet they're too few for the reasons.
  prove every value in tight.highest() + 1..kind.highest() + 1 { is_unused(value, kind, cells) }
  lists_range(survey.unused, tight.highest(), kind.highest())
  bits_add_values(tight, kind, other.representation.tag_bits())
}

proof fn lists_range(values: [Int], below: Int, top: Int) {
  require every value in below + 1..top + 1 { values.has(value) }
  claim top - below <= values.size

  if below < top {
    pigeonhole(range_list(below + 1, top + 1), value => value, values)
  }
}

proof fn bits_add_values(narrow: Kind, wide: Kind, added: Int) {
  require narrow.is_signed == wide.is_signed, added >= 0
  claim if narrow.bits + added <= wide.bits {
    wide.highest() - narrow.highest() >= (1 << added) - 1
  }
}
