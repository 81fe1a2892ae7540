// Says how far a survey has got, and why its counts and its window are enough.

part of survey

// Whether it has counted just these cells, for each of the slot's reasons.
spec fn Census.is_of(self, slot: Slot, cells: [Cell]) -> Bool {
  @tallies.map(tally => tally.reason) == slot.field.representation.reasons()
    and are_tallies_of(@tallies, cells)
    and slot.field.stored_kind().lowest() <= @highest
    and every cell in cells {
      if cell is :number(value) { value <= @highest }
    }
}

spec fn has_window(search: Search, kind: Kind, window: Int) -> Bool {
  every value: Int {
    search.usage.is_unused(value) == (kind.has(value) and kind.highest() - value < window)
  }
}

// Whether a field's survey only lacks the unused values, and this search will find them.
spec fn is_ready(search: Search, field: FieldSurvey, records: View, unused_wanted: Int) -> Bool {
  records.layout.slots.get(search.index) is some(slot)
    and field.name == slot.field.name
    and field.kind == slot.field.kind
    and has_counts(field, records.column(search.index))
    and search.wanted == max(field.blanks.size, unused_wanted)
    and has_window(search, field.stored_kind(), field.number_count + search.wanted)
}

// Each blank is in one tally, so the cells that are left are the numbers.
proof fn blanks_add_up(tallies: [Tally], cells: [Cell]) {
  require are_tallies_of(tallies, cells), lists_every_reason(tallies, cells)
  claim tallies.sum(tally => Int(tally.count)) + cells.count(cell => cell is :number(_))
    == cells.size

  tallies_add_up(tallies, cells)
}

proof fn tallies_add_up(tallies: [Tally], cells: [Cell]) {
  require are_tallies_of(tallies, cells)
  claim tallies.sum(tally => Int(tally.count)) == cells.count(cell => is_tallied(cell, tallies))

  if tallies.last() is some(last) {
    rest = tallies[..tallies.size - 1]
    tallies_add_up(rest, cells)
  }
}

spec fn is_tallied(cell: Cell, tallies: [Tally]) -> Bool {
  cell is :blank(reason) and tallies.any(tally => tally.reason == reason)
}

proof fn top_is_unused(values: [Int], kind: Kind, highest: Int, cells: [Cell]) {
  require every depth, value in values { value == kind.highest() - depth }
  require kind.lowest() <= highest <= kind.highest() - values.size
  require every cell in cells {
    if cell is :number(value) { value <= highest }
  }

  claim are_highest_unused(values, values.size, kind, cells)

  prove every value: Int {
    if kind.highest() - values.size < value <= kind.highest() {
      values[kind.highest() - value] == value
    }
  }
}

// To store these reasons, a field needs an unused value for each, or a tag for each and for a
// number.
internal proof fn needs_room(field: Field, reasons: [Reason], unused: [Int], cells: [Cell]) {
  require field.is_valid(), can_store_all(field, cells), reasons.all_distinct(reason => reason)
  require every reason in reasons { cells.has(:blank(reason)) }
  require every value: Int {
    if is_unused(value, field.stored_kind(), cells) { unused.has(value) }
  }

  claim if field.representation is :reserved(_) {
    reasons.size <= unused.size
  } else {
    reasons.size + 1 <= 1 << field.representation.tag_bits()
  }

  prove every reason in reasons { field.representation.can_mark(reason) }

  if field.representation is :reserved(markers) {
    values = marker_values(markers, reasons)
    prove every value in values { is_unused(value, field.stored_kind(), cells) }
    pigeonhole(values, value => value, unused)
  }

  if field.representation is :bitmap(bitmap) {
    // A bitmap has room for just one reason.
    pigeonhole(reasons, reason => reason, [bitmap.reason])
  }

  if field.representation is :codes(codes) {
    values = marker_values(codes.markers, reasons) + [codes.present]
    pigeonhole_in_range(values, value => value, codes.kind.lowest(), codes.kind.highest() + 1)
    prove codes.kind.highest() + 1 - codes.kind.lowest() == 1 << codes.kind.bits
  }
}

spec fn marker_values(markers: [Marker], reasons: [Reason]) -> [Int] {
  claim result.size == reasons.size
  claim every i, reason in reasons {
    if markers.any(marker => marker.reason == reason) {
      markers.any(marker => marker.reason == reason and marker.value == result[i])
    }
  }

  reasons.map(reason => if markers.find_where(marker => marker.reason == reason) is some(at) {
    markers[at].value
  } else {
    0
  })
}
