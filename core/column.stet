// One field of a block of records, decoded. This does for many cells at once what Field.decode and
// Field.encode do for one. Each step is a loop without branches, so that it's vectorized.

import ./block { Block }
import ./field { Marker, Reason, value_for }
import ./layout { Slot }
import ./usage { Usage }

// The entry in `reasons` for a cell that isn't blank.
const no_reason = -1

// A blank's entry in `values` means nothing. `tags` is only filled in for a field that has them.
internal type Column { values: List<Int>, tags: List<Int>, reasons: List<Int> }

internal fn Column.new() -> Column { Column { values: [], tags: [], reasons: [] } }

internal fn Column.decode(edit self, block: Block, slot: Slot) {
  if @values.size != block.size {
    zeros = List.filled(block.size, 0)
    self = Column { values: zeros, tags: zeros, reasons: zeros }
  }

  block.extract(slot.value, edit @values)
  if slot.tag is some(tag) { block.extract(tag, edit @tags) }

  keys = if slot.tag is none { @values[..] } else { @tags[..] }
  fill(edit @reasons, no_reason)
  for marker in slot.markers { set_where(edit @reasons, marker.reason, keys, marker.value) }
}

internal simd fn Column.has_unknown_code(self, slot: Slot) -> Bool {
  present = slot.field.representation.present_tag()
  any_without_reason(@tags, @reasons, tag => tag != present)
}

// What it takes to move a field from one layout to another, worked out once for all of the blocks.
internal data Transfer {
  source: Slot,
  target: Slot,
  markers: List<Marker>,       // The target's marker for each of the source's reasons that has one.
  lost_reasons: List<Reason>,  // The source's other reasons.
}

internal fn Transfer.new(source: Slot, target: Slot) -> Transfer {
  var markers = List<Marker>(), lost_reasons = List<Reason>()
  for reason in source.field.representation.reasons() {
    match value_for(target.markers, reason) {
      some(value) => markers.push(Marker { value, reason })
      none => lost_reasons.push(reason)
    }
  }

  Transfer { source, target, markers, lost_reasons }
}

// Whether the target can store every cell.
internal simd fn Column.fits(self, transfer: Transfer) -> Bool {
  kind = transfer.target.field.kind
  if not kind.includes(transfer.source.field.kind) {
    (lowest, highest) = (kind.lowest(), kind.highest())
    if any_without_reason(@values, @reasons, value => (value < lowest) | (value > highest)) {
      return false
    }
  }

  if transfer.target.tag is none {
    for marker in transfer.target.markers {
      reserved = marker.value
      if any_without_reason(@values, @reasons, value => value == reserved) { return false }
    }
  }

  transfer.lost_reasons.all(reason => @count(reason) == 0)
}

// Writes cells that fit to a block, and uses them up.
internal fn Column.encode(edit self, transfer: Transfer, edit block: Block) {
  if transfer.target.tag is some(tag) {
    fill(edit @tags, transfer.target.field.representation.present_tag())
    for marker in transfer.markers { set_where(edit @tags, marker.value, @reasons, marker.reason) }
    block.deposit(tag, @tags)
    zero_blanks(edit @values, @reasons)
  } else {
    for marker in transfer.markers {
      set_where(edit @values, marker.value, @reasons, marker.reason)
    }
  }

  block.deposit(transfer.target.value, @values)
}

// Counts the blanks that have this reason.
internal simd fn Column.count(self, reason: Reason) -> Int {
  var count = 0
  for each in @reasons { count +%= Int(each == reason) }
  count
}

// Returns the highest number, or `floor` if none is higher.
internal simd fn Column.highest_number(self, floor: Int) -> Int {
  reasons = @reasons[..@values.size]
  var highest = floor
  for i, value in @values {
    highest = max(highest, if reasons[i] == no_reason { value } else { floor })
  }

  highest
}

internal fn Column.note_numbers(self, edit usage: Usage) {
  reasons = @reasons[..@values.size]
  for i, value in @values { usage.note(value, is_used: reasons[i] == no_reason) }
}

inline fn any_without_reason(items: [Int], reasons: [Int], matches: fn(Int) -> Bool) -> Bool {
  require items.size == reasons.size

  var found = u64(0)
  for i in 0..items.size {
    found |= u64(Int((reasons[i] == no_reason) & matches(items[i])))
  }

  found != 0
}

simd fn fill(edit items: [Int], item: Int) {
  for i in 0..items.size { items[i] = item }
}

// Sets each item whose key is the given one.
simd fn set_where(edit items: [Int], item: Int, keys: [Int], key: Int) {
  require items.size == keys.size

  for i in 0..items.size {
    items[i] = if keys[i] == key { item } else { items[i] }
  }
}

simd fn zero_blanks(edit values: [Int], reasons: [Int]) {
  require values.size == reasons.size

  for i in 0..values.size {
    values[i] = if reasons[i] == no_reason { values[i] } else { 0 }
  }
}
