// One field of a block of records, decoded. This does for many cells at once what Field.decode does
// for one. Each step is a loop without branches, so that it's vectorized.

import ./block { Block }
import ./layout { Slot }

// The entry in `reasons` for a cell that isn't blank.
const no_reason = -1

// A blank's entry in `values` means nothing. `tags` is only filled in for a field that has them.
internal type Column { values: List<Int>, tags: List<Int>, reasons: List<Int> }

internal fn Column.new() -> Column { Column { values: [], tags: [], reasons: [] } }

internal fn Column.decode(edit self, block: Block, slot: Slot) {
  if @values.size != block.size {
    zeros = List.filled(block.size, 0)
    self = Column { values: zeros, tags: zeros, reasons: zeros }
  }

  block.extract(slot.value, edit @values)
  if slot.tag is some(tag) { block.extract(tag, edit @tags) }

  keys = if slot.tag is none { @values[..] } else { @tags[..] }
  fill(edit @reasons, no_reason)
  for marker in slot.markers { set_where(edit @reasons, marker.reason, keys, marker.value) }
}

internal simd fn Column.has_unknown_code(self, slot: Slot) -> Bool {
  present = slot.field.representation.present_tag()
  any_without_reason(@tags, @reasons, tag => tag != present)
}

inline fn any_without_reason(items: [Int], reasons: [Int], matches: fn(Int) -> Bool) -> Bool {
  require items.size == reasons.size

  var found = u64(0)
  for i in 0..items.size {
    found |= u64(Int((reasons[i] == no_reason) & matches(items[i])))
  }

  found != 0
}

simd fn fill(edit items: [Int], item: Int) {
  for i in 0..items.size { items[i] = item }
}

// Sets each item whose key is the given one.
simd fn set_where(edit items: [Int], item: Int, keys: [Int], key: Int) {
  require items.size == keys.size

  for i in 0..items.size {
    items[i] = if keys[i] == key { item } else { items[i] }
  }
}
