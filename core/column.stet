// One field of a block of records, decoded. This does for many cells at once what Field.decode and
// Field.encode do for one. Each step is a loop without branches, so that it's vectorized.

import ./block { Block }
import ./field { Cell, Marker, Reason, Stored, value_for }
import ./layout { Layout, Slot }
import ./span { Span }
import ./usage { Usage }

// The entry in `reasons` for a cell that isn't blank.
const no_reason = -1

// A blank's entry in `values` means nothing. `tags` is only filled in for a field that has them.
internal type Column { values: List<Int>, tags: List<Int>, reasons: List<Int> }
  claim @tags.size == @values.size and @reasons.size == @values.size
  claim every reason in @reasons { no_reason <= reason <= 255 }

internal spec fn Column.size(self) -> Int { @values.size }

internal spec fn Column.cell(self, i: Int) -> Cell {
  require 0 <= i < @size()

  if @reasons[i] == no_reason { :number(@values[i]) } else { :blank(u8(@reasons[i])) }
}

internal spec fn Column.cells(self) -> [Cell] {
  opaque

  claim result.size == @size() and every i, cell in result { cell == @cell(i) }

  range_list(0, @size()).map(i => if 0 <= i < @size() { @cell(i) } else { :number(0) })
}

// Whether a cell's tag is neither a marker nor the one for a number.
internal spec fn Column.is_unknown(self, slot: Slot, i: Int) -> Bool {
  require 0 <= i < @size()

  @reasons[i] == no_reason and @tags[i] != slot.field.representation.present_tag()
}

internal spec fn has_room_for(block: Block, slot: Slot) -> Bool {
  block.has_room_for(slot.value) and (if slot.tag is some(tag) { block.has_room_for(tag) })
}

// What one of a block's records holds for a field.
internal spec fn stored_in(block: Block, slot: Slot, record: Int) -> Stored {
  tag = if slot.tag is some(span) { block.value(span, record) } else { 0 }
  Stored { value: block.value(slot.value, record), tag }
}

// Whether a block has the cells of the records that start at `first`.
internal spec fn has_cells(block: Block, layout: Layout, bytes: [u8], first: Int) -> Bool {
  every record in first..first + block.size {
    every field, slot in layout.slots {
      layout.cell_in(bytes, record, field)
        == slot.field.decode(stored_in(block, slot, record - first))
    }
  }
}

internal proof fn matching_block_has_cells(block: Block, layout: Layout, bytes: [u8], first: Int) {
  require block.matches(bytes, first * layout.record_size, layout.record_size)
  claim has_cells(block, layout, bytes, first)
}

internal fn Column.new() -> Column { Column { values: [], tags: [], reasons: [] } }

internal fn Column.decode(edit self, block: Block, slot: Slot) {
  proved require has_room_for(block, slot)

  // Each cell is the one that Field.decode gives.
  claim @size() == block.size
  claim every i in 0..block.size {
    if slot.is_valid() {
      match slot.field.decode(stored_in(block, slot, i)) {
        some(cell) => @cell(i) == cell and (slot.tag is none or not @is_unknown(slot, i))
        none => @is_unknown(slot, i)
      }
    }
  }

  claim never panics

  if @values.size != block.size {
    zeros = List.filled(block.size, 0)
    self = Column { values: zeros, tags: zeros, reasons: zeros }
  }

  block.extract(slot.value, edit @values)
  if slot.tag is some(tag) { block.extract(tag, edit @tags) }

  keys = if slot.tag is none { @values[..] } else { @tags[..] }
  fill(edit @reasons, no_reason)
  for done, marker in slot.markers {
    invariant every i in 0..keys.size {
      if @reasons[i] == no_reason {
        slot.markers[..done].all(each => each.value != keys[i])
      } else {
        slot.markers.any(each => each.value == keys[i] and each.reason == @reasons[i])
      }
    }

    set_where(edit @reasons, marker.reason, keys, marker.value)
  }
}

internal simd fn Column.has_unknown_code(self, slot: Slot) -> Bool {
  claim result == any i in 0..@size() { @is_unknown(slot, i) }

  present = slot.field.representation.present_tag()
  any_without_reason(@tags, @reasons, tag => tag != present)
}

// What it takes to move a field from one layout to another, worked out once for all of the blocks.
internal type Transfer {
  internal readonly source: Slot,
  internal readonly target: Slot,
  markers: List<Marker>,       // The target's marker for each of the source's reasons that has one.
  lost_reasons: List<Reason>,  // The source's other reasons.
}
  claim every marker in @markers { value_for(@target.markers, marker.reason) == marker.value }
  claim every reason in @lost_reasons { value_for(@target.markers, reason) is none }
  claim every reason: Reason {
    if @source.field.representation.can_mark(reason) {
      @lost_reasons.has(reason) or @markers.any(marker => marker.reason == reason)
    }
  }

internal fn Transfer.new(source: Slot, target: Slot) -> Transfer {
  claim result.source == source and result.target == target

  var markers = List<Marker>(), lost_reasons = List<Reason>()
  for reason in source.field.representation.reasons() {
    match value_for(target.markers, reason) {
      some(value) => markers.push(Marker { value, reason })
      none => lost_reasons.push(reason)
    }
  }

  Transfer { source, target, markers, lost_reasons }
}

// Whether the target can store every cell.
internal simd fn Column.fits(self, transfer: Transfer) -> Bool {
  claim if transfer.target.is_valid()
      and every i in 0..@size() { transfer.source.field.can_store(@cell(i)) } {
    result == every i in 0..@size() { transfer.target.field.can_store(@cell(i)) }
  }

  kind = transfer.target.field.stored_kind()
  if not kind.includes(transfer.source.field.stored_kind()) {
    (lowest, highest) = (kind.lowest(), kind.highest())
    if any_without_reason(@values, @reasons, value => (value < lowest) | (value > highest)) {
      return false
    }
  }

  if transfer.target.tag is none {
    for marker in transfer.target.markers {
      reserved = marker.value
      if any_without_reason(@values, @reasons, value => value == reserved) { return false }
    }
  }

  transfer.lost_reasons.all(reason => @count(reason) == 0)
}

// Writes cells that fit to a block, and uses them up.
internal fn Column.encode(edit self, transfer: Transfer, edit block: Block) {
  proved require has_room_for(block, transfer.target) and block.size == @size()
  spec target = transfer.target

  // A record whose spans were clear gets what Field.encode gives.
  claim every i in 0..block.size {
    if target.is_valid()
        and (if target.tag is some(tag) { tag.is_apart_from(target.value) })
        and stored_in(old block, target, i) == Stored { value: 0, tag: 0 }
        and transfer.source.field.can_store((old self).cell(i))
        and target.field.encode((old self).cell(i)) is some(stored) {
      stored_in(block, target, i) == stored
    }
  }

  // The other fields stay as they were.
  claim block.size == old block.size == (old self).size()
  claim every record_size: Size {
    if (old block).is_for(record_size) { block.is_for(record_size) }
  }

  claim every span: Span {
    every i in 0..block.size {
      if target.avoids(span) { block.value(span, i) == (old block).value(span, i) }
    }
  }

  claim never panics

  if transfer.target.tag is some(tag) {
    fill(edit @tags, transfer.target.field.representation.present_tag())
    put_markers(edit @tags, @reasons, transfer.markers)
    block.deposit(tag, @tags)
    zero_blanks(edit @values, @reasons)
  } else {
    put_markers(edit @values, @reasons, transfer.markers)
  }

  block.deposit(transfer.target.value, @values)
}

// Sets the item of each blank that has a marker.
fn put_markers(edit items: [Int], reasons: [Int], markers: [Marker]) {
  require items.size == reasons.size

  claim every i in 0..items.size { is_marked(items[i], (old items)[i], reasons[i], markers) }

  for marker in markers { set_where(edit items, marker.value, reasons, marker.reason) }
}

spec fn is_marked(item: Int, was: Int, reason: Int, markers: [Marker]) -> Bool {
  markers.any(marker => marker.reason == reason and marker.value == item)
    or (item == was and markers.all(marker => marker.reason != reason))
}

// Counts the blanks that have this reason.
internal simd fn Column.count(self, reason: Reason) -> Int {
  claim result == @cells().count_of(:blank(reason))
  claim (result > 0) == any i in 0..@size() { @cell(i) == :blank(reason) }

  var count = 0
  for done, each in @reasons {
    invariant count == @cells()[..done].count_of(:blank(reason))

    count +%= Int(each == reason)
  }

  count
}

// Returns the highest number, or `floor` if none is higher.
internal simd fn Column.highest_number(self, floor: Int) -> Int {
  claim result >= floor and every cell in @cells() {
    if cell is :number(value) { value <= result }
  }

  reasons = @reasons[..@values.size]
  var highest = floor
  for i, value in @values {
    highest = max(highest, if reasons[i] == no_reason { value } else { floor })
  }

  highest
}

// Whether it's the least m, from 0 up, for which all the numbers are from -1 - m to m. Such a range
// needs the same width as m alone.
internal spec fn is_magnitude_of(magnitude: Int, cells: [Cell]) -> Bool {
  magnitude >= 0
    and (every cell in cells {
      if cell is :number(value) { -1 - magnitude <= value <= magnitude }
    })
    and (magnitude == 0 or any cell in cells {
      cell is :number(value) and max(value, -1 - value) == magnitude
    })
}

internal simd fn Column.magnitude(self) -> Int {
  claim is_magnitude_of(result, @cells())

  reasons = @reasons[..@values.size]
  var magnitude = 0
  for i, value in @values {
    magnitude = max(magnitude, if reasons[i] == no_reason { max(value, -1 - value) } else { 0 })
  }

  magnitude
}

internal fn Column.note_numbers(self, edit usage: Usage) {
  claim usage.has_noted(old usage, @cells())

  reasons = @reasons[..@values.size]
  for i, value in @values { usage.note(value, is_used: reasons[i] == no_reason) }
}

// Adds each number that's one of the values to `found`.
internal fn Column.collect_numbers(self, values: Set<Int>, edit found: Set<Int>) {
  claim every value: Int {
    found.has(value)
      == ((old found).has(value) or (values.has(value) and @cells().has(:number(value))))
  }

  reasons = @reasons[..@values.size]
  for i, value in @values {
    if values.has(value) and reasons[i] == no_reason { found.add(value) }
  }
}

inline fn any_without_reason(items: [Int], reasons: [Int], matches: fn(Int) -> Bool) -> Bool {
  require items.size == reasons.size

  claim result == any i in 0..items.size { reasons[i] == no_reason and matches(items[i]) }

  var found = u64(0)
  for i in 0..items.size {
    found |= u64(Int((reasons[i] == no_reason) & matches(items[i])))
  }

  found != 0
}

simd fn fill(edit items: [Int], item: Int) {
  claim every each in items { each == item }

  for i in 0..items.size { items[i] = item }
}

// Sets each item whose key is the given one.
simd fn set_where(edit items: [Int], item: Int, keys: [Int], key: Int) {
  require items.size == keys.size

  claim every i in 0..items.size {
    items[i] == if keys[i] == key { item } else { (old items)[i] }
  }

  for i in 0..items.size {
    items[i] = if keys[i] == key { item } else { items[i] }
  }
}

simd fn zero_blanks(edit values: [Int], reasons: [Int]) {
  require values.size == reasons.size

  claim every i in 0..values.size {
    values[i] == if reasons[i] == no_reason { (old values)[i] } else { 0 }
  }

  for i in 0..values.size {
    values[i] = if reasons[i] == no_reason { values[i] } else { 0 }
  }
}
