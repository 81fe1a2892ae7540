// Reads records where they are, without copying or converting them.

import parallel
import ./block { Block }
import ./column { Column, matching_block_has_cells, stored_in }
import ./field { Cell, Stored }
import ./layout { Layout, Slot }
import ./parts { Parts }
import ./span { past_end }

// A code that its field doesn't list. Reading it as a number or as any one reason would be a guess.
pub data UnknownCode { record: Size, field: Text, code: Int }

pub type BadRecords = partial_record(Size) | unknown_code(UnknownCode)

BadRecords is Shown {
  fn text(self) -> Text {
    match self {
      :partial_record(record) => "record {record} is cut short"
      :unknown_code(found) =>
        "record {found.record} has the unknown code {found.code} for {found.field}"
    }
  }
}

// Borrowed records, in which every cell has a meaning.
pub type View {
  pub readonly layout: read Layout,
  pub readonly bytes: [u8],
  pub readonly size: Size,
}
  claim @bytes.size == @size * @layout.record_size
  claim @layout.can_read(@bytes, 0, @size)

internal spec fn View.cell(self, record: Int, field: Int) -> Cell? {
  @layout.cell_in(@bytes, record, field)
}

// One field's cells, in order.
internal spec fn View.column(self, field: Int) -> [Cell] {
  opaque

  claim result.size == @size
  claim if 0 <= field < @layout.slots.size {
    every record, cell in result { @cell(record, field) == cell }
  }

  claim if @layout.slots.get(field) is some(slot) {
    every cell in result { slot.field.can_store(cell) }
  }

  range_list(0, @size).map(record => @cell(record, field) else :number(0))
}

// Checks that the bytes are whole records, and that their codes are all known. It only looks at
// the records if the layout has codes.
pub fn View.new(layout: Layout, bytes: [u8]) -> View fails BadRecords {
  claim succeeds
    == (bytes.size % layout.record_size == 0
      and layout.can_read(bytes, 0, bytes.size / layout.record_size))
  claim if succeeds { result.layout == layout and result.bytes == bytes }
  claim never panics
  claim terminates

  size = bytes.size / layout.record_size
  if bytes.size % layout.record_size != 0 { fail :partial_record(size) }

  check_codes(layout, Parts(bytes, layout.record_size, size))
  View { layout, bytes, size }
}

// For records that this package wrote, whose codes need no check.
internal inline fn View.trusted(layout: Layout, bytes: [u8], size: Size) -> View {
  proved require bytes.size == size * layout.record_size and layout.can_read(bytes, 0, size)

  View { layout, bytes, size }
}

internal fn View.parts(self) -> Parts { Parts(@bytes, @layout.record_size, @size) }

fn check_codes(layout: Layout, parts: Parts) fails BadRecords {
  proved require parts.record_size == layout.record_size
  claim succeeds == layout.can_read(parts.bytes, 0, parts.record_count)

  if not layout.slots.any(slot => slot.field.representation is :codes(_)) { return }

  faults = parallel.filled_by(parts.count, part => first_unknown_code(layout, parts, part))
  if faults.first_where(fault => fault is not none) is some(some(found)) {
    fail :unknown_code(found)
  }

  prove every record in 0..parts.record_count {
    layout.can_read(parts.bytes, record, record + 1)
  } by {
    prove faults[record / parts.part_size] is none
  }
}

fn first_unknown_code(layout: Layout, parts: Parts, part: Int) -> UnknownCode? {
  proved require parts.record_size == layout.record_size and 0 <= part < parts.count
  claim (result is none) == layout.can_read(parts.bytes, parts.start(part), parts.start(part + 1))
  claim never panics

  var column = Column.new()
  parts.each_block(part, (first, block) => {
    proof matching_block_has_cells(block, layout, parts.bytes, first)
    if has_unknown_code(layout, block, edit column) {
      fail find_unknown_code(layout, parts.bytes, first, first + block.size)
    }
  }) catch found {
    return found
  }

  none
}

fn has_unknown_code(layout: Layout, block: Block, edit column: Column) -> Bool {
  proved require block.is_for(layout.record_size)
  claim result == any slot in layout.slots {
    any i in 0..block.size { slot.field.decode(stored_in(block, slot, i)) is none }
  }

  claim never panics

  for slot in layout.slots {
    if slot.field.representation is not :codes(_) { continue }
    column.decode(block, slot)
    if column.has_unknown_code(slot) { return true }
  }

  false
}

// The vector code only says that a block has an unknown code, so this finds it.
fn find_unknown_code(layout: Layout, bytes: [u8], first: Size, end: Int) -> UnknownCode {
  proved require end * layout.record_size <= bytes.size
  proved require not layout.can_read(bytes, first, end)
  claim never panics

  for record in first..end {
    invariant layout.can_read(bytes, first, record)

    for slot in layout.slots {
      stored = load(slot, bytes, record * layout.record_size)
      if slot.field.decode(stored) is none {
        return UnknownCode { record, field: slot.field.name, code: stored.tag }
      }
    }
  }

  panic("a block had an unknown code, but none of its records does")
}

// Reads one cell. Layout.find gives a field's index.
pub inline fn View.get(self, record: Int, field: Int) -> Cell {
  require 0 <= record < @size, 0 <= field < @layout.field_count()

  claim result == @layout.cell_in(@bytes, record, field)
  claim never allocates
  claim never panics

  slot = @layout.slots[field]
  stored = load(slot, @bytes, record.checked_mul(@layout.record_size) else past_end())
  slot.field.decode(stored) else panic("a view's codes were checked when it was made")
}

// Reads all of a record's cells, in the order of the layout's fields.
pub fn View.record(self, record: Int) -> List<Cell> {
  require 0 <= record < @size
  claim result.size == @layout.slots.size
    and every field, cell in result { @cell(record, field) == cell }
  claim never panics

  List.filled_by(@layout.field_count(), field => @get(record, field))
}

inline fn load(slot: Slot, bytes: [u8], start: Int) -> Stored {
  tag = if slot.tag is some(span) { span.load(bytes, start) } else { 0 }
  Stored { value: slot.value.load(bytes, start), tag }
}
