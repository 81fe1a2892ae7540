// Reads records where they are, without copying or converting them.

import parallel
import ./block { Block, block_size }
import ./column { Column }
import ./field { Cell, Stored }
import ./layout { Layout, Slot }

// Fewer records than this aren't worth handing to another core.
const min_part_size = 16_384

// A survey may need a table for each part, so more parts would take more memory.
const max_parts = 8

// A code that its field doesn't list. Reading it as a number or as any one reason would be a guess.
pub data UnknownCode { record: Size, field: Text, code: Int }

pub type BadRecords = partial_record(Size) | unknown_code(UnknownCode)

BadRecords is Shown {
  fn text(self) -> Text {
    match self {
      :partial_record(record) => "record {record} is cut short"
      :unknown_code(found) =>
        "record {found.record} has the unknown code {found.code} for {found.field}"
    }
  }
}

// Borrowed records, in which every cell has a meaning.
pub type View {
  pub readonly layout: read Layout,
  pub readonly bytes: [u8],
  pub readonly size: Size,
}
  claim @bytes.size == @size * @layout.record_size

// Checks that the bytes are whole records, and that their codes are all known. It only looks at
// the records if the layout has codes.
pub fn View.new(layout: Layout, bytes: [u8]) -> View fails BadRecords {
  size = bytes.size / layout.record_size
  if bytes.size % layout.record_size != 0 { fail :partial_record(size) }

  view = View { layout, bytes, size }
  view.check_codes()
  view
}

// For records that this package wrote, whose codes need no check.
internal inline fn View.trusted(layout: Layout, bytes: [u8], size: Size) -> View {
  proved require bytes.size == size * layout.record_size

  View { layout, bytes, size }
}

fn View.check_codes(self) fails BadRecords {
  coded = @layout.slots.filter(slot => slot.field.representation is :codes(_))
  if coded.is_empty() { return }

  _ = parallel.filled_by(@part_count(), part => {
    var column = Column.new()
    @each_block(part, (first, block) => {
      for slot in coded {
        column.decode(block, slot)
        if column.has_unknown_code(slot) { @report_unknown_code(first, first + block.size) }
      }
    })
  })
}

// How many records are in each part but the last. The parts can go to different cores.
internal fn View.part_size(self) -> Int { max(min_part_size, @size.ceil_div(max_parts)) }

internal fn View.part_count(self) -> Int { @size.ceil_div(@part_size()) }

// Calls visit with each block of a part, and the index in the view of that block's first record.
internal fn View.each_block<E>(self, part: Int, visit: fn(Int, Block) fails E) fails E {
  start = part * @part_size()
  end = min(start + @part_size(), @size)
  var block = Block.new()
  for first in start..end by block_size {
    block.load(
      @bytes,
      first * @layout.record_size,
      @layout.record_size,
      min(block_size, end - first),
    )
    visit(first, block)
  }
}

fn View.report_unknown_code(self, first: Size, end: Int) fails BadRecords {
  require end <= @size

  for record in first..end {
    for slot in @layout.slots {
      stored = load(slot, @bytes, record * @layout.record_size)
      if slot.field.decode(stored) is none {
        fail :unknown_code(UnknownCode { record, field: slot.field.name, code: stored.tag })
      }
    }
  }

  panic("a block had an unknown code, but none of its records does")
}

// Reads one cell. Layout.find gives a field's index.
pub inline fn View.get(self, record: Int, field: Int) -> Cell {
  require 0 <= record < @size, 0 <= field < @layout.field_count()

  claim result == @layout.cell_in(@bytes, record, field)
  claim never allocates

  slot = @layout.slots[field]
  stored = load(slot, @bytes, record * @layout.record_size)
  slot.field.decode(stored) else panic("a view's codes were checked when it was made")
}

// Reads all of a record's cells, in the order of the layout's fields.
pub fn View.record(self, record: Int) -> List<Cell> {
  require 0 <= record < @size

  List.filled_by(@layout.field_count(), field => @get(record, field))
}

inline fn load(slot: Slot, bytes: [u8], start: Int) -> Stored {
  tag = if slot.tag is some(span) { span.load(bytes, start) } else { 0 }
  Stored { value: slot.value.load(bytes, start), tag }
}
