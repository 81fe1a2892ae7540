// Splits records into parts, which can go to different cores, and each part into blocks.

import ./block { Block, block_size }
import ./layout { Layout }

// Fewer records than this aren't worth handing to another core.
const min_part_size = 16_384

// A survey may need a table for each part, so more parts would take more memory.
const max_parts = 8

// Each part but the last has `part_size` records.
internal type Parts {
  internal readonly bytes: [u8],
  internal readonly record_size: Size,
  internal readonly record_count: Size,
  internal readonly part_size: Size,
  internal readonly count: Size,
}
  claim @bytes.size == @record_count * @record_size and @record_size > 0
  // Every record is in a part, and no part is empty.
  claim @part_size > 0 and (@count - 1) * @part_size < @record_count <= @count * @part_size
  claim @part_size <= max(@record_count, 1)

internal fn Parts.new(bytes: [u8], record_size: Size, record_count: Size) -> Parts {
  proved require bytes.size == record_count * record_size and record_size > 0

  // A part is no larger than the whole, or its size in bytes could overflow.
  part_size = min(max(min_part_size, record_count.ceil_div(max_parts)), max(record_count, 1))
  Parts { bytes, record_size, record_count, part_size, count: record_count.ceil_div(part_size) }
}

internal spec fn Parts.are_of(self, layout: Layout, bytes: [u8]) -> Bool {
  @bytes == bytes and @record_size == layout.record_size
}

// Returns the index of a part's first record. The last part ends where the next would start.
internal fn Parts.start(self, part: Int) -> Size {
  require 0 <= part <= @count

  min(part * @part_size, @record_count)
}

// Calls visit with each block of a part, and the index among all records of that block's first.
internal inline fn Parts.each_block<E>(self, part: Int, visit: fn(Int, Block) fails E) fails E {
  end = @start(part + 1)
  var block = Block.new(), first = @start(part)
  while first < end {
    block.load(@bytes, first * @record_size, @record_size, min(block_size, end - first))
    visit(first, block)
    first += block.size
  }
}
