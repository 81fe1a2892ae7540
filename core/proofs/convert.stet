// Says how far a conversion has got, for a block, a part and a record.

part of convert

// Whether there's a transfer for each field, in order.
spec fn is_plan(transfers: [Transfer], source: Layout, record_size: Int) -> Bool {
  transfers.size == source.slots.size
    and (every i, transfer in transfers { transfer.source == source.slots[i] })
    and can_run(transfers, record_size)
}

// Whether the targets can be written one by one, in records of this size.
spec fn can_run(transfers: [Transfer], record_size: Int) -> Bool {
  every i, transfer in transfers {
    transfer.source.is_valid()
      and transfer.target.is_valid()
      and transfer.target.is_within(record_size)
      and (if transfer.target.tag is some(tag) { tag.is_apart_from(transfer.target.value) })
      and every j in 0..i { transfer.target.is_apart_from(transfers[j].target) }
  }
}

spec fn cell_of(block: Block, slot: Slot, record: Int) -> Cell? {
  slot.field.decode(stored_in(block, slot, record))
}

spec fn fits(input: Block, transfer: Transfer) -> Bool {
  every record in 0..input.size {
    cell_of(input, transfer.source, record) is some(cell) and transfer.target.field.can_store(cell)
  }
}

spec fn is_moved(input: Block, output: Block, transfer: Transfer) -> Bool {
  every record in 0..input.size {
    cell_of(output, transfer.target, record) == cell_of(input, transfer.source, record)
  }
}

spec fn all_fit(records: View, transfers: [Transfer], from: Int, to: Int) -> Bool {
  every record in from..to {
    every i, transfer in transfers {
      records.cell(record, i) is some(cell) and transfer.target.field.can_store(cell)
    }
  }
}

// Whether the record that starts at the given byte has the cells of one of the source's.
spec fn has_record(
  bytes: [u8],
  start: Int,
  records: View,
  record: Int,
  transfers: [Transfer],
) -> Bool {
  every i, transfer in transfers {
    transfer.target.cell_in(bytes, start) == records.cell(record, i)
  }
}

spec fn has_records(
  chunk: [u8],
  record_size: Int,
  records: View,
  from: Int,
  to: Int,
  transfers: [Transfer],
) -> Bool {
  every record in from..to {
    has_record(chunk, (record - from) * record_size, records, record, transfers)
  }
}

// Whether the records `from..to` are all in the bytes, or else there's a cell that doesn't fit.
spec fn has_ended(
  records: View,
  from: Int,
  to: Int,
  transfers: [Transfer],
  record_size: Int,
  bytes: [u8],
  misfit: Size?,
) -> Bool {
  match misfit {
    some(first) => not all_fit(records, transfers, first, records.size)
    none => all_fit(records, transfers, from, to)
      and has_records(bytes, record_size, records, from, to, transfers)
  }
}

spec fn is_done(
  records: View,
  parts: Parts,
  part: Int,
  transfers: [Transfer],
  record_size: Int,
  chunk: [u8],
  misfit: Size?,
) -> Bool {
  (from, to) =
    (min(part * parts.part_size, records.size), min((part + 1) * parts.part_size, records.size))
  has_ended(records, from, to, transfers, record_size, chunk, misfit)
}

spec fn chunk_of(bytes: [u8], part: Int, size: Int) -> [u8] {
  if 0 <= part * size <= bytes.size and size >= 0 {
    bytes[part * size..min(part * size + size, bytes.size)]
  } else {
    []
  }
}

proof fn stored_record(block: Block, record: Int, bytes: [u8], start: Int, record_size: Int) {
  require block.matches(bytes, start, record_size), 0 <= record < block.size
  claim every slot: Slot {
    if slot.is_within(record_size) {
      slot.cell_in(bytes, start + record * record_size) == cell_of(block, slot, record)
    }
  }
}

proof fn record_in_part(
  records: View,
  parts: Parts,
  part: Int,
  record: Int,
  transfers: [Transfer],
  record_size: Size,
  bytes: [u8],
) {
  spec chunk = chunk_of(bytes, part, parts.part_size * record_size)

  require bytes.size == records.size * record_size, is_plan(transfers, records.layout, record_size)
  require 0 <= part,
    part * parts.part_size <= record < min((part + 1) * parts.part_size, records.size)
  require is_done(records, parts, part, transfers, record_size, chunk, none)

  claim all_fit(records, transfers, record, record + 1)
  claim has_record(bytes, record * record_size, records, record, transfers)

  at = (record - part * parts.part_size) * record_size
  prove every i in 0..record_size { chunk[at + i] == bytes[record * record_size + i] }
  same_record(chunk, at, bytes, record * record_size, record_size)
}
