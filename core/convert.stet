// Rewrites records in another layout, or refuses if that would lose anything.

part proofs/convert

import parallel
import ./block { Block }
import ./column { Column, Transfer, has_room_for, matching_block_has_cells, stored_in }
import ./field { Cell, Field, Stored }
import ./layout { Layout, Slot, same_record }
import ./parts { Parts }
import ./view { View }

// A field that only one of two layouts has.
pub data UnmatchedField { name: Text }

UnmatchedField is Shown {
  fn text(self) -> Text { "only one of the two layouts has the field {@name}" }
}

pub type Obstacle = out_of_range | reserved_value | unknown_reason

pub data CantStore { record: Size, field: Text, cell: Cell, obstacle: Obstacle }

CantStore is Shown {
  fn text(self) -> Text {
    what = match @cell {
      :number(value) => "the number {value}"
      :blank(reason) => "a blank with reason {reason}"
    }

    why = match @obstacle {
      :out_of_range => "it's out of range"
      :reserved_value => "that value is reserved for a blank"
      :unknown_reason => "nothing stands for that reason"
    }

    "record {@record} can't have {what} for {@field}, since {why}"
  }
}

// Explains why a field refused a cell.
internal fn CantStore.new(record: Size, field: Field, cell: Cell) -> CantStore {
  obstacle: Obstacle = match cell {
    :number(value) if field.stored_kind().has(value) => :reserved_value
    :number(_) => :out_of_range
    :blank(_) => :unknown_reason
  }

  CantStore { record, field: field.name, cell, obstacle }
}

internal spec fn have_same_names(a: Layout, b: Layout) -> Bool {
  (every slot in a.slots { b.slots.any(other => other.field.name == slot.field.name) })
    and every slot in b.slots { a.slots.any(other => other.field.name == slot.field.name) }
}

// Whether each cell can be stored by the target's field of the same name.
internal spec fn can_convert(records: View, target: Layout) -> Bool {
  have_same_names(records.layout, target) and every record in 0..records.size {
    every i, from in records.layout.slots {
      every to in target.slots {
        if to.field.name == from.field.name {
          records.cell(record, i) is some(cell) and to.field.can_store(cell)
        }
      }
    }
  }
}

// Whether the bytes have each cell in the target's field of the same name.
internal spec fn is_converted(records: View, target: Layout, bytes: [u8]) -> Bool {
  every record in 0..records.size {
    every i, from in records.layout.slots {
      every j, to in target.slots {
        if to.field.name == from.field.name {
          target.cell_in(bytes, record, j) == records.cell(record, i)
        }
      }
    }
  }
}

internal fn converted_bytes(records: View, target: Layout) -> List<u8>
    fails UnmatchedField | CantStore {
  claim succeeds == can_convert(records, target)
  claim if succeeds {
    result.size == records.size * target.record_size
      and is_converted(records, target, result)
      and target.can_read(result, 0, records.size)
  }

  claim never panics except [too_large]

  transfers = match_fields(records.layout, target)
  var bytes = List.filled(records.size.checked_mul(target.record_size) else too_large(), u8(0))
  if convert_parts(records, transfers, target.record_size, edit bytes) is some(first) {
    fail first_misfit(records, transfers, first)
  }

  bytes
}

// Writes all the records. If a cell doesn't fit, it returns where the first such block starts.
fn convert_parts(
  records: View,
  transfers: [Transfer],
  record_size: Size,
  edit bytes: [u8],
) -> Size? {
  proved require is_plan(transfers, records.layout, record_size)
    and bytes.size == records.size * record_size
    and record_size > 0
  claim has_ended(records, 0, records.size, transfers, record_size, bytes, result)
  claim never panics

  parts = records.parts()
  part_bytes = parts.part_size * record_size
  var misfits = List<Size?>.filled(parts.count, none)
  parallel.each_index(parts.count, part => {
    invariant every done in 0..part {
      is_done(
        records,
        parts,
        done,
        transfers,
        record_size,
        chunk_of(bytes, done, part_bytes),
        misfits[done],
      )
    }

    prove parts.start(part) * record_size == part * part_bytes <= bytes.size
    misfits[part] = convert_part(
      records,
      parts,
      part,
      transfers,
      record_size,
      edit bytes.chunk_up_to(part, part_bytes),
    )
  })

  if misfits.first_where(first => first is not none) is some(first) { return first }

  prove every record in 0..records.size {
    all_fit(records, transfers, record, record + 1)
      and has_record(bytes, record * record_size, records, record, transfers)
  } by {
    record_in_part(records, parts, record / parts.part_size, record, transfers, record_size, bytes)
  }

  none
}

internal fn too_large() -> never {
  panic("the records would have more bytes than an Int can count")
}

// Writes a part's records to its chunk. If a cell doesn't fit, it returns where that block starts.
fn convert_part(
  records: View,
  parts: Parts,
  part: Int,
  transfers: [Transfer],
  record_size: Size,
  edit chunk: [u8],
) -> Size? {
  proved require parts.are_of(records.layout, records.bytes)
    and parts.record_count == records.size
    and 0 <= part < parts.count
  proved require is_plan(transfers, records.layout, record_size)
  proved require chunk.size == (parts.start(part + 1) - parts.start(part)) * record_size
  claim is_done(records, parts, part, transfers, record_size, chunk, result)
  claim never panics

  spec start = parts.start(part)
  var column = Column.new(), output = Block.new()
  parts.each_block(part, (first, input) => {
    invariant all_fit(records, transfers, start, first)
    invariant has_records(chunk, record_size, records, start, first, transfers)

    proof matching_block_has_cells(input, records.layout, records.bytes, first)
    if not convert_block(input, transfers, record_size, edit column, edit output) {
      fail Misfit { first }
    }

    spec was = chunk
    output.store(edit chunk, (first - parts.start(part)) * record_size, record_size)
    prove every record in start..first {
      has_record(chunk, (record - start) * record_size, records, record, transfers)
    } by {
      at = (record - start) * record_size
      same_record(was, at, chunk, at, record_size)
    }

    prove every record in first..first + input.size {
      has_record(chunk, (record - start) * record_size, records, record, transfers)
    } by {
      stored_record(output, record - first, chunk, (first - start) * record_size, record_size)
    }
  }) catch misfit {
    return misfit.first
  }

  none
}

// Stops a part at the block that starts with this record.
data Misfit { first: Size }

// Returns false if a cell doesn't fit.
fn convert_block(
  input: Block,
  transfers: [Transfer],
  record_size: Size,
  edit column: Column,
  edit output: Block,
) -> Bool {
  proved require can_run(transfers, record_size)
  proved require every transfer in transfers {
    every record in 0..input.size { cell_of(input, transfer.source, record) is not none }
  }

  proved require transfers.all(transfer => has_room_for(input, transfer.source))

  claim result == every transfer in transfers { fits(input, transfer) }
  claim if result {
    output.size == input.size
      and output.is_for(record_size)
      and every transfer in transfers { is_moved(input, output, transfer) }
  }

  claim never panics

  output.clear(record_size, input.size)
  for done, transfer in transfers {
    invariant every i in 0..done {
      fits(input, transfers[i]) and is_moved(input, output, transfers[i])
    }

    invariant every i in done..transfers.size {
      every record in 0..input.size {
        stored_in(output, transfers[i].target, record) == Stored { value: 0, tag: 0 }
      }
    }

    column.decode(input, transfer.source)
    prove every record in 0..input.size {
      cell_of(input, transfer.source, record) == column.cell(record)
        and transfer.source.field.can_store(column.cell(record))
    }

    if not column.fits(transfer) { return false }
    spec was = output
    column.encode(transfer, edit output)
    prove every i, other in transfers {
      every record in 0..input.size {
        i == done or stored_in(output, other.target, record) == stored_in(was, other.target, record)
      }
    }

    prove is_moved(input, output, transfer)
  }

  true
}

// Returns a transfer for each of the source's fields, in order.
fn match_fields(source: Layout, target: Layout) -> List<Transfer> fails UnmatchedField {
  claim succeeds == have_same_names(source, target)
  claim if succeeds {
    is_plan(result, source, target.record_size) and every transfer in result {
      target.slots.has(transfer.target) and transfer.target.field.name == transfer.source.field.name
    }
  }

  claim never panics

  var unmatched = Map.of(target.slots, slot => (slot.field.name, slot))
  var transfers = List<Transfer>()
  for done, slot in source.slots {
    invariant transfers.size == done and every i, transfer in transfers {
      transfer.source == source.slots[i]
        and target.slots.has(transfer.target)
        and transfer.target.field.name == transfer.source.field.name
    }

    invariant every name, other in unmatched {
      target.slots.has(other) and other.field.name == name
    }

    invariant every other in target.slots {
      unmatched.has(other.field.name)
        == every i in 0..done { source.slots[i].field.name != other.field.name }
    }

    name = slot.field.name
    transfers.push(Transfer(slot, unmatched.swap_remove(name) else fail UnmatchedField { name }))
  }

  // Removing entries has reordered the map, so this goes by the target's order.
  if target.slots.first_where(slot => unmatched.has(slot.field.name)) is some(slot) {
    fail UnmatchedField { name: slot.field.name }
  }

  transfers
}

// The vector code only says that a block has a cell that doesn't fit, so this finds which.
fn first_misfit(records: View, transfers: [Transfer], first: Int) -> CantStore {
  proved require transfers.size == records.layout.slots.size
    and 0 <= first
    and not all_fit(records, transfers, first, records.size)
  claim never panics

  for record in first..records.size {
    invariant all_fit(records, transfers, first, record)

    for index, transfer in transfers {
      cell = records.get(record, index)
      field = transfer.target.field
      if field.encode(cell) is none { return CantStore(record, field, cell) }
    }
  }

  panic("a block didn't fit, but each of its cells does")
}
