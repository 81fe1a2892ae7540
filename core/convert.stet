// Rewrites records in another layout, or refuses if that would lose anything.

import ./block { Block }
import ./column { Column, Transfer }
import ./field { Cell, Field }
import ./layout { Layout }
import ./view { View }

// A field that only one of two layouts has.
pub data UnmatchedField { name: Text }

UnmatchedField is Shown {
  fn text(self) -> Text { "only one of the two layouts has the field {@name}" }
}

pub type Obstacle = out_of_range | reserved_value | unknown_reason

pub data CantStore { record: Size, field: Text, cell: Cell, obstacle: Obstacle }

CantStore is Shown {
  fn text(self) -> Text {
    what = match @cell {
      :number(value) => "the number {value}"
      :blank(reason) => "a blank with reason {reason}"
    }

    why = match @obstacle {
      :out_of_range => "it's out of range"
      :reserved_value => "that value is reserved for a blank"
      :unknown_reason => "nothing stands for that reason"
    }

    "record {@record} can't have {what} for {@field}, since {why}"
  }
}

// Explains why a field refused a cell.
internal fn CantStore.new(record: Size, field: Field, cell: Cell) -> CantStore {
  obstacle: Obstacle = match cell {
    :number(value) if field.kind.has(value) => :reserved_value
    :number(_) => :out_of_range
    :blank(_) => :unknown_reason
  }

  CantStore { record, field: field.name, cell, obstacle }
}

internal fn converted_bytes(records: View, target: Layout) -> List<u8>
    fails UnmatchedField | CantStore {
  transfers = match_fields(records.layout, target)
  var bytes = List.filled(records.size * target.record_size, u8(0))
  parts = records.parts()
  part_bytes = parts.part_size * target.record_size
  bytes.parallel_chunks(part_bytes, (start, edit chunk) => {
    var column = Column.new(), output = Block.new()
    parts.each_block(start / part_bytes, (first, input) => {
      output.clear(target.record_size, input.size)
      for transfer in transfers {
        column.decode(input, transfer.source)
        if not column.fits(transfer) { fail first_misfit(records, transfers, first) }
        column.encode(transfer, edit output)
      }

      output.store(edit chunk, first * target.record_size - start, target.record_size)
    })
  })

  bytes
}

// Returns a transfer for each of the source's fields, in order.
fn match_fields(source: Layout, target: Layout) -> List<Transfer> fails UnmatchedField {
  var unmatched = Map.of(target.slots, slot => (slot.field.name, slot))
  transfers = source.slots.map(slot => {
    name = slot.field.name
    Transfer(slot, unmatched.swap_remove(name) else fail UnmatchedField { name })
  })

  if unmatched.keys().first() is some(name) { fail UnmatchedField { name } }
  transfers
}

// The vector code only says that a block has a cell that doesn't fit, so this finds which.
fn first_misfit(records: View, transfers: [Transfer], first: Int) -> CantStore {
  for record in first..records.size {
    for index, transfer in transfers {
      cell = records.get(record, index)
      field = transfer.target.field
      if field.encode(cell) is none { return CantStore(record, field, cell) }
    }
  }

  panic("a block didn't fit, but each of its cells does")
}
