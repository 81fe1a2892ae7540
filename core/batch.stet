// Records that are owned, along with their layout.

import ./convert { CantStore, UnmatchedField, converted_bytes }
import ./field { Cell }
import ./layout { Layout }
import ./survey { Survey }
import ./view { View }

// The bytes only have a meaning together with the layout. Their padding is always 0.
pub type Batch {
  pub readonly layout: Layout,
  pub readonly bytes: List<u8>,
  pub readonly size: Size,
}

Batch is Equal

// Copies records into another layout, whose fields have the same names in any order. It fails at
// the first cell that the layout can't store exactly. Padding isn't copied.
pub fn Batch.convert(records: View, target: Layout) -> Batch fails UnmatchedField | CantStore {
  Batch { layout: target, bytes: converted_bytes(records, target), size: records.size }
}

// Copies records into the smallest layout that loses nothing. Converting tests every number against
// the reserved values, so a mistake in the survey couldn't turn one into a blank.
pub fn Batch.compact(records: View) -> Batch {
  Batch.convert(records, Survey(records).smallest_layout()) catch e {
    panic("the records don't fit the layout that was chosen for them: {e}")
  }
}

pub inline fn Batch.view(self) -> View { View.trusted(@layout, @bytes, @size) }

pub inline fn Batch.get(self, record: Int, field: Int) -> Cell {
  require 0 <= record < @size, 0 <= field < @layout.field_count()

  @view().get(record, field)
}
