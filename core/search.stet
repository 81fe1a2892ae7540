// A search for gaps among one field's numbers, as a question for the walk over the records.

part proofs/search

import ./cells { is_unused }
import ./column { Column }
import ./field { Cell, Kind }
import ./usage { Usage }
import ./walk { Question }

// Its usage has noted none of the field's numbers. The answer is a copy that has noted them all.
internal data Search { index: Size, wanted: Size, usage: Usage }

pub Search is Question {
  fn field(self) -> Size { @index }

  spec fn is_answer(self, usage: Usage, cells: [Cell]) -> Bool { usage.has_noted(@usage, cells) }

  fn start(self) -> Usage { @usage }
  fn note(self, edit usage: Usage, column: Column) { column.note_numbers(edit usage) }
  fn merge(self, edit usage: Usage, next: Usage) { usage.add(next) }
}
