// Defines the words that claims use about one field's cells. None of this runs.

import ./field { Cell, Field, Kind }

// Whether a value is one of the kind's, and no number equals it.
internal spec fn is_unused(value: Int, kind: Kind, cells: [Cell]) -> Bool {
  kind.lowest() <= value <= kind.highest()
    and not cells.any(cell => cell is :number(number) and number == value)
}

internal spec fn holds_numbers(kind: Kind, cells: [Cell]) -> Bool {
  every cell in cells {
    if cell is :number(value) { kind.has(value) }
  }
}

internal spec fn can_store_all(field: Field, cells: [Cell]) -> Bool {
  every cell in cells { field.can_store(cell) }
}
