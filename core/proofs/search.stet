// Says why a search only has to look at a window of values.

part of search

// Among any n + k values, n numbers leave at least k unused.
internal proof fn window_is_enough(values: [Int], wanted: Int, kind: Kind, cells: [Cell]) {
  spec window = cells.count(cell => cell is :number(_)) + wanted

  require values.size < wanted
  require every value in kind.highest() - window + 1..kind.highest() + 1 {
    value < kind.lowest() or values.has(value) or not is_unused(value, kind, cells)
  }

  claim kind.highest() - window < kind.lowest()

  if kind.highest() - window >= kind.lowest() {
    numbers = cells
      .filter(cell => cell is :number(_))
      .map(cell => if cell is :number(value) { value } else { 0 })
    pigeonhole(
      range_list(kind.highest() - window + 1, kind.highest() + 1),
      value => value,
      values + numbers,
    )
  }
}
