// Finds values that a field doesn't use, in one pass and without sorting.
//
// Among any n + k values, n numbers leave at least k unused. So however wide a field is, it's
// enough to keep track of a window of that many at the top of its range.

import ./field { Cell, Kind }

// seen[d] is about the value d below the top. One last entry takes all that's outside the window.
internal type Usage { top: Int, seen: List<Bool> } where seen.size >= 1
  claim @top >= 0

// Whether a value is in the window, and hasn't been noted.
internal fn Usage.is_unused(self, value: Int) -> Bool {
  @top - (@seen.size - 1) < value <= @top and not @seen[@top - value]
}

internal spec fn Usage.has_window_of(self, other: Usage) -> Bool {
  @top == other.top and @seen.size == other.seen.size
}

// Whether it's as another was, with these cells' numbers noted.
internal spec fn Usage.has_noted(self, was: Usage, cells: [Cell]) -> Bool {
  @has_window_of(was) and every value: Int {
    @is_unused(value) == (was.is_unused(value) and not cells.has(:number(value)))
  }
}

// Tracks the kind's highest values, or all of its values if it has no more than that.
internal fn Usage.new(kind: Kind, window: Int) -> Usage {
  claim every value: Int {
    result.is_unused(value) == (kind.has(value) and kind.highest() - value < window)
  }

  size = if kind.bits < 63 { min(window, 1 << kind.bits) } else { window }
  Usage { top: kind.highest(), seen: List.filled(size + 1, false) }
}

// Takes a value of the kind, and notes it if it's used. This has no branch to mispredict.
internal inline fn Usage.note(edit self, value: Int, is_used: Bool = true) {
  claim @has_window_of(old self)
  claim every other: Int {
    @is_unused(other) == ((old self).is_unused(other) and not (is_used and other == value))
  }

  outside = u64(@seen.size - 1)
  depth = u64.wrap(@top -% value) | u64.wrap(Int(is_used) - 1)
  @seen[Int(min(depth, outside))] = true
}

// Notes all that another has, which has to have the same window.
internal fn Usage.add(edit self, other: Usage) {
  require other.seen.size == @seen.size

  claim @has_window_of(old self)
  claim every value: Int {
    if other.has_window_of(self) {
      @is_unused(value) == ((old self).is_unused(value) and other.is_unused(value))
    }
  }

  for depth, is_seen in other.seen { @seen[depth] = @seen[depth] | is_seen }
}

// Returns up to `count` of the window's unused values, highest first.
internal fn Usage.unused(self, count: Int) -> List<Int> {
  claim result.size <= max(count, 0) and every value in result { @is_unused(value) }
  claim every j in 0..result.size {
    every i in 0..j { result[i] > result[j] }
  }

  // It only leaves out values that are lower than a full list's.
  claim every value: Int {
    if @is_unused(value) and not result.has(value) {
      result.size >= count and result.all(each => each > value)
    }
  }

  var values = List<Int>()
  for depth, is_seen in @seen[..@seen.size - 1] {
    if values.size >= count { break }
    if not is_seen { values.push(@top - depth) }
  }

  values
}
