// Finds values that a field doesn't use, in one pass and without sorting.
//
// Among any n + k values, n numbers leave at least k unused. So however wide a field is, it's
// enough to keep track of a window of that many at the top of its range.

import random { Rng }
import ./field { Kind }

// seen[d] is about the value d below the top. One last entry takes all that's outside the window.
internal type Usage { top: Int, seen: List<Bool> } where seen.size >= 1

// Tracks the kind's highest values, or all of its values if it has no more than that.
internal fn Usage.new(kind: Kind, window: Int) -> Usage {
  size = if kind.bits < 63 { min(window, 1 << kind.bits) } else { window }
  Usage { top: kind.highest(), seen: List.filled(size + 1, false) }
}

// Takes a value of the kind, and notes it if it's used. This has no branch to mispredict.
internal inline fn Usage.note(edit self, value: Int, is_used: Bool = true) {
  outside = u64(@seen.size - 1)
  depth = u64.wrap(@top -% value) | u64.wrap(Int(is_used) - 1)
  @seen[Int(min(depth, outside))] = true
}

// Notes all that another has, which has to have the same window.
internal fn Usage.add(edit self, other: Usage) {
  require other.seen.size == @seen.size

  for depth, is_seen in other.seen { @seen[depth] = @seen[depth] | is_seen }
}

// Returns up to `count` of the window's unused values, highest first.
internal fn Usage.unused(self, count: Int) -> List<Int> {
  var values = List<Int>()
  for depth, is_seen in @seen[..@seen.size - 1] {
    if values.size >= count { break }
    if not is_seen { values.push(@top - depth) }
  }

  values
}

// Returns one of the window's unused values, each with the same chance.
internal fn Usage.any_unused(self, edit rng: Rng) -> Int? {
  window = @seen[..@seen.size - 1]
  count = window.count(is_seen => not is_seen)
  if count == 0 { return none }

  var left = rng.below(count)
  for depth, is_seen in window {
    left -= Int(not is_seen)
    if left < 0 { return @top - depth }
  }

  panic("the window has fewer unused values than were counted")
}
