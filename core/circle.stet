// Puts all of a kind's values in a circle, for a marker that collides to go round.
//
// A marker takes the next value that's unused. The circle depends only on the kind, so the marker
// can't pass a value that stays unused, and comes to rest there at the latest. The circle is
// shuffled, or a counter would collide on every write.

part proofs/circle

import ./field { Kind }

// How far it is round the circle from one value to another.
internal spec fn steps_between(kind: Kind, from: Int, to: Int) -> u64 {
  opaque

  claim result < 1 << kind.bits

  (place_of(kind, to) -% place_of(kind, from)) & mask_of(kind)
}

// Returns the first value that's wanted, of the `count` that start at `from`.
internal inline fn first_on_circle(
  kind: Kind,
  from: Int,
  count: Int,
  is_wanted: pure fn(Int) -> Bool,
) -> Int? {
  proved require count <= 1 << kind.bits
  claim if result is some(value) {
    kind.has(value) and is_wanted(value) and steps_between(kind, from, value) < count
  }

  claim every other: Int {
    if kind.has(other) and steps_between(kind, from, other) < count and is_wanted(other) {
      result is some(value) and steps_between(kind, from, value) <= steps_between(kind, from, other)
    }
  }

  start = place_of(kind, from)
  for steps in 0..count {
    invariant every other: Int {
      if kind.has(other) and steps_between(kind, from, other) < steps { not is_wanted(other) }
    }

    value = value_at(kind, start +% u64(steps))
    proof steps_lead_to_value(kind, from, u64(steps))
    if is_wanted(value) { return value }
  }

  none
}

fn place_of(kind: Kind, value: Int) -> u64 {
  (offset, mask) = (u64.wrap(value -% kind.lowest()), mask_of(kind))
  mixed(mixed(mixed(mixed(offset, 1, mask), 2, mask), 3, mask), 4, mask)
}

inline fn value_at(kind: Kind, place: u64) -> Int {
  mask = mask_of(kind)
  offset = mixed(mixed(mixed(mixed(place & mask, 4, mask), 3, mask), 2, mask), 1, mask)
  kind.lowest() +% Int.wrap(offset)
}

// One round of a Feistel network. It flips every other bit by a hash of the rest, so doing it again
// undoes it.
inline fn mixed(n: u64, round: u64, mask: u64) -> u64 {
  n ^ (hash(n & kept_in(round), round) & ~kept_in(round) & mask)
}

inline fn kept_in(round: u64) -> u64 {
  if round % 2 == 1 { 0x5555_5555_5555_5555 } else { 0xaaaa_aaaa_aaaa_aaaa }
}

inline fn hash(n: u64, round: u64) -> u64 { ((n +% round) *% 0xbf58_476d_1ce4_e5b9).swap_bytes() }

inline fn mask_of(kind: Kind) -> u64 { u64.max_value() >> (64 - kind.bits) }
