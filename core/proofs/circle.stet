// Says why the circle has each of a kind's values just once.

part of circle

proof fn mixing_twice_undoes(n: u64, round: u64, mask: u64) {
  claim mixed(mixed(n, round, mask), round, mask) == n
  claim if n & mask == n { mixed(n, round, mask) & mask == mixed(n, round, mask) }

  // The bits that are hashed don't change, so the same ones are flipped both times.
  prove mixed(n, round, mask) & kept_in(round) == n & kept_in(round)
}

proof fn value_has_place(kind: Kind, value: Int) {
  require kind.has(value)
  claim place_of(kind, value) <= mask_of(kind) and value_at(kind, place_of(kind, value)) == value

  mask = mask_of(kind)
  a = u64.wrap(value -% kind.lowest())
  b = mixed(a, 1, mask)
  c = mixed(b, 2, mask)
  mixing_twice_undoes(a, 1, mask)
  mixing_twice_undoes(b, 2, mask)
  mixing_twice_undoes(c, 3, mask)
  mixing_twice_undoes(mixed(c, 3, mask), 4, mask)
  prove a & mask == a
  prove place_of(kind, value) & mask == place_of(kind, value)
}

proof fn offset_is_value(kind: Kind, offset: u64) {
  require offset & mask_of(kind) == offset
  claim kind.has(kind.lowest() +% Int.wrap(offset))
}

proof fn place_has_value(kind: Kind, place: u64) {
  claim kind.has(value_at(kind, place))
  claim place_of(kind, value_at(kind, place)) == place & mask_of(kind)

  mask = mask_of(kind)
  a = place & mask
  b = mixed(a, 4, mask)
  c = mixed(b, 3, mask)
  d = mixed(c, 2, mask)
  mixing_twice_undoes(a, 4, mask)
  mixing_twice_undoes(b, 3, mask)
  mixing_twice_undoes(c, 2, mask)
  mixing_twice_undoes(d, 1, mask)
  prove u64.wrap(value_at(kind, place) -% kind.lowest()) == mixed(d, 1, mask)
  offset_is_value(kind, mixed(d, 1, mask))
}

// Just one value is that many steps away.
proof fn steps_lead_to_value(kind: Kind, from: Int, steps: u64) {
  require steps <= mask_of(kind)

  spec value = value_at(kind, place_of(kind, from) +% steps)

  claim kind.has(value) and steps_between(kind, from, value) == steps by {
    place_has_value(kind, place_of(kind, from) +% steps)
  }

  claim every other: Int {
    if kind.has(other) and steps_between(kind, from, other) == steps { other == value }
  } by {
    unfold steps_between(kind, from, other)
    value_has_place(kind, other)
    prove place_of(kind, other) & mask_of(kind) == (place_of(kind, from) +% steps) & mask_of(kind)
  }
}

// Among the first n + 1 values, n used ones leave one that isn't.
internal proof fn circle_has_unused(kind: Kind, from: Int, used: [Int]) {
  require used.size < 1 << kind.bits
  claim any value: Int {
    kind.has(value) and not used.has(value) and steps_between(kind, from, value) <= used.size
  }

  values = range_list(0, used.size + 1)
    .map(steps => value_at(kind, place_of(kind, from) +% u64.wrap(steps)))
  prove every steps, value in values {
    kind.has(value) and steps_between(kind, from, value) == steps
  } by {
    steps_lead_to_value(kind, from, u64(steps))
  }

  if values.all(value => used.has(value)) { pigeonhole(values, value => value, used) }
}
