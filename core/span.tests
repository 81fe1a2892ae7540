fn bit(bytes: [u8], at: Int) -> Int { Int(bytes[at / 8] >> (at % 8)) & 1 }

test "a store sets just its own bits, for every width and shift, up to the last byte" {
  for bits in 1..=64 {
    kind = Kind { bits, is_signed: true }
    for at in List.filled_by(16, i => i) + [56, 63, 64, 65] {
      for value in [kind.lowest(), kind.highest(), kind.highest() / 3, -1, 0] {
        span = Span { at, kind, is_swapped: false }
        before = List.filled((span.end() + 7) / 8, u8(0b1001_0110))
        var bytes = copy before
        span.store(edit bytes, 0, value)
        expect span.load(bytes, 0) == value
        expect (8 * bytes.size).all_below(i => {
          bit(bytes, i)
            == if at <= i < span.end() { (value >> (i - at)) & 1 } else { bit(before, i) }
        })
      }
    }
  }
}
