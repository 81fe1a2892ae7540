import random
import ./field { Kind }

test "a block reads what a span reads from each record" {
  var rng = random.new(1)
  for record_size in [1, 3, 8, 9, 17] {
    var block = Block.new()
    bytes = rng.bytes(11 * record_size)
    block.load(bytes, 0, record_size, 11)
    for _ in 0..200 {
      bits = 1 + rng.below(min(64, 8 * record_size))
      span = Span {
        at: rng.below(8 * record_size - bits + 1),
        kind: Kind { bits, is_signed: bits == 64 or rng.chance(0.5) },
        is_swapped: bits % 8 == 0 and rng.chance(0.5),
      }

      var values = List.filled(11, 0)
      block.extract(span, edit values)
      expect values == List.filled_by(11, i => span.load(bytes, i * record_size))
    }
  }
}
