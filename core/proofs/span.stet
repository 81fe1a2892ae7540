// Facts about the bits of words and bytes.

part of span

proof fn bit_of_byte(word: u64, byte: Int, n: Int) {
  require 0 <= byte < 8, 0 <= n < 8
  claim Int(u8.wrap(word >> (8 * byte)) >> n) % 2 == Int(has_bit(word, 8 * byte + n)) by bits
}

proof fn byte_bits(bytes: [u8], at: Int) {
  require 0 <= at < bytes.size
  claim word_matches(u64(bytes[at]), bytes, 8 * at, 0, 8)
}

// A number is settled by its kind and its bits.
proof fn same_number(kind: Kind, a: Int, b: Int) {
  require kind.has(a), kind.has(b)
  require every n in 0..64 {
    if n < kind.bits { has_bit(u64.wrap(a), n) == has_bit(u64.wrap(b), n) }
  }

  claim a == b by bits
}

// Only a word's low bits decide its number.
internal proof fn same_low_bits(span: Span, a: u64, b: u64) {
  require every n in 0..64 {
    if n < span.kind.bits { has_bit(a, n) == has_bit(b, n) }
  }

  claim span.from_bits(a) == span.from_bits(b) by bits
}

// A span holds the number of any word that has its bits.
internal proof fn holds_word(span: Span, bytes: [u8], start: Int, word: u64) {
  require word_matches(word, bytes, 8 * start + span.at, 0, span.kind.bits)
  claim span.value_in(bytes, start) == span.from_bits(word)

  low_bits.word_at_matches(bytes, 8 * start + span.at)
  same_low_bits(span, word, word_at(bytes, 8 * start + span.at))
}

// A span's number only depends on its own bits.
internal proof fn same_bits_same_value(span: Span, a: [u8], a_start: Int, b: [u8], b_start: Int) {
  require every at in span.at..span.end() {
    bit_at(a, 8 * a_start + at) == bit_at(b, 8 * b_start + at)
  }

  claim span.value_in(a, a_start) == span.value_in(b, b_start)

  low_bits.word_at_matches(a, 8 * a_start + span.at)
  holds_word(span, b, b_start, word_at(a, 8 * a_start + span.at))
}

internal proof fn same_bits_same_byte(a: [u8], b: [u8], at: Int) {
  require 0 <= at < a.size, at < b.size
  require every n in 0..8 { bit_at(a, 8 * at + n) == bit_at(b, 8 * at + n) }
  claim a[at] == b[at]
}

proof fn puts_bits_in_order(span: Span, word: u64, raw: u64) {
  require raw
    == if span.is_swapped { word.swap_bytes() >> (64 - span.kind.bits) } else { word & span.mask() }
  claim every n in 0..64 {
    if n < span.kind.bits { has_bit(raw, n) == has_bit(word, span.place_of(n)) }
  } by bits
}

proof fn sign_keeps_low_bits(kind: Kind, raw: u64) {
  spec sign = u64(Int(kind.is_signed)) << (kind.bits - 1)
  claim every n in 0..64 {
    if n < kind.bits {
      has_bit(u64.wrap(Int.wrap((raw ^ sign) -% sign)), n) == has_bit(raw, n)
    }
  } by bits
}
