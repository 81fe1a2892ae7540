// Ties a block's words to its records' bytes and numbers.

part of block

spec fn Block.bit(self, record: Int, at: Int) -> Bool { has_bit(@word(at / 64, record), at % 64) }

// Whether the bytes have word w of each record, as far as the record's end.
spec fn has_words(block: Block, w: Int, bytes: [u8], start: Int, record_size: Int) -> Bool {
  every record in 0..block.size {
    word_matches(
      block.word(w, record),
      bytes,
      8 * (start + 8 * w + record * record_size),
      0,
      min(64, 8 * record_size - 64 * w),
    )
  }
}

// Whether the bits between some words are as they were.
spec fn keeps_gaps(was: [u8], now: [u8], start: Int, stride: Int, count: Int) -> Bool {
  every i in 0..count {
    every at in 8 * (start + i * stride + 8)..8 * (start + i * stride + stride) {
      bit_at(now, at) == bit_at(was, at)
    }
  }
}

spec fn is_stored(word: u64, bytes: [u8], at: Int, count: Int) -> Bool {
  word_matches(word, bytes, 8 * at, 0, min(64, 8 * min(count, bytes.size - at)))
}

proof fn words_match(block: Block, bytes: [u8], start: Int, record_size: Int) {
  require block.is_for(record_size)
  require every w in 0..block.words.size { has_words(block, w, bytes, start, record_size) }
  claim block.matches(bytes, start, record_size)

  prove every span: Span {
    every record in 0..block.size {
      if span.end() <= 8 * record_size {
        block.value(span, record) == span.value_in(bytes, start + record * record_size)
      }
    }
  } by {
    prove every at in 0..8 * record_size {
      Int(block.bit(record, at)) == bit_at(bytes, 8 * (start + record * record_size) + at)
    }

    holds_word(span, bytes, start + record * record_size, block.bits_from(record, span.at))
  }
}

// Whether a record's words are as they were, with these bits set in the span.
spec fn has_added(was: Block, now: Block, record: Int, span: Span, bits: u64) -> Bool {
  (w, shift) = (span.at / 64, span.at % 64)
  (every n in 0..64 {
    if has_bit(bits, n) { n < span.kind.bits }
  })
    and now.word(w, record) == was.word(w, record) | (bits <<% shift)
    and now.word(w + 1, record)
      == (if shift + span.kind.bits > 64 {
        was.word(w + 1, record) | (bits >> (64 - shift))
      } else {
        was.word(w + 1, record)
      })
    and every other: Int {
      other == w or other == w + 1 or now.word(other, record) == was.word(other, record)
    }
}

proof fn added_value(was: Block, now: Block, record: Int, span: Span, bits: u64) {
  require has_added(was, now, record, span, bits), was.value(span, record) == 0
  claim now.value(span, record) == span.from_bits(bits)

  zero_is_clear(span, was.bits_from(record, span.at))

  same_low_bits(span, now.bits_from(record, span.at), bits)
}

proof fn added_elsewhere(was: Block, now: Block, record: Int, span: Span, bits: u64, other: Span) {
  require has_added(was, now, record, span, bits), other.is_apart_from(span)
  claim now.value(other, record) == was.value(other, record)

  same_low_bits(other, now.bits_from(record, other.at), was.bits_from(record, other.at))
}

proof fn zero_is_clear(span: Span, word: u64) {
  claim (span.from_bits(word) == 0) == every n in 0..64 {
    if n < span.kind.bits { not has_bit(word, n) }
  } by bits
}

// A span that ends in its first word doesn't depend on the next.
proof fn value_in_words(block: Block, span: Span, record: Int) {
  spec low = block.word(span.at / 64, record) >> (span.at % 64)
  claim block.value(span, record) == span.from_bits(
    if span.at % 64 + span.kind.bits <= 64 { low } else { block.bits_from(record, span.at) }
  )

  if span.at % 64 + span.kind.bits <= 64 {
    same_low_bits(span, low, block.bits_from(record, span.at))
  }
}
