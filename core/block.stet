// A few hundred records, turned on their side so that vector instructions can work on one field of
// many records at once. A block stays in the cache while each of its fields is handled.

part proofs/block

import cursor/low_bits { bit_at, word_matches }
import ./span { Span, holds_word, load_word, same_low_bits, store_word }

internal const block_size = 256

// words[w][r] is the 64 bits at byte 8 * w of record r. Bits past a record's end mean nothing.
internal type Block { words: List<List<u64>>, internal readonly size: Size }

// Whether it has all the words for records of this size.
internal spec fn Block.is_for(self, record_size: Int) -> Bool {
  8 * @words.size - 8 < record_size <= 8 * @words.size
    and every words in @words { words.size == @size }
}

internal spec fn Block.has_room_for(self, span: Span) -> Bool {
  span.end() <= 64 * @words.size and every words in @words { words.size == @size }
}

spec fn Block.word(self, w: Int, record: Int) -> u64 {
  if 0 <= w < @words.size and 0 <= record < @words[w].size { @words[w][record] } else { 0 }
}

// The 64 bits that start at a position in a record.
spec fn Block.bits_from(self, record: Int, at: Size) -> u64 {
  low = @word(at / 64, record) >> (at % 64)
  if at % 64 == 0 { low } else { low | (@word(at / 64 + 1, record) <<% (64 - at % 64)) }
}

// The number that a span holds in one of the records.
internal spec fn Block.value(self, span: Span, record: Int) -> Int {
  opaque

  claim span.kind.has(result)

  span.from_bits(@bits_from(record, span.at))
}

// Whether its records are those that start at the given byte.
internal spec fn Block.matches(self, bytes: [u8], start: Int, record_size: Int) -> Bool {
  every span: Span {
    every record in 0..@size {
      if span.end() <= 8 * record_size {
        @value(span, record) == span.value_in(bytes, start + record * record_size)
      }
    }
  }
}

internal fn Block.new() -> Block { Block { words: [], size: 0 } }

// Reads `count` records from the bytes at `start`.
internal fn Block.load(edit self, bytes: [u8], start: Size, record_size: Size, count: Size) {
  require start + count * record_size <= bytes.size

  claim @size == count and @is_for(record_size) and @matches(bytes, start, record_size)
  claim never panics

  @resize(record_size, count)
  for w in 0..@words.size { gather(bytes, start + 8 * w, record_size, edit @words[w]) }

  proof words_match(self, bytes, start, record_size)
}

// Starts `count` records whose bits are all 0.
internal fn Block.clear(edit self, record_size: Size, count: Size) {
  claim @size == count and @is_for(record_size)
  claim every span: Span {
    every record in 0..count { @value(span, record) == 0 }
  }

  claim never panics

  @resize(record_size, count)
  for edit words in @words { words.fill(0) }
  prove every span: Span {
    every record in 0..count { @value(span, record) == 0 }
  } by {
    zero_is_clear(span, @bits_from(record, span.at))
    unfold @value(span, record)
  }
}

// Writes the records to the bytes at `start`, and may zero up to seven bytes after them.
internal fn Block.store(self, edit bytes: [u8], start: Size, record_size: Size) {
  require start + @size * record_size <= bytes.size
  proved require @is_for(record_size)

  claim @matches(bytes, start, record_size)
  claim every at in 0..8 * start { bit_at(bytes, at) == bit_at(old bytes, at) }
  claim never panics

  // A record's last word can spill into the next record, so it's written before that one's first.
  for w, words in reverse @words {
    // Only a last word spills, so the words that were written earlier stay as they are.
    invariant every done in w..@words.size { has_words(self, done, bytes, start, record_size) }

    scatter(words, edit bytes, start + 8 * w, record_size)
  }

  proof words_match(self, bytes, start, record_size)
}

fn Block.resize(edit self, record_size: Size, count: Size) {
  claim @size == count and @is_for(record_size)

  @size = count
  @words.truncate(record_size.ceil_div(8))
  @words.grow_to(record_size.ceil_div(8), [])
  for edit words in @words {
    words.truncate(count)
    words.grow_to(count, 0)
  }
}

fn gather(bytes: [u8], start: Size, stride: Size, edit words: [u64]) {
  proved require start + words.size * stride <= bytes.size + stride
  claim every i in 0..words.size {
    word_matches(words[i], bytes, 8 * (start + i * stride), 0, 64)
  }

  claim never panics

  var at = Int(start)
  for done, edit word in words {
    invariant at == start + done * stride

    word = load_word(bytes, at)
    at += stride
  }
}

fn scatter(words: [u64], edit bytes: [u8], start: Size, stride: Size) {
  proved require start + words.size * stride <= bytes.size + stride

  // A word's first `stride` bytes stay, unless they're past the end.
  claim every i in 0..words.size { is_stored(words[i], bytes, start + i * stride, stride) }
  claim every at in 0..8 * start { bit_at(bytes, at) == bit_at(old bytes, at) }
  claim keeps_gaps(old bytes, bytes, start, stride, words.size)
  claim never panics

  var at = Int(start)
  for done, word in words {
    invariant at == start + done * stride

    store_word(edit bytes, at, word)
    at += stride
  }
}

// Reads one span of every record.
internal simd fn Block.extract(self, span: Span, edit values: [Int]) {
  require values.size == @size
  proved require @has_room_for(span)

  claim every i in 0..@size { values[i] == @value(span, i) }
  claim never panics

  shift = span.at % 64
  low = @words[span.at / 64][..values.size]
  if shift + span.kind.bits <= 64 {
    for i in 0..values.size {
      proof value_in_words(self, span, i)
      values[i] = span.from_bits(low[i] >> shift)
    }
  } else {
    high = @words[span.at / 64 + 1][..values.size]
    for i in 0..values.size {
      values[i] = span.from_bits((low[i] >> shift) | (high[i] <<% (64 - shift)))
    }
  }
}

// Writes one span of every record. Its bits have to be 0 so far.
internal simd fn Block.deposit(edit self, span: Span, values: [Int]) {
  require values.size == @size
  proved require @has_room_for(span)

  claim @size == old @size
  claim every record_size: Size {
    if (old self).is_for(record_size) { @is_for(record_size) }
  }

  claim every other: Span { @has_room_for(other) == (old self).has_room_for(other) }

  claim every i in 0..@size {
    if (old self).value(span, i) == 0 and span.kind.has(values[i]) { @value(span, i) == values[i] }
  }

  claim every other: Span {
    every i in 0..@size {
      if other.is_apart_from(span) { @value(other, i) == (old self).value(other, i) }
    }
  }

  claim never panics

  shift = span.at % 64
  set_low_bits(edit @words[span.at / 64][..values.size], span, values, shift)
  if shift + span.kind.bits > 64 {
    set_high_bits(edit @words[span.at / 64 + 1][..values.size], span, values, shift)
  }

  prove every i in 0..@size { has_added(old self, self, i, span, span.to_bits(values[i])) }
  prove every i in 0..@size {
    if (old self).value(span, i) == 0 and span.kind.has(values[i]) { @value(span, i) == values[i] }
  } by {
    added_value(old self, self, i, span, span.to_bits(values[i]))
  }

  prove every other: Span {
    every i in 0..@size {
      if other.is_apart_from(span) { @value(other, i) == (old self).value(other, i) }
    }
  } by {
    added_elsewhere(old self, self, i, span, span.to_bits(values[i]), other)
  }
}

inline fn set_low_bits(edit words: [u64], span: Span, values: [Int], shift: Int) {
  require words.size == values.size, 0 <= shift < 64

  claim every i in 0..words.size {
    words[i] == (old words)[i] | (span.to_bits(values[i]) <<% shift)
  }

  for i in 0..values.size { words[i] |= span.to_bits(values[i]) <<% shift }
}

inline fn set_high_bits(edit words: [u64], span: Span, values: [Int], shift: Int) {
  require words.size == values.size, 0 < shift < 64

  claim every i in 0..words.size {
    words[i] == (old words)[i] | (span.to_bits(values[i]) >> (64 - shift))
  }

  for i in 0..values.size { words[i] |= span.to_bits(values[i]) >> (64 - shift) }
}
