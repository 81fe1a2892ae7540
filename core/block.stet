// A few hundred records, turned on their side so that vector instructions can work on one field of
// many records at once. A block stays in the cache while each of its fields is handled.

import ./span { Span, load_word, store_word }

internal const block_size = 256

// words[w][r] is the 64 bits at byte 8 * w of record r. Bits past a record's end mean nothing.
internal type Block { words: List<List<u64>>, internal readonly size: Size }

internal fn Block.new() -> Block { Block { words: [], size: 0 } }

// Reads `count` records from the start of the bytes.
internal fn Block.load(edit self, bytes: [u8], record_size: Size, count: Size) {
  require count * record_size <= bytes.size

  @resize(record_size, count)
  for w in 0..@words.size { gather(bytes[8 * w..], record_size, edit @words[w]) }
}

// Starts `count` records whose bits are all 0.
internal fn Block.clear(edit self, record_size: Size, count: Size) {
  @resize(record_size, count)
  for edit words in @words { words.fill(0) }
}

// Writes the records at the start of the bytes, and may zero up to seven bytes after them.
internal fn Block.store(self, edit bytes: [u8], record_size: Size) {
  // A record's last word can spill into the next record, so it's written before that one's first.
  for w, words in reverse @words { scatter(words, edit bytes[8 * w..], record_size) }
}

fn Block.resize(edit self, record_size: Size, count: Size) {
  @size = count
  @words.grow_to(record_size.ceil_div(8), [])
  for edit words in @words {
    words.truncate(count)
    words.grow_to(count, 0)
  }
}

fn gather(bytes: [u8], stride: Size, edit words: [u64]) {
  var at = 0
  for edit word in words {
    word = load_word(bytes, at)
    at += stride
  }
}

fn scatter(words: [u64], edit bytes: [u8], stride: Size) {
  var at = 0
  for word in words {
    store_word(edit bytes, at, word)
    at += stride
  }
}

// Reads one span of every record.
internal simd fn Block.extract(self, span: Span, edit values: [Int]) {
  require values.size == @size

  shift = span.at % 64
  low = @words[span.at / 64][..values.size]
  if shift + span.kind.bits <= 64 {
    for i in 0..values.size { values[i] = span.from_bits(low[i] >> shift) }
  } else {
    high = @words[span.at / 64 + 1][..values.size]
    for i in 0..values.size {
      values[i] = span.from_bits((low[i] >> shift) | (high[i] <<% (64 - shift)))
    }
  }
}

// Writes one span of every record. Its bits have to be 0 so far.
internal simd fn Block.deposit(edit self, span: Span, values: [Int]) {
  require values.size == @size

  shift = span.at % 64
  edit low = @words[span.at / 64][..values.size]
  for i in 0..values.size { low[i] |= span.to_bits(values[i]) <<% shift }
  if shift + span.kind.bits > 64 {
    edit high = @words[span.at / 64 + 1][..values.size]
    for i in 0..values.size { high[i] |= span.to_bits(values[i]) >> (64 - shift) }
  }
}
