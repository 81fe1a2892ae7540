// Reads and writes one number at any bit position in a record.

part proofs/span

import cursor/low_bits { bit_at, word_at, word_matches }
import ./field { Kind }

pub type ByteOrder = little | big

// Where a number is in a record. Bit 0 is the lowest bit of the first byte. A span that's swapped
// is big-endian, and so is made of whole bytes.
internal data Span { at: Size, kind: Kind, is_swapped: Bool }
  where not is_swapped or kind.bits % 8 == 0

internal fn Span.end(self) -> Int { @at + @kind.bits }

internal spec fn Span.is_apart_from(self, other: Span) -> Bool {
  @end() <= other.at or other.end() <= @at
}

// The number that a span holds, in the record that starts at the given byte.
internal spec fn Span.value_in(self, bytes: [u8], start: Int) -> Int {
  opaque

  claim @kind.has(result)

  @from_bits(word_at(bytes, 8 * start + @at))
}

// Where in a span its number's nth lowest bit is.
spec fn Span.place_of(self, n: Int) -> Int {
  if @is_swapped { @kind.bits - 8 - 8 * (n / 8) + n % 8 } else { n }
}

// The span's own bits, once they're shifted down to bit 0.
internal fn Span.mask(self) -> u64 {
  claim every n in 0..64 { has_bit(result, n) == (n < @kind.bits) }

  u64.max_value() >> (64 - @kind.bits)
}

// Returns the number in the low bits of a word, and ignores the bits above them.
internal inline fn Span.from_bits(self, word: u64) -> Int {
  // Only one number of the kind has these bits.
  claim @kind.has(result)
  claim every n in 0..64 {
    if n < @kind.bits { has_bit(u64.wrap(result), n) == has_bit(word, @place_of(n)) }
  }

  raw = if @is_swapped { word.swap_bytes() >> (64 - @kind.bits) } else { word & @mask() }

  // Putting the bits in order and extending the sign are far quicker to prove apart.
  proof {
    puts_bits_in_order(self, word, raw)
    sign_keeps_low_bits(@kind, raw)
  }

  // This extends the sign without an arithmetic shift, which AVX2 lacks.
  sign = u64(Int(@kind.is_signed)) << (@kind.bits - 1)
  Int.wrap((raw ^ sign) -% sign)
}

internal inline fn Span.to_bits(self, value: Int) -> u64 {
  claim if @kind.has(value) { @from_bits(result) == value }
  claim every n in 0..64 {
    if has_bit(result, n) { n < @kind.bits }
  }

  raw = u64.wrap(value)
  word = if @is_swapped { (raw <<% (64 - @kind.bits)).swap_bytes() } else { raw & @mask() }
  prove every n in 0..64 {
    if n < @kind.bits { has_bit(word, @place_of(n)) == has_bit(raw, n) }
  } by bits

  proof if @kind.has(value) { same_number(@kind, @from_bits(word), value) }
  word
}

// Reads from the record that starts at the given byte.
internal inline fn Span.load(self, bytes: [u8], start: Int) -> Int {
  proved require 0 <= start, 8 * start + @end() <= 8 * bytes.size
  claim result == @value_in(bytes, start)
  claim never panics

  first = start.checked_add(@at / 8) else past_end()
  shift = @at % 8
  var word = load_word(bytes, first) >> shift
  if shift + @kind.bits > 64 {
    word |= u64(bytes.get(first + 8) else past_end()) <<% (64 - shift)
  }

  proof {
    if shift + @kind.bits > 64 { byte_bits(bytes, first + 8) }

    holds_word(self, bytes, start, word)
  }

  @from_bits(word)
}

// Writes to the record that starts at the given byte, and leaves all other bits as they were. It
// edits the record in whole words, since a load stalls if it partly overlaps a recent store.
internal inline fn Span.store(self, edit bytes: [u8], start: Int, value: Int) {
  proved require 0 <= start, 8 * start + @end() <= 8 * bytes.size
  claim if @kind.has(value) { @value_in(bytes, start) == value }
  claim differ_only_in(old bytes, bytes, 8 * start + @at, 8 * start + @end())
  claim never panics

  first = start + 8 * (@at / 64)
  shift = @at % 64
  bits = @to_bits(value)

  replace_bits(edit bytes, first, @mask() <<% shift, bits <<% shift)
  if shift + @kind.bits > 64 {
    replace_bits(edit bytes, first + 8, @mask() >> (64 - shift), bits >> (64 - shift))
  }

  proof holds_word(self, bytes, start, bits)
}

// Whether two lists of bytes have the same bits outside `from..to`.
internal spec fn differ_only_in(before: [u8], after: [u8], from: Int, to: Int) -> Bool {
  after.size == before.size and every at in 0..8 * before.size {
    from <= at < to or bit_at(after, at) == bit_at(before, at)
  }
}

inline fn replace_bits(edit bytes: [u8], at: Int, mask: u64, bits: u64) {
  proved require every n in 0..64 {
    if has_bit(bits, n) { has_bit(mask, n) }
  }

  proved require 0 <= at <= bytes.size

  claim every p in 0..8 * bytes.size {
    bit_at(bytes, p)
      == if has_bit(mask, p - 8 * at) {
        Int(has_bit(bits, p - 8 * at))
      } else {
        bit_at(old bytes, p)
      }
  }

  claim never panics

  store_word(edit bytes, at, (load_word(bytes, at) & ~mask) | bits)
}

// Reads eight bytes, with zeros for those past the end.
internal inline fn load_word(bytes: [u8], at: Int) -> u64 {
  proved require 0 <= at <= bytes.size
  claim word_matches(result, bytes, 8 * at, 0, 64)
  claim never panics

  word = if at <= bytes.size - 8 {
    bytes.load_le64(at)
  } else {
    (bytes.slice(at, bytes.size) else past_end()).load_le64_padded()
  }

  proof if at <= bytes.size - 8 {
    low_bits.load_matches(bytes, at)
  } else {
    low_bits.padded_load_matches(word, bytes, at)
  }

  word
}

// Reads are proved never to get here. But they're inlined into programs that import the package,
// whose checks don't use those proofs, and would warn of a plain index or sum.
internal fn past_end() -> never { panic("a read went past the end of its records") }

// Writes eight bytes, apart from those past the end.
internal inline fn store_word(edit bytes: [u8], at: Int, word: u64) {
  proved require 0 <= at <= bytes.size
  claim every p in 0..8 * bytes.size {
    bit_at(bytes, p)
      == if 8 * at <= p < 8 * at + 64 {
        Int(has_bit(word, p - 8 * at))
      } else {
        bit_at(old bytes, p)
      }
  }

  claim never panics

  if at <= bytes.size - 8 {
    bytes.store_le64(at, word)
  } else {
    count = bytes.size - at
    bytes[at..].copy_from(word.le_bytes()[..count])
  }

  prove every i in 0..bytes.size {
    bytes[i] == if at <= i < at + 8 { u8.wrap(word >> (8 * (i - at))) } else { (old bytes)[i] }
  }

  prove every p in 0..8 * bytes.size {
    if 8 * at <= p < 8 * at + 64 { bit_at(bytes, p) == Int(has_bit(word, p - 8 * at)) }
  } by {
    bit_of_byte(word, p / 8 - at, p % 8)
  }
}
