// Reads and writes one number at any bit position in a record.

import ./field { Kind }

pub type ByteOrder = little | big

// Where a number is in a record. Bit 0 is the lowest bit of the first byte. A span that's swapped
// is big-endian, and so is made of whole bytes.
internal data Span { at: Size, kind: Kind, is_swapped: Bool }
  where not is_swapped or kind.bits % 8 == 0

internal fn Span.end(self) -> Int { @at + @kind.bits }

internal spec fn Span.is_apart_from(self, other: Span) -> Bool {
  @end() <= other.at or other.end() <= @at
}

// The span's own bits, once they're shifted down to bit 0.
internal fn Span.mask(self) -> u64 { u64.max_value() >> (64 - @kind.bits) }

// Returns the number in the low bits of a word, and ignores the bits above them.
internal inline fn Span.from_bits(self, word: u64) -> Int {
  raw = if @is_swapped { word.swap_bytes() >> (64 - @kind.bits) } else { word & @mask() }

  // This extends the sign without an arithmetic shift, which AVX2 lacks.
  sign = u64(Int(@kind.is_signed)) << (@kind.bits - 1)
  Int.wrap((raw ^ sign) -% sign)
}

internal inline fn Span.to_bits(self, value: Int) -> u64 {
  raw = u64.wrap(value)
  if @is_swapped { (raw <<% (64 - @kind.bits)).swap_bytes() } else { raw & @mask() }
}

// Reads from the record that starts at the given byte.
internal inline fn Span.load(self, bytes: [u8], start: Int) -> Int {
  first = start + @at / 8
  shift = @at % 8
  var word = load_word(bytes, first) >> shift
  if shift + @kind.bits > 64 { word |= u64(bytes[first + 8]) <<% (64 - shift) }
  @from_bits(word)
}

// Writes to the record that starts at the given byte, and leaves all other bits as they were. It
// edits the record in whole words, since a load stalls if it partly overlaps a recent store.
internal inline fn Span.store(self, edit bytes: [u8], start: Int, value: Int) {
  first = start + 8 * (@at / 64)
  shift = @at % 64
  bits = @to_bits(value)
  replace_bits(edit bytes, first, @mask() <<% shift, bits <<% shift)
  if shift + @kind.bits > 64 {
    replace_bits(edit bytes, first + 8, @mask() >> (64 - shift), bits >> (64 - shift))
  }
}

inline fn replace_bits(edit bytes: [u8], at: Int, mask: u64, bits: u64) {
  store_word(edit bytes, at, (load_word(bytes, at) & ~mask) | bits)
}

// Reads eight bytes, with zeros for those past the end.
internal inline fn load_word(bytes: [u8], at: Int) -> u64 {
  if at <= bytes.size - 8 { bytes.load_le64(at) } else { bytes[at..].load_le64_padded() }
}

// Writes eight bytes, apart from those past the end.
internal inline fn store_word(edit bytes: [u8], at: Int, word: u64) {
  if at <= bytes.size - 8 {
    bytes.store_le64(at, word)
  } else {
    count = bytes.size - at
    bytes[at..].copy_from(word.le_bytes()[..count])
  }
}
