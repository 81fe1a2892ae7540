// Chooses the smallest representation that keeps a field's numbers and reasons apart.

import ./field { Bitmap, Codes, Kind, Marker, Reason, Representation }

// Takes a field's different reasons, and different values that none of its numbers equals. Reserved
// values cost nothing, a bitmap costs one bit, and codes for several reasons cost at least two.
internal fn smallest_representation(reasons: [Reason], unused: [Int]) -> Representation {
  require reasons.size <= 256

  // It reserves values exactly when there are enough, and then only unused ones.
  claim (result is :reserved(_)) == (unused.size >= reasons.size)
  claim if result is :reserved(markers) {
    every marker in markers { unused.has(marker.value) }
  }

  // With one bit fewer, a tag couldn't tell a number and each of the reasons apart.
  claim if result.tag_kind() is some(kind) { (1 << (kind.bits - 1)) < reasons.size + 1 }

  // No reason is left without a marker.
  claim every reason in reasons { result.can_mark(reason) }

  // Its markers can be told apart, and fit in any field that has the unused values.
  claim if unused.all_distinct(value => value) { result.is_unambiguous() }
  claim every kind: Kind {
    if unused.all(value => kind.has(value)) { result.fits(kind) }
  }

  if unused.size >= reasons.size {
    :reserved(List.filled_by(reasons.size, i => Marker { value: unused[i], reason: reasons[i] }))
  } else {
    smallest_tag(reasons, min_bits: 0)
  }
}

// Takes a field's different reasons, and returns a bitmap or codes with at least `min_bits` bits.
internal fn smallest_tag(reasons: [Reason], min_bits: Int) -> Representation {
  require 1 <= reasons.size <= 256, min_bits < 64

  // It has enough bits to tell a number and each of the reasons apart, and only has one to spare if
  // it was asked to.
  claim result.tag_bits() >= min_bits and 1 << result.tag_bits() >= reasons.size + 1
  claim result.tag_bits() == min_bits or 1 << (result.tag_bits() - 1) < reasons.size + 1
  claim every reason in reasons { result.can_mark(reason) }

  // Its markers can be told apart, and fit in their bits beside any value.
  claim result is not :reserved(_) and result.is_unambiguous()
  claim every kind: Kind { result.fits(kind) }

  bits = max(reasons.size.bit_width(), min_bits)
  if bits == 1 { return :bitmap(Bitmap { reason: reasons[0] }) }

  markers = List.filled_by(reasons.size, i => Marker { value: i + 1, reason: reasons[i] })
  :codes(Codes { kind: Kind { bits, is_signed: false }, markers })
}
