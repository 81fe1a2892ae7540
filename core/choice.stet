// Chooses the smallest representation that keeps a field's numbers and reasons apart.

import ./field { Bitmap, Codes, Kind, Marker, Reason, Representation }

// Takes a field's different reasons, and different values that none of its numbers equals. Reserved
// values cost nothing, a bitmap costs one bit, and codes for several reasons cost at least two.
internal fn smallest_representation(reasons: [Reason], unused: [Int]) -> Representation {
  require reasons.size <= 256

  // It reserves values exactly when there are enough, and then only unused ones.
  claim (result is :reserved(_)) == (unused.size >= reasons.size)
  claim if result is :reserved(markers) {
    every marker in markers { unused.has(marker.value) }
  }

  // With one bit fewer, a tag couldn't tell a number and each of the reasons apart.
  claim if result.tag_kind() is some(kind) { (1 << (kind.bits - 1)) < reasons.size + 1 }

  // No reason is left without a marker.
  claim every reason in reasons { result.can_mark(reason) }

  if unused.size >= reasons.size {
    :reserved(List.filled_by(reasons.size, i => Marker { value: unused[i], reason: reasons[i] }))
  } else if reasons.size == 1 {
    :bitmap(Bitmap { reason: reasons[0] })
  } else {
    markers = List.filled_by(reasons.size, i => Marker { value: i + 1, reason: reasons[i] })
    :codes(Codes { kind: Kind { bits: reasons.size.bit_width(), is_signed: false }, markers })
  }
}
