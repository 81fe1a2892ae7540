// What a field's stored numbers mean, wherever in a record they're kept.

// Why an answer is missing. The caller decides what each number stands for.
pub type Reason = u8

// One field of one record.
pub type Cell = number(Int) | blank(Reason)

pub type Width = Int where 1 <= it <= 64

// A type of whole number. A signed one is in two's complement. Every value has to fit in an Int, so
// only a signed kind can have 64 bits.
pub data Kind { bits: Width, is_signed: Bool } where is_signed or bits < 64

pub fn Kind.highest(self) -> Int { Int.max_value() >> (63 - @bits + Int(@is_signed)) }

pub fn Kind.lowest(self) -> Int {
  if @is_signed { -1 - @highest() } else { 0 }
}

pub fn Kind.has(self, value: Int) -> Bool {
  claim result
    == if @is_signed {
      -(1 << (@bits - 1)) <= value < 1 << (@bits - 1)
    } else {
      0 <= value < 1 << @bits
    }

  @lowest() <= value <= @highest()
}

internal fn Kind.includes(self, other: Kind) -> Bool {
  @has(other.lowest()) and @has(other.highest())
}

// Returns the kind with this many bits, if that's fewer than it has.
internal inline fn Kind.narrowed_to(self, bits: Width?) -> Kind {
  if bits is some(fewer) and fewer < @bits {
    Kind { bits: fewer, is_signed: @is_signed }
  } else {
    self
  }
}

// Whether a kind with this one's sign would have a value, if it had this many bits.
internal spec fn Kind.holds_in(self, bits: Int, value: Int) -> Bool {
  1 <= bits <= 64
    and if @is_signed {
      -(1 << (bits - 1)) <= value < 1 << (bits - 1)
    } else {
      0 <= value < 1 << bits
    }
}

// Returns the least width that holds one of its values.
internal fn Kind.bits_for(self, value: Int) -> Width {
  proved require @has(value)
  claim result <= @bits and @holds_in(result, value) and not @holds_in(result - 1, value)
  claim never panics

  max(1, max(value, -1 - value).bit_width() + Int(@is_signed))
}

// A reserved value or a code, and the reason that it stands for. If several stand for one reason,
// they're all read, and the first is written.
pub data Marker { value: Int, reason: Reason }

// A bit that says whether the field is blank. Some formats set it for a blank, and others clear it.
pub data Bitmap { reason: Reason, is_set_for_blank: Bool = true }

// A code that's `present` if the field has a number, and otherwise one of the markers.
pub data Codes { kind: Kind, markers: List<Marker>, present: Int = 0 }

// Whether a code fits in the bits, and stands for neither a number nor a reason.
internal spec fn Codes.is_free(self, code: Int) -> Bool {
  @kind.has(code) and code != @present and @markers.all(marker => marker.value != code)
}

// Returns the code that a new reason should take.
internal fn Codes.free_code(self) -> Int? {
  claim if result is some(code) { @is_free(code) }

  // If any is free, it's the lowest that's 0 or more, or else the negative one that's nearest 0.
  claim every other: Int {
    if @is_free(other) {
      result is some(code) and if other >= 0 { 0 <= code <= other } else { code >= other }
    }
  }

  var taken = Set.of(@markers.map(marker => marker.value))
  taken.add(@present)
  for code in 0..=@kind.highest() {
    if not taken.has(code) { return code }
  }

  for code in reverse @kind.lowest()..0 {
    if not taken.has(code) { return code }
  }

  none
}

// No list is long enough to have a marker for every 64-bit code.
internal proof fn full_code_is_narrow(codes: Codes) {
  require every code: Int { not codes.is_free(code) }
  claim codes.kind.bits < 64

  if codes.kind.bits == 64 {
    taken = codes.markers.map(marker => marker.value) + [codes.present]
    pigeonhole(range_list(0, taken.size + 1), code => code, taken)
  }
}

// How a field marks its blanks. One that can't be blank reserves no values.
pub type Representation = reserved(List<Marker>) | bitmap(Bitmap) | codes(Codes)

internal spec fn Representation.has_free_code(self) -> Bool {
  self is :codes(codes) and any code: Int { codes.is_free(code) }
}

// The kind has the declared width, and says which numbers the field accepts. A narrowed field keeps
// its value in only `stored_bits`, until a write needs more.
pub data Field {
  name: Text,
  kind: Kind,
  representation: Representation = :reserved([]),
  stored_bits: Width? = none,
}

// Returns the kind of the value in a record, which has the stored width.
pub inline fn Field.stored_kind(self) -> Kind {
  claim result.is_signed == @kind.is_signed
  claim result.bits == min(@stored_bits else @kind.bits, @kind.bits)

  @kind.narrowed_to(@stored_bits)
}

internal fn Field.is_narrowed(self) -> Bool { @stored_kind().bits < @kind.bits }

// Returns the field with another stored width. At its declared width, it equals one that was never
// narrowed.
internal fn Field.stored_in(self, bits: Width) -> Field {
  Field { ..self, stored_bits: if bits == @kind.bits { none } else { bits } }
}

// Whether a cell is a number that's outside the stored range.
internal fn Field.is_too_narrow_for(self, cell: Cell) -> Bool {
  cell is :number(value) and not @stored_kind().has(value)
}

// What a record holds for a cell. The tag is its bitmap bit or its code, and is 0 if it has
// neither.
internal data Stored { value: Int, tag: Int }

// Returns the kind of the tag that's kept beside the value, if there is one.
internal fn Representation.tag_kind(self) -> Kind? {
  match self {
    :reserved(_) => none
    :bitmap(_) => Kind { bits: 1, is_signed: false }
    :codes(codes) => codes.kind
  }
}

// Returns the number of bits that it adds to a record.
internal fn Representation.tag_bits(self) -> Int {
  claim result == match self {
    :reserved(_) => 0
    :bitmap(_) => 1
    :codes(codes) => codes.kind.bits
  }

  @tag_kind()?.bits else 0
}

// Whether these are exactly its reserved values, or the tags that stand for its blanks.
internal spec fn Representation.has_markers(self, markers: [Marker]) -> Bool {
  match self {
    :reserved(reserved) => markers == reserved
    :bitmap(bitmap) => markers.size == 1
      and markers[0] == Marker { value: Int(bitmap.is_set_for_blank), reason: bitmap.reason }
    :codes(codes) => markers == codes.markers
  }
}

// Returns the reserved values or the tags that stand for blanks.
internal fn Representation.markers(self) -> List<Marker> {
  claim @has_markers(result)

  match self {
    :reserved(markers) => markers
    :bitmap(bitmap) => [Marker { value: Int(bitmap.is_set_for_blank), reason: bitmap.reason }]
    :codes(codes) => codes.markers
  }
}

// Returns the reasons that it can store, from lowest to highest.
pub fn Representation.reasons(self) -> List<Reason> {
  claim every reason: Reason { result.has(reason) == @can_mark(reason) }
  claim every j in 0..result.size {
    every i in 0..j { result[i] < result[j] }
  }

  var reasons = @markers().map(marker => marker.reason).sorted()
  reasons.dedup()
  reasons
}

// Returns the tag that's stored beside a number.
internal fn Representation.present_tag(self) -> Int {
  match self {
    :reserved(_) => 0
    :bitmap(bitmap) => Int(not bitmap.is_set_for_blank)
    :codes(codes) => codes.present
  }
}

internal spec fn Representation.reserves(self, value: Int) -> Bool {
  self is :reserved(markers) and markers.any(marker => marker.value == value)
}

internal spec fn Representation.can_mark(self, reason: Reason) -> Bool {
  match self {
    :reserved(markers) => markers.any(marker => marker.reason == reason)
    :bitmap(bitmap) => bitmap.reason == reason
    :codes(codes) => codes.markers.any(marker => marker.reason == reason)
  }
}

// Whether no stored number has two meanings.
internal spec fn Representation.is_unambiguous(self) -> Bool {
  match self {
    :reserved(markers) => have_different_values(markers)
    :bitmap(_) => true
    :codes(codes) => have_different_values(codes.markers)
      and codes.markers.all(marker => marker.value != codes.present)
  }
}

spec fn have_different_values(markers: [Marker]) -> Bool {
  every i in 0..markers.size {
    every j in 0..i { markers[i].value != markers[j].value }
  }
}

// A field may have very many markers, so this doesn't compare each pair of them.
internal fn Representation.has_ambiguous_marker(self) -> Bool {
  claim result == not @is_unambiguous()

  markers = @markers()
  values = Set.of(markers.map(marker => marker.value))
  values.size < markers.size or (self is :codes(codes) and values.has(codes.present))
}

// Whether each reserved value or code fits in the bits that will hold it, in a field of this kind.
internal fn Representation.fits(self, kind: Kind) -> Bool {
  spec holder = @tag_kind() else kind

  claim result
    == (holder.has(@present_tag()) and @markers().all(marker => holder.has(marker.value)))

  match self {
    :reserved(markers) => markers.all(marker => kind.has(marker.value))
    :bitmap(_) => true
    :codes(codes) =>
      codes.kind.has(codes.present) and codes.markers.all(marker => codes.kind.has(marker.value))
  }
}

internal spec fn Field.is_valid(self) -> Bool {
  @representation.is_unambiguous()
    and @representation.fits(@stored_kind())
    and (if @stored_bits is some(bits) { bits <= @kind.bits })
}

internal spec fn Field.can_store(self, cell: Cell) -> Bool {
  match cell {
    :number(value) => @stored_kind().has(value) and not @representation.reserves(value)
    :blank(reason) => @representation.can_mark(reason)
  }
}

// Returns none if the field has no way to store this cell.
internal inline fn Field.encode(self, cell: Cell) -> Stored? { @encode_as(@stored_kind(), cell) }

// Takes the field's stored kind, since working that out for each cell would slow writes down.
internal inline fn Field.encode_as(self, stored_kind: Kind, cell: Cell) -> Stored? {
  proved require stored_kind == @stored_kind()

  // Whatever is stored reads back as the same number, or as a blank with the same reason.
  claim if result is some(stored) and @representation.is_unambiguous() { @decode(stored) == cell }

  // A number is only refused if it's outside the stored range or reserved, and a blank if it has no
  // marker.
  claim (result is not none) == @can_store(cell)

  // Nothing is cut off when it's written.
  claim if result is some(stored) and @is_valid() {
    @stored_kind().has(stored.value)
      and if @representation.tag_kind() is some(kind) {
        kind.has(stored.tag)
      } else {
        stored.tag == 0
      }
  }

  match cell {
    :number(value) => {
      if not stored_kind.has(value) { return none }
      match @representation {
        :reserved(markers) => if reason_for(markers, value) is none {
          Stored { value, tag: 0 }
        } else {
          none
        }
        :bitmap(bitmap) => Stored { value, tag: Int(not bitmap.is_set_for_blank) }
        :codes(codes) => Stored { value, tag: codes.present }
      }
    }
    :blank(reason) => match @representation {
      :reserved(markers) => Stored { value: try value_for(markers, reason), tag: 0 }
      :bitmap(bitmap) if bitmap.reason == reason => Stored {
        value: 0,
        tag: Int(bitmap.is_set_for_blank),
      }
      :bitmap(_) => none
      :codes(codes) => Stored { value: 0, tag: try value_for(codes.markers, reason) }
    }
  }
}

// Returns none for a code that has no meaning. The value beside a blank's tag is ignored, since
// other writers leave anything there.
internal fn Field.decode(self, stored: Stored) -> Cell? {
  spec key = if @representation is :reserved(_) { stored.value } else { stored.tag }

  // It's a blank exactly where there's a marker, and then has that marker's reason.
  claim every reason: Reason {
    if @representation.is_unambiguous() {
      (result == :blank(reason)) == @representation.markers().has(Marker { value: key, reason })
    }
  }

  // A number is the one that's stored, and a code has no meaning unless it's listed.
  claim if result is some(:number(value)) { value == stored.value }
  claim (result is none)
    == (@representation is :codes(codes)
      and key != codes.present
      and codes.markers.all(marker => marker.value != key))

  claim if result is some(cell) and @stored_kind().has(stored.value) { @can_store(cell) }

  match @representation {
    :reserved(markers) => {
      reason = reason_for(markers, stored.value) else return :number(stored.value)
      :blank(reason)
    }
    :bitmap(bitmap) if stored.tag == Int(bitmap.is_set_for_blank) => :blank(bitmap.reason)
    :bitmap(_) => :number(stored.value)
    :codes(codes) if stored.tag == codes.present => :number(stored.value)
    :codes(codes) => :blank(try reason_for(codes.markers, stored.tag))
  }
}

fn reason_for(markers: [Marker], value: Int) -> Reason? {
  markers.first_where(marker => marker.value == value)?.reason
}

internal fn value_for(markers: [Marker], reason: Reason) -> Int? {
  markers.first_where(marker => marker.reason == reason)?.value
}
