// Where each field is in a record. A Layout can only be made if its records have one meaning.

part proofs/layout

import bytes { Bytes }
import crc
import cursor/low_bits { bit_at }
import ./field { Cell, Field, Kind, Marker, Reason, Stored }
import ./span { ByteOrder, Span, differ_only_in, same_bits_same_byte, same_bits_same_value }

// A field, and the bit positions of its value and of its bitmap bit or code. Bit 0 is the lowest
// bit of a record's first byte. The byte order applies to both, where they're over 8 bits wide.
pub data Placed { field: Field, at: Size, tag_at: Size? = none, order: ByteOrder = :little }

// Whether a field's own description makes sense, for records of this size.
spec fn Placed.is_valid(self, record_size: Int) -> Bool {
  @field.is_valid()
    and @can_hold(@at, @field.stored_kind(), record_size)
    and match (@field.representation.tag_kind(), @tag_at) {
      (some(kind), some(at)) => @can_hold(at, kind, record_size)
      (none, none) => true
      else => false
    }
}

spec fn Placed.can_hold(self, at: Int, kind: Kind, record_size: Int) -> Bool {
  at + kind.bits <= 8 * record_size
    and (@order == :little or at % 8 + kind.bits <= 8 or (at % 8 == 0 and kind.bits % 8 == 0))
}

spec fn Placed.span(self, at: Size, kind: Kind) -> Span {
  Span { at, kind, is_swapped: @order == :big and kind.bits > 8 and kind.bits % 8 == 0 }
}

// The slot that a valid description asks for.
spec fn Placed.slot(self) -> Slot {
  Slot {
    field: @field,
    value: @span(@at, @field.stored_kind()),
    tag: if @field.representation.tag_kind() is some(kind) and @tag_at is some(at) {
      @span(at, kind)
    } else {
      none
    },
    markers: @field.representation.markers(),
  }
}

pub type Flaw =
  | repeated_name
  | ambiguous_marker
  | marker_out_of_range
  | missing_tag_position
  | needless_tag_position
  | partial_byte
  | outside_record
  | overlap
  | stored_too_wide

pub type BadLayout = no_fields | bad_field(Text, Flaw)

BadLayout is Shown {
  fn text(self) -> Text {
    match self {
      :no_fields => "a layout needs at least one field"
      :bad_field(name, flaw) => "the field {name} {describe(flaw)}"
    }
  }
}

table describe(flaw: Flaw) -> Str {
  :repeated_name         => "has the same name as another"
  :ambiguous_marker      => "lists a reserved value or a code twice"
  :marker_out_of_range   => "has a reserved value or a code that doesn't fit in its bits"
  :missing_tag_position  => "needs a tag_at for its bitmap bit or its code"
  :needless_tag_position => "has a tag_at, but no bitmap bit or code"
  :partial_byte          => "is big-endian, but isn't made of whole bytes"
  :outside_record        => "goes past the end of the record"
  :overlap               => "uses a bit that's already in use"
  :stored_too_wide       => "has more stored bits than its kind declares"
}

// A field, with its place and its markers worked out for reading and writing. The markers are
// values of the tag if there is one, and otherwise of the value.
internal data Slot { field: Field, value: Span, tag: Span?, markers: List<Marker> }

// Whether the field's markers can be stored and told apart, and the rest was worked out from it.
internal spec fn Slot.is_valid(self) -> Bool {
  @field.is_valid()
    and @field.representation.has_markers(@markers)
    and @value.kind == @field.stored_kind()
    and @tag?.kind == @field.representation.tag_kind()
}

internal spec fn Slot.is_within(self, record_size: Int) -> Bool {
  @value.end() <= 8 * record_size and (if @tag is some(tag) { tag.end() <= 8 * record_size })
}

// Whether the span shares no bit with this slot's value or its tag.
internal spec fn Slot.avoids(self, span: Span) -> Bool {
  span.is_apart_from(@value) and (if @tag is some(tag) { span.is_apart_from(tag) })
}

internal spec fn Slot.is_apart_from(self, other: Slot) -> Bool {
  @avoids(other.value) and (if other.tag is some(tag) { @avoids(tag) })
}

// Returns a description that asks for this slot.
fn Slot.placed(self) -> Placed {
  is_big = @value.is_swapped or (@tag is some(tag) and tag.is_swapped)
  Placed {
    field: @field,
    at: @value.at,
    tag_at: @tag?.at,
    order: if is_big { :big } else { :little },
  }
}

// Whether one byte order accounts for both its value and its tag, as a Placed needs.
spec fn Slot.has_one_order(self) -> Bool {
  (not @value.is_swapped and (if @tag is some(tag) { not tag.is_swapped }))
    or (is_big_endian(@value) and (if @tag is some(tag) { is_big_endian(tag) }))
}

spec fn is_big_endian(span: Span) -> Bool {
  if span.is_swapped {
    span.at % 8 == 0 and span.kind.bits > 8
  } else {
    span.at % 8 + span.kind.bits <= 8
  }
}

// The cell in the record that starts at the given byte, or none if its code has no meaning.
internal spec fn Slot.cell_in(self, bytes: [u8], start: Int) -> Cell? {
  tag = if @tag is some(span) { span.value_in(bytes, start) } else { 0 }
  @field.decode(Stored { value: @value.value_in(bytes, start), tag })
}

// The layout of records that all have the same size in bytes. Bits that no field uses are padding.
pub type Layout { pub readonly record_size: Size, internal readonly slots: List<Slot> }
  where record_size > 0
  // No marker has two meanings, and each fits in its bits.
  claim every slot in @slots { slot.is_valid() }
  // Each field has a name and bits of its own, inside the record.
  claim every slot in @slots { slot.is_within(@record_size) }
  claim have_different_names(@slots) and are_apart(@slots) and @slots.size > 0
  // Each field can be described again, so that the layout can be saved.
  claim every slot in @slots { slot.has_one_order() }

spec fn have_different_names(slots: [Slot]) -> Bool {
  every j in 0..slots.size {
    every i in 0..j { slots[i].field.name != slots[j].field.name }
  }
}

// Whether no two values or tags share a bit.
internal spec fn are_apart(slots: [Slot]) -> Bool {
  (every slot in slots {
    if slot.tag is some(tag) { tag.is_apart_from(slot.value) }
  })
    and every j in 0..slots.size {
      every i in 0..j { slots[i].is_apart_from(slots[j]) }
    }
}

Layout is Equal

// A batch's markers depend on its data, so its layout has to be kept with its bytes. One that's
// read back goes through Layout.new, like any other.
pub data SavedLayout is Bytes {
  checked: Checked? = none,

  // Earlier versions saved these instead. The two forms share no field, so a layout that loses its
  // checksum can't pass for one that never had any.
  record_size: Size? = none,
  fields: List<Placed>? = none,
}

// A Description's bytes, and their CRC-32. It's of the very bytes that were saved, since a later
// version may encode the same description differently.
pub data Checked { description: List<u8>, checksum: u32 }

data Description is Bytes { record_size: Size, placed_fields: List<Placed> }

pub Layout is StandIn {
  rejection = "must be a valid layout"

  fn stand_in(self) -> SavedLayout {
    description =
      bytes.encode(Description { record_size: @record_size, placed_fields: @placed_fields() })
    checksum = crc.crc32(0, description)
    SavedLayout { checked: Checked { description, checksum } }
  }

  fn from_stand_in(take saved: SavedLayout) -> Layout? {
    description = try saved.description()
    Layout.new(description.record_size, description.placed_fields) catch _ { return none }
  }
}

// Returns none if it's seen to be damaged.
fn SavedLayout.description(take self) -> Description? {
  checked = @checked
    else return Description { record_size: try @record_size, placed_fields: try @fields }
  if crc.crc32(0, checked.description) != checked.checksum { return none }
  bytes.try_decode<Description>(checked.description)
}

// With any other layout, a batch's blanks could be read as numbers.
pub proof fn saved_layout_reads_back(layout: Layout) {
  claim bytes.try_decode<Layout>(bytes.encode(layout)) == layout
}

// Describes records whose fields are in given places, such as those of another program.
pub fn Layout.new(record_size: Size, fields: [Placed]) -> Layout fails BadLayout {
  spec wanted = fields.map(placed => placed.slot())

  // Each field is where it was asked to be, and only a description with a flaw is refused.
  claim if succeeds { result.record_size == record_size and result.slots == wanted }
  claim succeeds
    == (fields.size > 0
      and (every placed in fields { placed.is_valid(record_size) })
      and have_different_names(wanted)
      and are_apart(wanted))
  claim never panics

  if fields.is_empty() { fail :no_fields }

  var slots = List<Slot>(), names = Set<Text>()
  for done, placed in fields {
    invariant slots.size == done
      and every i in 0..done { slots[i] == wanted[i] and fields[i].is_valid(record_size) }
    invariant every name in names {
      any slot in slots { slot.field.name == name }
    }

    invariant every slot in slots {
      slot.is_valid()
        and slot.is_within(record_size)
        and slot.has_one_order()
        and names.has(slot.field.name)
    }

    invariant have_different_names(slots)

    if names.has(placed.field.name) { fail :bad_field(placed.field.name, :repeated_name) }
    names.add(placed.field.name)
    slots.push(slot_for(placed, record_size))
  }

  refuse_overlaps(slots)
  Layout { record_size, slots }
}

// Whether a record has no more bytes than its fields' bits need.
internal spec fn Layout.is_packed(self) -> Bool {
  fields = @slots.map(slot => slot.field)
  8 * @record_size - 8
    < fields.sum(field => Int(field.stored_kind().bits))
      + fields.sum(field => field.representation.tag_bits())
}

// Lays out the values in order with no gaps, and then the bitmap bits and codes. Only the last byte
// can have padding.
pub fn Layout.packed(fields: [Field]) -> Layout fails BadLayout {
  claim if succeeds {
    result.slots.size == fields.size and every i, field in fields { result.slots[i].field == field }
  }

  claim if succeeds { result.is_packed() }

  // Packing adds no flaw of its own.
  claim succeeds
    == (fields.size > 0 and every j, field in fields {
      field.is_valid() and every i in 0..j { fields[i].name != field.name }
    })

  claim never panics

  var placed = List<Placed>(), at = 0, end = fields.sum(field => Int(field.stored_kind().bits))
  spec values_end = end
  for done, field in fields {
    invariant placed.size == done and at == fields[..done].sum(each => Int(each.stored_kind().bits))
    invariant end == values_end + fields[..done].sum(each => each.representation.tag_bits())
    invariant every i, each in placed {
      each.field == fields[i]
        and each.order == :little
        and each.at + each.field.stored_kind().bits <= at
        and if each.tag_at is some(tag_at) {
          each.field.representation.tag_bits() > 0
            and values_end <= tag_at
            and tag_at + each.field.representation.tag_bits() <= end
        } else {
          each.field.representation.tag_bits() == 0
        }
    }

    invariant every j in 0..done {
      every i in 0..j { placed[i].slot().is_apart_from(placed[j].slot()) }
    }

    tag = field.representation.tag_kind()
    placed.push(Placed { field, at, tag_at: if tag is none { none } else { end } })
    at += field.stored_kind().bits
    if tag is some(kind) { end += kind.bits }
  }

  Layout.new(end.ceil_div(8), placed)
}

// What some bytes mean. The claims on reading, writing and converting all go by this.
internal spec fn Layout.cell_in(self, bytes: [u8], record: Int, field: Int) -> Cell? {
  if 0 <= field < @slots.size { @slots[field].cell_in(bytes, record * @record_size) } else { none }
}

// The number in a field's value, whatever it stands for.
internal spec fn Layout.value_in(self, bytes: [u8], record: Int, field: Int) -> Int {
  if 0 <= field < @slots.size {
    @slots[field].value.value_in(bytes, record * @record_size)
  } else {
    0
  }
}

// Whether every cell has a meaning, in the records `from..to`.
internal spec fn Layout.can_read(self, bytes: [u8], from: Int, to: Int) -> Bool {
  every record in from..to {
    every field in 0..@slots.size { @cell_in(bytes, record, field) is not none }
  }
}

// Whether two lists of bytes only differ in one record.
internal spec fn Layout.keeps_other_records(self, was: [u8], now: [u8], record: Int) -> Bool {
  now.size == was.size and every at in 0..was.size {
    record * @record_size <= at < (record + 1) * @record_size or now[at] == was[at]
  }
}

// Writes one cell. Returns false if its field can't store it as it is.
internal inline fn Layout.try_store(
  self,
  edit bytes: [u8],
  record: Int,
  field: Int,
  cell: Cell,
) -> Bool {
  proved require 0 <= record
    and (record + 1) * @record_size <= bytes.size
    and 0 <= field < @slots.size

  claim result == @slots[field].field.can_store(cell)
  claim if result { @cell_in(bytes, record, field) == cell } else { bytes == old bytes }
  claim @keeps_other_cells(old bytes, bytes, record, field)
  claim @keeps_other_records(old bytes, bytes, record)
  claim never panics

  slot = @slots[field]
  start = record * @record_size
  stored = slot.field.encode_as(slot.value.kind, cell) else return false
  slot.value.store(edit bytes, start, stored.value)
  proof span_is_its_own(self, old bytes, bytes, record, field, slot.value)
  if slot.tag is some(span) {
    spec was = bytes
    span.store(edit bytes, start, stored.tag)
    proof {
      span_is_its_own(self, was, bytes, record, field, span)
      same_bits_same_value(slot.value, was, start, bytes, start)
    }
  }

  true
}

// Whether two lists of bytes have the same cells, apart from one.
internal spec fn Layout.keeps_other_cells(
  self,
  was: [u8],
  now: [u8],
  record: Int,
  field: Int,
) -> Bool {
  every other_record: Size {
    every other in 0..@slots.size {
      (other_record == record and other == field)
        or @cell_in(now, other_record, other) == @cell_in(was, other_record, other)
    }
  }
}

pub fn Layout.field_count(self) -> Size { @slots.size }

pub fn Layout.field(self, index: Int) -> read Field {
  require 0 <= index < @slots.size

  @slots[index].field
}

// Returns the index of the field that has this name.
pub fn Layout.find(self, name: Str) -> Int? {
  claim every index: Int {
    (result == index) == (0 <= index < @field_count() and @field(index).name == name)
  }

  @slots.find_where(slot => slot.field.name == name)
}

// Returns what Layout.new needs, along with record_size, to make this layout again.
pub fn Layout.placed_fields(self) -> List<Placed> {
  claim result.size == @slots.size
    and every i, placed in result { placed.is_valid(@record_size) and placed.slot() == @slots[i] }

  claim never panics

  @slots.map(slot => slot.placed())
}

// Whether two layouts have their fields and tags in the same places.
internal spec fn Layout.has_places_of(self, other: Layout) -> Bool {
  @record_size == other.record_size
    and @has_fields_of(other)
    and every i, slot in other.slots { @slots[i].value == slot.value and @slots[i].tag == slot.tag }
}

// Whether two layouts' fields have the same names and declared kinds, in the same order.
internal spec fn Layout.has_fields_of(self, other: Layout) -> Bool {
  @slots.size == other.slots.size and every i, slot in other.slots {
    @slots[i].field.name == slot.field.name and @slots[i].field.kind == slot.field.kind
  }
}

internal spec fn Layout.only_differs_in_markers(self, other: Layout, index: Int) -> Bool {
  @has_places_of(other) and every i, slot in other.slots { i == index or @slots[i] == slot }
}

// Replaces the reserved values of a field that has no tag.
internal fn Layout.set_reserved(edit self, index: Int, markers: List<Marker>) {
  proved require 0 <= index < @slots.size
    and @slots[index].tag is none
    and Field { ..@slots[index].field, representation: :reserved(markers) }.is_valid()
  claim @only_differs_in_markers(old self, index)
  claim @slots[index].field.representation == :reserved(markers)
  claim never panics

  slot = @slots[index]
  field = Field { ..slot.field, representation: :reserved(markers) }
  @slots[index] = Slot { field, value: slot.value, tag: none, markers }
}

// Gives a free code to a reason, and leaves everything in its place. Returns false if the field has
// no codes, or none that's free.
internal fn Layout.take_free_code(edit self, index: Int, reason: Reason) -> Bool {
  proved require 0 <= index < @slots.size
  spec was = (old @slots)[index].field

  claim result == was.representation.has_free_code()
  claim @only_differs_in_markers(old self, index)
  claim if result {
    @slots[index].field.can_store(:blank(reason))
  } else {
    identical(self, old self)
  }

  // No reason is lost, and no code that had a meaning gets another.
  claim every other: Reason {
    if was.representation.can_mark(other) { @slots[index].field.representation.can_mark(other) }
  }

  claim every stored: Stored {
    if was.decode(stored) is some(cell) { @slots[index].field.decode(stored) == cell }
  }

  claim never panics

  edit slot = @slots[index]
  :codes(codes) = edit slot.field.representation else return false
  marker = Marker { value: codes.free_code() else return false, reason }
  codes.markers.push(marker)
  slot.markers.push(marker)
  true
}

fn slot_for(placed: Placed, record_size: Size) -> Slot fails BadLayout {
  claim if succeeds {
    result == placed.slot()
      and result.is_valid()
      and result.is_within(record_size)
      and result.has_one_order()
  }

  claim succeeds == placed.is_valid(record_size)

  field = placed.field
  if field.stored_bits is some(bits) and bits > field.kind.bits {
    fail :bad_field(field.name, :stored_too_wide)
  }

  if field.representation.has_ambiguous_marker() { fail :bad_field(field.name, :ambiguous_marker) }
  if not field.representation.fits(field.stored_kind()) {
    fail :bad_field(field.name, :marker_out_of_range)
  }

  tag: Span? = match (field.representation.tag_kind(), placed.tag_at) {
    (some(kind), some(at)) => span_for(placed, at, kind, record_size)
    (some(_), none) => fail :bad_field(field.name, :missing_tag_position)
    (none, some(_)) => fail :bad_field(field.name, :needless_tag_position)
    (none, none) => none
  }

  value = span_for(placed, placed.at, field.stored_kind(), record_size)
  Slot { field, value, tag, markers: field.representation.markers() }
}

fn span_for(placed: Placed, at: Size, kind: Kind, record_size: Size) -> Span fails BadLayout {
  if at + kind.bits > 8 * record_size { fail :bad_field(placed.field.name, :outside_record) }

  // Formats disagree on the order of a big-endian number's bits unless they fill whole bytes.
  is_in_one_byte = at % 8 + kind.bits <= 8
  if placed.order == :big and not is_in_one_byte and (at % 8 != 0 or kind.bits % 8 != 0) {
    fail :bad_field(placed.field.name, :partial_byte)
  }

  Span { at, kind, is_swapped: placed.order == :big and kind.bits > 8 }
}

// If two spans shared a bit, writing one would change the other.
fn refuse_overlaps(slots: [Slot]) fails BadLayout {
  claim succeeds == are_apart(slots)

  var spans = spans_of(slots)
  spans.sort_by(use => use.span.at)
  for i in 1..spans.size {
    invariant every b in 0..i {
      every a in 0..b { spans[a].span.end() <= spans[b].span.at }
    }

    if spans[i].span.at < spans[i - 1].span.end() {
      fail :bad_field(slots[spans[i].index].field.name, :overlap)
    }
  }
}

// The span of a slot's value or of its tag.
data Use { span: Span, index: Size, is_tag: Bool }

fn spans_of(slots: [Slot]) -> List<Use> {
  claim every index, slot in slots {
    result.has(Use { span: slot.value, index, is_tag: false })
      and (if slot.tag is some(span) { result.has(Use { span, index, is_tag: true }) })
  }

  claim every use in result {
    use.index < slots.size
      and if use.is_tag {
        slots[use.index].tag == use.span
      } else {
        slots[use.index].value == use.span
      }
  }

  claim every b in 0..result.size {
    every a in 0..b {
      result[a].index != result[b].index or result[a].is_tag != result[b].is_tag
    }
  }

  var spans = List<Use>()
  for index, slot in slots {
    spans.push(Use { span: slot.value, index, is_tag: false })
    if slot.tag is some(span) { spans.push(Use { span, index, is_tag: true }) }
  }

  spans
}
