// A plain version of the record format, which works a bit at a time and calls none of the package's
// functions, and a source of random layouts and records for it.
import blanks {
  Bitmap, ByteOrder, Cell, Codes, Field, Kind, Marker, Placed, Reason, Representation,
}
import random { Rng }

pub data Format { record_size: Size, fields: List<Placed> }

pub fn lowest(kind: Kind) -> Int {
  if kind.is_signed { Int(-(i128(1) << (kind.bits - 1))) } else { 0 }
}

pub fn highest(kind: Kind) -> Int { Int(i128(lowest(kind)) + (i128(1) << kind.bits) - 1) }

pub fn has(kind: Kind, value: Int) -> Bool { lowest(kind) <= value <= highest(kind) }

pub fn stored_kind(field: Field) -> Kind {
  Kind { ..field.kind, bits: field.stored_bits else field.kind.bits }
}

pub fn stored_in(field: Field, bits: Int) -> Field {
  Field { ..field, stored_bits: if bits == field.kind.bits { none } else { bits } }
}

// Returns the position in a record of a number's nth lowest bit.
fn position(at: Int, kind: Kind, order: ByteOrder, n: Int) -> Int {
  if order == :big and kind.bits > 8 { at + kind.bits - 8 - 8 * (n / 8) + n % 8 } else { at + n }
}

fn put(edit record: [u8], at: Int, kind: Kind, order: ByteOrder, value: Int) {
  for n in 0..kind.bits {
    p = position(at, kind, order, n)
    record[p / 8] = (record[p / 8] & ~(u8(1) << (p % 8))) | (u8((value >> n) & 1) << (p % 8))
  }
}

fn marker_of(markers: [Marker], reason: Reason) -> Int {
  markers.first_where(marker => marker.reason == reason)?.value else panic("no marker")
}

pub fn can_store(field: Field, cell: Cell) -> Bool {
  if cell is :number(n) and not has(stored_kind(field), n) { return false }
  match (field.representation, cell) {
    (:reserved(markers), :number(n)) => markers.all(marker => marker.value != n)
    (_, :number(_)) => true
    (:reserved(markers), :blank(reason)) => markers.any(marker => marker.reason == reason)
    (:bitmap(bitmap), :blank(reason)) => bitmap.reason == reason
    (:codes(codes), :blank(reason)) => codes.markers.any(marker => marker.reason == reason)
  }
}

// Padding, and the values beside blanks' tags, are left as the filler.
pub fn write(format: Format, records: [List<Cell>], filler: u8 = 0) -> List<u8> {
  records.flat_map(cells => {
    var record = List.filled(format.record_size, filler)
    for i, placed in format.fields { write_cell(edit record, placed, cells[i]) }
    record
  })
}

fn write_cell(edit record: [u8], placed: Placed, cell: Cell) {
  Placed { field, at, tag_at, order } = placed
  if cell is :number(n) { put(edit record, at, stored_kind(field), order, n) }
  match field.representation {
    :reserved(markers) => if cell is :blank(reason) {
      put(edit record, at, stored_kind(field), order, marker_of(markers, reason))
    }
    :bitmap(bitmap) => {
      is_set = (cell is :blank(_)) == bitmap.is_set_for_blank
      put(
        edit record,
        tag_at else panic("no bit"),
        Kind { bits: 1, is_signed: false },
        order,
        Int(is_set),
      )
    }
    :codes(codes) => {
      code = if cell is :blank(reason) { marker_of(codes.markers, reason) } else { codes.present }
      put(edit record, tag_at else panic("no code"), codes.kind, order, code)
    }
  }
}

// Narrow kinds are common, since those are the ones that run out of values.
pub fn any_kind(edit rng: Rng) -> Kind {
  bits = if rng.chance(0.3) {
    1 + rng.below(64)
  } else {
    [1, 2, 2, 3, 4, 8, 16, 24, 64][rng.below(9)]
  }

  Kind { bits, is_signed: bits == 64 or rng.chance(0.5) }
}

// Values cluster at both ends of the range and at zero, so that they often meet markers.
pub fn any_value(edit rng: Rng, kind: Kind) -> Int {
  offset = match rng.below(4) {
    0 => i128(rng.below(4))
    1 => (i128(1) << kind.bits) * 4 - 1 - rng.below(4)
    2 => i128(rng.below(4)) - lowest(kind)
    else => i128(rng.next())
  }

  Int(offset % (i128(1) << kind.bits) + lowest(kind))
}

pub fn any_cell(edit rng: Rng, kind: Kind) -> Cell {
  if rng.chance(0.3) { :blank(any_reason(edit rng)) } else { :number(any_value(edit rng, kind)) }
}

// Most are in the field's stored range, and the rest may need any width up to the declared one.
pub fn any_cell_for(edit rng: Rng, field: Field) -> Cell {
  kind = stored_kind(field)
  more = if rng.chance(0.1) { rng.below(field.kind.bits - kind.bits + 1) } else { 0 }
  any_cell(edit rng, Kind { ..kind, bits: kind.bits + more })
}

fn any_reason(edit rng: Rng) -> Reason { [u8(0), 1, 2, 3, 255][rng.below(5)] }

fn any_markers(edit rng: Rng, kind: Kind) -> List<Marker> {
  var values = List<Int>()
  for _ in 0..rng.below(9) { values.push_unique(any_value(edit rng, kind)) }
  values.map(value => Marker { value, reason: any_reason(edit rng) })
}

fn any_representation(edit rng: Rng, kind: Kind) -> Representation {
  match rng.below(3) {
    0 => :reserved(any_markers(edit rng, kind))
    1 => :bitmap(Bitmap { reason: any_reason(edit rng), is_set_for_blank: rng.chance(0.5) })
    else => {
      code_kind = any_kind(edit rng)
      present = any_value(edit rng, code_kind)
      markers = any_markers(edit rng, code_kind).filter(marker => marker.value != present)
      :codes(Codes { kind: code_kind, markers, present })
    }
  }
}

// Field i is named "f{i}". The fields are placed in a random order, with gaps, and some are
// narrowed.
pub fn any_format(edit rng: Rng, kinds: [Kind]) -> Format {
  var order_in_record = List.filled_by(kinds.size, i => i), fields = List<Placed>(), end = 0
  rng.shuffle(edit order_in_record)
  for i in order_in_record {
    bits = if rng.chance(0.4) { min(any_kind(edit rng).bits, kinds[i].bits) } else { kinds[i].bits }
    kind = Kind { ..kinds[i], bits }
    representation = any_representation(edit rng, kind)
    field = stored_in(Field { name: "f{i}", kind: kinds[i], representation }, bits)
    tag_bits = added_bits(field)
    is_big = kind.bits % 8 == 0 and (tag_bits <= 8 or tag_bits % 8 == 0) and rng.chance(0.5)
    at = (end + rng.below(3)).round_up(if is_big { 8 } else { 1 })
    tag_at: Size? = if tag_bits > 0 { at + kind.bits } else { none }
    fields.push(Placed { field, at, tag_at, order: if is_big { :big } else { :little } })
    end = at + kind.bits + tag_bits
  }

  Format {
    record_size: end.ceil_div(8) + rng.below(2),
    fields: fields.sorted_by(placed => placed.field.name),
  }
}

pub fn any_kinds(edit rng: Rng) -> List<Kind> {
  List.filled_by(1 + rng.below(4), _ => any_kind(edit rng))
}

// Returns records that every one of the formats can store, or none of them if it finds no such
// cell. Their number is sometimes near the end of a block.
pub fn any_records(edit rng: Rng, formats: [Format]) -> List<List<Cell>> {
  pools = List.filled_by(formats[0].fields.size, i => {
    cells = List.filled_by(30, _ => any_cell(edit rng, stored_kind(formats[0].fields[i].field)))
    cells.filter(cell => formats.all(format => can_store(format.fields[i].field, cell)))
  })

  if pools.any(pool => pool.is_empty()) { return [] }
  count = if rng.chance(0.1) { 254 + rng.below(20) } else { rng.below(24) }
  List.filled_by(count, _ => pools.map(pool => pool[rng.below(pool.size)]))
}

pub fn reasons_in(cells: [Cell]) -> List<Reason> {
  Set.of(cells.filter_map(cell => if cell is :blank(reason) { some(reason) } else { none }))
    .keys()
    .sorted()
}

// Tries each value from the top down, until it has found enough.
pub fn unused_in(cells: [Cell], kind: Kind, count: Int) -> List<Int> {
  var unused = List<Int>(), value = i128(highest(kind))
  while unused.size < count and value >= lowest(kind) {
    if not cells.has(:number(Int(value))) { unused.push(Int(value)) }
    value -= 1
  }

  unused
}

// Tries the representations in order of size, and returns the bits that the first to work adds.
pub fn fewest_added_bits(cells: [Cell], kind: Kind) -> Int {
  reason_count = reasons_in(cells).size
  if unused_in(cells, kind, reason_count).size == reason_count { return 0 }

  var bits = 1
  while 1 << bits < reason_count + 1 { bits += 1 }
  bits
}

// Tries each width in turn, and returns the field that narrowing has to give this column.
pub fn narrowed(field: Field, column: [Cell]) -> Field {
  reasons = reasons_in(column)
  kinds = List
    .filled_by(field.kind.bits, i => Kind { ..field.kind, bits: i + 1 })
    .filter(kind => column.all(cell => if cell is :number(n) { has(kind, n) } else { true }))
  for kind in kinds {
    unused = unused_in(column, kind, reasons.size)
    if unused.size < reasons.size { continue }
    markers = List.filled_by(reasons.size, i => Marker { value: unused[i], reason: reasons[i] })
    return stored_in(Field { ..field, representation: :reserved(markers) }, kind.bits)
  }

  representation: Representation = if reasons is [reason] {
    :bitmap(Bitmap { reason })
  } else {
    :codes(Codes {
      kind: Kind { bits: fewest_added_bits(column, kinds[0]), is_signed: false },
      markers: List.filled_by(reasons.size, i => Marker { value: i + 1, reason: reasons[i] }),
    })
  }

  stored_in(Field { ..field, representation }, kinds[0].bits)
}

// Returns what a field that holds this column has to be with a list, given what it is with none.
pub fn preferring(field: Field, column: [Cell], preferred: [Marker]) -> Field {
  if field.representation is not :reserved(_) { return field }

  var markers = List<Marker>()
  for entry in preferred {
    if column.has(:blank(entry.reason))
        and has(stored_kind(field), entry.value)
        and not column.has(:number(entry.value))
        and markers.all(marker => marker.reason != entry.reason and marker.value != entry.value) {
      markers.push(entry)
    }
  }

  for reason in reasons_in(column) {
    if markers.any(marker => marker.reason == reason) { continue }
    taken = markers.map(marker => Cell.number(marker.value)) + column
    listed = preferred.map(entry => Cell.number(entry.value))
    value = unused_in(taken + listed, stored_kind(field), 1).first()
      else unused_in(taken, stored_kind(field), 1)[0]
    markers.push(Marker { value, reason })
  }

  Field { ..field, representation: :reserved(markers.sorted_by(marker => marker.reason)) }
}

// Each value suits one of the kinds, and may be too wide for the others.
pub fn any_preferred(edit rng: Rng, kinds: [Kind]) -> List<Marker> {
  List.filled_by(rng.below(16), _ => {
    kind = kinds[rng.below(kinds.size)]
    Marker { value: any_value(edit rng, kind), reason: any_reason(edit rng) }
  })
}

pub fn added_bits(field: Field) -> Int {
  match field.representation {
    :reserved(_) => 0
    :bitmap(_) => 1
    :codes(codes) => codes.kind.bits
  }
}

// Counts up from 0 and then down from -1, to the first code that has no meaning.
fn first_free_code(codes: Codes) -> Int? {
  taken = [codes.present] + codes.markers.map(marker => marker.value)
  in_order = List.filled_by(taken.size + 1, i => i) + List.filled_by(taken.size + 1, i => -1 - i)
  in_order.first_where(
    code => lowest(codes.kind) <= code <= highest(codes.kind) and not taken.has(code)
  )
}

// Returns the field with the width that it needs for a cell, if it holds this column.
pub fn widened(field: Field, column: [Cell], cell: Cell) -> Field {
  var kind = stored_kind(field)
  if cell is :number(n) and not has(kind, n) {
    while not has(kind, n) { kind = Kind { ..kind, bits: kind.bits + 1 } }
    return stored_in(field, kind.bits)
  }

  can_widen = field.representation is :reserved(_) and kind.bits < field.kind.bits
  if can_widen and is_out_of_room(field, column, cell) {
    stored_in(field, kind.bits + 1)
  } else {
    field
  }
}

// Whether a field that holds this column can only store the cell if the batch is laid out again.
pub fn is_out_of_room(field: Field, column: [Cell], cell: Cell) -> Bool {
  not can_store(field, cell) and match field.representation {
    :reserved(markers) => unused_in(
      markers.map(marker => Cell.number(marker.value)) + column,
      stored_kind(field),
      1,
    ).is_empty()
    :bitmap(_) => true
    :codes(codes) => first_free_code(codes) is none
  }
}

// Returns what a field that isn't out of room has to be once the cell is written. Returns none if
// it has to reserve another value, which may be any unused one.
pub fn field_after(field: Field, cell: Cell) -> Field? {
  if can_store(field, cell) { return field }

  (:codes(codes), :blank(reason)) = (field.representation, cell) else return none
  marker = Marker { value: first_free_code(codes) else panic("no free code"), reason }
  Field { ..field, representation: :codes(Codes { ..codes, markers: codes.markers + [marker] }) }
}
