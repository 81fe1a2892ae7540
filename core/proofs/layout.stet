// Says which bits a cell depends on.

part of layout

// A record's cells only depend on its own bits.
internal proof fn same_record(a: [u8], a_start: Int, b: [u8], b_start: Int, record_size: Int) {
  require every at in 0..8 * record_size {
    bit_at(a, 8 * a_start + at) == bit_at(b, 8 * b_start + at)
  }

  claim every slot: Slot {
    if slot.is_within(record_size) { slot.cell_in(a, a_start) == slot.cell_in(b, b_start) }
  } by {
    same_bits_same_value(slot.value, a, a_start, b, b_start)
    if slot.tag is some(tag) { same_bits_same_value(tag, a, a_start, b, b_start) }
  }
}

// Writing a cell's value or its tag changes no other cell, and no other record's bytes.
internal proof fn span_is_its_own(
  layout: Layout,
  was: [u8],
  now: [u8],
  record: Int,
  field: Int,
  span: Span,
) {
  spec start = record * layout.record_size

  require 0 <= field < layout.slots.size
  require span == layout.slots[field].value or layout.slots[field].tag == span
  require differ_only_in(was, now, 8 * start + span.at, 8 * start + span.end())

  claim layout.keeps_other_cells(was, now, record, field)
  claim layout.keeps_other_records(was, now, record)

  prove every other_record: Size {
    every other in 0..layout.slots.size {
      (other_record == record and other == field)
        or layout.cell_in(now, other_record, other) == layout.cell_in(was, other_record, other)
    }
  } by {
    other_start = other_record * layout.record_size
    slot = layout.slots[other]
    if other_record == record {
      prove slot.avoids(span)
      same_bits_same_value(slot.value, was, start, now, start)
      if slot.tag is some(tag) { same_bits_same_value(tag, was, start, now, start) }
    } else {
      prove other_start + layout.record_size <= start or start + layout.record_size <= other_start
      same_record(was, other_start, now, other_start, layout.record_size)
    }
  }

  prove every at in 0..was.size {
    start <= at < start + layout.record_size or now[at] == was[at]
  } by {
    same_bits_same_byte(was, now, at)
  }
}

// Records keep their cells when bytes are added or removed after them.
internal proof fn same_first_records(layout: Layout, a: [u8], b: [u8], count: Int) {
  spec size = count * layout.record_size

  require 0 <= count, size <= a.size, size <= b.size, every at in 0..size { a[at] == b[at] }

  claim every record in 0..count {
    every field in 0..layout.slots.size {
      layout.cell_in(a, record, field) == layout.cell_in(b, record, field)
    }
  } by {
    start = record * layout.record_size
    same_record(a, start, b, start, layout.record_size)
  }
}
