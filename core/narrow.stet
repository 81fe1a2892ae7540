// Chooses the least stored width that keeps a field's numbers and reasons apart.

part proofs/narrow

import parallel
import ./column { Column, is_magnitude_of }
import ./field { Cell, Field, Kind, Width }
import ./layout { Layout }
import ./parts { Parts }
import ./survey {
  FieldSurvey, can_choose, can_store_all, describes_cells, holds_numbers, is_unused, needs_room,
  smallest_field, survey_fields,
}
import ./view { View }
import ./walk { read_column }

// Whether it has the records' fields with no gaps, and none has more bits than it needs.
internal spec fn is_narrowest_layout(layout: Layout, records: View) -> Bool {
  layout.is_packed()
    and layout.has_fields_of(records.layout)
    and every i, slot in layout.slots { is_narrowest_field(slot.field, records.column(i)) }
}

// Whether a field can store these cells, and no field of its declared kind could with fewer bits,
// counting its value and its tag together. It only has a tag if none could do without.
spec fn is_narrowest_field(field: Field, cells: [Cell]) -> Bool {
  can_store_all(field, cells) and every other: Field {
    if other.kind == field.kind and other.is_valid() and can_store_all(other, cells) {
      total_bits(other) >= total_bits(field)
        and (if other.representation is :reserved(_) { field.representation is :reserved(_) })
    }
  }
}

spec fn total_bits(field: Field) -> Int {
  field.stored_kind().bits + field.representation.tag_bits()
}

internal fn narrowest_layout(records: View) -> Layout {
  claim is_narrowest_layout(result, records)
  claim never panics

  magnitudes = magnitudes_of(records)
  least_widths = List<Width?>.filled_by(
    magnitudes.size,
    i => records.layout.field(i).kind.bits_for(magnitudes[i]),
  )
  prove every i, slot in records.layout.slots {
    is_tight(slot.field.kind.narrowed_to(least_widths[i]), records.column(i))
  }

  var fields = List<Field>()
  for i, survey in survey_fields(records, least_widths, unused_wanted: 0) {
    invariant fields.size == i and every j, field in fields {
      field.name == records.layout.slots[j].field.name
        and field.kind == records.layout.slots[j].field.kind
        and field.is_valid()
        and is_narrowest_field(field, records.column(j))
    }

    fields.push(narrowest_field(survey, proof_only(records.column(i))))
  }

  Layout.packed(fields) catch e { panic("narrowing chose a bad layout: {e}") }
}

// Takes a field's survey at the least width that holds its numbers.
fn narrowest_field(tight: FieldSurvey, cells: ProofOnly<List<Cell>>) -> Field {
  proved require describes_cells(tight, cells, 0) and is_tight(tight.stored_kind(), cells)
  proved require can_choose(tight)
  claim result.name == tight.name and result.kind == tight.kind and result.is_valid()
  claim is_narrowest_field(result, cells)
  claim never panics

  var survey = copy tight
  while is_crowded(survey) and survey.stored_kind().bits < survey.kind.bits {
    invariant survey.name == tight.name
      and survey.kind == tight.kind
      and survey.blanks == tight.blanks
    invariant describes_cells(survey, cells, 0) and can_choose(survey)
    invariant needs_more_than(survey.stored_kind().bits - 1, tight.kind, cells)
    decreases survey.kind.bits - survey.stored_kind().bits

    prove every other: Field {
      if other.kind == tight.kind and other.is_valid() and can_store_all(other, cells) {
        total_bits(other) > survey.stored_kind().bits
      }
    } by {
      if other.stored_kind().bits <= survey.stored_kind().bits {
        crowded_needs_more(survey, tight.stored_kind(), cells, other)
      }
    }

    survey = with_another_bit(survey, cells)
  }

  // If the field needs a tag even at its declared width, its value only has to hold the numbers.
  chosen = if is_crowded(survey) { tight } else { survey }
  field = smallest_field(chosen).stored_in(chosen.stored_kind().bits)
  prove every other: Field {
    if is_crowded(survey)
        and other.kind == tight.kind
        and other.is_valid()
        and can_store_all(other, cells) {
      other.representation is not :reserved(_) and total_bits(other) >= total_bits(field)
    }
  } by {
    crowded_needs_more(survey, tight.stored_kind(), cells, other)
  }

  field
}

// Whether it has fewer unused values than reasons.
fn is_crowded(survey: FieldSurvey) -> Bool { survey.unused.size < survey.blanks.size }

// A crowded survey lists all of its unused values, so this needn't look at the records again.
fn with_another_bit(take survey: FieldSurvey, cells: ProofOnly<List<Cell>>) -> FieldSurvey {
  proved require describes_cells(survey, cells, 0) and is_crowded(survey)
  proved require survey.stored_kind().bits < survey.kind.bits
  claim describes_cells(result, cells, 0) and can_choose(result)
  claim result
    == FieldSurvey { ..survey, stored_bits: survey.stored_kind().bits + 1, unused: result.unused }
  claim never panics

  kind = survey.stored_kind()
  wider = Kind { ..kind, bits: kind.bits + 1 }
  var unused = List<Int>()
  for value in reverse wider.lowest()..=wider.highest() {
    invariant unused.size <= survey.blanks.size
    invariant every j, each in unused {
      each > value and is_unused(each, wider, cells) and every i in 0..j { unused[i] > each }
    }

    invariant every other: Int {
      if other > value and is_unused(other, wider, cells) { unused.has(other) }
    }

    if unused.size == survey.blanks.size { break }
    if not kind.has(value) or survey.unused.has(value) { unused.push(value) }
  }

  FieldSurvey { ..survey, stored_bits: wider.bits, unused }
}

// Returns the magnitude of each field's numbers.
fn magnitudes_of(records: View) -> List<Int> {
  claim are_magnitudes_of(result, records, 0, records.size)
  claim never panics

  parts = records.parts()
  var magnitudes = List.filled(records.layout.field_count(), 0)
  by_part = parallel.filled_by(parts.count, part => magnitudes_of_part(records, parts, part))
  for part, others in by_part {
    invariant are_magnitudes_of(magnitudes, records, 0, parts.start(part))

    magnitudes = List.filled_by(others.size, i => max(magnitudes[i], others[i]))
  }

  magnitudes
}

fn magnitudes_of_part(records: View, parts: Parts, part: Int) -> List<Int> {
  proved require parts.are_of(records.layout, records.bytes)
    and parts.record_count == records.size
    and 0 <= part < parts.count
  claim are_magnitudes_of(result, records, parts.start(part), parts.start(part + 1))
  claim never panics

  spec from = parts.start(part)
  var magnitudes = List.filled(records.layout.field_count(), 0), column = Column.new()
  parts.each_block(part, (first, block) => {
    spec to = first + block.size
    for index in 0..magnitudes.size {
      invariant every j, magnitude in magnitudes {
        is_magnitude_of(magnitude, records.column(j)[from..if j < index { to } else { first }])
      }

      read_column(records, index, first, block, edit column)
      magnitudes[index] = max(magnitudes[index], column.magnitude())
    }
  })

  magnitudes
}

// Whether there's a magnitude for each field, of the records `from..to`.
spec fn are_magnitudes_of(magnitudes: [Int], records: View, from: Int, to: Int) -> Bool {
  0 <= from <= to <= records.size
    and magnitudes.size == records.layout.slots.size
    and every i, magnitude in magnitudes { is_magnitude_of(magnitude, records.column(i)[from..to]) }
}
