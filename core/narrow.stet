// Chooses the least stored width that keeps a field's numbers and reasons apart.

part proofs/narrow

import ./cells { can_store_all, holds_numbers, is_unused }
import ./column { Column, is_magnitude_of }
import ./field { Cell, Field, Kind, Width }
import ./layout { Layout }
import ./survey {
  FieldSurvey, can_choose, describes_cells, needs_room, smallest_field, survey_fields,
}
import ./view { View }
import ./walk { Question, answer_all }

// Whether it has the records' fields with no gaps, and none has more bits than it needs.
internal spec fn is_narrowest_layout(layout: Layout, records: View) -> Bool {
  layout.is_packed()
    and layout.has_fields_of(records.layout)
    and every i, slot in layout.slots { is_narrowest_field(slot.field, records.column(i)) }
}

// Whether a field can store these cells, and no field of its declared kind could with fewer bits,
// counting its value and its tag together. It only has a tag if none could do without.
spec fn is_narrowest_field(field: Field, cells: [Cell]) -> Bool {
  can_store_all(field, cells) and every other: Field {
    if other.kind == field.kind and other.is_valid() and can_store_all(other, cells) {
      total_bits(other) >= total_bits(field)
        and (if other.representation is :reserved(_) { field.representation is :reserved(_) })
    }
  }
}

spec fn total_bits(field: Field) -> Int {
  field.stored_kind().bits + field.representation.tag_bits()
}

internal fn narrowest_layout(records: View) -> Layout {
  claim is_narrowest_layout(result, records)
  claim never panics

  magnitudes = magnitudes_of(records)
  least_widths = List<Width?>.filled_by(
    magnitudes.size,
    i => records.layout.field(i).kind.bits_for(magnitudes[i]),
  )
  prove every i, slot in records.layout.slots {
    is_tight(slot.field.kind.narrowed_to(least_widths[i]), records.column(i))
  }

  var fields = List<Field>()
  for i, survey in survey_fields(records, least_widths, unused_wanted: 0) {
    invariant fields.size == i and every j, field in fields {
      field.name == records.layout.slots[j].field.name
        and field.kind == records.layout.slots[j].field.kind
        and field.is_valid()
        and is_narrowest_field(field, records.column(j))
    }

    fields.push(narrowest_field(survey, proof_only(records.column(i))))
  }

  Layout.packed(fields) catch e { panic("narrowing chose a bad layout: {e}") }
}

// Takes a field's survey at the least width that holds its numbers.
fn narrowest_field(tight: FieldSurvey, cells: ProofOnly<List<Cell>>) -> Field {
  proved require describes_cells(tight, cells, 0) and is_tight(tight.stored_kind(), cells)
  proved require can_choose(tight)
  claim result.name == tight.name and result.kind == tight.kind and result.is_valid()
  claim is_narrowest_field(result, cells)
  claim never panics

  var survey = copy tight
  while is_crowded(survey) and survey.stored_kind().bits < survey.kind.bits {
    invariant survey.name == tight.name
      and survey.kind == tight.kind
      and survey.blanks == tight.blanks
    invariant describes_cells(survey, cells, 0) and can_choose(survey)
    invariant needs_more_than(survey.stored_kind().bits - 1, tight.kind, cells)
    decreases survey.kind.bits - survey.stored_kind().bits

    prove every other: Field {
      if other.kind == tight.kind and other.is_valid() and can_store_all(other, cells) {
        total_bits(other) > survey.stored_kind().bits
      }
    } by {
      if other.stored_kind().bits <= survey.stored_kind().bits {
        crowded_needs_more(survey, tight.stored_kind(), cells, other)
      }
    }

    survey = with_another_bit(survey, cells)
  }

  // If the field needs a tag even at its declared width, its value only has to hold the numbers.
  chosen = if is_crowded(survey) { tight } else { survey }
  field = smallest_field(chosen).stored_in(chosen.stored_kind().bits)
  prove every other: Field {
    if is_crowded(survey)
        and other.kind == tight.kind
        and other.is_valid()
        and can_store_all(other, cells) {
      other.representation is not :reserved(_) and total_bits(other) >= total_bits(field)
    }
  } by {
    crowded_needs_more(survey, tight.stored_kind(), cells, other)
  }

  field
}

// Whether it has fewer unused values than reasons.
fn is_crowded(survey: FieldSurvey) -> Bool { survey.unused.size < survey.blanks.size }

// A crowded survey lists all of its unused values, so this needn't look at the records again.
fn with_another_bit(take survey: FieldSurvey, cells: ProofOnly<List<Cell>>) -> FieldSurvey {
  proved require describes_cells(survey, cells, 0) and is_crowded(survey)
  proved require survey.stored_kind().bits < survey.kind.bits
  claim describes_cells(result, cells, 0) and can_choose(result)
  claim result
    == FieldSurvey { ..survey, stored_bits: survey.stored_kind().bits + 1, unused: result.unused }
  claim never panics

  kind = survey.stored_kind()
  wider = Kind { ..kind, bits: kind.bits + 1 }
  var unused = List<Int>()
  for value in reverse wider.lowest()..=wider.highest() {
    invariant unused.size <= survey.blanks.size
    invariant every j, each in unused {
      each > value and is_unused(each, wider, cells) and every i in 0..j { unused[i] > each }
    }

    invariant every other: Int {
      if other > value and is_unused(other, wider, cells) { unused.has(other) }
    }

    if unused.size == survey.blanks.size { break }
    if not kind.has(value) or survey.unused.has(value) { unused.push(value) }
  }

  FieldSurvey { ..survey, stored_bits: wider.bits, unused }
}

// Returns the magnitude of each field's numbers.
fn magnitudes_of(records: View) -> List<Int> {
  claim result.size == records.layout.slots.size
  claim every i, magnitude in result { is_magnitude_of(magnitude, records.column(i)) }
  claim never panics

  answer_all(records, List.filled_by(records.layout.field_count(), index => MagnitudeOf { index }))
}

type MagnitudeOf { index: Size }

MagnitudeOf is Question {
  fn field(self) -> Size { @index }

  spec fn is_answer(self, magnitude: Int, cells: [Cell]) -> Bool {
    is_magnitude_of(magnitude, cells)
  }

  fn start(self) -> Int { 0 }

  fn note(self, edit magnitude: Int, column: Column) {
    magnitude = max(magnitude, column.magnitude())
  }

  fn merge(self, edit magnitude: Int, next: Int) { magnitude = max(magnitude, next) }
}
