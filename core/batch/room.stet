// Changes a layout so that it can store the cells that a write wants.
//
// Each field first tries to make room without moving, by taking a free code or reserving another
// value. One that can't is crowded. The batch is then laid out again, once for all the crowded
// fields, and each of those gets a wider value, a bitmap or new codes.

part of batch

// Changes each of these fields that can't store its cell, so that it can. A field keeps every
// reason that it had, even one that no cell has now, or writes that alternate could each rewrite
// the whole batch.
fn Batch.make_room(edit self, wanted: [(Int, Cell)]) {
  proved require are_accepted(@layout, wanted)

  claim keeps_the_rest(old self, self, wanted)
  claim every (field, cell) in wanted {
    @can_store(field, cell) and has_widened(old self, self, field, cell)
  }

  claim if every (field, cell) in wanted { (old self).can_store_with_free_code(field, cell) } {
    @layout.has_places_of(old @layout) and @bytes == old @bytes
  }

  claim if every (field, cell) in wanted { (old self).can_store_without_moving(field, cell) } {
    @layout.has_places_of(old @layout)
  }

  claim never panics except [too_large]

  crowded = @make_room_in_place(wanted)
  spec tried = self
  if not crowded.is_empty() { @make_room_in_new_layout(crowded) }

  prove every (field, cell) in wanted {
    @can_store(field, cell) and has_widened(old self, self, field, cell)
  } by {
    prove has_tried_in_place(old self, tried, (field, cell), crowded)
    prove (old self).can_store_without_moving(field, cell)
      == every each in crowded { each.0 != field }
  }
}

// Makes what room it can without moving any field. Returns the cells that still don't fit.
fn Batch.make_room_in_place(edit self, wanted: [(Int, Cell)]) -> List<(Int, Cell)> {
  proved require are_accepted(@layout, wanted)

  claim keeps_the_rest(old self, self, wanted) and @layout.has_places_of(old @layout)
  claim are_accepted(@layout, result)
  claim result.is_empty()
    == every (field, cell) in wanted { (old self).can_store_without_moving(field, cell) }
  claim every (field, cell) in result {
    wanted.has((field, cell))
      and not (old self).can_store_without_moving(field, cell)
      and not @can_store_with_free_code(field, cell)
  }

  claim every each in wanted { has_tried_in_place(old self, self, each, result) }
  claim if every (field, cell) in wanted { (old self).can_store_with_free_code(field, cell) } {
    @bytes == old @bytes
  }

  claim never panics

  var crowded = List<(Int, Cell)>()
  for done, (field, cell) in wanted {
    invariant every index, slot in old @layout.slots {
      @layout.slots[index] == slot or any i in 0..done { wanted[i].0 == index }
    }

    invariant every each in crowded {
      any i in 0..done { wanted[i] == each }
    }

    invariant every i in 0..done { has_tried_in_place(old self, self, wanted[i], crowded) }
    invariant if every (index, each) in wanted {
      (old self).can_store_with_free_code(index, each)
    } {
      @bytes == old @bytes
    }

    invariant every (index, misfit) in crowded {
      not (old self).can_store_without_moving(index, misfit)
    }

    proof stays_spare(old self, self, field)
    if not @try_make_room(field, cell) { crowded.push((field, cell)) }
  }

  crowded
}

// Returns false if the field can't store the cell unless the batch is laid out again.
fn Batch.try_make_room(edit self, field: Int, cell: Cell) -> Bool {
  proved require is_accepted(@layout, field, cell)

  claim result == (old self).can_store_without_moving(field, cell)
  claim if result and not (old self).can_store(field, cell) {
    has_changed_markers(old self, self, field, cell)
  } else {
    identical(self, old self)
  }

  claim if (old self).can_store_with_free_code(field, cell) { @bytes == old @bytes }
  claim never panics

  if @layout.field(field).encode(cell) is not none { return true }
  if @layout.field(field).is_too_narrow_for(cell) { return false }

  match @layout.field(field).representation {
    :reserved(_) => @reserve_another_value(field, cell)
    :bitmap(_) => false
    :codes(_) => cell is :blank(reason) and @take_free_code(field, reason)
  }
}

fn Batch.take_free_code(edit self, field: Int, reason: Reason) -> Bool {
  proved require 0 <= field < @layout.slots.size

  claim result == (old @layout.slots)[field].field.representation.has_free_code()
    and @bytes == old @bytes
  claim if result {
    has_changed_markers(old self, self, field, :blank(reason))
  } else {
    identical(self, old self)
  }

  claim never panics

  @layout.take_free_code(field, reason)
}

fn Batch.make_room_in_new_layout(edit self, crowded: [(Int, Cell)]) {
  proved require are_accepted(@layout, crowded)
  proved require every (field, cell) in crowded { not @can_store_with_free_code(field, cell) }

  claim keeps_the_rest(old self, self, crowded)
  claim every (field, cell) in crowded {
    @can_store(field, cell)
      and is_widened_for((old @layout.slots)[field].field, @layout.slots[field].field, cell, false)
  }

  claim never panics except [too_large]

  @lay_out_again(crowded)

  // A field that has gained a bit still has to reserve one of its new values.
  if not @make_room_in_place(crowded).is_empty() {
    panic("a field is still crowded in a new layout")
  }
}

// Gives each of these fields more bits, and rewrites the records once for all of them.
fn Batch.lay_out_again(edit self, crowded: [(Int, Cell)]) {
  proved require are_accepted(@layout, crowded)
  proved require every (field, cell) in crowded { not @can_store_with_free_code(field, cell) }

  claim keeps_the_rest(old self, self, crowded)
  claim every (field, cell) in crowded {
    @can_store_without_moving(field, cell)
      and has_grown_for((old @layout.slots)[field].field, @layout.slots[field].field, cell)
  }

  claim never panics except [too_large]

  var fields = @layout.slots.map(slot => slot.field)
  for done, (field, cell) in crowded {
    invariant fields.size == @layout.slots.size and every i, slot in @layout.slots {
      can_replace(fields[i], slot.field)
        and (fields[i] == slot.field or any j in 0..done { crowded[j].0 == i })
    }

    invariant every j in 0..done {
      has_grown_for(@layout.slots[crowded[j].0].field, fields[crowded[j].0], crowded[j].1)
    }

    fields[field] = grown_for(fields[field], cell)
  }

  layout = Layout.packed(fields) catch e { panic("fields with more room make a bad layout: {e}") }
  proof roomier_layout_fits(@view(), layout)
  self = Batch.convert(@view(), layout) catch e {
    panic("the records don't fit a layout with more room: {e}")
  }

  prove every (field, cell) in crowded { @can_store_without_moving(field, cell) } by {
    gains_spare(old self, self, field)
  }
}

// Takes a field that can't make room for a cell in its place, and returns it wider or with a tag.
fn grown_for(field: Field, cell: Cell) -> Field {
  proved require field.is_valid()
    and not field.can_store(cell)
    and if cell is :number(value) {
      field.kind.has(value)
    } else {
      not field.representation.has_free_code()
    }

  claim can_replace(result, field) and has_grown_for(field, result, cell)
  claim never panics

  if cell is :number(value) and field.is_too_narrow_for(cell) {
    field.stored_in(field.kind.bits_for(value))
  } else if field.representation is :reserved(_) and field.is_narrowed() {
    field.stored_in(field.stored_kind().bits + 1)
  } else {
    with_tag(field, cell)
  }
}

// Returns the field with a bitmap or codes, for its reasons and this cell's.
fn with_tag(field: Field, cell: Cell) -> Field {
  proved require field.is_valid()
    and not field.can_store(cell)
    and not field.representation.has_free_code()
    and not field.is_too_narrow_for(cell)
  claim can_replace(result, field) and result.stored_bits == field.stored_bits
  claim result.can_store(cell)
  claim never panics

  var reasons = field.representation.reasons()
  if cell is :blank(reason) { reasons.push(reason) }
  proof {
    pigeonhole_in_range(reasons, reason => Int(reason), 0, 256)
    if field.representation is :codes(codes) { full_code_is_narrow(codes) }
  }

  Field {
    ..field,
    representation: smallest_tag(reasons, min_bits: field.representation.tag_bits()),
  }
}
