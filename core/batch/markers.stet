// Adds a marker to a field that reserves values, or moves one in the layout and in every record.

part of batch

// Gives an unused value to a new reason, or to the marker that a number collides with. Everything
// stays in its place. Returns false if the field has no unused value.
fn Batch.reserve_another_value(edit self, field: Int, cell: Cell) -> Bool {
  require @layout.field(field).representation is :reserved(_)
  proved require is_misfit(@layout, field, cell)

  claim result == any value: Int { (old self).is_spare(field, value) }
  claim if result {
    has_changed_markers(old self, self, field, cell)
  } else {
    identical(self, old self)
  }

  claim never panics

  match cell {
    :blank(reason) => {
      usage = @usage(field)
      proof window_has_spare(self, field, usage)
      value = usage.unused(1).first() else return false
      @add_marker(field, Marker { value, reason })
    }
    :number(collided) => {
      value = @next_spare(field, collided) else return false
      @move_marker(field, collided, value)
    }
  }

  true
}

fn Batch.add_marker(edit self, field: Int, marker: Marker) {
  proved require @is_spare(field, marker.value)
  claim has_changed_markers(old self, self, field, :blank(marker.reason))
  claim never panics

  spec was = @layout.slots[field].field
  @layout.set_reserved(field, @layout.slots[field].markers + [marker])
  prove every stored: Stored {
    stored.value == marker.value or @layout.slots[field].field.decode(stored) == was.decode(stored)
  }
}

// Has the marker at one value stand at another, in the layout and in every record.
fn Batch.move_marker(edit self, field: Int, from: Int, to: Int) {
  proved require @is_spare(field, to) and is_misfit(@layout, field, :number(from))
  claim has_changed_markers(old self, self, field, :number(from))
  claim never panics

  spec was = @layout.slots[field].field
  replace_value(@layout, edit @bytes, @size, field, from, to)
  @layout.set_reserved(field, @layout.slots[field].markers.map(marker => {
    if marker.value == from { Marker { value: to, reason: marker.reason } } else { marker }
  }))

  prove every value: Int {
    value == to
      or @layout.slots[field].field.decode(Stored {
        value: if value == from { to } else { value },
        tag: 0,
      }) == was.decode(Stored { value, tag: 0 })
  }
}

fn replace_value(layout: Layout, edit bytes: [u8], count: Size, field: Int, from: Int, to: Int) {
  proved require bytes.size == count * layout.record_size
    and 0 <= field < layout.slots.size
    and layout.slots[field].field.stored_kind().has(to)
  claim is_replaced(layout, old bytes, bytes, count, count, field, from, to)
  claim never panics

  span = layout.slots[field].value
  for record in 0..count {
    invariant is_replaced(layout, old bytes, bytes, count, record, field, from, to)

    start = record * layout.record_size
    if span.load(bytes, start) == from {
      spec was = bytes
      span.store(edit bytes, start, to)
      proof span_is_its_own(layout, was, bytes, record, field, span)
      prove every other in 0..count {
        other == record
          or layout.value_in(bytes, other, field) == layout.value_in(was, other, field)
      } by {
        other_start = other * layout.record_size
        prove other_start + layout.record_size <= start or start + layout.record_size <= other_start
        same_bits_same_value(span, was, other_start, bytes, other_start)
      }
    }
  }
}
