// Searches a field for a spare value, which is one that no record or marker has.

part of batch

// Returns the first spare value that a marker comes to, on its way round the circle. There are
// three ways to tell which values are spare, and they differ only in speed.
fn Batch.next_spare(self, field: Int, from: Int) -> Int? {
  proved require is_misfit(@layout, field, :number(from))
  claim @is_next_spare(field, from, result)
  claim never panics

  // If a usage's window covers the whole kind, one pass over the records answers for every value.
  kind = @layout.slots[field].value.kind
  if i128(1) << kind.bits <= @window_size(field) {
    usage = @usage(field)
    return first_on_circle(kind, from, 1 << kind.bits, value => usage.is_unused(value))
  }

  // Otherwise most values are spare, so scanning for each in turn nearly always finds one soon. A
  // set of all that are used is the last resort.
  scans = min(@most_used(field) + 1, max_scans)
  first_on_circle(kind, from, scans, value => @scan_for_spare(field, value))
    else @next_spare_by_set(field, from)
}

// Returns the most values that a field's records and markers could be using.
inline fn Batch.most_used(self, field: Int) -> Int { @size + @layout.slots[field].markers.size }

// Returns how many of a field's highest values its usage tracks. If the field has that many, over
// half of them are spare.
inline fn Batch.window_size(self, field: Int) -> Int { 2 * (@most_used(field) + 1) }

// With no limit, numbers that follow the circle would each cost a scan of the records.
const max_scans = 16

fn Batch.scan_for_spare(self, field: Int, value: Int) -> Bool {
  require 0 <= field < @layout.slots.size, @layout.field(field).representation is :reserved(_)
  claim result == @is_spare(field, value)
  claim never panics

  slot = @layout.slots[field]
  slot.field.encode(:number(value)) is not none
    and @size.all_below(record => slot.value.load(@bytes, record * @layout.record_size) != value)
}

// This is slower than a few scans, but takes no longer however many values it has to pass.
fn Batch.next_spare_by_set(self, field: Int, from: Int) -> Int? {
  proved require is_misfit(@layout, field, :number(from))
    and @most_used(field) < 1 << @layout.slots[field].value.kind.bits
  claim @is_next_spare(field, from, result)
  claim never panics

  slot = @layout.slots[field]
  values = List.filled_by(@size, record => slot.value.load(@bytes, record * @layout.record_size))
    + slot.markers.map(marker => marker.value)
  used = Set.of(values)
  prove every value: Int {
    @is_spare(field, value) == (slot.value.kind.has(value) and not used.has(value))
  }

  proof circle_has_unused(slot.value.kind, from, values)
  first_on_circle(slot.value.kind, from, values.size + 1, value => not used.has(value))
}

// Notes a field's numbers and its reserved values.
fn Batch.usage(self, field: Int) -> Usage {
  proved require 0 <= field < @layout.slots.size
    and @layout.slots[field].field.representation is :reserved(_)
  claim @has_usage(field, result)

  claim never panics

  slot = @layout.slots[field]
  var usage = Usage(slot.field.stored_kind(), @window_size(field))
  spec empty = usage
  for done, marker in slot.markers {
    invariant every value: Int {
      usage.is_unused(value)
        == (empty.is_unused(value) and every i in 0..done { slot.markers[i].value != value })
    }

    usage.note(marker.value)
  }

  for record in 0..@size {
    invariant every value: Int {
      usage.is_unused(value)
        == (empty.is_unused(value)
          and slot.field.can_store(:number(value))
          and every done in 0..record { @layout.value_in(@bytes, done, field) != value })
    }

    usage.note(slot.value.load(@bytes, record * @layout.record_size))
  }

  usage
}
