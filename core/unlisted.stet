// Finds a field's highest unused values that aren't in a list of preferred ones. This is step 3
// of prefer.stet.
//
// A search tracks a window at the top of the field's range, with a byte for each value. Its reach
// is how many used or listed values it can get past.

import ./cells { can_store_all, is_unused }
import ./field { Cell, Field, Kind }
import ./layout { Layout }
import ./search { Search, window_is_enough }
import ./usage { Usage }
import ./view { View }
import ./walk { answer_all }

// Most searches end this near the top, and so need little memory.
const short_reach = 256

// Each record rules out one value at most, and so does each listed value. So a search that can get
// past this many either finds all that it wants, or covers the field's whole range.
fn full_reach(records: View, listed: Set<Int>) -> Int { records.size + listed.size }

// Takes the layout that the records have with no list, and how many values each field wants.
// Returns each field's values, highest first.
internal fn unlisted_values(
  listed: Set<Int>,
  wanted: [Size],
  layout: Layout,
  records: View,
) -> List<List<Int>> {
  proved require wanted.size == layout.slots.size and layout.slots.size == records.layout.slots.size
  proved require every i, slot in layout.slots { can_store_all(slot.field, records.column(i)) }
  claim result.size == wanted.size and every i, slot in layout.slots {
    are_unlisted(result[i], listed, slot.field.stored_kind(), records.column(i))
      and are_enough(result[i], wanted[i], listed, slot.field.stored_kind(), records.column(i))
  }

  claim never panics

  // The layout already reserves the highest unused values, and those are usually enough.
  var found = layout.slots.map(slot => unlisted_reserved(slot.field, listed))

  // The full reach would do by itself, but takes a byte for each record. So it's kept for the
  // fields that a short search leaves with too few. Neither reads the records if no field needs it.
  search_further(edit found, short_reach, listed, wanted, layout, records)
  search_further(edit found, full_reach(records, listed), listed, wanted, layout, records)
  found
}

fn unlisted_reserved(field: Field, listed: Set<Int>) -> List<Int> {
  claim every cells: List<Cell> {
    if field.is_valid() and can_store_all(field, cells) {
      are_unlisted(result, listed, field.stored_kind(), cells)
    }
  }

  :reserved(markers) = field.representation else return []
  markers.map(marker => marker.value).filter(value => not listed.has(value))
}

// Searches the fields that have too few, in one pass.
fn search_further(
  edit found: [List<Int>],
  reach: Int,
  listed: Set<Int>,
  wanted: [Size],
  layout: Layout,
  records: View,
) {
  proved require found.size == wanted.size
    and wanted.size == layout.slots.size
    and layout.slots.size == records.layout.slots.size
    and 0 <= reach <= max(short_reach, full_reach(records, listed))
  proved require are_all_unlisted(found, listed, layout, records)
  claim are_all_unlisted(found, listed, layout, records)
  claim if reach >= full_reach(records, listed) {
    every i, slot in layout.slots {
      are_enough(found[i], wanted[i], listed, slot.field.stored_kind(), records.column(i))
    }
  }

  claim never panics

  var searches = List<Search>()
  for index, slot in layout.slots {
    invariant every search in searches {
      search.index < index
        and search.wanted == wanted[search.index]
        and is_window(
          search.usage,
          layout.slots[search.index].field.stored_kind(),
          reach + search.wanted,
          listed,
        )
    }

    invariant every i in 0..index {
      found[i].size >= wanted[i] or searches.any(search => search.index == i)
    }

    if found[index].size >= wanted[index] { continue }
    usage = usage_without(listed, slot.field.stored_kind(), reach + wanted[index])
    searches.push(Search { index, wanted: wanted[index], usage })
  }

  usages = answer_all(records, searches)
  for done, search in searches {
    invariant are_all_unlisted(found, listed, layout, records)
    invariant if reach >= full_reach(records, listed) {
      every i, slot in layout.slots {
        are_enough(found[i], wanted[i], listed, slot.field.stored_kind(), records.column(i))
          or any j in done..searches.size { searches[j].index == i }
      }
    }

    values = usages[done].unused(search.wanted)
    spec (kind, cells) =
      (layout.slots[search.index].field.stored_kind(), records.column(search.index))
    prove are_unlisted(values, listed, kind, cells)
    prove if reach >= full_reach(records, listed) {
      are_enough(values, search.wanted, listed, kind, cells)
    } by {
      if values.size < search.wanted {
        window_is_enough(values + listed.keys(), search.wanted + listed.size, kind, cells)
      }
    }

    found[search.index] = values
  }
}

fn usage_without(listed: Set<Int>, kind: Kind, window: Int) -> Usage {
  claim is_window(result, kind, window, listed)

  var usage = Usage(kind, window)
  for value in listed { usage.note(value, is_used: kind.has(value)) }
  usage
}

// --- The words that the claims use ---

internal spec fn are_unlisted(values: [Int], listed: Set<Int>, kind: Kind, cells: [Cell]) -> Bool {
  values.all_distinct(value => value)
    and every value in values { is_unused(value, kind, cells) and not listed.has(value) }
}

// Whether it has as many as are wanted, or else all that there are.
internal spec fn are_enough(
  values: [Int],
  wanted: Int,
  listed: Set<Int>,
  kind: Kind,
  cells: [Cell],
) -> Bool {
  values.size >= wanted or every value: Int {
    if is_unused(value, kind, cells) and not listed.has(value) { values.has(value) }
  }
}

// Whether it tracks this many of the kind's highest values, and has noted just the listed ones.
spec fn is_window(usage: Usage, kind: Kind, window: Int, listed: Set<Int>) -> Bool {
  every value: Int {
    usage.is_unused(value)
      == (kind.has(value) and kind.highest() - value < window and not listed.has(value))
  }
}

spec fn are_all_unlisted(
  found: [List<Int>],
  listed: Set<Int>,
  layout: Layout,
  records: View,
) -> Bool {
  found.size == layout.slots.size and every i, slot in layout.slots {
    are_unlisted(found[i], listed, slot.field.stored_kind(), records.column(i))
  }
}
