// Says how far the walk through the list has got.

part of prefer

spec fn stores_columns(layout: Layout, records: View) -> Bool {
  every i, slot in layout.slots { can_store_all(slot.field, records.column(i)) }
}

// Whether it has just those of the values that one of the cells' numbers equals.
spec fn is_found(found: Set<Int>, values: Set<Int>, cells: [Cell]) -> Bool {
  every value: Int {
    found.has(value) == (values.has(value) and cells.has(:number(value)))
  }
}

// Whether there's a spare value for each marker that wasn't granted one, and all are different.
spec fn can_fill(granted: [Int?], spare: [Int]) -> Bool {
  spare.size >= granted.count(each => each is none)
    and spare.all_distinct(value => value)
    and every j, each in granted {
      if each is some(value) {
        not spare.has(value) and every i in 0..j { granted[i] != each }
      }
    }
}

// Whether a field was granted just entries that it can use, and each such entry is settled.
spec fn are_grants_for(grants: Grants, field: Field, cells: [Cell], preferred: [Marker]) -> Bool {
  if field.representation is :reserved(markers) {
    grants.granted.size == markers.size
      and can_fill(grants.granted, grants.spare)
      and (every value in grants.spare { markers.any(marker => marker.value == value) })
      and (every at, each in grants.granted {
        if each is some(value) {
          is_unused(value, field.stored_kind(), cells)
            and preferred.has(Marker { value, reason: markers[at].reason })
        }
      })
      and every j, entry in preferred {
        if cells.has(:blank(entry.reason)) and is_unused(entry.value, field.stored_kind(), cells) {
          is_granted_by(j, preferred, markers, grants.granted)
        }
      }
  }
}

// A field's cells, a list, and the list's values.
data Inputs { cells: List<Cell>, preferred: List<Marker>, listed: Set<Int> }

spec fn has_value_from(marker: Marker, granted: Int?, spare: [Int]) -> Bool {
  if granted is some(value) { marker.value == value } else { spare.has(marker.value) }
}

// Whether this entry was granted, or an earlier one with its value or its reason.
spec fn is_granted_by(j: Int, preferred: [Marker], markers: [Marker], granted: [Int?]) -> Bool {
  0 <= j < preferred.size and granted.size == markers.size and any i in 0..=j {
    (preferred[i].value == preferred[j].value or preferred[i].reason == preferred[j].reason)
      and any at, marker in markers {
        marker.reason == preferred[i].reason and granted[at] == preferred[i].value
      }
  }
}
