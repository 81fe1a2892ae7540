// Says how far the walk through the list has got.

part of prefer

spec fn stores_columns(layout: Layout, records: View) -> Bool {
  every i, slot in layout.slots { can_store_all(slot.field, records.column(i)) }
}

// Whether it has just those of the values that one of the cells' numbers equals.
spec fn is_found(found: Set<Int>, values: Set<Int>, cells: [Cell]) -> Bool {
  every value: Int {
    found.has(value) == (values.has(value) and cells.has(:number(value)))
  }
}

spec fn has_grant_for_each(grants: [Grant], markers: [Marker]) -> Bool {
  grants.size == markers.size and every i, marker in markers { grants[i].reason == marker.reason }
}

// Whether there's another value for each reason that wasn't granted one, and all are different.
spec fn can_fill(grants: [Grant], others: [Int]) -> Bool {
  others.size >= grants.count(grant => grant.value is none)
    and others.all_distinct(value => value)
    and every j, grant in grants {
      if grant.value is some(value) {
        not others.has(value) and every i in 0..j { grants[i].value != grant.value }
      }
    }
}

// Whether a field was granted just entries that it can use, and each such entry is settled.
spec fn are_grants_for(grants: Grants, field: Field, cells: [Cell], preferred: [Marker]) -> Bool {
  if field.representation is :reserved(markers) {
    has_grant_for_each(grants.by_reason, markers)
      and can_fill(grants.by_reason, grants.fallbacks)
      and (every value in grants.fallbacks { markers.any(marker => marker.value == value) })
      and (every grant in grants.by_reason {
        if grant.value is some(value) {
          is_unused(value, field.stored_kind(), cells)
            and preferred.has(Marker { value, reason: grant.reason })
        }
      })
      and every j, entry in preferred {
        if cells.has(:blank(entry.reason)) and is_unused(entry.value, field.stored_kind(), cells) {
          is_settled_by_grant(j, preferred, grants.by_reason)
        }
      }
  }
}

spec fn has_value_from(marker: Marker, grant: Grant, others: [Int]) -> Bool {
  if grant.value is some(value) { marker.value == value } else { others.has(marker.value) }
}

// Whether this entry was granted, or an earlier one with its value or its reason.
spec fn is_settled_by_grant(j: Int, preferred: [Marker], grants: [Grant]) -> Bool {
  0 <= j < preferred.size and any i in 0..=j {
    (preferred[i].value == preferred[j].value or preferred[i].reason == preferred[j].reason)
      and any grant in grants {
        grant.reason == preferred[i].reason and grant.value == preferred[i].value
      }
  }
}
