# Notes

## Open questions about the spec
None.

## Rules that must always hold
1. Every cell is kept, whether records are converted, compacted, narrowed or widened. A real number never turns into a blank or into another number, a blank never turns into zero or any other number, and different reasons stay different.
2. A reserved value is chosen only if no real value in that field equals it.
3. Records that can't be read or converted exactly are refused, and never guessed at.
4. Compacting picks the smallest representation that loses nothing, within each field's stored width. Narrowing leaves no field with more bits than it needs, counting its value and its bitmap or code together.
5. Writing one cell changes no other, even when a marker moves or the representation has to change. A write that's refused changes nothing.
6. Taking a free code changes no other record's bytes, unless another field forces a new layout.
7. A write never takes bits from a field, either from its stored width or from those that mark its blanks.
8. A write accepts exactly the numbers that its field's declared width holds. No write, compacting, narrowing or saving changes that width, and no layout can be made, written to or read back so that a stored width is above it.
9. A list of preferred values never changes a field's widths or the size of a record.
10. Compacting and narrowing never give a listed value to a reason that it isn't listed for, while the field has an unused, unlisted value left.
11. An undamaged layout always reads back as itself, whichever version saved it.

## Other rules
These are the ones that neither SPEC.md nor README.md gives.

### Layouts and bytes
- A marker is a single value, and never a range. Several markers may stand for one reason. All of them are read, and the first is written.
- The value beside a blank's bitmap bit or code is ignored when it's read. Neither it nor an old marker is a real number, so neither rules out a value for reserving.
- A big-endian value or code has to lie within one byte, or fill whole bytes.
- A field whose `stored_bits` is given as its declared width isn't narrowed. A layout keeps it as given, so it isn't `==` to one that leaves it out. Compacting keeps it too, while narrowing and widening leave it out.
- Inside a caller's JSON, a layout is written as base64 with its checksum. One that an earlier version wrote field by field reads back, unchecked.

### Writing to a field that reserves values
- A new reason takes the highest value that no number or marker uses.
- When a number collides with a marker, only that marker moves, to the next unused value on a circle of all the values in the stored width. It goes on moving for as long as a value is unused.
- The circle depends only on that width and the sign, so the same writes always give the same bytes. It's shuffled so that a counter doesn't collide at each step. One that wraps around still collides about twice each time around.
- A write counts the number that it overwrites as used, so it may widen a field or take a bitmap that the new cells don't need. Compacting again finds the smallest representation.

### Writing to a field that has codes
- A new reason takes the lowest free code that's 0 or more, or else the free negative code nearest 0. The code that means a number is never free. Nothing moves, but the write still returns `:layout_changed`.
- If no code is free, the field's codes become unsigned, with 0 for a number and one code for each reason, from 1 up. They get the fewest bits that hold its reasons, but never fewer than they had.
- A field takes its free code whatever the record's other fields need. If one of them moves a marker, that's rewritten in other records as usual. If one forces a new layout, this field keeps its width and its other codes.

### Laying a batch out again
- When a field widens or takes a bitmap or new codes, the whole batch is laid out as `Layout.packed` would, in little-endian order.
