# Notes

## Open questions about the spec
None.

## Rules that must always hold
1. A real number never turns into a blank, or into another number.
2. A blank never turns into zero, or into any other number.
3. Different reasons for a blank stay different.
4. A reserved value is chosen only if no real value in that field equals it.
5. Compacting picks the smallest representation that loses nothing, within each field's stored width.
6. Writing one cell changes no other, even when the representation has to change, and a write that's refused changes nothing.
7. Records that can't be read or converted exactly are refused, and never guessed at.
8. Taking a free code changes no other record's bytes, unless another field forces a new layout.
9. A write never leaves a field with fewer bits for marking blanks than it had.
10. Narrowing and widening keep every number and every reason.
11. Narrowing leaves no field with more bits than it needs, counting its value and its bitmap or code together.
12. A narrowed field accepts exactly the numbers that it did before, even after its layout is saved and read back, or it's compacted or narrowed again.
13. A write never shrinks a stored width, takes it past the declared width, or changes the declared width.
14. No layout can be made or read back with a stored width above the declared one.
15. A list of preferred values never changes a field's widths or the size of a record.
16. With no list of preferred values, or an empty one, compacting and narrowing give the layout and bytes that they gave before there were lists.
17. An undamaged layout always reads back as itself, whichever version saved it.
18. Moving a marker changes no cell.
19. Compacting and narrowing never give a listed value to a reason that it isn't listed for, while the field has an unused, unlisted value left.

## Other rules
- A bitmap holds one reason.
- Compacting and narrowing drop reasons that no cell has. A field that reserves values takes the preferred entries in order, and each reason gets the first that it can. The reasons that are left choose from the lowest up. Each takes the highest unused value left that no entry has, or if there's none, the highest unused value left. The layout lists them all from the lowest reason up.
- A preferred entry is passed over in a field where a real number equals its value (rule 4), no cell has its reason, the stored width can't hold its value, or an earlier entry took its value or served its reason. An old marker, or the value beside a blank's bitmap bit or code, isn't a real number. No list is refused.
- The list has no effect on a bitmap or codes, or on whether a field gets them. It isn't remembered, so a write moves a preferred marker as it would any other.
- Narrowing gives a field the least stored width that holds its numbers and leaves an unused value for each reason. If even its declared width doesn't, it gets the least that holds its numbers, with a bitmap or codes. Only the cells and the declared widths decide that.
- Surveying and compacting work within the stored width, and compacting keeps both widths.
- Converting never widens its target. A number that the stored width can't hold is refused as out of range.
- A number that's outside only the stored range widens its field to the least width that holds it. The field keeps its reserved values, bitmap or codes.
- When a number collides with a marker, only that marker moves, to the next unused value on a circle of all the values in the stored width. The circle depends only on that width and the sign, and is shuffled so that a counter doesn't collide at each step. One that wraps around still collides about twice each time around. The marker goes on moving for as long as a value is unused. The same writes always give the same bytes.
- If a field that reserves values has no unused one left, it widens by one bit and then reserves one. Only at its declared width does it take a bitmap or codes instead.
- When a field widens or takes a bitmap or codes, the whole batch is laid out as `Layout.packed` would, in little-endian order. Fields that need no room keep their widths and markers.
- A new reason in a field with codes takes the lowest free code that's 0 or more, or else the free negative code nearest 0. The code that means a number is never free. Nothing moves, but the write still returns `:layout_changed`.
- If no code is free, the batch is laid out again. That field's codes become unsigned, with 0 for a number and one code for each reason, from 1 up. They get the fewest bits that hold its reasons, but never fewer than they had.
- If another field forces a new layout, a field with a free code still takes it, and keeps its width and its other codes.
- A record may take a free code in one field and move a marker in another. The marker is then rewritten in other records, as it would be without the code.
- A write keeps all of a field's reasons, and counts the number that it overwrites as used. Compacting again finds the smallest.
- The value beside a blank's bitmap bit or code is ignored when it's read, and is written as 0. So is padding.
- A marker is a single value, and never a range. Several markers may stand for one reason. All of them are read, and the first is written.
- A big-endian value or code has to lie within one byte, or fill whole bytes.
- Inside a caller's JSON, a layout is written as base64 with its checksum. One that an earlier version wrote field by field reads back, unchecked.
- A layout that was saved before fields could be narrowed reads back with none narrowed.
- A field whose `stored_bits` is given as its declared width isn't narrowed. A layout keeps it as given, so it isn't `==` to one that leaves it out. Narrowing and widening leave it out.
