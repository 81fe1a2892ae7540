# Notes

## Open questions about the spec
- **May a field be narrowed?** The spec chooses among three ways to mark a blank, so a field keeps the width that its caller gave it, and "smallest" counts only the bits that are added to mark blanks.
- **Should a field whose marker keeps colliding take a bitmap or codes?** Today it reserves values for as long as one is unused, and each collision visits every record. So a cell that cycles through all of a narrow field's unused values can do that on every write. Taking a tag after some number of moves would stop it, but would add bits and lay the batch out again, which other readers of its bytes would notice.
- **Does any format mark blanks with a whole range of values, such as every negative number?** Today each value is a marker of its own, and a cell's cost grows with their number. Ranges would keep that cost flat, but would change `Marker` and the saved layout.

## Rules that must always hold
1. A real number never turns into a blank, or into another number.
2. A blank never turns into zero, or into any other number.
3. Different reasons for a blank stay different.
4. A reserved value is chosen only if no real value in that field equals it.
5. Compacting picks the smallest representation that loses nothing.
6. Writing one cell changes no other, even when the representation has to change, and a write that's refused changes nothing.
7. Records that can't be read or converted exactly are refused, and never guessed at.
8. Taking a free code changes no other record's bytes, unless another field forces a new layout.
9. A write never leaves a field with fewer bits for marking blanks than it had.

## Other rules
- A bitmap holds one reason.
- Compacting reserves the highest unused values, and gives the highest to the lowest reason. It drops reasons that no cell has.
- When a number collides with a marker, only that marker moves, to an unused value that's picked pseudo-randomly, so that a counter doesn't collide at each step. One that wraps around still collides about twice each time around. The same writes always give the same bytes.
- If a field has no unused value left, it takes a bitmap or codes. The whole batch is then laid out as `Layout.packed` would, in little-endian order.
- A new reason in a field with codes takes the lowest free code that's 0 or more, or else the free negative code nearest 0. The code that means a number is never free. Nothing moves, but the write still returns `:layout_changed`.
- If no code is free, the batch is laid out again. That field's codes become unsigned, with 0 for a number and one code for each reason, from 1 up. They get the fewest bits that hold its reasons, but never fewer than they had.
- If another field forces a new layout, a field with a free code still takes it, and keeps its width and its other codes.
- A record may take a free code in one field and move a marker in another. The marker is then rewritten in other records, as it would be without the code.
- A write keeps all of a field's reasons, and counts the number that it overwrites as used. Compacting again finds the smallest.
- The value beside a blank's bitmap bit or code is ignored when it's read, and is written as 0. So is padding.
- Several markers may stand for one reason. All of them are read, and the first is written.
- A big-endian value or code has to lie within one byte, or fill whole bytes.
