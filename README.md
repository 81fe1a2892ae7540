# blanks
Zero boxes, "not counted" and "not stocked" are three different answers. This package keeps them apart while it moves fixed-size binary records among three ways of marking a blank:

| Representation | What it adds to a record | When it's chosen |
|-|-|-|
| Reserved values, such as 9999 or -1 | Nothing | The field has an unused value for each reason |
| A null bitmap | 1 bit | It hasn't, and there's one reason |
| Reason codes | 2 to 9 bits | Otherwise |

## Using it
Add it with `stet add DIR local/blanks`, where DIR is this folder.

```stet
import local/blanks { Batch, Field, Layout, Marker, View, unsigned }

const not_counted = 1
const not_stocked = 2

fn main() {
  // An old layout: one byte for boxes, in which 99 and 98 aren't counts.
  special = [Marker { value: 99, reason: not_counted }, Marker { value: 98, reason: not_stocked }]
  boxes = Field { name: "boxes", kind: unsigned(8), representation: :reserved(special) }
  layout = Layout.packed([boxes])
  reports = View.new(layout, [12, 0, 99, 98])

  var batch = Batch.compact(reports)  // This reserves 255 and 254.
  batch.set(0, 0, :number(255))  // A real 255 collides, so that marker moves.
  for record in 0..batch.size { Console.print("{batch.get(record, 0)}") }
}
```
That prints `number(255)`, `number(0)`, `blank(1)` and `blank(2)`. demo/main.stet goes on through all three representations.

| Call | What it does |
|-|-|
| `Layout.new(record_size, placed)` | Describes another program's records. Each `Placed` has a field, its position in **bits**, that of its bitmap bit or code, and its byte order. |
| `Layout.packed(fields)` | Lays fields out with no gaps, followed by their bitmap bits and codes. |
| `layout.find(name)`, `layout.field(index)` | Give a field's index, and its current description. |
| `View.new(layout, bytes)` | Borrows records without copying them. It refuses a partial record or an unknown code. |
| `view.get(record, field)`, `view.record(record)` | Read in place. A cell is `:number(n)` or `:blank(reason)`. |
| `Survey(view)` | Counts each field's numbers and reasons, and finds its unused values. It has `smallest_layout()`. |
| `Batch.compact(view)` | Copies records into that smallest layout. |
| `Batch.convert(view, layout)` | Copies them into any layout with the same field names, or fails at the first cell that would be lost. |
| `Batch(layout)`, `batch.push(cells)`, `batch.set(record, field, cell)` | Start a batch and write to it. A write changes the representation if it has to, and then returns `:layout_changed`. |
| `batch.get(record, field)`, `batch.view()`, `batch.bytes`, `batch.layout` | Read a batch. |

- A field is a whole number, signed in 1 to 64 bits or unsigned in 1 to 63. A reason is a number from 0 to 255.
- **Keep a batch's layout with its bytes,** since its markers depend on its data. Save it with `bytes.encode(batch.layout)`, and read it with `bytes.try_decode<Layout>(saved)`. For a program that expects one fixed layout, convert to that layout last.
- A new reason takes a free code if its field has one, and nothing moves. If a field has run out of codes or unused values, or its bitmap gets a second reason, the whole batch is laid out again.
- Bits that no field describes are padding, and aren't copied. Describe every field that you want to keep.

## Speed
bench/main.stet times 10 million records of eight fields. On four cores, in nanoseconds a cell, a survey took 0.8, a conversion 1.2 and compacting 2.0. On one core they take about four times as long. `get` took 11, and `set` and `push` about 20.

A write that changes the layout visits every record, unless it only takes free codes. Moving a marker took 0.1 s in that batch. A cell's cost also grows with its field's number of markers: with all 256 reasons, compacting took about 100 ns a cell.

## What's proved
- A single cell that a field encodes is decoded as the same number, or as a blank with the same reason. A number is refused exactly when it's out of range or reserved, and a blank when its reason has no marker.
- No reserved value or code in a layout has two meanings. That's checked whenever a layout is made or its reserved values change, and proved for taking a free code.
- The search for a free code finds one if there is any: the lowest that's 0 or more, or else the negative one nearest 0.
- When compacting, given a field's reasons and its unused values, values are reserved exactly when there are enough, and only from among those. Every reason gets a marker, and a bitmap or a code has no bit to spare.
- `set` and `push` fail only for a number that's out of range, and then they change nothing.
- A write never leaves a field with fewer bits for marking blanks than it had.

## What's only tested or checked
- Finding the reasons and unused values is only tested. So are putting bits in their places, the vector code that converts whole batches, checking a layout for overlaps, saving a layout, that a write leaves other cells alone, and that one which can take a free code does, and moves nothing. Most of these are compared, on random layouts, with a plain version that works a bit at a time (tests/model.tests).
- Every conversion, including compacting, checks each number against the target's range and reserved values, and each blank against its markers.
- An index that's out of range panics, as does a `push` with the wrong number of cells.
