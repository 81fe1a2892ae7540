# blanks
In a supply report, zero boxes, "not counted" and "not stocked" are three different answers. Older files hide such blanks in special numbers like 9999, and newer ones mark them with a bitmap or a code. This package reads fixed-size binary records of any of those sorts, makes them smaller, and lets you change them. A number never turns into a blank, a blank never turns into zero, and different reasons for a blank stay different.

Each field of a record holds a **cell**, which is either a whole number or a blank with a **reason**. A **layout** says where the fields are and how each marks its blanks. A **marker** is a value or a code that stands for one reason. A **view** reads records where they are, and a **batch** owns its records and can be written to.

## When to compact, narrow or convert
Each of these copies records into a new batch, and keeps every cell.

- **Compact** when the fields should keep their widths. The package finds the smallest way to mark each field's blanks, and leaves no gaps between fields.
- **Narrow** when you want the records as small as they can be. That also cuts each field down to the bits that its answers need. The field still accepts the same numbers, and widens again if a write needs it to.
- **Convert** when another program expects one fixed layout. You give the layout, and the records are refused if it can't store one of their cells. Do this last, since a write can change a batch's layout.

## Shrinking, correcting and saving records
Add the package with `stet add DIR local/blanks`, where DIR is this folder. This program reads four old records, shrinks them, corrects a cell, saves the layout and the bytes, and reads them back.

```stet
import bytes { Bytes }
import local/blanks { Batch, Field, Layout, Marker, View, unsigned }

const not_counted = 1
const not_stocked = 2

// The records only have a meaning with their layout, so the two are saved together.
data SavedReports is Bytes { layout: Layout, records: List<u8> }

data Damaged {}

fn main() {
  // The old records have two bytes for boxes, in which 9999 and 9998 aren't counts.
  special = [
    Marker { value: 9999, reason: not_counted },
    Marker { value: 9998, reason: not_stocked },
  ]
  boxes = Field { name: "boxes", kind: unsigned(16), representation: :reserved(special) }
  old_layout = Layout.packed([boxes])
  old_reports = View.new(old_layout, [12, 0, 0, 0, 15, 39, 14, 39])  // 12, 0, 9999 and 9998

  // Four bits are enough, with 15 and 14 for the two reasons.
  var batch = Batch.narrow(old_reports)
  Console.print("{old_reports.bytes.size} bytes became {batch.bytes.size}")

  // Record 0 should have had 15 boxes in field 0. That collides with a marker, which moves.
  batch.set(0, 0, :number(15))

  // These are the bytes to put in a file, as `io.save(path, contents)` would.
  contents = bytes.encode(SavedReports { layout: batch.layout, records: batch.bytes })

  saved = bytes.try_decode<SavedReports>(contents) else fail Damaged {}
  reports = View.new(saved.layout, saved.records)
  for record in 0..reports.size { Console.print("{reports.get(record, 0)}") }
}
```
That prints `8 bytes became 4`, and then `number(15)`, `number(0)`, `blank(1)` and `blank(2)`. demo/main.stet goes on to bitmaps and codes.

## What to watch for
- **Save the layout again after any write that returns `:layout_changed`.** The earlier one can give wrong cells with no error. Above, the layout from before the `set` would read the 15 as "not counted". Always keep a batch's layout with its bytes, since its markers depend on its data.
- **Bytes that are cut short between two records are accepted,** since a layout doesn't say how many records there are. If you save the bytes by themselves, keep their count too.
- **Narrow last.** Each `set` or `push` that widens a field rewrites the whole batch. Pushing 100,000 records of running totals into 200 narrowed fields took 4.7 s, against 0.2 s for narrowing afterward.
- **Describe every field that you want to keep.** Bits that no field describes are padding, and aren't copied.

## What you can rely on
It's proved, for every layout and any number of records, that converting, compacting, narrowing and writing keep every cell, apart from the one that you overwrite, and that what you write reads back. It's also proved that compacting adds the fewest bits that could mark a field's blanks, that narrowing leaves no field with more bits than it needs, and that a layout which this version saves reads back the same.

It's only tested that a damaged layout is refused, that an earlier version's reads back, which marker is chosen, which fault a refusal names, and how the time grows. Nothing checks that records are undamaged, or that you read them with the layout that wrote them. [What's proved](#whats-proved) and [What's only tested](#whats-only-tested) have the full lists.

## The calls
A field is a whole number, signed in 1 to 64 bits or unsigned in 1 to 63. A reason is a number from 0 to 255, and you decide what each one means. Records and fields count from 0.

| Call | What it does |
|-|-|
| `Layout.new(record_size, placed)` | Describes another program's records. Each `Placed` has a field, its position in **bits**, that of its bitmap bit or code, and its byte order. |
| `Layout.packed(fields)` | Lays fields out with no gaps, followed by their bitmap bits and codes. |
| `layout.find(name)`, `layout.field(index)` | Give a field's index, and its current description. |
| `View.new(layout, bytes)` | Borrows records without copying them. It refuses a partial record or an unknown code. |
| `view.get(record, field)`, `view.record(record)` | Read in place. A cell is `:number(n)` or `:blank(reason)`. |
| `Survey(view)` | Counts each field's numbers and reasons, and finds an unused value for each reason. `Survey(view, unused_wanted)` finds more. It has `smallest_layout()`. |
| `Batch.compact(view)` | Copies records into that smallest layout. |
| `Batch.narrow(view)` | Copies them into a layout whose fields have only the bits that they need (see below). |
| `Batch.compact(view, preferred)`, `Batch.narrow(view, preferred)` | Do the same, and reserve the values that you'd like where they can (see below). |
| `Batch.convert(view, layout)` | Copies them into any layout with the same field names, or fails at the first cell that would be lost. |
| `Batch(layout)`, `batch.push(cells)`, `batch.set(record, field, cell)` | Start a batch and write to it. A write changes the representation or widens a field if it has to, and then returns `:layout_changed`. |
| `batch.get(record, field)`, `batch.view()`, `batch.bytes`, `batch.layout` | Read a batch. |

## How a blank is marked
A field has one of three representations, and compacting chooses the first that loses nothing.

| Representation | What it adds to a record | When it's chosen |
|-|-|-|
| Reserved values, such as 9999 or -1 | Nothing | The field has an unused value for each reason. |
| A null bitmap, which holds one reason | 1 bit | It has no unused value, and there's one reason. |
| Reason codes | 2 to 9 bits | Neither of those would do. |

If you write a number that's reserved, its marker moves to an unused value. A new reason takes a free code if its field has one, and nothing moves. If a field has run out of codes or unused values, or its bitmap gets a second reason, the whole batch is laid out again.

## Narrowing
A field's **declared width** says which numbers it accepts, and its **stored width** is what its value takes in a record. They're `field.kind.bits` and `field.stored_kind().bits`, and are equal unless the field has been narrowed.

```stet
import local/blanks { Batch, Field, Layout, View, unsigned }

fn show(batch: Batch) {
  boxes = batch.layout.field(0)
  Console.print("{boxes.stored_kind().bits} of {boxes.kind.bits} bits, {batch.bytes.size} bytes")
}

fn main() {
  layout = Layout.packed([Field { name: "boxes", kind: unsigned(32) }])
  reports = View.new(layout, [12, 0, 0, 0, 7, 0, 0, 0])

  var batch = Batch.narrow(reports)
  show(batch)
  batch.set(1, 0, :number(300))  // This needs more bits, so the field widens.
  show(batch)
}
```
That prints `4 of 32 bits, 2 bytes`, and then `9 of 32 bits, 4 bytes`.

- Each field gets the least width that holds its numbers and leaves an unused value for each reason. If even its declared width doesn't, it gets the least that holds its numbers, and a bitmap or codes. A signed field stays signed.
- A write is only refused outside the declared range. A larger number widens its field just enough. A field that has run out of values to reserve gains one bit, and only takes a bitmap or codes at its declared width. Widening lays the whole batch out again.
- No write makes a field narrower. To get bits back, narrow the batch again.
- Surveying and compacting work within the stored width. Converting never widens its target, and refuses a number that the stored width can't hold as `:out_of_range`.
- To describe a narrowed field by hand, give it `stored_bits`. A layout is refused if that's above the declared width.

## Preferred values
To keep familiar numbers, give compacting or narrowing a list of values and their reasons. The one list serves every field.

```stet
import local/blanks { Batch, Field, Layout, Marker, unsigned }

const not_counted = 1

fn main() {
  boxes = Field { name: "boxes", kind: unsigned(16) }
  crates = Field { name: "crates", kind: unsigned(8) }
  var reports = Batch(Layout.packed([boxes, crates]))
  reports.push([:blank(not_counted), :blank(not_counted)])

  // 9999 doesn't fit in a byte, so crates takes the next entry.
  preferred = [
    Marker { value: 9999, reason: not_counted },
    Marker { value: 99, reason: not_counted },
  ]
  batch = Batch.compact(reports.view(), preferred)
  Console.print("{batch.bytes.map(byte => Int(byte))}")
}
```
That prints `[15, 39, 99]`, which is 9999 in two bytes and then 99.

- Each field that reserves values takes the entries in order. A reason gets the first of its entries that it can, and a value goes to one reason at most.
- A field passes over an entry if none of its cells has the reason, if its stored width can't hold the value, or **if one of its real numbers equals the value.** So 9999 may still be a count in some field, and only the layout says for certain. No list is refused.
- The reasons that are left choose from the lowest up. Each takes the highest unused value left that no entry has, counting entries that were passed over. Only if there's none does it take the highest unused value left, so in a field that's nearly full, a listed value may still stand for another reason.
- A list never changes a width or the size of a record, and has no effect on a bitmap or codes, or on whether a field gets them. Narrowing won't keep extra bits to make room for 9999.
- The list isn't remembered, so give it each time that you compact or narrow. Writing a real 9999 moves that marker, as it would any other.

## Saving a layout
To save a layout by itself, use `bytes.encode(batch.layout)`, and read it with `bytes.try_decode<Layout>(saved)`. It's saved with a CRC-32, so a damaged one gives none, unless it still reads as the same layout. That has limits:

- About one damaged layout in four billion gets through.
- **Layouts that were saved before the checksum was added read back unchecked,** so a damaged one may read as a different layout. Saving one again protects it from then on.
- **Records' bytes have no check.** Damage to them can change a cell with no error.
- Anyone can forge a checksum. If a layout comes from outside, check its `record_size` before you convert to it or push, since that decides how much is allocated.
- Earlier versions of the package refuse any layout that this one saves, so upgrade the programs that read layouts first.

**If upgrading stops your program building,** with `old-bytes` errors about `Layout`, that's because Stet can't tell that your saved layouts still read back. They do, even those from before narrowing. So run the command that ends in `Layout:same`, as the errors print it, and commit your saved/ folder:

```sh
stet accept src/main.stet from_deps/local_blanks/core/layout.Layout:same
```
Don't choose `:lost`, which says that nothing has to read the old layouts.

## Joining batches
**Two batches' bytes can only be put end to end if their layouts are equal** (`==`). The same fields and record size aren't enough, since each batch chooses its own widths and markers. Bytes can't say which layout wrote them, so reading them with another turns numbers into blanks, and blanks into numbers, with no error.

To join batches safely, read each with its own layout, and push its records:

```stet
import local/blanks { Batch, Cell, Field, Layout, unsigned }

fn district(layout: Layout, cells: [Cell]) -> Batch {
  var batch = Batch(layout)
  for cell in cells { batch.push([cell]) }
  Batch.narrow(batch.view())
}

fn main() {
  layout = Layout.packed([Field { name: "boxes", kind: unsigned(32) }])
  north = district(layout, [:number(12), :blank(1)])
  south = district(layout, [:number(15), :number(31), :blank(2)])

  var joined = Batch(layout)
  for records in [north.view(), south.view()] {
    for record in 0..records.size { joined.push(records.record(record)) }
  }

  joined = Batch.narrow(joined.view())  // Narrow last, so that no push has to widen a field.
  for record in 0..joined.size { Console.print("{joined.get(record, 0)}") }
}
```
That prints `number(12)`, `blank(1)`, `number(15)`, `number(31)` and `blank(2)`. `push` goes by position and not by name, so the batches need the same fields in the same order.

## Which fault is named
If there are several, a refusal names the first in this order.

- **Converting** names the first source field that the target lacks, or else the first target field that the source lacks. After those comes the first cell that would be lost, by record and then by source field.
- **`View.new`** names a partial record, or else the first unknown code.
- **A layout** with no fields gets `:no_fields`. Otherwise each field is checked in turn, for `:repeated_name`, `:stored_too_wide`, `:ambiguous_marker`, `:marker_out_of_range`, and `:missing_tag_position` or `:needless_tag_position`, and then for `:outside_record` and `:partial_byte`, first in its bitmap bit or code and then in its value.
- **`:overlap` comes last,** once every field has passed those. It goes by the lowest bit that's shared, and names the field that starts later there, or is listed later if they start together. So in a 3-byte record with 8-bit fields a, b and c at bits 0, 4 and 20, c is named for going past the end, and not b for overlapping.

## Speed
bench/main.stet times 10 million records of eight fields. On four cores, in nanoseconds a cell, a survey took 0.8, a conversion 1.2 and compacting 2.0. On one core they take about four times as long. `get` took 11, and `set` and `push` about 20.

Narrowing the same records took 3.5 ns a cell, or 0.3 s in all, and took each from 32 bytes to 12. A narrowed cell is read as fast as any other. Widening a field took 0.08 s, and each widening adds at least one bit, so a field can only do it as many times as it has bits to gain.

A list of preferred values takes one more pass over the records, and an empty one takes none. Four entries added about 1.5 ns a cell to compacting or narrowing, and a million about 8. Each field goes through the whole list. If the reasons that are left have to avoid listed values, that can take one more pass. It takes two if a field's top 256 values are nearly all used or listed, and such a field then needs up to ten bytes for each record and each entry.

A write that changes the layout visits every record, unless it only takes free codes. Moving a marker took 0.1 s in that batch.

When writes go round the same few numbers, a marker soon comes to rest, whatever the number of records. While some value in the stored width stays unused, by numbers and by other markers, it never leaves the same value twice. So six numbers move it six times at most. That leaves these limits:

- **A marker can move on every write,** if a few cells keep cycling through all the values that the other records and markers leave unused. In a million records, 3,000 such writes to a 2-bit field took 23 s. Give a field like that a bitmap or codes from the start, which no write takes away.
- **Rising numbers collide often in a narrowed field with many reasons.** Pushing two million took 13 s with 256 reasons, and 0.3 s with 3. Narrow such a field after you've filled it.
- Other numbers that are always new can go on colliding too. That's rare, unless they're aimed at the marker, whose moves are no secret.

A cell's cost also grows with its field's number of markers. Compacting took about 100 ns a cell with 256 of them, and 6,000 with 32,768.

## What's proved
These hold for every layout and any number of records, from the calls above down to the bits, and through the vector code and the work on several cores. They go by the layout that you give. Nothing checks that it's the one that the bytes were written with, and bits that it doesn't describe aren't kept.

- **Layouts.** No marker has two meanings, and each fits its bits. No stored width is above the declared one. Each field has its own name, and no two values, bitmap bits or codes share a bit or go past the record's end. `Layout.new` puts each field where it was asked to, and it and `Layout.packed` only refuse a description that has a flaw. `layout.find` gives the field that has a name, exactly when there is one.
- **Saving.** The bytes that this version saves for a layout read back as the same layout.
- **Reading.** `View.new` refuses exactly the bytes that have a partial record or an unknown code. A cell is read as a blank exactly where its bits hold a marker, and has that marker's reason. Otherwise it's the number in its bits, in its byte order.
- **Surveying.** The counts of numbers and of each reason are exact. The unused values are the highest in the stored width that no number equals. A field lists one for each of its reasons, or `unused_wanted` if that's more, and only lists fewer if it has no more. So by default a field with no blanks lists none, however many it has.
- **Converting.** Every number stays the same number, and every blank keeps its reason. Records are refused exactly when the field names differ, or the target can't store one of the cells.
- **Compacting.** Every cell is kept in the same way, so no reserved value equals a real one. Both widths are kept. At that stored width, no other representation could store a field's cells with fewer added bits, and a record has no byte to spare.
- **Narrowing.** Every cell is kept, and so are each field's name, index and declared kind. No field of that kind could store its cells in fewer bits, counting its value and its bitmap bit or code together. It only has a bitmap or codes if no width could do without them, and a record has no byte to spare.
- **Preferred values.** All that's said of compacting and narrowing holds with any list. A list only changes which values are reserved, and an empty one changes nothing. A field that reserves values takes every entry that it can use, unless an earlier entry took that value or served that reason. It can use an entry if one of its cells has the reason, its stored width holds the value, and none of its numbers equals the value. A listed value only goes to a reason that it isn't listed for if the field reserves every unused value that isn't listed.
- **Writing.** After `set` or `push`, what was written reads back and every other cell is as it was, even if a marker moved or the batch was laid out again. They fail exactly for a number that's outside the declared range, and then change nothing.
- **What a write does to the layout.** It returns `:in_place` exactly when the layout could already store its cells, and then the layout is the same. A field never loses a reason, a stored bit or a bit for marking blanks, and keeps its name, its declared kind and its index. A field that could already store its cell keeps its width and its markers.
- **When fields stay in their places.** If all that a write needs is free codes, no field moves and no other record's bytes change. Nor does a field move if the write also needs values to reserve, and each field that needs one has a value that no record or marker uses. But then a marker may be rewritten in other records.
- **Widening.** A number that's outside the stored range gives its field the least width that holds it, with the same reserved values, bitmap or codes. A field that reserves values and is below its declared width gains one bit if it needs another value and has none, and takes no bitmap or codes. No other write changes a stored width.
- **Panics.** Making a layout or a view, reading, surveying, converting, compacting, narrowing and writing never panic, apart from the mistakes under "What's checked at run time". Making a view, surveying, converting, compacting, narrowing and writing always come to an end.

The proofs take the claims of Stet's own libraries as given, and don't cover running out of memory or how long a call takes. `stet prove --list-claims` lists the package's claims. It says of many that they're proved for what this program passes. That's because the walk in core/walk.stet is generic, and is proved for each of its four uses, which an importer can't add to. Lemmas are in core/proofs/.

## What's only tested
Most of these are compared, on random layouts, with a plain version that works a bit at a time (tests/model.tests).

- That a damaged layout is refused, that one from an earlier version reads back, and that one from before narrowing has no field narrowed. Any layout that's read back has all that's proved of layouts.
- Which flaw, field, cell or code a refusal names.
- That padding, and the value beside a blank's bitmap bit or code, are written as 0, and that the first of a reason's markers is the one that's written.
- Which of the possible markers is chosen: that the reasons with no preferred value take the highest that they may, in order, that a field's reserved values are listed from its lowest reason up, which code a write takes, that only the marker which collided moves, that it comes to rest, and that a counter seldom collides. The searches for a free code and for a marker's next value are proved to find the ones that NOTES.md describes.
- Where `Layout.packed` puts each field, that it's little-endian, and that a write which lays the batch out again gives a bitmap or codes no more bits than they need or had.
- That compacting and narrowing drop the reasons that no cell has.
- That narrowing gives the same layout and bytes for the same cells and declared widths, however they were stored.
- That no call's work grows with the square of a layout's markers or fields, or with a list's entries times the records (tests/growth.tests).

## What's checked at run time
An index that's out of range panics, as do `unsigned(64)` and a `push` with the wrong number of cells. So does converting, compacting, narrowing or laying a batch out again, if the result would have more bytes than an Int can count.

`stet add` counts the package's unproved guards without using its claims, and so lists some. The proof about panics above rules those out, and `stet prove deps` checks it in your own project.
