# Reviews

## 2027-01-08, at 8efe839
One bug, which costs time. No cell was lost or changed.

### What was tried
All of it ran in built programs that import the package.

- 6,000 random layouts against a separate model in Python, written from the ticket and NOTES.md: surveys, compacting and narrowing with and without preferred values, converting and its refusals, saving, and 160,000 writes. They had every width, both byte orders, junk in the padding, up to 256 reasons, and from 0 to 131,073 records, with sizes at the edges of a block and of a part. Every layout and byte agreed, with any unused value allowed for a marker that moved.
- Odd field names, 1 MB records, 1,000 fields, saved layouts that were cut short or damaged, and one layout passed each way between this version and the one before narrowing. `stet prove deps` passes in an importer.
- The same writes with one thing changed, to compare times: the number of records, the order of the numbers, and `set` against `push`.

### Bug: a marker can bounce between two values for ever, though others are never used
**Input.** One unsigned 3-bit status field, with 1,000,015 records. Each of the first 10,000 jobs goes through stages 5, 6 and 7, and then back to 0. Nothing ever holds 1, 2, 3 or 4.

```stet
var batch = Batch(Layout.packed([Field { name: "s", kind: unsigned(3) }]))
batch.push([:blank(1)])
for _ in 1..1_000_015 { batch.push([:number(0)]) }

for record in 1..=10_000 {
  for stage in [5, 6, 7, 0] { batch.set(record, 0, :number(stage)) }
}
```

**Right answer.** After a few collisions the marker lands on one of 1 to 4, and the other writes are in place. With one record fewer, that's what happens: it moves once, and the 40,000 writes take **0.01 s**. NOTES.md says that the new value is picked pseudo-randomly to avoid repeated collisions. README.md only warns of cells that cycle through *all* the values that the other records leave unused, and these use three of seven.

**What it did.** The marker goes 7, 5, 7, 5 and never leaves those two. 19,999 writes return `:layout_changed`, and the loop takes **144 s**. At that rate, doing every record would take four hours. The cells are right.

**How often.** These writes get stuck at 7 of the 200 sizes from 1,000,000 up. If one cell instead cycles through 2 to 7, that gets stuck at 194 of the 400 sizes from 1,000 up. In a 4-bit field, 10 to 15 does at 14 of them. So a program that has been fast can stall after one more record is added.

### For the owner to decide
README.md or NOTES.md allows each of these, but they could hurt a user.

1. **An out-of-date layout gives wrong cells with no error.** With 9999 reserved for reason 1, set a cell to a real 9999, and read the bytes with the layout that was saved before. That number reads as blank 1, and the blank reads as 65525. The write does return `:layout_changed`, but a caller may ignore that, as README.md's examples do. Should bytes and layout be saved as one thing?
2. **A damaged layout can turn a blank into a number.** Of the 488 one-bit changes to a small saved layout, 40 were accepted and gave different cells, such as 9999 boxes for "not counted". Should it have a checksum? A layout whose `record_size` is 2^50 also reads back, and the first `push` ends the program for lack of memory.
3. **Cells that do cycle through all the unused values never settle.** In a million records, 3,000 writes of 1, 2 and 3 to one 2-bit cell took 19 s. Should such a field take a bitmap by itself?
4. **Changing one record of a wide, narrowed batch can take a minute.** With 1,000 fields and 100,000 records, setting each field of one record to a number that widens it took 63 s. Pushing the same record took 0.05 s. Should there be a call that replaces a whole record?
5. **Rising numbers are slow in a narrowed field with many reasons.** With 256 reasons in a 32-bit field, pushing 0 to 1,999,999 changed the layout 15,606 times and took 46 s. Two million falling or random numbers took 0.4 s.
6. **A familiar number can stand for another reason.** Compact an unsigned 8-bit field that has only blank 2, with 255 for 1. It reserves 255 for reason 2, as the ticket says to, so someone who reads a dump would see the wrong reason. Should the reasons that are left avoid the list's values?
7. **Bytes that no field describes are zeroed with no warning,** even by converting to the same layout. With one 16-bit field in a 3-byte record, `1 2 77` becomes `1 2 0`.

## 2027-01-08, at e965992
No new bug. The code is as it was in the review above, so that review's bug and questions are still open.

### What was tried
All of it ran in built programs that import the package.

- **Known answers.** 20,000 random layouts, whose bytes were written a bit at a time from known cells, went through reading, compacting, narrowing, preferred values, converting back, saving and 3 million writes. Many of the writes were aimed at markers. Every cell read back.
- **Earlier versions.** The same inputs gave the same layouts and bytes as the version before lists (b416480) and the one before narrowing (8ab288a), for the calls that those have. All 20,000 layouts that the older one saved read back. A program that passes `Batch.compact` or `Batch.narrow` as a function still builds.
- **Other builds.** The first 3,000 gave the same answers on one core, with `--dev`, `--min` and `--no-avx512`, and as Wasm. So did the first 1,000 as JavaScript.
- **Sizes.** 4.4 billion records, 100 MB records, 500,000 markers or preferred values that differ only in their high bits, and the largest `unused_wanted` on an 8-bit field.
- **Ways of calling.** Writing a batch's own cells back into it, converting it onto itself, 2 million refused pushes, narrowing inside a parallel loop, a layout as a `const` or inside the importer's own saved type, and upgrading the package under an importer.

### For the owner to decide
None of these breaks a rule, but they could hurt a user.

1. **Adding records to a wide, narrowed batch can take minutes.** Item 4 above found that `push` was fast, but that's only so if the fields widen in the same record. Running totals widen at different times, and the whole batch is laid out again each time, as the ticket on narrowing asks. Below, that happened 7,553 times and took **409 s**. Pushing first and narrowing afterward gave an equal batch in **1.7 s**. With random steps, 200 fields and 500,000 records took 35 s against 1.7 s, and 12 fields and a million records only 0.4 s. Should README.md say to narrow last, or should there be a call that adds many records at once?

   ```stet
   fields = List.filled_by(1000, i => Field { name: "f{i}", kind: unsigned(32) })
   var batch = Batch(Layout.packed(fields))
   batch = Batch.narrow(batch.view())

   for day in 1..=100_000 { batch.push(List.filled_by(1000, i => Cell.number(day * (1000 + i)))) }
   ```
2. **Joining two batches' bytes turns numbers into blanks, with no error.** Narrow two districts from the same unsigned 32-bit field, one with 12 and blank 1, and the other with 15, 31 and blank 2. Both get 1-byte records. Read together with the first one's layout, the second's cells are blank 1, blank 1 and 14. README.md does say to keep each layout with its bytes, but not how to join batches, which takes pushing each record or converting both to one layout. Bytes that are cut short between records are accepted too, since a layout has no count. Should there be a call that joins batches? Saving bytes and layout as one thing (item 1 above) would also help with both.
3. **An importer that saves layouts stops building when it upgrades from before narrowing.** If it has run `stet accept`, as it does to ship, `stet check` and `stet build` fail with two `old-bytes` errors, which say that old layouts may not be readable. They are readable: after the `stet accept … Layout:same` that the errors offer, a release read the old data. But the errors also offer `:lost`, and README.md doesn't mention them. Should it say which to choose? Upgrading from the version before lists needs nothing.
4. **A refusal doesn't always name the first field at fault,** though README.md lists "that it's the first" as tested. In a 3-byte record with 8-bit fields a, b and c at bits 0, 4 and 20, it names c for going past the end, and not b for overlapping. Converting from a to a, b and c names c as unmatched, and not b. What it names is a real fault in each case. Does the order matter?
