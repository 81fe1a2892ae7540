#!/bin/sh
# Runs five million records through each operation. The benchmark checks its own answers.
set -e
stet build bench/main.stet -o tmp/large
tmp/large 5000000 > tmp/large.txt
grep -qx '32 bytes a record became 15' tmp/large.txt

# The fields are signed, so they need 4 * 15 + 13 + 9 + 5 + 5 bits.
grep -qx '32 bytes a record narrowed to 12' tmp/large.txt

# Real numbers take 0 to 9999 in the first field, whether it's compacted or narrowed.
for value in -9 10000; do
  test "$(grep -cxF "the first field reserves [$value]" tmp/large.txt)" = 2
done
