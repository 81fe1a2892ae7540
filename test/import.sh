#!/bin/sh
# Builds README.md's examples as programs that import the package. Each has to print what
# README.md says, and mustn't be warned that the package's guards could panic.
set -e
package=$PWD
program=$(mktemp -d)
trap 'rm -rf "$program"' EXIT
cd "$program"
stet new . tool empty > log.txt 2>&1
stet add "$package" local/blanks > log.txt 2>&1

expect_no_warning() {
  stet check > log.txt 2>&1
  if grep 'could panic' log.txt; then exit 1; fi
}

expect_example() {
  awk -v wanted="$1" '/^```$/ { is_code = 0 } is_code { print } /^```stet$/ { is_code = ++n == wanted }' \
    "$package/README.md" > src/main.stet
  expect_no_warning
  test "$(stet run | tr '\n' ';')" = "$2"
}

expect_example 1 '8 bytes became 4;number(15);number(0);blank(1);blank(2);'
expect_example 2 '4 of 32 bits, 2 bytes;9 of 32 bits, 4 bytes;'
expect_example 3 '[15, 39, 99];'
expect_example 4 'number(12);blank(1);number(15);number(31);blank(2);'

# Which guards are left depends on the caller, and the benchmark makes nearly every call.
sed 's|^import blanks|import local/blanks|' "$package/bench/main.stet" > src/main.stet
expect_no_warning
