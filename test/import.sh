#!/bin/sh
# Builds README.md's first example as a program that imports the package. It has to print what
# README.md says, and mustn't be warned that the package's guards could panic.
set -e
package=$PWD
program=$(mktemp -d)
trap 'rm -rf "$program"' EXIT
cd "$program"
stet new . tool empty > log.txt 2>&1
stet add "$package" local/blanks > log.txt 2>&1
awk '/^```$/ { exit } is_code { print } /^```stet$/ { is_code = 1 }' "$package/README.md" > src/main.stet
stet check > log.txt 2>&1
if grep 'could panic' log.txt; then exit 1; fi
test "$(stet run | tr '\n' ' ')" = 'number(255) number(0) blank(1) blank(2) '
