#!/bin/sh
# Runs the first program in README.md, which has to print what README.md shows.
set -eu

folder=tmp/readme
mkdir -p "$folder"
trap 'rm -rf "$folder"' EXIT

# Prints the first block of code in this language.
block() { sed '1,/^```'"$1"'$/d' README.md | sed '/^```$/,$d'; }

block stet | sed 's|^import fleet/deferred|import deferred|' > "$folder/main.stet"
stet build "$folder/main.stet" --dev -o "$folder/program"
"$folder/program" > "$folder/printed"
block text | diff - "$folder/printed"
