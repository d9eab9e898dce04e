#!/bin/sh
# Runs the built program, $PROGRAM, on each example.
set -e
examples=$(dirname "$0")/../examples

for part in "$examples"/*.part; do
  name=$(basename "$part" .part)
  "$PROGRAM" "$part" --out "$name" > printed
  cmp printed "$name/hot-spots.txt"
  test "$(tail -n 1 "$name/sheet.svg")" = '</svg>'

  # With its loads taken off, nothing but zeros follows each picture's header.
  grep -v '^load' "$part" > unloaded.part
  "$PROGRAM" unloaded.part --out unloaded > printed
  grep -q 'No hot spots' printed
  for picture in fringes.ppm bands.ppm; do
    test "$(tail -n +4 "unloaded/$picture" | tr -d '\000' | wc -c)" -eq 0
    test "$(tail -n +4 "$name/$picture" | tr -d '\000' | wc -c)" -gt 100000
  done
done

# The lesson: the chair is worst at a sharp corner, and rounding more than halves its worst stress.
worst() { awk '$1 == "1" { print $2 }' "$1/hot-spots.txt"; }
grep -q '^1 .*tension *sharp inside corner' chair/hot-spots.txt
awk "BEGIN { exit !($(worst rounded-chair) < $(worst chair) / 2) }"
