#!/bin/sh
# Runs the built program, $PROGRAM, on each example.
set -e
examples=$(dirname "$0")/../examples

for part in "$examples"/*.part; do
  name=$(basename "$part" .part)
  "$PROGRAM" "$part" --out "$name" > printed
  cmp printed "$name/hot-spots.txt"
  test "$(tail -n 1 "$name/sheet.svg")" = '</svg>'

  # With its loads taken off, nothing but zeros follows each picture's header.
  grep -v '^load' "$part" > unloaded.part
  "$PROGRAM" unloaded.part --out unloaded > printed
  grep -q 'No hot spots' printed
  for picture in fringes.ppm bands.ppm; do
    test "$(tail -n +4 "unloaded/$picture" | tr -d '\000' | wc -c)" -eq 0
    test "$(tail -n +4 "$name/$picture" | tr -d '\000' | wc -c)" -gt 100000
  done
done

# README.md shows the bracket, and what's printed for it.
shown() { sed -n "/^    $1/,/^    $2/p" "$examples/../README.md" | sed 's/^    //'; }
shown 'title Shelf bracket' 'load ' | cmp - "$examples/bracket.part"
shown 'Shelf bracket' '6  ' | cmp - bracket/hot-spots.txt

# The lesson: the chair is worst at a sharp corner, and rounding more than halves its worst stress.
worst() { awk '$1 == "1" { print $2 }' "$1/hot-spots.txt"; }
grep -q '^1 .*tension *sharp inside corner' chair/hot-spots.txt
awk "BEGIN { exit !($(worst rounded-chair) < $(worst chair) / 2) }"

# As README.md says, the chair loses its spots at loads and supports, and the ring keeps its worst.
contacts() { awk '/(load|support) on line/ { printf "%s ", $1 }' "$1"; }
test "$(contacts chair/hot-spots.txt)" = '3 6 '
"$PROGRAM" --skip-contacts "$examples/chair.part" --out skipped > printed
test "$(contacts printed)" = ''
"$PROGRAM" --skip-contacts "$examples/ring.part" --out skipped > printed
test "$(contacts printed)" = '1 '

# Side by side, the chairs have the rows that README.md shows.
"$PROGRAM" "$examples/chair.part" --against "$examples/rounded-chair.part" --out chairs > printed
cmp printed chairs/hot-spots.txt
grep '^[0-9]*\. at ' printed > rows
sed -n 's/^    \([0-9]*\. at \)/\1/p' "$examples/../README.md" | cmp - rows

# A description isn't overwritten by way of a link. One that leaves the folder isn't even followed.
expect_kept() {
  cp "$examples/ring.part" "linked/$1"
  ln -sf "$1" linked/sheet.svg
  status=0
  "$PROGRAM" "$examples/rail.part" --against "linked/$1" --out linked --cells 40 || status=$?
  test "$status" -eq "$2"
  cmp "linked/$1" "$examples/ring.part"
}

mkdir linked
expect_kept ring.part 1
expect_kept ../ring.part 2
