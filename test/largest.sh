#!/bin/sh
# Solves a full square on the finest grid. A small hole in a wide sheet triples the stress (Kirsch).
set -e

cat > plate.part <<END
thickness 1
solid rect 0,0 100,100
hole circle 50,50 4
hold x along 0,0 0,100
hold y at 0,50
load 1000,0 along 100,0 100,100
END

"$PROGRAM" plate.part --out plate --cells 400 --spots 2 > printed
cat printed
test "$(awk '/hole on line 3/ && $2 > 29.1 && $2 < 30.9' printed | wc -l)" -eq 2
test "$(head -n 2 plate/fringes.ppm | tail -n 1)" = '3232 3232'
