#!/bin/sh
# Compares four full squares on the finest grid. This can take over a minute, so the gate leaves it
# out. Run it in an empty folder, with the built program's path in PROGRAM.
set -e

cat > plate.part <<END
thickness 1
solid rect 0,0 100,100
hole circle 50,50 4
hold x along 0,0 0,100
hold y at 0,50
load 1000,0 along 100,0 100,100
END

sed 's/^thickness 1/thickness 2/' plate.part > thick.part
"$PROGRAM" plate.part --against plate.part --against thick.part --against plate.part \
  --out plate --cells 400 --spots 2 > printed
test "$(grep -c '^[12]\. at .*(0%), C .*(-50%), D .*(0%)$' printed)" -eq 2
test "$(head -n 2 plate/fringes.ppm | tail -n 1)" = '12928 3232'
