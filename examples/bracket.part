title Shelf bracket
material polycarbonate   # the default; or epoxy, or acrylic, which shows few bands
thickness 6              # the default

solid polygon 0,0 20,0 20,50 round 10 90,60 90,75 0,75
hole circle 45,64 4
hold along 0,0 0,75
load 0,-60 along 70,75 90,75
