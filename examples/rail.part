title Rail with a dowel hole and a mortise

solid rect 0,0 160,44
hole circle 42,22 10
hole rect 108,12 128,32

hold at 8,0
hold y at 152,0
load 0,-240 along 74,44 86,44
