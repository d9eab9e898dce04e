title Squeezed ring

solid circle 0,0 40
hole circle 0,0 18

hold along -2,-39.9 2,-39.9
load 0,-300 along -2,39.9 2,39.9
