title Chair with rounded corners

# A side frame at a fifth of full size, cut from one sheet.
solid polygon 0,0 11,0 16,72 round 14 78,72 round 14 88,0 99,0 93,84 106,170 96,170 78,90 round 14 0,90 round 5

# The back foot grips the floor, and the front one can skid.
hold y along 0,0 11,0
hold along 88,0 99,0

# Someone sits down and leans back.
load 0,-130 along 18,90 66,90
load 16,-3 along 90.4,145 94.9,165
