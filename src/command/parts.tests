// Descriptions that tests of several subjects use.
pub const shelf = "solid rect 0,0 80,16\nsolid rect 0,0 16,40\nhold along 0,40 16,40\n"

pub const loaded_shelf = shelf + "load 0,-30 along 80,0 80,16\n"

pub fn rail(holes: Str) -> Text {
  "solid rect 0,0 450,60\n{holes}\nhold x along 0,0 0,60\nhold y at 0,30\nload 900,0 along 450,0 450,60"
}

pub fn bracket(shapes: Str) -> Text {
  "{shapes}\nhold along 0,80 40,80\nload 0,-20 along 150,0 150,20"
}

pub const filleted = "solid polygon 0,0 150,0 150,20 40,20 round 12 40,80 0,80"

pub fn chair(title: Str, corners: Str) -> Text {
  """
    title {title}
    solid polygon 0,0 11,0 {corners} 0,90 round 5
    hold y along 0,0 11,0
    hold along 88,0 99,0
    load 0,-130 along 18,90 66,90
    load 16,-3 along 90.4,145 94.9,165
    """
}

pub const sharp_corners = "16,72 78,72 88,0 99,0 93,84 106,170 96,170 78,90"

pub const rounded_corners =
  "16,72 round 14 78,72 round 14 88,0 99,0 93,84 106,170 96,170 78,90 round 14"
