const black: Rgb = [0, 0, 0]

test "plastic with no stress is exactly black, between any filters" (degrees: i16?) {
  filters: Filters = if degrees is some(angle) { :plain(F64(angle)) } else { :circular }
  expect rainbow(0.0, filters.brightness(element.no_stress)) == black
  expect sodium(0.0) == black
}

test "sodium light is out at each whole band, and brightest in between" (band: u8) {
  expect sodium(F64(band)) == black
  expect sodium(F64(band) + 0.5) == [255, 196, 39]
}

test "the colors come in the order of Michel-Levy's chart" {
  [gray, white, orange, blue, yellow, magenta, green] = [
    0.1, 0.45, 0.75, 1.08, 1.45, 1.8, 2.25,
  ].map(bands => rainbow(bands)) else panic("there are seven")
  expect gray.all(level => 60 < level < 115)
  expect white.all(level => level > 220)
  expect orange[0] > orange[1] > orange[2]
  expect blue[2] > blue[1] > blue[0]
  expect min(yellow[0], yellow[1]) > 200 and yellow[2] < 120
  expect min(magenta[0], magenta[2]) > 130 and magenta[1] < 60
  expect green[1] > 200 and green[0] < 120
}

test "very many bands blur into gray" { expect rainbow(25.0).all(level => 165 < level < 185) }

test "plain filters are dark where the stress lines up with them" {
  // This is a pull at 30 degrees.
  pull = Stress { xx: 0.75, yy: 0.25, xy: 3.0.sqrt() / 4.0 }
  expect Filters.plain(each(30.0, 120.0, -60.0)).brightness(pull) < 1e-12
  expect Filters.plain(75.0).brightness(pull) > 1.0 - 1e-12
  expect Filters.circular.brightness(pull) == 1.0
}
