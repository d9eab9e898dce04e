fn peak(x: Int, y: Int, stress: F64) -> Peak { Peak { at: Pixel { x, y }, stress } }

test "a crowd at one corner takes one place in the list" {
  crowd = List.filled_by(9, i => peak(i, 0, 90.0 + F64(i)))
  expect choose([peak(50, 0, 2.0)] + crowd + [peak(0, 50, 3.0)], 3, 10, _ => true)
    == [peak(8, 0, 98.0), peak(0, 50, 3.0), peak(50, 0, 2.0)]
}

test "a peak that's left out doesn't hide another" {
  row = [peak(0, 0, 9.0), peak(3, 4, 8.0), peak(6, 8, 7.0)]
  expect choose(row, 5, 10, _ => true) == [row[0], row[2]]
}

test "ties keep their order" {
  level = [peak(40, 0, 1.0), peak(0, 0, 1.0), peak(20, 0, 1.0)]
  expect choose(level, 2, 1, _ => true) == level[..2]
}

test "a peak that isn't counted takes no place, and still keeps others away" {
  row = [peak(0, 0, 9.0), peak(5, 0, 8.0), peak(20, 0, 7.0), peak(40, 0, 6.0)]
  expect choose(row, 1, 10, spot => spot != row[0]) == [row[0], row[2]]
  expect choose(row, 1, 10, _ => false) == [row[0], row[2], row[3]]
}

expect choose([], 5, 10, _ => true).is_empty()
