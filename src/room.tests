const frame = Rect { low: vec2(0.0, 0.0), high: vec2(900.0, 30.0) }
const size = vec2(20.0, 20.0)

fn up_to(x: F64) -> Rect { Rect { low: vec2(-50.0, -50.0), high: vec2(x, 50.0) } }

test "a label goes where it's wanted, and the next goes beside it" {
  var room = Room(frame, _ => false)
  wanted = vec2(100.0, 15.0)
  expect room.place(size, wanted) == wanted
  expect 20.0 <= (room.place(size, wanted) - wanted).x.abs() <= 26.0
}

test "a label stays in the frame" {
  var room = Room(frame, _ => false)
  expect frame.encloses(Rect.centered(room.place(size, vec2(910.0, 0.0)), size))
}

test "a label leaves the plastic only if the edge is near" {
  var room = Room(frame, at => at.x < 200.0)
  expect room.place(size, vec2(180.0, 15.0)).x >= 210.0
  expect room.place(size, vec2(50.0, 15.0)).x == 50.0
}

test "a label goes any distance, and onto another, to keep off an arrow" {
  var room = Room(frame, _ => false)
  room.block(up_to(860.0), :arrow)
  room.block(frame, :symbol)
  expect room.place(size, vec2(20.0, 15.0)).x >= 870.0
}
