import ./tracks { climb_and_shift, view }

test "a move by itself is drawn where it ends, and what waits is held where it was" {
  (before, after) = climb_and_shift()
  var book = Flipbook()
  _ = book.turn(before, 1000, view)
  svg = book.turn(after, 1000, view)
  expect svg.contains("translate(90 180)") and svg.contains("translate(10 300)")
  expect svg.contains("values='50 300;50 300' begin='0ms' dur='250ms'")
  expect svg.contains("values='50 300;10 300' begin='250ms' dur='450ms'")
}
