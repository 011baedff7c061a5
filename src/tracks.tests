import ./layout { Stage }

pub const view = View {
  stage: Stage { cell_width: 40, width: 900, opening_left: 0 },
  width: 900,
  height: 400,
  leaf_y: 300,
  row_pitch: 120,
}

fn key_at(x: Int, y: Int) -> Frame {
  Map.of_pairs([(Sprite.key(7), Pose { at: Point { x, y }, paint: :tile, is_in_node: true })])
}

fn animate(frames: [Frame]) -> Text {
  var sprites = Tracks(frames[0])
  for index in 1..frames.size {
    sprites.advance(frames[index], Span { begin: index * 2000, length: 1000 })
  }

  sprites.svg(view)
}

test fraction {
  5  => ".05"
  25 => ".25"
  70 => ".7"
}

test "what stays still has no animation" {
  expect not animate([key_at(10, 300), key_at(10, 300)]).contains("<animate")
}

test "a key changes rows by the lane above the lower one" {
  expect animate([key_at(10, 300), key_at(90, 180)])
    .contains("values='10 300;10 242;90 242;90 180' begin='2000ms' dur='1000ms'")
}

test "a key that's deleted and inserted again is still one element" {
  svg = animate([key_at(10, 300), Frame(), key_at(50, 300)])
  expect svg.count(">7</text>") == 1
  expect svg.contains("values='1;0' begin='2000ms'") and svg.contains("values='0;1' begin='4000ms'")
}

test "a deleted key sinks as it fades, and moves to its next place before it's seen again" {
  svg = animate([key_at(10, 300), Frame(), key_at(50, 358)])
  expect svg.contains("values='10 300;10 358' begin='2000ms' dur='500ms'")
  expect svg.contains("values='10 358;50 358' begin='3999ms' dur='1ms'")
}

// Key 7 goes up a row, and key 8 takes its place.
pub fn climb_and_shift() -> (Frame, Frame) {
  var before = key_at(10, 300), after = key_at(90, 180)
  before[:key(8)] = Pose { ..before[:key(7)], at: Point { x: 50, y: 300 } }
  after[:key(8)] = before[:key(7)]
  (before, after)
}

test "the rest only move while a key that changes rows is in its lane" {
  (before, after) = climb_and_shift()
  svg = animate([before, after])
  expect svg.contains("keyTimes='0;.25;.7;1'")
  expect svg.contains("values='50 300;10 300' begin='2250ms' dur='450ms'")
}
