// Writes the move from each frame to the next by itself, for one step's slide.
import ./frame { Frame, Sprite, View }
import ./tracks { Span, Tracks }

pub type Flipbook {
  current: Frame? = none,
  // Within a layer, the animation stacks sprites in the order that they first appear.
  arrivals: Map<Sprite, Int> = Map(),
}

pub fn Flipbook.new() -> Flipbook { Flipbook {} }

// Writes just the move to the next frame, which begins at time 0 and takes `length` milliseconds.
// A viewer that can't animate shows where it ends. The first frame is still.
pub fn Flipbook.turn(edit self, take next: Frame, length: Int, view: View) -> Text {
  for sprite, _ in next {
    if not @arrivals.has(sprite) { @arrivals[sprite] = @arrivals.size }
  }

  previous = @current.take() else next
  span = Span { begin: 0, length }
  wait = Span { begin: 0, length: tracks.time_to_shift(previous, next, span).begin }
  var move = Tracks(previous)
  move.advance(next, span)

  var by_sprite = move.into_map(), groups = ""
  for sprite in by_sprite.keys().sorted_by(sprite => (tracks.layer(sprite), @arrivals[sprite])) {
    edit track = by_sprite[sprite]
    track.hold_first(sprite, wait)
    groups.add(track.svg(sprite, still: track.last, view: view))
  }

  @current = next
  groups
}
