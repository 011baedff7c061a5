// Writes a lesson as slides that the lecturer clicks through. Each cue is one step.
import ./animation { Flipbook }
import ./frame { View }
import ./layout { Layout }
import ./slide
import ./storyboard { Storyboard }
import ./timeline { Timeline }

fn step_name(number: Int, count: Size) -> Text {
  "step-{number.zero_pad(max(3, "{count}".size))}.svg"
}

// Passes each file's name and SVG to `save` in turn, since together they may not fit in memory.
pub fn draw<E>(board: Storyboard, lesson: Timeline, save: fn(Str, Str) fails E) {
  view = View.fit(board.scenes())
  count = lesson.cues.size
  var places = Layout {}, book = Flipbook()
  for index, cue in lesson.cues {
    places = view.stage.arrange(cue.scene.figure, places)
    sprites = book.turn(view.frame(cue.scene, places), lesson.motion(cue).length, view)
    heading = slide.heading(lesson.chapter_of(cue))
    svg = slide.compose(
      board,
      view,
      heading,
      sprites,
      slide.caption(cue),
      controls(index + 1, count),
    )
    save(step_name(index + 1, count), svg)
  }
}

// These go in the strip between the heading and the tree.
fn controls(number: Int, count: Size) -> Text {
  "<text x='40' y='81' font-size='16' fill='#566173'>Step {number} of {count}</text>"
}
