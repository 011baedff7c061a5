// Writes a lesson as one SVG that plays by itself.
import ./frame { Framer, View }
import ./page { Page }
import ./storyboard { Storyboard }
import ./theme { page_height, page_width }
import ./timeline { Cue, Timeline }
import ./tracks { Span, Tracks }

pub fn draw(board: Storyboard, lesson: Timeline) -> Text {
  view = View.fit(board.scenes())
  whole = Span { begin: 0, length: lesson.length() }
  headings =
    lesson.chapters.map(chapter => shown_during(chapter.span, whole, page.heading(chapter)))
  words = lesson.cues.map(cue => shown_during(cue.span, whole, page.caption(cue) + countdown(cue)))
  progress_bar = """
    <rect y='{page_height - 5}' width='0' height='5' fill='{theme.progress_fill}'>
    <animate attributeName='width' values='0;{page_width}' {whole.timing()}/>
    </rect>
    """

  Page {
    capacity: board.capacity,
    view,
    headings: headings.join(""),
    sprites: tree(lesson, view),
    words: words.join(""),
    extras: progress_bar,
  }.svg()
}

fn tree(lesson: Timeline, view: View) -> Text {
  var framer = Framer(view)
  var sprites = Tracks(framer.next(lesson.cues[0].scene))
  for cue in lesson.cues[1..] { sprites.advance(framer.next(cue.scene), lesson.motion(cue)) }
  sprites.svg(view)
}

// A viewer that doesn't animate shows what comes first, and what comes last stays up at the end.
fn shown_during(span: Span, whole: Span, content: Str) -> Text {
  var group = "<g display='{if span.begin == 0 { "inline" } else { "none" }}'>\n{content}"
  if span.begin > 0 {
    group.add("<set attributeName='display' to='inline' begin='{span.begin}ms'/>\n")
  }

  if span.end() < whole.end() {
    group.add("<set attributeName='display' to='none' begin='{span.end()}ms'/>\n")
  }

  group + "</g>\n"
}

fn countdown(cue: Cue) -> Text {
  if cue.voice is not :question(_) { return "" }
  """
    <rect y='{page.band_top - 4}' width='{page_width}' height='6' fill='{theme.countdown_fill}'>
    <animate attributeName='width' values='{page_width};0' {cue.span.timing()}/>
    </rect>

    """
}
