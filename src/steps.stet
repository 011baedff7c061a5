// Writes a lesson as slides that the lecturer clicks through. Each cue is one step.
import ./flipbook { Flipbook }
import ./frame { Framer, View }
import ./page { Page }
import ./storyboard { Storyboard }
import ./theme { inner_width, margin }
import ./timeline { Chapter, Timeline }

const contents_name = "contents.svg"

// Changing this would make the slides of earlier versions look like someone else's files.
const own_mark = "<!-- rebalance: generated slide -->"

// An editor may have moved the mark, so it counts wherever it is.
pub fn has_mark(file: [u8]) -> Bool { file.contains(own_mark) }

const min_digits = 3

fn digits_in(name: Str) -> Str? {
  digits = try name.strip_prefix("step-")?.strip_suffix(".svg")
  if digits.is_empty() or not digits.bytes.all(byte => byte.is_digit()) { return none }
  digits
}

// Whether a file of this name would pass for a slide, whoever named it.
pub fn is_slide_name(name: Str) -> Bool { name == contents_name or digits_in(name) is not none }

// Whether some lesson has a file of this name. None has step-5.svg, or step-000.svg.
pub fn is_own_name(name: Str) -> Bool {
  digits = digits_in(name) else return name == contents_name
  digits.size >= min_digits and digits.bytes.any(byte => byte != '0')
}

fn step_name(number: Int, count: Size) -> Text {
  "step-{number.zero_pad(max(min_digits, "{count}".size))}.svg"
}

pub fn file_names(lesson: Timeline) -> List<Text> {
  count = lesson.cues.size
  List.filled_by(count, index => step_name(index + 1, count)) + [contents_name]
}

// Passes each file's name and SVG to `save` in turn, since together they may not fit in memory.
pub fn draw<E>(board: Storyboard, lesson: Timeline, save: fn(Str, Str) fails E) {
  view = View.fit(board.scenes())
  count = lesson.cues.size
  var framer = Framer(view), book = Flipbook()
  for index, cue in lesson.cues {
    slide = Page {
      capacity: board.capacity,
      view,
      headings: page.heading(lesson.chapter_of(cue)),
      sprites: book.turn(framer.next(cue.scene), lesson.motion(cue).length, view),
      words: page.caption(cue),
      extras: "{controls(index + 1, count)}\n{own_mark}",
    }

    save(step_name(index + 1, count), slide.svg())
  }

  save(contents_name, contents(lesson))
}

// What can be seen of these is in the strip between the heading and the tree.
fn controls(number: Int, count: Size) -> Text {
  back: Text? = if number > 1 { step_name(number - 1, count) } else { none }
  next: Text? = if number < count { step_name(number + 1, count) } else { none }

  var svg = "<text x='{margin}' y='81' font-size='16' fill='{theme.faint_ink}'>Step {number} of {count}</text>\n"
  if next is some(target) { svg.add(link_from_anywhere(target)) }
  if back is some(target) { svg.add(button(0, "Back", target)) }
  svg.add(button(1, "Replay", step_name(number, count)))
  svg.add(button(2, "Contents", contents_name))
  if next is some(target) { svg.add(button(3, "Next", target)) }
  svg + keyboard(back else "", next else "")
}

// This reaches far beyond the slide, to take in the margins of a window that isn't 16:9.
fn link_from_anywhere(target: Str) -> Text {
  """
    <a href='{target}'><rect x='-10000' y='-10000' width='20000' height='20000' fill='none' pointer-events='all'/></a>

    """
}

fn button(slot: Int, label: Str, target: Str) -> Text {
  left = 870 + 94 * slot
  """
    <a href='{target}'><rect x='{left}' y='63' width='88' height='24' rx='6' fill='{theme.button_fill}'/>
    <text x='{left + 44}' y='81' font-size='16' text-anchor='middle'>{label}</text></a>

    """
}

// A target is empty if there's no such step. Alt and Left, for one, is the browser's own shortcut.
fn keyboard(back: Str, next: Str) -> Text {
  """
    <script>
    document.addEventListener('keydown', function (event) \{
      var back = '{back}', next = '{next}';
      var target = \{ ArrowLeft: back, PageUp: back, ArrowRight: next, PageDown: next, ' ': next }[event.key];
      if (!target || event.altKey || event.ctrlKey || event.metaKey) return;
      event.preventDefault();
      location.href = target;
    });
    </script>
    """
}

const first_row_y = 80
const row_pitch = 38
const row_padding = 16

fn contents(lesson: Timeline) -> Text {
  var rows = ""
  for index, chapter in lesson.chapters {
    rows.add(contents_row(lesson, chapter, first_row_y + index * row_pitch))
  }

  height = max(theme.page_height, first_row_y + lesson.chapters.size * row_pitch + 32)
  """
    {page.opening("Contents", height, font_size: 22)}
    <text x='{margin}' y='54' font-size='34' font-weight='bold'>Contents</text>
    {rows}{own_mark}
    </svg>

    """
}

fn contents_row(lesson: Timeline, chapter: Chapter, top: Int) -> Text {
  first = lesson.cues_before(chapter.span.begin)
  baseline = top + 25
  var fill: Str = theme.button_fill, question = ""
  for cue in lesson.cues[first..lesson.cues_before(chapter.span.end())] {
    :question(number) = cue.voice else continue
    fill = theme.question_fill
    question = "<text x='880' y='{baseline}'>Question {number}</text>\n"
  }

  """
    <a href='{step_name(first + 1, lesson.cues.size)}'>
    <rect x='{margin}' y='{top}' width='{inner_width}' height='34' rx='6' fill='{fill}'/>
    <text x='{margin + row_padding}' y='{baseline}' font-weight='bold'>{page.escaped(chapter.title)}<tspan dx='14' font-weight='normal' fill='{theme.faint_ink}'>{chapter.counter}</tspan></text>
    {question}<text x='{margin + inner_width - row_padding}' y='{baseline}' text-anchor='end'>Step {first + 1}</text>
    </a>

    """
}
