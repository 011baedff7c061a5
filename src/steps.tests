import ./animation
import ./picture { Picture }
import ./player { Mark, Movie, Point }
import ./samples { Prepared, Sample, prepare, prepare_list }
import ./script { Script }

test step_name {
  1, 1       => "step-001.svg"
  999, 999   => "step-999.svg"
  1, 1000    => "step-0001.svg"
  1000, 1000 => "step-1000.svg"
  42, 10_000 => "step-00042.svg"
}

test is_slide_name {
  "contents.svg"                     => true
  "step-0.svg"                       => true
  "step-40.svg"                      => true
  "step-99999999999999999999999.svg" => true
  "step-.svg"                        => false
  "step--1.svg"                      => false
  "step-+1.svg"                      => false
  "step-1a.svg"                      => false
  "step-\u{663}.svg"                 => false
  "Step-001.svg"                     => false
  "step-001.SVG"                     => false
  "step-001.svg.bak"                 => false
  "my-step-001.svg"                  => false
  "contents.svg~"                    => false
}

test is_own_name {
  "contents.svg"                     => true
  "step-001.svg"                     => true
  "step-0005.svg"                    => true
  "step-100.svg"                     => true
  "step-99999999999999999999999.svg" => true
  "step-5.svg"                       => false
  "step-99.svg"                      => false
  "step-000.svg"                     => false
  "step-00000.svg"                   => false
  "step-001a.svg"                    => false
  "Step-001.svg"                     => false
}

test "a name that the program writes is a slide's, and its own" (earlier: u16, later: u32) {
  name = step_name(Int(earlier) + 1, Int(earlier) + 1 + Int(later))
  expect is_slide_name(name) and is_own_name(name)
}

// One lesson, drawn both ways.
data Deck { lesson: Timeline, animation: Text, files: Map<Text, Text> }

fn Deck.new(prepared: Prepared) -> Deck {
  Prepared { board, lesson, .. } = prepared
  var files = Map<Text, Text>()
  draw(board, lesson, (name, svg) => files[name] = svg)
  Deck { lesson, animation: animation.draw(board, lesson), files }
}

fn file_of(index: Int) -> Text { "step-{(index + 1).zero_pad(3)}.svg" }

fn Deck.step(self, index: Int) -> Movie { Movie.read(@files[file_of(index)]) }

fn is_control(mark: Mark) -> Bool { mark.from.y >= 62.0 and mark.to.y <= 88.0 }

// This compares the whole of what's painted, and in order, so it notices which key is in front.
test "at each moment a step shows what the animation does, without the bars" (
  sample: Sample,
  speed: timeline.Speed,
) {
  deck = Deck(prepare(sample.board(8), speed))
  whole = Movie.read(deck.animation)
  for index, cue in deck.lesson.cues {
    step = deck.step(index)
    moving_time = min(deck.lesson.motion(cue).length, cue.span.length - 1)
    for percent in [0, 10, 25, 40, 65, 85, 100] {
      time = moving_time * percent / 100
      expect step.at(time).filter(mark => not is_control(mark))
        == whole.at(cue.span.begin + time).filter(mark => not picture.is_bar(mark))
    }
  }
}

// Where each part of the tree is. Colors are left out, since they change with the caption.
fn outlines(marks: [Mark]) -> List<Mark> {
  parts = marks.filter(mark => mark.shape is :key(_) or mark.pen.stroke != "none")
  parts.map(mark => Mark { ..mark, pen: player.Pen { opacity: mark.pen.opacity } })
}

test "a step starts where the last one rested, moves once, and rests as its still shows" (
  sample: Sample,
  speed: timeline.Speed,
) {
  deck = Deck(prepare(sample.board(12), speed))
  var rested = deck.step(0).at(-1)
  for index in 0..deck.lesson.cues.size {
    step = deck.step(index)
    expect outlines(step.at(0)) == outlines(rested)
    expect step.end() * speed <= 1500 * 100
    rested = step.at(step.end())
    expect step.at(-1) == rested and step.at(86_400_000) == rested
  }
}

test "each still has each stored key exactly once, in plain view" (sample: Sample) {
  deck = Deck(prepare(sample.board(12)))
  states = sample.stored_keys(12)
  for index, cue in deck.lesson.cues {
    done = deck.lesson.chapters.count(chapter => chapter.span.end() <= cue.span.end())
    is_between = deck.lesson.chapters[done - 1].span.end() == cue.span.end()
    keys = Picture.of(deck.step(index), -1).root.nodes().flat_map(node => node.keys()).sorted()
    expect keys == states[done - 1] or (not is_between and keys == states[done])
  }
}

test "a step's file holds its own words, and no key but its own and the last step's" (
  sample: Sample,
) {
  deck = Deck(prepare(sample.board(12)))
  for index in 0..deck.lesson.cues.size {
    step = deck.step(index)
    keys =
      Set.of(picture.keys_on(step.at(-1)) + picture.keys_on(deck.step(max(index - 1, 0)).at(-1)))
    painted = picture.words_on(step.at(-1)) + keys.map(key => "{key}")
    expect step.all_text().join(" ").words().list().sorted()
      == painted.join(" ").words().list().sorted()
  }
}

test "a question's slide doesn't move, has no gold key and doesn't hold its answer" (
  sample: Sample,
) {
  deck = Deck(prepare(sample.board(20)))
  for index, cue in deck.lesson.cues {
    if cue.voice is not :question(_) { continue }
    svg = deck.files[file_of(index)]
    expect deck.step(index).end() == 0 and not svg.contains(frame.Paint.starred.fill)
    expect ["ANSWER", "moved up", "came down"].all(words => not svg.contains(words))
  }
}

test "a step says which it is, and has its links" {
  deck = Deck(prepare_list("start 1 2 insert 3"))
  expect picture.words_on(deck.step(3).at(-1)) == [
    "Insert 3 1 of 1",
    "A node holds 1 to 2 keys",
    "Step 4 of 7",
    "Back",
    "Replay",
    "Contents",
    "Next",
    "QUESTION 1: PAUSE AND PREDICT",
    "Which key will move up out of the overfull leaf?",
    "How many nodes will split, and will the tree get taller?",
  ]
}

fn center(mark: Mark) -> Point {
  Point { x: (mark.from.x + mark.to.x) / 2.0, y: (mark.from.y + mark.to.y) / 2.0 }
}

// The words in each row of the contents, by the file that a click on them opens.
fn entries(page: Movie) -> List<(Text, Text)> {
  var rows = Map<Text, List<Text>>()
  for mark in page.at(0) {
    :label(words) = mark.shape else continue
    if page.click(center(mark)) is some(file) { rows.get_or_insert(file, []).push(words) }
  }

  rows.map((file, words) => (file, words.join(", ")))
}

test "the contents lists the opening and each operation, and marks those with a question" {
  page = Movie.read(Deck(prepare_list("start 1 2 insert 3 search 1")).files["contents.svg"])
  expect entries(page) == [
    ("step-001.svg", "A B-tree rebalances, Step 1"),
    ("step-002.svg", "Insert 3 1 of 2, Question 1, Step 2"),
    ("step-008.svg", "Search for 1 2 of 2, Step 8"),
  ]
}

test "each heading in the contents leads to the first step that has it" (sample: Sample) {
  deck = Deck(prepare(sample.board(15)))
  var expected = List<(Text, Text)>(), last_heading = ""
  for index in 0..deck.lesson.cues.size {
    words = picture.words_on(deck.step(index).at(-1))
    if words[0] != last_heading {
      expected.push((file_of(index), "{words[0]}, Step {index + 1}"))
    }

    last_heading = words[0]
    if words.first_where(line => line.starts_with("QUESTION")) is some(label) {
      edit row = expected[expected.size - 1]
      row.1 = row.1.replace(", Step", ", Question {label["QUESTION ".size..].cut(':').0}, Step")
    }
  }

  expect entries(Movie.read(deck.files["contents.svg"])) == expected
}

test "the contents grows taller than a slide if it must, and stays readable" {
  for (count, height) in [(15, 720), (16, 758), (100, 3950)] {
    keys = List.filled_by(count, index => "{Int.min_value() + index}").join(" ")
    svg = Deck(prepare_list("search {keys}")).files["contents.svg"]
    page = Movie.read(svg, height)
    expect entries(page).size == count + 1
    expect picture.words_on(page.at(0)).size == 1 + 2 * (count + 1)
    expect page.at(0).all(mark => mark.pen.font_size >= 22.0 and mark.pen.scale == 1.0)
    expect svg.contains("width='100%' height='{height}'") == (height > 720)
  }
}

test "each link leads to the right step, and a click anywhere else is Next" (sample: Sample) {
  deck = Deck(prepare(sample.board(6)))
  last = deck.lesson.cues.size - 1
  for index in 0..=last {
    step = deck.step(index)
    next: Text? = if index < last { file_of(index + 1) } else { none }
    var expected =
      Map<Text, Text>.of_pairs([("Replay", file_of(index)), ("Contents", "contents.svg")])
    if index > 0 { expected["Back"] = file_of(index - 1) }
    if next is some(file) { expected["Next"] = file }

    var links = Map<Text, Text>()
    for mark in step.at(-1) {
      if mark.pen.link is none {
        expect step.click(center(mark)) == next
      } else if mark.shape is :label(words) {
        links[words] = step.click(center(mark)) else "nowhere"
      }
    }

    expect links == expected
    for (x, y) in [(-700.0, 360.0), (2000.0, 360.0), (640.0, -1000.0), (640.0, 1700.0)] {
      expect step.click(Point { x, y }) == next
    }
  }
}

test "a lesson of one step has neither Back nor Next" {
  deck = Deck(prepare(storyboard.stage(Script {}, 3, :left)))
  expect deck.files.keys() == ["step-001.svg", "contents.svg"]
  expect picture.words_on(deck.step(0).at(0))[2..5] == ["Step 1 of 1", "Replay", "Contents"]
  expect deck.files["step-001.svg"].count("href='") == 2
}

fn expect_links_clear(deck: Deck) {
  for index in 0..deck.lesson.cues.size {
    step = deck.step(index)
    for time in [0, 750, 1500] {
      marks = step.at(time)
      others = marks[1..].filter(mark => mark.pen.link is none)
      for link in marks.filter(mark => mark.pen.link is not none) {
        expect not others.any(other => picture.overlaps(link, other))
      }
    }
  }
}

test "the links cover nothing else" (sample: Sample) {
  expect_links_clear(Deck(prepare(sample.board(8))))
}

test "the links are clear of the longest heading, and of a key above the tallest tree" {
  start = List.filled_by(70, index => index)
  operations =
    [Int.max_value(), Int.min_value()].map(key => script.Operation { verb: :insert, key })
  widest = storyboard.stage(Script { start, operations }, Int.max_value(), :left)
  expect_links_clear(Deck(prepare(widest)))
  expect_links_clear(Deck(prepare_list("start 1 2 3 4 5 6 7 8 9 10 11 12 13 14 15 insert 99")))
}

test "every file has a slide's name and the mark, and the animation has no mark" (sample: Sample) {
  deck = Deck(prepare(sample.board(5)))
  expect deck.files.keys() == file_names(deck.lesson)
  expect deck.files.all((name, svg) => is_slide_name(name) and has_mark(svg))
  expect not has_mark(deck.animation)
}
