import ./btree { Capacity, Side }
import ./figure { Figure, outline }
import ./layout { Layout }
import ./picture { DrawnNode, Picture }
import ./player { Movie }
import ./questions
import ./samples { Prepared, Sample, prepare, prepare_list }
import ./script { Script }

fn film(prepared: Prepared) -> (Timeline, Movie) {
  (prepared.lesson, Movie.read(draw(prepared.board, prepared.lesson)))
}

// A span's end is the next one's beginning, when the words and the colors have already changed.
fn last_moment(span: Span) -> Int { span.end() - 1 }

test "the SVG shows each stored key exactly once, in every scene" (sample: Sample) {
  (lesson, movie) = film(prepare(sample.board(25)))
  states = sample.stored_keys(25)
  expect picture.keys_on(movie.at(0)) == states[0]

  for index in 1..states.size {
    chapter = lesson.chapters[index].span
    expect picture.keys_on(movie.at(last_moment(chapter))) == states[index]
    for cue in lesson.cues.filter(cue => chapter.begin <= cue.span.begin < chapter.end()) {
      keys = picture.keys_on(movie.at(last_moment(cue.span)))
      expect keys == states[index - 1] or keys == states[index]
    }
  }
}

test "in the SVG no key jumps, and at most one changes rows at a time" (
  sample: Sample,
  speed: timeline.Speed,
) {
  (_, movie) = film(prepare(sample.board(25), speed))
  expect movie.is_smooth()

  var free_from = Map<Int, Int>(), climbs = List<player.Move>()
  for move in movie.key_moves() {
    expect (free_from.get(move.key) else 0) <= move.begin < move.end
    free_from[move.key] = move.end
    if not move.is_seen { continue }
    expect (move.end - move.begin) * speed >= 600 * 100
    if move.changes_height { climbs.push(move) }
  }

  climbs.sort_by(move => move.begin)
  for index in 1..climbs.size { expect climbs[index - 1].end <= climbs[index].begin }
}

test "in the SVG no key rests on another, and each row is in order" (sample: Sample) {
  (lesson, movie) = film(prepare(sample.board(25)))
  for cue in lesson.cues {
    tiles = picture.tiles_on(movie.at(last_moment(cue.span))).map(tile => tile.mark)
    for index, later in tiles {
      for earlier in tiles[..index] {
        is_level = earlier.from.y < later.to.y and later.from.y < earlier.to.y
        if is_level { expect earlier.to.x <= later.from.x }
      }
    }
  }
}

// When a cue's motion has just ended, and when the cue is about to.
fn rests(lesson: Timeline, cue: Cue) -> List<Int> {
  last = last_moment(cue.span)
  [min(lesson.motion(cue).end(), last), last]
}

test "the SVG shows a split stage by stage" {
  (lesson, movie) = film(prepare_list("start 1 2 3 4 insert 5"))
  expect lesson.cues.map(cue => Picture.of(movie, last_moment(cue.span)).root.shown()) == [
    "((1) 2 (3 4))",
    "((1) 2 (3 4))",
    "((1) 2 (3 4))",
    "((1) 2 (3 4 5))",
    "((1) 2 (3 4 5))",
    "((1) 2 (3 _ 5) 4)",
    "((1) 2 (3) 4 (5))",
    "((1) 2 (3) 4 (5))",
  ]
}

test "in the SVG every scene is a picture of its tree, with every key in plain view" (
  sample: Sample,
  speed: timeline.Speed,
) {
  (lesson, movie) = film(prepare(sample.board(12), speed))
  for cue in lesson.cues {
    for time in rests(lesson, cue) {
      seen = Picture.of(movie, time)
      expect seen.root.shown() == outline(cue.scene.figure, as_drawn: true)
      expect seen.loose_keys == (cue.scene.focus.carried.map(key => List.filled(1, key)) else [])
    }
  }
}

// So what's known about least movement in the layout holds on the slide too.
test "in the SVG each node is where the layout put it, given the scene before" (sample: Sample) {
  (lesson, movie) = film(prepare(sample.board(12)))
  stage = View.fit(lesson.cues.map(cue => cue.scene)).stage
  var layout = Layout {}
  for cue in lesson.cues {
    layout = stage.arrange(cue.scene.figure, layout)
    lefts = Picture.of(movie, last_moment(cue.span)).root
      .nodes()
      .map(node => { ((node.box.from.x - 40.0) / node.box.pen.scale).round() })

    expect lefts.sorted_by(left => left)
      == layout.places.map((_, place) => F64(place.left)).sorted_by(left => left)
  }
}

test "the SVG is still before it plays and after it ends" (sample: Sample) {
  (lesson, movie) = film(prepare(sample.board(12)))
  expect Picture.of(movie, -1).root.shown() == outline(lesson.cues[0].scene.figure, as_drawn: true)
  expect movie.at(-1) == movie.at(0)
  expect Picture.of(movie, lesson.length()) == Picture.of(movie, lesson.length() - 1)
  expect picture.words_on(movie.at(lesson.length()))
    == picture.words_on(movie.at(lesson.length() - 1))
  expect movie.at(3 * lesson.length()) == movie.at(lesson.length())
}

test "in the SVG nodes and edges move smoothly, and stay together" (
  sample: Sample,
  speed: timeline.Speed,
) {
  (lesson, movie) = film(prepare(sample.board(12), speed))
  expect movie.is_smooth()
  for cue in lesson.cues {
    motion = lesson.motion(cue)
    for percent in [10, 35, 60] {
      expect picture.is_every_edge_on_a_node(movie.at(motion.begin + motion.length * percent / 100))
    }
  }
}

test "the slide has the heading, the size of a node, and one caption, question or answer" {
  (lesson, movie) = film(prepare_list("start 1 2 insert 3 search 1"))
  rules = "A node holds 1 to 2 keys"
  seen = lesson.cues.map(cue => picture.words_on(movie.at(cue.span.begin)))
  expect seen[0] == ["A B-tree rebalances", rules, "The tree starts with 2 keys."]
  expect seen[3] == [
    "Insert 3 1 of 2",
    rules,
    "QUESTION 1: PAUSE AND PREDICT",
    "Which key will move up out of the overfull leaf?",
    "How many nodes will split, and will the tree get taller?",
  ]
  expect seen[6]
    == ["Insert 3 1 of 2", rules, "ANSWER 1", "2 moved up. 1 node split, and the tree got taller."]
  expect seen[8] == ["Search for 1 2 of 2", rules, "Found 1, after looking in 2 nodes."]
}

// All that the slide should say during each cue. This doesn't look at the timeline.
fn transcript(board: Storyboard, quiz: [questions.Question]) -> List<Text> {
  rules = "A node holds {board.capacity / 2} to {board.capacity} keys"
  var pages: List<Text> = ["A B-tree rebalances {rules} {board.opening.caption}"], number = 0
  for index, act in board.acts {
    var texts = act.lead_up.map(scene => scene.caption)
    repairs = act.repair_scenes.map(scene => scene.caption)
    if quiz.get(number) is some(question) and question.act_index == index {
      number += 1
      texts.push("QUESTION {number}: PAUSE AND PREDICT {question.prompt}")
      texts.extend(repairs)
      texts.push("ANSWER {number} {question.answer}")
    } else {
      texts.extend(repairs)
    }

    heading = "{act.operation.title()} {index + 1} of {board.acts.size}"
    for text in texts { pages.push("{heading} {rules} {text}") }
  }

  pages
}

test "in the SVG the right words, and only those, are showing from start to end of a cue" (
  sample: Sample,
  speed: timeline.Speed,
) {
  prepared = prepare(sample.board(12), speed)
  (lesson, movie) = film(prepared)
  pages = transcript(prepared.board, prepared.quiz)
  expect lesson.cues.size == pages.size

  var begin = 0
  for index, cue in lesson.cues {
    for time in [begin, last_moment(cue.span)] {
      expect picture.words_on(movie.at(time)).join(" ") == pages[index]
    }

    begin = cue.span.end()
  }
}

test "one bar fills as the lesson goes on, and another empties while a question waits" {
  (lesson, movie) = film(prepare_list("start 1 2 insert 3"))
  question = lesson.cues[3].span
  expect bar_widths(movie, question.begin)[0] == 1280.0
  expect bar_widths(movie, question.begin + question.length / 4)[0] == 960.0
  expect bar_widths(movie, question.end()).size == 1
  expect bar_widths(movie, 0) == [0.0] and bar_widths(movie, lesson.length()) == [1280.0]
}

fn bar_widths(movie: Movie, time: Int) -> List<F64> {
  bars = movie.at(time).filter(mark => picture.is_bar(mark))
  bars.map(bar => bar.to.x - bar.from.x)
}

test "the longest keys are still in plain view, and so are the words about them" {
  keys = List.filled_by(7, index => Int.min_value() + index).map(key => "{key}").join(" ")
  (lesson, movie) = film(prepare_list("insert {keys} search {keys} delete {keys}"))
  for cue in lesson.cues {
    time = last_moment(cue.span)
    expect Picture.of(movie, time).root.shown() == outline(cue.scene.figure, as_drawn: true)
    expect picture.words_on(movie.at(time)).join(" ").ends_with(cue.text)
  }
}

// Lists what isn't gray or white, as in "blue [2], red [3, 4, 5], gold 5".
fn highlights(seen: Picture) -> Text {
  nodes = seen.root.nodes().filter(node => node.color != :gray)
  (
    nodes.map(node => "{node.color.name} {node.keys()}") + seen.gold_keys.map(key => "gold {key}")
  ).join(", ")
}

fn highlights_in(text: Str) -> List<Text> {
  (lesson, movie) = film(prepare_list(text))
  lesson.cues[1..].map(cue => highlights(Picture.of(movie, last_moment(cue.span))))
}

test "the colors of an insertion that splits twice" {
  expect highlights_in("start 1 2 3 4 5 6 insert 7") == [
    "blue [2, 4], gold 7",
    "blue [2, 4], blue [5, 6], gold 7",
    "red [5, 6, 7], gold 7",
    "red [5, 6, 7]",  // The question gives nothing away.
    "red [5, 7], gold 6",
    "red [2, 4, 6], green [5], green [7], gold 6",
    "red [2, 6], gold 4",
    "blue [4], green [2], green [6], gold 4",
    "blue [4], green [2], green [6], gold 6",  // The answer names 6.
  ]
}

test "the colors of a deletion that merges and then borrows a branch" {
  expect highlights_in("start 1 2 3 4 5 6 7 8 9 delete 2") == [
    "blue [4]",
    "blue [4], blue [2], gold 2",
    "blue [4], blue [2], blue [1], gold 2",
    "blue [4], blue [], blue [1], gold 1",
    "red [], gold 1",
    "red []",
    "red [], green [3]",
    "red [1], green [3], gold 1",
    "red [], green [1, 3], gold 1",
    "red [], green [6, 8]",
    "red [4], green [6, 8], gold 4",
    "green [4], green [8], gold 6",
    "green [4], blue [5], green [8], gold 6",
    "green [4], blue [5], green [8], gold 1",
  ]
}

// The nodes that a search for the key would look in, if it began here.
fn search_path(node: DrawnNode, key: Int) -> List<DrawnNode> {
  if node.keys().has(key) or node.children().is_empty() { return [node] }
  [node] + search_path(node.children()[node.keys().count(other => other < key)], key)
}

test "blue marks the path of a search, and the arrow points where the key is or would go" (
  sample: Sample,
) {
  operations = sample.script(12).operations
  (lesson, movie) = film(prepare(sample.board(12)))
  for index, operation in operations {
    begin = lesson.chapters[index + 1].span.begin
    cues = lesson.cues.filter(cue => cue.span.begin >= begin)
    for depth in 0..search_path(Picture.of(movie, begin - 1).root, operation.key).size {
      time = last_moment(cues[depth].span)
      seen = Picture.of(movie, time)
      path = search_path(seen.root, operation.key)
      expect seen.painted(:blue) == path[..depth + 1]
      expect seen.painted(:red) == [] and seen.painted(:green) == []
      expect picture.sides_of_arrow(movie.at(time), path[depth])
        == path[depth].keys().map(key => (key - operation.key).sign())
    }
  }
}

fn needs_repair(node: DrawnNode, is_root: Bool, capacity: Int) -> Bool {
  fewest = if not is_root { capacity / 2 } else { min(node.children().size, 1) }
  not (fewest <= node.keys().size <= capacity)
}

// Whether a repair or a replacement is under way, so that a node has a hole in it.
fn has_hole(node: Figure) -> Bool {
  node.cells.has(none)
    or node.branches.any(branch => branch.map(child => has_hole(child)) else true)
}

test "a node is red if it needs repair, and green only during a repair" (sample: Sample) {
  (lesson, movie) = film(prepare(sample.board(12)))
  var had_red = false, had_green = false
  for cue in lesson.cues {
    if lesson.chapters.any(chapter => chapter.span.begin == cue.span.begin) { had_green = false }
    seen = Picture.of(movie, last_moment(cue.span))
    red = seen.painted(:red)
    has_green = seen.painted(:green) != []
    if has_hole(cue.scene.figure) {
      expect red.size <= if had_red { 1 } else { 0 }
    } else {
      expect red
        == seen.root.nodes().filter(node => needs_repair(node, node == seen.root, sample.capacity))
    }

    expect had_red or had_green or not has_green
    had_red = red != []
    had_green = has_green
  }
}

// Each key that's in a node, with the height on the slide of that node.
fn rows_of(seen: Picture) -> Map<Int, F64> {
  Map.of_pairs(seen.root.nodes().flat_map(node => node.keys().map(key => (key, node.box.from.y))))
}

test "one key at most is gold, and a key is gold all the way from one row to another" (
  sample: Sample,
) {
  (lesson, movie) = film(prepare(sample.board(12)))
  var earlier = rows_of(Picture.of(movie, 0))
  for cue in lesson.cues {
    seen = Picture.of(movie, last_moment(cue.span))
    expect seen.gold_keys.size <= 1 and seen.loose_keys.all(key => seen.gold_keys == [key])

    rows = rows_of(seen)
    for key, row in rows {
      if earlier.get(key) == row { continue }
      expect seen.gold_keys == [key]
      expect picture.color_of_key(movie.at(cue.span.begin), key) == :gold
    }

    earlier = rows
  }
}

test "the last key to move up is no longer gold when the next sets off" {
  (lesson, movie) = film(prepare_list("start 1 2 3 4 5 6 insert 7"))
  cue = lesson.cues[7]
  expect cue.text == "The root splits. Its middle key, 4, moves up into a new root."
  marks = movie.at(cue.span.begin + 300)
  expect [4, 6].map(key => picture.color_of_key(marks, key)) == [:gold, :white]
}

// This leaves out a deleted key, which keeps its color as it fades.
test "the key to watch, and no other, is gold from the first moment of its scene" (
  sample: Sample,
  speed: timeline.Speed,
) {
  (lesson, movie) = film(prepare(sample.board(12), speed))
  for cue in lesson.cues {
    at_rest = Picture.of(movie, last_moment(cue.span))
    moving_time = rests(lesson, cue)[0] - cue.span.begin
    for percent in [0, 20, 50, 80] {
      marks = movie.at(cue.span.begin + moving_time * percent / 100)
      for key, _ in rows_of(at_rest) {
        expect (picture.color_of_key(marks, key) == :gold) == at_rest.gold_keys.has(key)
      }
    }
  }
}

// The repair that a student would predict from a picture.
data Prediction { side: Side, helper: DrawnNode, is_borrow: Bool, lowered: Int, is_between: Bool }

// A neighbor with a spare key comes first, and only then does its side count.
fn predict(seen: Picture, capacity: Capacity, preferred: Side) -> Prediction {
  short = seen.painted(:red)[0]
  parent = seen.root.nodes().filter(node => node.children().has(short))[0]
  row = parent.children()
  at = row.find(short) else panic("it's this node's child")
  var choices = List<Prediction>()
  for index, helper in row {
    if (index - at).abs() != 1 { continue }
    choices.push(Prediction {
      side: if index < at { :left } else { :right },
      helper,
      is_borrow: helper.keys().size > capacity / 2,
      lowered: parent.keys()[min(index, at)],
      is_between: 0 < at < row.size - 1,
    })
  }

  choices.sorted_by(choice => (not choice.is_borrow, choice.side != preferred))[0]
}

fn Prediction.caption(self) -> Text {
  if @is_borrow {
    "Its {@side.name} neighbor has {@helper.keys().size} keys and can spare one, so it borrows."
  } else if @is_between {
    "Neither neighbor can spare a key, so it merges with the {@side.name} one."
  } else {
    "Its only neighbor under this parent can't spare a key, so the two merge."
  }
}

test "at every level, the pictures and captions show the repair that a student would predict" (
  sample: Sample,
) {
  start = sample.script(30).operations.map(operation => operation.key)
  operations = start[..10].map(key => script.Operation { verb: :delete, key })
  board = storyboard.stage(Script { start, operations }, sample.capacity, sample.preferred)
  (lesson, movie) = film(prepare(board))
  times = lesson.cues.filter(cue => cue.voice == :narration).map(cue => last_moment(cue.span))
  for index, time in times {
    if not picture.words_on(movie.at(time)).join(" ").ends_with("one key short.") { continue }
    predicted = predict(Picture.of(movie, time), sample.capacity, sample.preferred)
    expect picture.words_on(movie.at(times[index + 1])).join(" ").ends_with(predicted.caption())
    expect Picture.of(movie, times[index + 1]).painted(:green).map(node => node.shown())
      == [predicted.helper.shown()]
    expect Picture.of(movie, times[index + 2]).painted(:red)[0].keys().has(predicted.lowered)
  }
}
