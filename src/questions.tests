import ./samples { Sample }
import ./script

fn ask(capacity: Capacity, text: Str, wanted: Size) -> List<Question> {
  pose(storyboard.stage(script.parse(text), capacity), wanted)
}

fn asked_at(text: Str, wanted: Size) -> List<Size> {
  ask(2, text, wanted).map(question => question.act_index)
}

test "more repairs come first, then a change of height, and questions stay in order" {
  // 3 splits the root, 5 splits a leaf, and 7 splits a leaf and the root.
  lesson = "insert 1 2 3 4 5 6 7"
  expect asked_at(lesson, 0) == []
  expect asked_at(lesson, 1) == [6]
  expect asked_at(lesson, 2) == [2, 6]
  expect asked_at(lesson, 9) == [2, 4, 6]
}

test "among equals, a new kind of repair beats a repeat" {
  // Inserting 90 and 12 each splits a leaf, and deleting 50 merges two.
  expect asked_at("start 10 20 30 40 50 60 70 80 insert 90 11 12 delete 50", 2) == [0, 3]
}

test "an operation with no repair is never asked about" {
  expect asked_at("insert 1 2 1 search 1 delete 5 1", 3) == []
}

test "answers say what happened" {
  expect ask(2, "start 1 2 3 4 5 6 insert 7", 1)[0].answer
    == "6 moved up. 2 nodes split, and the tree got taller."
  expect ask(2, "start 10 20 30 40 delete 10", 1)[0].answer
    == "It borrowed from its right neighbor, and 20 came down. "
      + "1 level needed repair, and the tree kept its height."
  expect ask(2, "start 1 2 3 4 5 6 7 delete 7", 1)[0].answer
    == "It merged with its left neighbor, and 6 came down. "
      + "2 levels needed repair, and the tree got shorter."
}

test "the hint about two middle keys is only given when there are two" {
  expect ask(3, "insert 1 2 3 4", 1)[0].prompt.contains("the lower one")
  expect not ask(2, "insert 1 2 3", 1)[0].prompt.contains("the lower one")
}

test "no operation that's passed over has more repairs than one that's asked about" (
  sample: Sample,
) {
  board = storyboard.stage(sample.script(30), sample.capacity)
  asked = pose(board, 3).map(question => question.act_index)
  expect asked.size == min(3, board.acts.count(act => not act.events.is_empty()))
  for index, act in board.acts {
    if asked.has(index) { continue }
    expect asked.all(chosen => board.acts[chosen].events.size >= act.events.size)
  }
}
