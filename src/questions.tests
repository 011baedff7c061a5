import ./samples { Sample }
import ./script { Operation }

fn ask(capacity: Capacity, text: Str, wanted: Size) -> List<Question> {
  pose(storyboard.stage(script.parse(text), capacity, :left), wanted)
}

fn asked_at(text: Str, wanted: Size) -> List<Size> {
  ask(2, text, wanted).map(question => question.act_index)
}

test "more repairs come first, then a change of height, and questions stay in order" {
  // 3 splits the root, 5 splits a leaf, and 7 splits a leaf and the root.
  lesson = "insert 1 2 3 4 5 6 7"
  expect asked_at(lesson, 0) == []
  expect asked_at(lesson, 1) == [6]
  expect asked_at(lesson, 2) == [2, 6]
  expect asked_at(lesson, 9) == [2, 4, 6]
}

test "among equals, a new kind of repair beats a repeat" {
  // Inserting 90 and 12 each splits a leaf, and deleting 50 merges two.
  expect asked_at("start 10 20 30 40 50 60 70 80 insert 90 11 12 delete 50", 2) == [0, 3]
}

test "an operation with no repair is never asked about" {
  expect asked_at("insert 1 2 1 search 1 delete 5 1", 3) == []
}

test "answers say what happened" {
  expect ask(2, "start 1 2 3 4 5 6 insert 7", 1)[0].answer
    == "6 moved up. 2 nodes split, and the tree got taller."
  expect ask(2, "start 10 20 30 40 delete 10", 1)[0].answer
    == "It borrowed from its right neighbor, and 20 came down. "
      + "1 level needed repair, and the tree kept its height."
  expect ask(2, "start 1 2 3 4 5 6 7 delete 7", 1)[0].answer
    == "It merged with its left neighbor, and 6 came down. "
      + "2 levels needed repair, and the tree got shorter."
}

test "the hint about two middle keys is only given when there are two" {
  expect ask(3, "insert 1 2 3 4", 1)[0].prompt.contains("the lower one")
  expect not ask(2, "insert 1 2 3", 1)[0].prompt.contains("the lower one")
}

test "a deletion's hint names the preferred side, even if the leaf has no neighbor there" {
  preferred = each(Side.all)
  board = storyboard.stage(script.parse("start 1 2 3 4 5 delete {each(1, 3, 5)}"), 2, preferred)
  expect pose(board, 1)[0].prompt
    .ends_with("(If either neighbor would do, it uses the {preferred.name} one.)")
}

// The rest works out what an operation did from the trees before and after it. It looks at no
// scene, and at no repair that the tree reports.

// Each key's height above the leaves.
fn levels_of(node: btree.Node) -> List<(Int, Int)> {
  node.keys.map(key => (key, height_of(node))) + node.children.flat_map(child => levels_of(child))
}

fn height_of(node: btree.Node) -> Int {
  if node.is_leaf() { 0 } else { 1 + height_of(node.children[0]) }
}

data Outcome {
  leaf_key: Int,         // The key that arrived in a leaf, or left one.
  asked: Map<Int, Int>,  // Each key's level just after that, which is when the question comes.
  answered: Map<Int, Int>,
  levels_gained: Int,
}

fn outcome_of(operation: Operation, before: btree.Node, after: btree.Node) -> Outcome {
  var asked = Map.of_pairs(levels_of(before)), leaf_key = operation.key
  if operation.verb == :insert and not asked.has(leaf_key) { asked[leaf_key] = 0 }
  if operation.verb == :delete and asked.swap_remove(leaf_key) is some(level) and level > 0 {
    leaf_key = asked.keys().filter(key => key < operation.key).max() else panic("no predecessor")
    asked[leaf_key] = level
  }

  answered = Map.of_pairs(levels_of(after))
  Outcome { leaf_key, asked, answered, levels_gained: height_of(after) - height_of(before) }
}

fn outcomes_of(sample: Sample, length: Size) -> List<Outcome> {
  lesson = sample.script(length)
  var tree = btree.Tree(sample.capacity), outcomes = List<Outcome>()
  for key in lesson.start { _ = tree.insert(key) }
  for operation in lesson.operations {
    before = copy tree.root
    if operation.verb == :insert { _ = tree.insert(operation.key) }
    if operation.verb == :delete { _ = tree.delete(operation.key, sample.preferred) }
    outcomes.push(outcome_of(operation, before, tree.root))
  }

  outcomes
}

// The keys above a level are what divide it into nodes, so they change just when it's repaired.
fn Outcome.rose_from(self, level: Int) -> List<Int> {
  @asked.keys().filter(key => @asked[key] <= level < @answered[key])
}

fn Outcome.sank_to(self, level: Int) -> List<Int> {
  @asked.keys().filter(key => @answered[key] <= level < @asked[key])
}

type Kind = split | borrow | merge

fn Outcome.repairs(self) -> List<Kind> {
  var repairs = List<Kind>()
  for level in 0..=(@asked.values().max() else 0) {
    match (@rose_from(level).size, @sank_to(level).size) {
      (0, 0) => {}
      (1, 0) => repairs.push(:split)
      (1, 1) => repairs.push(:borrow)
      (0, 1) => repairs.push(:merge)
      else => panic("a level was repaired twice")
    }
  }

  repairs
}

fn Outcome.told(self) -> Text {
  repairs = @repairs()
  height = ["got shorter", "kept its height", "got taller"][@levels_gained + 1]
  if repairs[0] == :split {
    nodes = repairs.count(kind => kind == :split).with_noun("node", "nodes")
    return "{@rose_from(0)[0]} moved up. {nodes} split, and the tree {height}."
  }

  key = @sank_to(0)[0]
  how = if repairs[0] == :borrow { "borrowed from" } else { "merged with" }
  side = if key < @leaf_key { "left" } else { "right" }
  "It {how} its {side} neighbor, and {key} came down. "
    + "{repairs.size.with_noun("level", "levels")} needed repair, and the tree {height}."
}

test "every answer is what the trees before and after show" (sample: Sample) {
  outcomes = outcomes_of(sample, 40)
  quiz = pose(sample.board(40), 40)
  expect quiz.size == outcomes.count(outcome => outcome.repairs() != [])
  for question in quiz {
    outcome = outcomes[question.act_index]
    expect question.answer == outcome.told()
    expect question.prompt.contains("overfull leaf") == (outcome.repairs()[0] == :split)
    expect question.prompt.contains("short leaf") == (outcome.repairs()[0] != :split)
  }
}

type FewQuestions = Int where 0 <= it <= 8

test "the questions are at the operations that the trees show to be most eventful" (
  sample: Sample,
  wanted: FewQuestions,
) {
  outcomes = outcomes_of(sample, 40)
  runs = outcomes.map(outcome => outcome.repairs())
  ranked = List
    .filled_by(40, index => index)
    .filter(index => runs[index] != [])
    .sorted_by(index => {
      times_seen = runs[..index].count(run => run == runs[index])
      (-runs[index].size, outcomes[index].levels_gained == 0, times_seen, index)
    })

  quiz = pose(sample.board(40), wanted)
  expect quiz.map(question => question.act_index) == ranked.first_items(wanted).sorted()
}
