// Writes a gap as _ and a missing branch as ?.
fn Figure.shown(self) -> Text {
  var parts = List<Text>()
  for index in 0..=@cells.size {
    if not @is_leaf() { parts.push(@branches[index]?.shown() else "?") }
    if index < @cells.size { parts.push(@cells[index].map(key => "{key}") else "_") }
  }

  "({parts.join(" ")})"
}

fn leaf(keys: [Int]) -> btree.Node { btree.Node { keys } }

fn inner(keys: [Int], children: [btree.Node]) -> btree.Node { btree.Node { keys, children } }

fn figure_of(node: btree.Node) -> Figure {
  var ids = Ids()
  Figure.of(node, edit ids)
}

test "a split lifts a key, and then divides the node" {
  var figure = figure_of(inner([4], [leaf([1, 2, 3]), leaf([5])]))
  figure.lift_key(0, 1)
  expect figure.shown() == "((1 _ 3) 2 ? 4 (5))"
  figure.divide(0, 1, 99)
  expect figure.shown() == "((1) 2 (3) 4 (5))"
  expect figure.child(1).id == 99
}

test "a borrow lowers the separator, raises a key, and hands over a branch" {
  lender = inner([2, 4], [leaf([1]), leaf([3]), leaf([5])])
  var figure = figure_of(inner([6], [lender, inner([], [leaf([7])])]))
  figure.lower_separator(1, :left)
  expect figure.shown() == "(((1) 2 (3) 4 (5)) _ (? 6 (7)))"
  figure.raise_spare_key(1, :left)
  expect figure.shown() == "(((1) 2 (3) _ (5)) 4 (? 6 (7)))"
  expect figure.keys() == [1, 2, 3, 5, 4, 6, 7]
  figure.hand_over_branch(1, :left)
  expect figure.shown() == "(((1) 2 (3)) 4 ((5) 6 (7)))"
  expect figure.height() == 2
}

test "a leaf has no branch to hand over" {
  var figure = figure_of(inner([1], [leaf([]), leaf([2, 3])]))
  figure.lower_separator(0, :right)
  figure.raise_spare_key(0, :right)
  expect figure.shows(inner([2], [leaf([1]), leaf([3])]))
  expect not figure.shows(inner([2], [leaf([1]), leaf([4])]))
}

test "a merge lowers the separator, and then joins the nodes" {
  var figure = figure_of(inner([2], [inner([], [leaf([1])]), inner([4], [leaf([3]), leaf([5])])]))
  figure.lower_separator(0, :right)
  expect figure.shown() == "(((1) 2 ?) _ ((3) 4 (5)))"
  figure.join(0, :right)
  expect figure.shown() == "(((1) 2 (3) 4 (5)))"
}

test "an edit leaves earlier scenes as they were" {
  earlier = figure_of(inner([2], [leaf([1]), leaf([3])]))
  var later = copy earlier
  later.edit_at([1], node => node.cells.push(4))
  expect earlier.shown() == "((1) 2 (3))" and later.descendant([1]).shown() == "(3 4)"
}
