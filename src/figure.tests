// Writes a gap as _ and a missing branch as ?. A picture can't show a missing branch, or a gap
// that's a node's only cell, so `as_drawn` leaves those out, to compare with DrawnNode.shown.
pub fn outline(node: Figure, as_drawn: Bool = false) -> Text {
  var parts = List<Text>()
  for index in 0..=node.cells.size {
    if not node.is_leaf() {
      parts.push(node.branches[index].map(child => outline(child, as_drawn)) else "?")
    }

    if index < node.cells.size { parts.push(node.cells[index].map(key => "{key}") else "_") }
  }

  if as_drawn {
    parts.retain(part => part != "?" and (part != "_" or node.cells.size > 1))
  }

  "({parts.join(" ")})"
}

fn leaf(keys: [Int]) -> btree.Node { btree.Node { keys } }

fn inner(keys: [Int], children: [btree.Node]) -> btree.Node { btree.Node { keys, children } }

fn figure_of(node: btree.Node) -> Figure {
  var ids = Ids()
  Figure.of(node, edit ids)
}

test "a split lifts a key, and then divides the node" {
  var figure = figure_of(inner([4], [leaf([1, 2, 3]), leaf([5])]))
  figure.lift_key(0, 1)
  expect outline(figure) == "((1 _ 3) 2 ? 4 (5))"
  figure.divide(0, 1, 99)
  expect outline(figure) == "((1) 2 (3) 4 (5))"
  expect figure.child(1).id == 99
}

test "a borrow lowers the separator, raises a key, and hands over a branch" {
  lender = inner([2, 4], [leaf([1]), leaf([3]), leaf([5])])
  var figure = figure_of(inner([6], [lender, inner([], [leaf([7])])]))
  figure.lower_separator(1, :left)
  expect outline(figure) == "(((1) 2 (3) 4 (5)) _ (? 6 (7)))"
  figure.raise_spare_key(1, :left)
  expect outline(figure) == "(((1) 2 (3) _ (5)) 4 (? 6 (7)))"
  expect figure.keys() == [1, 2, 3, 5, 4, 6, 7]
  figure.hand_over_branch(1, :left)
  expect outline(figure) == "(((1) 2 (3)) 4 ((5) 6 (7)))"
  expect figure.height() == 2
}

test "a leaf has no branch to hand over" {
  var figure = figure_of(inner([1], [leaf([]), leaf([2, 3])]))
  figure.lower_separator(0, :right)
  figure.raise_spare_key(0, :right)
  expect figure.shows(inner([2], [leaf([1]), leaf([3])]))
  expect not figure.shows(inner([2], [leaf([1]), leaf([4])]))
}

test "a merge lowers the separator, and then joins the nodes" {
  var figure = figure_of(inner([2], [inner([], [leaf([1])]), inner([4], [leaf([3]), leaf([5])])]))
  figure.lower_separator(0, :right)
  expect outline(figure) == "(((1) 2 ?) _ ((3) 4 (5)))"
  figure.join(0, :right)
  expect outline(figure) == "(((1) 2 (3) 4 (5)))"
}

test "an edit leaves earlier scenes as they were" {
  earlier = figure_of(inner([2], [leaf([1]), leaf([3])]))
  var later = copy earlier
  later.edit_at([1], node => node.cells.push(4))
  expect outline(earlier) == "((1) 2 (3))" and outline(later.descendant([1])) == "(3 4)"
}
