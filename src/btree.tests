// Writes a tree as, for example, "((1) 2 (3 4))".
fn Node.shown(self) -> Text {
  var parts = List<Text>()
  for index in 0..=@keys.size {
    if not @is_leaf() { parts.push(@children[index].shown()) }
    if @keys.get(index) is some(key) { parts.push("{key}") }
  }

  "({parts.join(" ")})"
}

fn tree_of(capacity: Capacity, keys: [Int]) -> Tree {
  var tree = Tree.new(capacity)
  for key in keys { _ = tree.insert(key) }
  tree
}

test "an overfull node splits around its middle key, or the lower of two" {
  expect tree_of(2, [1, 2, 3]).root.shown() == "((1) 2 (3))"
  expect tree_of(3, [1, 2, 3]).root.shown() == "(1 2 3)"
  expect tree_of(3, [4, 3, 2, 1]).root.shown() == "((1) 2 (3 4))"
  expect tree_of(4, [1, 2, 3, 4, 5]).root.shown() == "((1 2) 3 (4 5))"
}

test "splits spread up to the root" {
  var tree = tree_of(2, [1, 2, 3, 4, 5, 6])
  expect tree.insert(7) == [:split, :split]
  expect tree.root.shown() == "(((1) 2 (3)) 4 ((5) 6 (7)))"
}

test "a search gives its route, and where the key is or would go" {
  tree = tree_of(2, [10, 20, 30, 40, 50, 60, 70])
  expect tree.locate(60) == Location { route: [1], slot: 0, is_found: true }
  expect tree.locate(35) == Location { route: [0, 1], slot: 1, is_found: false }
  expect Tree.new(2).locate(1) == Location { route: [], slot: 0, is_found: false }
}

// What a walk through a whole tree finds.
data Survey {
  keys: List<Int> = [],
  leaf_depths: Set<Int> = Set(),
  sizes_below_root: List<Int> = [],
}

fn Survey.visit(edit self, node: Node, depth: Int) {
  if depth > 0 { @sizes_below_root.push(node.keys.size) }
  if node.children.is_empty() { @leaf_depths.add(depth) }
  for index, child in node.children {
    @visit(child, depth + 1)
    if index + 1 < node.children.size { @keys.push(node.keys[index]) }
  }

  if node.children.is_empty() { @keys.extend(node.keys) }
}

fn expect_b_tree(tree: Tree, stored: Set<Int>) {
  var survey = Survey {}
  survey.visit(tree.root, 0)
  expect survey.keys == stored.keys().sorted()
  expect survey.leaf_depths.size == 1
  expect tree.root.keys.size <= tree.capacity
  expect survey.sizes_below_root.all(size => tree.capacity / 2 <= size <= tree.capacity)
}

type SmallCapacity = Int where 2 <= it <= 7

test "the tree behaves as a set, and is a B-tree after every operation" (
  capacity: SmallCapacity,
  keys: List<i8>,
) {
  var tree = Tree.new(capacity), stored = Set<Int>()
  for key in keys {
    expect tree.locate(key).is_found == stored.has(key)
    _ = tree.insert(key)
    stored.add(key)
    expect_b_tree(tree, stored)
  }
}
