import random

// Writes a tree as, for example, "((1) 2 (3 4))".
fn Node.shown(self) -> Text {
  var parts = List<Text>()
  for index in 0..=@keys.size {
    if not @is_leaf() { parts.push(@children[index].shown()) }
    if @keys.get(index) is some(key) { parts.push("{key}") }
  }

  "({parts.join(" ")})"
}

fn tree_of(capacity: Capacity, keys: [Int]) -> Tree {
  var tree = Tree.new(capacity)
  for key in keys { _ = tree.insert(key) }
  tree
}

test "an overfull node splits around its middle key, or the lower of two" {
  expect tree_of(2, [1, 2, 3]).root.shown() == "((1) 2 (3))"
  expect tree_of(3, [1, 2, 3]).root.shown() == "(1 2 3)"
  expect tree_of(3, [4, 3, 2, 1]).root.shown() == "((1) 2 (3 4))"
  expect tree_of(4, [1, 2, 3, 4, 5]).root.shown() == "((1 2) 3 (4 5))"
}

test "splits spread up to the root" {
  var tree = tree_of(2, [1, 2, 3, 4, 5, 6])
  expect tree.insert(7) == [:split, :split]
  expect tree.root.shown() == "(((1) 2 (3)) 4 ((5) 6 (7)))"
}

test "a search gives its route, and where the key is or would go" {
  tree = tree_of(2, [10, 20, 30, 40, 50, 60, 70])
  expect tree.locate(60) == Location { route: [1], slot: 0, is_found: true }
  expect tree.locate(35) == Location { route: [0, 1], slot: 1, is_found: false }
  expect Tree.new(2).locate(1) == Location { route: [], slot: 0, is_found: false }
}

// Deletes 40 from the middle leaf of ((10) 30 (40) 50 (60)), after inserting `extra`.
fn delete_between(extra: [Int], preferred: Side) -> (List<Repair>, Text) {
  var tree = tree_of(2, [10, 30, 40, 50, 60])
  for key in extra { _ = tree.insert(key) }
  repairs = tree.delete(40, preferred)
  (repairs, tree.root.shown())
}

test "a short node borrows from the left, or else from the right, or else merges" {
  expect delete_between([20, 70], :left) == ([:borrow(:left)], "((10) 20 (30) 50 (60 70))")
  expect delete_between([70], :left) == ([:borrow(:right)], "((10) 30 (50) 60 (70))")
  expect delete_between([], :left) == ([:merge(:left)], "((10 30) 50 (60))")
}

test "one that prefers the right borrows from there, or else from the left, or else merges" {
  expect delete_between([20, 70], :right) == ([:borrow(:right)], "((10 20) 30 (50) 60 (70))")
  expect delete_between([20], :right) == ([:borrow(:left)], "((10) 20 (30) 50 (60))")
  expect delete_between([], :right) == ([:merge(:right)], "((10) 30 (50 60))")
}

test "a node with one neighbor uses it, whichever side is preferred" {
  preferred = each(Side.all)
  var tree = tree_of(2, [10, 20, 30, 40, 50, 35])
  expect tree.delete(50, preferred) == [:borrow(:left)]
  expect tree.delete(40, preferred) == [:merge(:left)]
  expect tree.delete(10, preferred) == [:borrow(:right)]
  expect tree.delete(20, preferred) == [:merge(:right)]
}

// Empties the middle one of (20), (60) and (100), above the leaves, after inserting `extra`.
fn repair_above_leaves(extra: [Int], preferred: Side) -> Repair {
  var tree = tree_of(2, [10, 20, 30, 40, 50, 60, 70, 80, 90, 100, 110])
  for key in extra { _ = tree.insert(key) }
  tree.delete(50, preferred)[1]
}

test repair_above_leaves {
  [1, 2, 120, 130], :left  => :borrow(:left)
  [1, 2, 120, 130], :right => :borrow(:right)
  [120, 130], :left        => :borrow(:right)
  [1, 2], :right           => :borrow(:left)
  [], :left                => :merge(:left)
  [], :right               => :merge(:right)
}

test "merges spread up, and an emptied root is dropped" {
  var tree = tree_of(2, [1, 2, 3, 4, 5, 6, 7])
  expect tree.delete(1, each(Side.all)) == [:merge(:right), :merge(:right)]
  expect tree.root.shown() == "((2 3) 4 (5) 6 (7))"
}

test "a node above the leaves borrows a branch along with a key" {
  var tree = tree_of(2, [1, 2, 3, 4, 5, 6, 7, 8, 9])
  expect tree.delete(1, each(Side.all)) == [:merge(:right), :borrow(:right)]
  expect tree.root.shown() == "(((2 3) 4 (5)) 6 ((7) 8 (9)))"
}

test "a key above the leaves is replaced by its predecessor" {
  var tree = tree_of(2, [10, 30, 40, 20])
  expect tree.delete(30, each(Side.all)) == []
  expect tree.root.shown() == "((10) 20 (40))"
}

// What a walk through a whole tree finds.
data Survey {
  keys: List<Int> = [],
  leaf_depths: Set<Int> = Set(),
  sizes_below_root: List<Int> = [],
}

fn Survey.visit(edit self, node: Node, depth: Int) {
  if depth > 0 { @sizes_below_root.push(node.keys.size) }
  if node.children.is_empty() { @leaf_depths.add(depth) }
  for index, child in node.children {
    @visit(child, depth + 1)
    if index + 1 < node.children.size { @keys.push(node.keys[index]) }
  }

  if node.children.is_empty() { @keys.extend(node.keys) }
}

fn expect_b_tree(tree: Tree, stored: Set<Int>) {
  var survey = Survey {}
  survey.visit(tree.root, 0)
  expect survey.keys == stored.keys().sorted()
  expect survey.leaf_depths.size == 1
  expect tree.root.keys.size <= tree.capacity
  expect survey.sizes_below_root.all(size => tree.capacity / 2 <= size <= tree.capacity)
}

type SmallCapacity = Int where 2 <= it <= 7

test "the tree behaves as a set, and is a B-tree after every operation" (
  capacity: SmallCapacity,
  preferred: Side,
  seed: u64,
) {
  var tree = Tree.new(capacity), stored = Set<Int>(), rng = random.new(seed)
  for step in 0..300 {
    key = rng.below(80)
    expect tree.locate(key).is_found == stored.has(key)

    // The tree mostly grows at first, and mostly shrinks later.
    if rng.below(300) >= step {
      _ = tree.insert(key)
      stored.add(key)
    } else {
      _ = tree.delete(key, preferred)
      _ = stored.swap_remove(key)
    }

    expect_b_tree(tree, stored)
  }

  for key in stored { _ = tree.delete(key, preferred) }
  expect tree.root == Node {}
}
