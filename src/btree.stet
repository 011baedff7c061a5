// A B-tree that reports the repairs that it makes. It knows nothing about pictures.
must only panic explicitly

part proofs/btree

// The most keys that a node may hold. With less than 2, a split would leave an empty node.
pub type Capacity = Int where it >= 2

// The fewest keys that a node other than the root may hold.
pub fn min_keys(capacity: Capacity) -> Int { capacity / 2 }

// A leaf has no children, and any other node has one more child than it has keys.
pub data Node { keys: List<Int> = [], children: List<Node> = [] }

pub type Side = left | right

// An operation's first repair is to a leaf, and each later one is to the parent of the one before.
pub type Repair = split | borrow(from: Side) | merge(into: Side)

// Where a search ends: at the key if it's stored, and otherwise in the leaf where it would go.
pub data Location {
  route: List<Size>,  // The child to take at each level, from the root down.
  slot: Size,
  is_found: Bool,
}

pub type Tree { pub readonly capacity: Capacity, pub readonly root: Node }
  // The keys are in order.
  claim is_ascending(in_order(@root))

  // All leaves are at the same depth, and no node is overfull or short.
  claim is_balanced(@root)
  claim is_filled_below(@root, @capacity) and @root.keys.size <= @capacity
  claim @root.is_leaf() or @root.keys.size > 0

// Every key in a subtree, as they're read from left to right.
spec fn in_order(node: Node) -> [Int] { interleaved(node.children, node.keys) }

spec fn interleaved(children: [Node], keys: [Int]) -> [Int] {
  if children.size == 0 { return keys }
  if keys.size == 0 { return in_order(children[0]) }
  in_order(children[0]) + [keys[0]] + interleaved(children[1..], keys[1..])
}

spec fn is_ascending(keys: [Int]) -> Bool {
  every later in 0..keys.size {
    every earlier in 0..later { keys[earlier] < keys[later] }
  }
}

spec fn with_key(keys: [Int], key: Int) -> [Int] {
  keys.filter(other => other < key) + [key] + keys.filter(other => other > key)
}

spec fn without_key(keys: [Int], key: Int) -> [Int] { keys.filter(other => other != key) }

spec fn height(node: Node) -> Int {
  claim result >= 0

  if node.children.size == 0 { 0 } else { 1 + height(node.children[0]) }
}

spec fn node_count(node: Node) -> Int { 1 + node.children.sum(child => node_count(child)) }

spec fn is_balanced(node: Node) -> Bool {
  (node.children.size == 0 or node.children.size == node.keys.size + 1)
    and every child in node.children { is_balanced(child) and height(child) == height(node) - 1 }
}

spec fn is_filled(node: Node, capacity: Int) -> Bool {
  capacity / 2 <= node.keys.size <= capacity
    and every child in node.children { is_filled(child, capacity) }
}

spec fn is_filled_below(node: Node, capacity: Int) -> Bool {
  every child in node.children { is_filled(child, capacity) }
}

spec fn is_never_empty(node: Node) -> Bool {
  node.keys.size > 0 and every child in node.children { is_never_empty(child) }
}

spec fn has_leaf_at(node: Node, depth: Int) -> Bool {
  if node.children.size == 0 { return depth == 0 }
  any child in node.children { has_leaf_at(child, depth - 1) }
}

pub proof fn leaves_are_level(tree: Tree, one: Int, other: Int) {
  require has_leaf_at(tree.root, one), has_leaf_at(tree.root, other)
  claim one == other

  leaf_is_at_height(tree.root, one)
  leaf_is_at_height(tree.root, other)
}

// Whether a neighbor of this child would still be half full with one key less.
spec fn has_lender(parent: Node, index: Int, capacity: Int) -> Bool {
  any other, child in parent.children {
    (other == index - 1 or other == index + 1) and child.keys.size - 1 >= capacity / 2
  }
}

// A short child borrows whenever a neighbor can spare a key, and merges only otherwise. Either way
// it uses the neighbor on the preferred side if that one will do.
spec fn repair_due(parent: Node, index: Int, capacity: Int, preferred: Side) -> Repair {
  first_choice = if preferred == :left { index - 1 } else { index + 1 }
  other_side: Side = if preferred == :left { :right } else { :left }
  is_there = 0 <= first_choice < parent.children.size
  if not has_lender(parent, index, capacity) {
    return :merge(if is_there { preferred } else { other_side })
  }

  is_able = is_there and parent.children[first_choice].keys.size > capacity / 2
  :borrow(if is_able { preferred } else { other_side })
}

// The repairs that deleting a key calls for, from the leaf up, going by the tree before it's
// deleted.
spec fn repairs_due(node: Node, key: Int, capacity: Int, preferred: Side) -> [Repair] {
  index = node.keys.find_where(stored => stored >= key) else node.keys.size
  if index >= node.children.size { return [] }

  // If the key is here, it's the predecessor that leaves the child.
  child = node.children[index]
  taken = if node.keys.get(index) == key { in_order(child).last() else key } else { key }
  below = repairs_due(child, taken, capacity, preferred)
  is_short = loses_key(child, taken, below) and child.keys.size - 1 < capacity / 2
  if is_short { below + [repair_due(node, index, capacity, preferred)] } else { below }
}

// A leaf loses a key if it held the deleted one, and any other node if two of its children merge.
spec fn loses_key(node: Node, key: Int, repairs: [Repair]) -> Bool {
  if node.children.size == 0 { return node.keys.has(key) }
  repairs.size == height(node) and repairs.last() is some(:merge(_))
}

spec fn merge_count(repairs: [Repair]) -> Int { repairs.count(repair => repair is :merge(_)) }

pub fn Tree.new(capacity: Capacity) -> Tree {
  claim result.capacity == capacity and in_order(result.root) == []

  Tree { capacity, root: Node {} }
}

pub fn Tree.locate(self, key: Int) -> Location {
  claim result.is_found == in_order(@root).has(key)

  @root.locate(key)
}

// Does nothing if the key is already stored.
pub fn Tree.insert(edit self, key: Int) -> List<Repair> {
  claim in_order(@root) == with_key(in_order(old @root), key) and @capacity == old @capacity

  // Every split that's reported makes a node, and the only other that's made is a new root.
  claim every repair in result { repair == :split }
  claim 0 <= height(@root) - height(old @root) <= 1
  claim node_count(@root) - node_count(old @root) == result.size + height(@root) - height(old @root)

  var repairs = @root.insert(key, @capacity)
  if @root.keys.size > @capacity {
    @root = Node { children: [replace(edit @root, Node {})] }
    @root.split_child(0, min_keys(@capacity))
    repairs.push(:split)
  }

  repairs
}

// Does nothing if the key isn't stored. A key above the leaves is replaced by its predecessor.
// If either neighbor would do, a short node uses the one on the `preferred` side.
pub fn Tree.delete(edit self, key: Int, preferred: Side) -> List<Repair> {
  claim in_order(@root) == without_key(in_order(old @root), key) and @capacity == old @capacity
  claim result == repairs_due(old @root, key, @capacity, preferred)

  // No node is lost except by one of those merges, or as an emptied root.
  claim 0 <= height(old @root) - height(@root) <= 1
  claim node_count(old @root) - node_count(@root)
    == merge_count(result) + height(old @root) - height(@root)

  repairs = @root.delete(key, @capacity, preferred)
  if @root.keys.is_empty() and not @root.is_leaf() { @root = @root.children.remove(0) }
  repairs
}

pub fn Node.is_leaf(self) -> Bool { @children.is_empty() }

// The position of the first key that isn't below `key`, which is also the child to look in.
fn Node.slot_for(self, key: Int) -> Size {
  @keys.find_where(stored => stored >= key) else @keys.size
}

fn Node.locate(self, key: Int) -> Location {
  proved require is_balanced(self), is_ascending(in_order(self))
  claim result.is_found == in_order(self).has(key)

  slot = @slot_for(key)
  proof if not @is_leaf() { narrows_to_slot(self, key, slot) }
  is_found = @keys.get(slot) == key
  if is_found or @is_leaf() { return Location { route: [], slot, is_found } }

  var location = @children[slot].locate(key)
  location.route.insert(0, slot)
  location
}

// This may leave the node itself overfull, for its parent to repair.
fn Node.insert(edit self, key: Int, capacity: Capacity) -> List<Repair> {
  proved require is_ascending(in_order(self))
  proved require is_balanced(self), is_filled_below(self, capacity)
  claim is_balanced(self) and height(self) == height(old self)
  claim is_filled_below(self, capacity)
  claim old @keys.size <= @keys.size <= old @keys.size + 1
  claim in_order(self) == with_key(in_order(old self), key)
  claim every repair in result { repair == :split }
  claim node_count(self) == node_count(old self) + result.size

  slot = @slot_for(key)
  proof inserts_at_slot(self, key, slot)
  if @keys.get(slot) == key { return [] }
  if @is_leaf() {
    @keys.insert(slot, key)
    return []
  }

  var repairs = @children[slot].insert(key, capacity)
  proof around_child(self, slot)
  if @children[slot].keys.size > capacity {
    @split_child(slot, min_keys(capacity))
    repairs.push(:split)
  }

  repairs
}

// This may leave the node itself short, for its parent to repair.
fn Node.delete(edit self, key: Int, capacity: Capacity, preferred: Side) -> List<Repair> {
  proved require is_ascending(in_order(self))
  proved require is_balanced(self), is_filled_below(self, capacity)
  proved require @is_leaf() or @keys.size > 0
  claim is_balanced(self) and height(self) == height(old self)
  claim is_filled_below(self, capacity)
  claim old @keys.size - 1 <= @keys.size <= old @keys.size
  claim in_order(self) == without_key(in_order(old self), key)
  claim result == repairs_due(old self, key, capacity, preferred) and result.size <= height(self)
  claim (@keys.size < old @keys.size) == loses_key(old self, key, result)
  claim node_count(self) == node_count(old self) - merge_count(result)

  slot = @slot_for(key)
  proof deletes_at_slot(self, key, slot)
  is_here = @keys.get(slot) == key
  if @is_leaf() {
    if is_here { _ = @keys.remove(slot) }
    return []
  }

  proof if is_here and in_order(@children[slot]).size > 0 {
    without_last(in_order(@children[slot]))
  }

  proof filled_is_never_empty(@children[slot], capacity)
  if is_here { @keys[slot] = @children[slot].largest_key() }
  var repairs = @children[slot].delete(if is_here { @keys[slot] } else { key }, capacity, preferred)
  proof around_child(self, slot)
  if @children[slot].keys.size < min_keys(capacity) {
    repairs.push(@refill_child(slot, capacity, preferred))
  }

  repairs
}

fn Node.largest_key(self) -> Int {
  proved require is_balanced(self), is_never_empty(self)
  claim in_order(self).size > 0 and result == in_order(self)[in_order(self).size - 1]

  proof if not @is_leaf() { around_child(self, @keys.size) }
  if @is_leaf() { @keys[@keys.size - 1] } else { @children[@keys.size].largest_key() }
}

fn Node.can_spare(self, capacity: Capacity) -> Bool { @keys.size > min_keys(capacity) }

// Repairs a child that's one key short. Borrowing comes to the same as joining the two nodes and
// dividing them again one key further along.
fn Node.refill_child(edit self, index: Size, capacity: Capacity, preferred: Side) -> Repair {
  proved require is_balanced(self), @keys.size > 0, index < @children.size
  proved require @children[index].keys.size == capacity / 2 - 1
  proved require is_filled_below(@children[index], capacity)
  proved require every other, child in @children { other == index or is_filled(child, capacity) }
  claim is_balanced(self) and height(self) == height(old self)
  claim is_filled_below(self, capacity)
  claim in_order(self) == in_order(old self)

  // It borrows whenever a neighbor can spare a key, and merges only otherwise.
  claim (result is :borrow(_)) == has_lender(old self, index, capacity)
  claim (result is :merge(_)) == not has_lender(old self, index, capacity)
  claim result == repair_due(old self, index, capacity, preferred)
  claim node_count(self) == node_count(old self) - merge_count([result])

  // The parent only loses a key if no neighbor could have helped.
  claim @keys.size == old @keys.size - if has_lender(old self, index, capacity) { 0 } else { 1 }

  // It never reports one side and changes the other.
  claim if result is :borrow(:left) | :merge(:left) {
    every other in index + 1..old @children.size {
      @children[other - merge_count([result])] == old @children[other]
    }
  } else {
    every other in 0..index { @children[other] == old @children[other] }
  }

  has_left = index > 0
  has_right = index < @keys.size
  can_left_lend = has_left and @children[index - 1].can_spare(capacity)
  can_right_lend = has_right and @children[index + 1].can_spare(capacity)
  if can_left_lend and (preferred == :left or not can_right_lend) {
    kept = @children[index - 1].keys.size - 1
    @join_children(index - 1)
    @split_child(index - 1, kept)
    :borrow(:left)
  } else if can_right_lend {
    @join_children(index)
    @split_child(index, min_keys(capacity))
    :borrow(:right)
  } else if has_left and (preferred == :left or not has_right) {
    @join_children(index - 1)
    :merge(:left)
  } else {
    @join_children(index)
    :merge(:right)
  }
}

// Makes one node of the child at `index`, the key after it, and the next child.
fn Node.join_children(edit self, index: Size) {
  proved require is_balanced(self), index + 1 < @children.size
  spec left = (old @children)[index]
  spec right = (old @children)[index + 1]
  claim @keys == (old @keys).without(index) and @children.size == old @children.size - 1
  claim @children[index].keys == left.keys + [old @keys[index]] + right.keys
  claim @children[index].children == left.children + right.children
  claim every other in 0..index { @children[other] == old @children[other] }
  claim every other in index + 1..@children.size { @children[other] == old @children[other + 1] }
  claim in_order(self) == in_order(old self)
  claim is_balanced(self) and height(self) == height(old self)
  claim node_count(self) == node_count(old self) - 1

  separator = @keys.remove(index)
  sibling = @children.remove(index + 1)

  edit child = @children[index]
  child.keys.push(separator)
  child.keys.append(sibling.keys)
  child.children.append(sibling.children)
  proof joining_keeps_order(old self, self, index)
}

// The child keeps its first `kept` keys. The next moves up here, and the rest go to a new sibling.
fn Node.split_child(edit self, index: Size, kept: Size) {
  proved require is_balanced(self), index < @children.size, kept < @children[index].keys.size
  spec whole = (old @children)[index]
  claim @keys.size == old @keys.size + 1 and @children.size == old @children.size + 1
  claim @children[index].keys + [@keys[index]] + @children[index + 1].keys == whole.keys
  claim @children[index].keys.size == kept
  claim @children[index].children + @children[index + 1].children == whole.children
  claim every other in 0..index { @children[other] == old @children[other] }
  claim every other in index + 2..@children.size { @children[other] == old @children[other - 1] }
  claim in_order(self) == in_order(old self)
  claim is_balanced(self) and height(self) == height(old self)
  claim node_count(self) == node_count(old self) + 1

  edit child = @children[index]
  var sibling = Node { keys: child.keys.split_off(kept + 1) }
  if not child.is_leaf() { sibling.children = child.children.split_off(kept + 1) }
  separator = child.keys.remove(kept)

  @keys.insert(index, separator)
  @children.insert(index + 1, sibling)
  proof joining_keeps_order(self, old self, index)
}
