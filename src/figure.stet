// The tree as it's drawn. Halfway through a repair that isn't a B-tree: a cell may be a gap that a
// key has just left, and a branch may be missing until a subtree arrives.
import ./btree { Side }

pub type NodeId = Int

// Branches are frozen so that the scenes of a long lesson share all that they don't change.
pub data Figure {
  id: NodeId,  // This lets the animation follow a node from one scene to the next.
  cells: List<Int?> = [],
  branches: List<Frozen<Figure>?> = [],
}

pub type Ids { last: NodeId = 0 }

pub fn Ids.new() -> Ids { Ids {} }

pub fn Ids.next(edit self) -> NodeId {
  @last += 1
  @last
}

pub fn Figure.of(node: btree.Node, edit ids: Ids) -> Figure {
  var figure = Figure { id: ids.next() }
  for key in node.keys { figure.cells.push(key) }
  for child in node.children { figure.branches.push(Frozen.of(Figure.of(child, edit ids))) }
  figure
}

pub fn Figure.is_leaf(self) -> Bool { @branches.is_empty() }

pub fn Figure.height(self) -> Int {
  first = @branches.first_where(branch => branch is not none) else return 0
  1 + (first?.height() else 0)
}

pub fn Figure.key(self, slot: Int) -> Int { @cells[slot] else panic("the cell is a gap") }

pub fn Figure.own_keys(self) -> List<Int> { @cells.filter_map(cell => cell) }

pub fn Figure.child(self, index: Int) -> Frozen<Figure> {
  @branches[index] else panic("the branch is missing")
}

pub fn Figure.descendant(self, route: [Size]) -> Figure {
  [index, ..] = route else return self
  @child(index).descendant(route[1..])
}

// Every key in the picture, in the order that a walk from left to right meets them.
pub fn Figure.keys(self) -> List<Int> {
  var keys = List<Int>()
  @add_keys(edit keys)
  keys
}

fn Figure.add_keys(self, edit keys: List<Int>) {
  for index in 0..=@cells.size {
    if not @is_leaf() and @branches[index] is some(child) { child.add_keys(edit keys) }
    if index < @cells.size and @cells[index] is some(key) { keys.push(key) }
  }
}

pub fn Figure.each_leaf(self, visit: fn(Figure)) {
  if @is_leaf() { visit(self) }
  for branch in @branches {
    if branch is some(child) { child.each_leaf(visit) }
  }
}

pub fn Figure.shows(self, node: btree.Node) -> Bool {
  @cells.size == node.keys.size
    and @branches.size == node.children.size
    and (every slot, key in node.keys { @cells[slot] == key })
    and (every index, child in node.children { @branches[index]?.shows(child) == true })
}

pub fn Figure.edit_at(edit self, route: [Size], change: fn(edit Figure)) {
  [index, ..] = route else return change(edit self)
  edit child = @branches[index] else panic("the branch is missing")
  child.edit_value(figure => figure.edit_at(route[1..], change))
}

fn Figure.set_child(edit self, index: Int, take child: Figure) {
  @branches[index] = Frozen.of(child)
}

// The rest are the stages of the repairs. Each is called on the parent of the node that's being
// repaired, which is at `index`. None moves more than one key from one level to another.

// A split begins with one key moving up, which leaves a gap.
pub fn Figure.lift_key(edit self, index: Size, slot: Size) {
  var child = @child(index).into_owned()
  @cells.insert(index, child.cells[slot].take())
  @branches.insert(index + 1, none)
  @set_child(index, child)
}

// A split ends with the node coming apart at that gap.
pub fn Figure.divide(edit self, index: Size, gap: Size, new_id: NodeId) {
  var child = @child(index).into_owned()
  var sibling = Figure { id: new_id, cells: child.cells.split_off(gap + 1) }
  if not child.is_leaf() { sibling.branches = child.branches.split_off(gap + 1) }
  child.cells.truncate(gap)
  @set_child(index, child)
  @set_child(index + 1, sibling)
}

pub fn neighbor_index(index: Size, side: Side) -> Int {
  if side == :left { index - 1 } else { index + 1 }
}

// The position of the parent's key that's between a child and its neighbor.
pub fn separator_slot(index: Size, side: Side) -> Int { min(index, neighbor_index(index, side)) }

// The position of a list's item that's furthest to one side.
pub fn end_slot(size: Size, side: Side) -> Int {
  if side == :left { 0 } else { size - 1 }
}

pub table opposite(side: Side) -> Side {
  :left  => :right
  :right => :left
}

// A borrow or a merge begins with the separator coming down into the short node.
pub fn Figure.lower_separator(edit self, index: Size, side: Side) {
  var child = @child(index).into_owned()
  separator = @cells[separator_slot(index, side)].take()
  child.cells.insert(end_slot(child.cells.size + 1, side), separator)
  if not child.is_leaf() {
    child.branches.insert(end_slot(child.branches.size + 1, side), none)
  }

  @set_child(index, child)
}

// In a borrow, the neighbor's nearest key then fills the gap in the parent.
pub fn Figure.raise_spare_key(edit self, index: Size, side: Side) {
  var lender = @child(neighbor_index(index, side)).into_owned()
  nearest = end_slot(lender.cells.size, opposite(side))
  @cells[separator_slot(index, side)] = lender.cells[nearest].take()

  // Above the leaves, the gap stays until the branch beside it has been handed over.
  if lender.is_leaf() { _ = lender.cells.remove(nearest) }
  @set_child(neighbor_index(index, side), lender)
}

// A borrow above the leaves ends with the neighbor's nearest branch changing parents.
pub fn Figure.hand_over_branch(edit self, index: Size, side: Side) {
  var child = @child(index).into_owned()
  var lender = @child(neighbor_index(index, side)).into_owned()
  _ = lender.cells.remove(end_slot(lender.cells.size, opposite(side)))
  branch = lender.branches.remove(end_slot(lender.branches.size, opposite(side)))
  child.branches[end_slot(child.branches.size, side)] = branch
  @set_child(index, child)
  @set_child(neighbor_index(index, side), lender)
}

// A merge ends with the two nodes becoming one, which closes the gap in the parent.
pub fn Figure.join(edit self, index: Size, side: Side) {
  first = separator_slot(index, side)
  left = @child(first)
  right = @child(first + 1)
  @set_child(first, Figure {
    id: @child(neighbor_index(index, side)).id,
    cells: left.cells + right.cells,
    branches: (left.branches + right.branches).filter(branch => branch is not none),
  })

  _ = @cells.remove(first)
  _ = @branches.remove(first + 1)
}
