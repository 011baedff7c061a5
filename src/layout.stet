// Decides how far across the stage each node is in each scene, moving as little as it can.
import ./figure { Figure, NodeId }
import ./spacing { Wish }

pub const padding = 4  // Between a node's edge and its cells.
pub const node_gap = 20

pub data Place {
  left: Int,
  width: Size,
  level: Int,  // This counts up from the leaves, so that a new root doesn't move the rest down.
  cells: List<Int?>,
  children: List<NodeId?>,
}

pub fn Place.right(self) -> Int { @left + @width }

pub fn Place.center(self) -> Int { @left + @width / 2 }

pub data Stage {
  cell_width: Size,
  width: Int?,  // This is none for a trial run with no walls.
  opening_left: Int,
}

// Where the boundary before a cell is, which is also where that branch hangs from.
pub fn Stage.boundary(self, place: Place, slot: Int) -> Int {
  place.left + padding + slot * @cell_width
}

// An emptied node keeps the width of one cell, so that it can still be seen.
fn Stage.node_width(self, node: Figure) -> Size {
  max(node.cells.size, 1) * @cell_width + 2 * padding
}

pub data Layout { places: Map<NodeId, Place> = Map() }

// Chooses a stage that's `min_width` wide if the lesson fits in that, and otherwise a little wider
// than its widest scene. The tree starts where it'll have room to grow the way that it's going to.
pub fn plan(figures: [Figure], cell_width: Size, min_width: Int) -> Stage {
  trial = Stage { cell_width, width: none, opening_left: 0 }
  var layout = Layout {}, leftmost = 0, rightmost = 0, widest = 0, opening_width = 0
  for index, root in figures {
    layout = trial.arrange(root, layout)
    var packed = -node_gap
    for _, place in layout.places {
      leftmost = min(leftmost, place.left)
      rightmost = max(rightmost, place.right())
      if place.level == 0 { packed += place.width + node_gap }
    }

    if index == 0 { opening_width = rightmost }
    widest = max(max(widest, packed), opening_width)
  }

  roamed = rightmost - leftmost
  width = max(min_width, min(roamed, widest * 5 / 4))
  opening_left = if roamed <= width {
    (width - roamed) / 2 - leftmost
  } else {
    -leftmost * (width - opening_width) / (roamed - opening_width)
  }

  Stage { cell_width, width, opening_left }
}

// Lays out a scene, given the one before it. For the opening scene, that's an empty Layout.
pub fn Stage.arrange(self, root: Figure, previous: Layout) -> Layout {
  var wishes = List<Wish>()
  if previous.places.is_empty() {
    var left = @opening_left
    root.each_leaf(leaf => {
      width = @node_width(leaf)
      wishes.push(Wish { left, width, weight: 1 })
      left += width + node_gap + @cell_width / 2  // Any leaf can take a key without a push.
    })
  } else {
    root.each_leaf(leaf => wishes.push(@wish_of(leaf, previous)))
  }

  var leaf_lefts = spacing.settle(wishes, node_gap, @width), layout = Layout {}
  leaf_lefts.reverse()
  @place(root, previous, edit leaf_lefts, edit layout)
  layout
}

// A scene changes at most two leaves, so any one unaffected key outweighs them both.
const unaffected_weight = 3

fn Stage.wish_of(self, leaf: Figure, previous: Layout) -> Wish {
  width = @node_width(leaf)
  if previous.places.get(leaf.id) is some(place) and place.cells == leaf.cells {
    return Wish { left: place.left, width, weight: unaffected_weight * max(leaf.cells.size, 1) }
  }

  // A changed leaf would like to be where most of its keys can stay still.
  var lefts = List<Int>()
  for _, place in previous.places {
    if place.level > 0 { continue }
    for old_slot, cell in place.cells {
      if cell is not none and leaf.cells.find(cell) is some(slot) {
        lefts.push(place.left + (old_slot - slot) * @cell_width)
      }
    }
  }

  lefts.sort()
  Wish { left: lefts.get(lefts.size / 2) else previous.places[leaf.id].left, width, weight: 1 }
}

// Places a subtree. The next leaf's position is at the end of `leaf_lefts`.
fn Stage.place(
  self,
  node: Figure,
  previous: Layout,
  edit leaf_lefts: List<Int>,
  edit layout: Layout,
) {
  for branch in node.branches {
    if branch is some(child) { @place(child, previous, edit leaf_lefts, edit layout) }
  }

  children = node.branches.map(branch => branch?.id)
  var place = Place { left: 0, width: @node_width(node), level: 0, cells: node.cells, children }
  if node.is_leaf() {
    place.left = leaf_lefts.pop() else panic("every leaf has been spaced")
  } else {
    present = children.filter_map(id => id)
    first = layout.places[present[0]]
    last = layout.places[present[present.size - 1]]
    place.level = first.level + 1
    place.left = left_over(first, last, place, previous.places.get(node.id))
  }

  layout.places[node.id] = place
}

// Whether a node that's put at `left` would be within its children, from the first to the last.
spec fn is_within(first: Place, last: Place, width: Int, left: Int) -> Bool {
  first.left <= left and left + width <= last.left + last.width
}

// Whether its center would be in the middle third between theirs, with `margin` to spare.
spec fn is_over_middle(first: Place, last: Place, width: Int, left: Int, margin: Int) -> Bool {
  low = first.left + first.width / 2
  high = last.left + last.width / 2
  center = left + width / 2
  2 * low + high <= 3 * (center - margin) and 3 * (center + margin) <= low + 2 * high
}

// A node whose shape has changed is centered between its first and last child. Any other stays
// where it was, as long as its center is in the middle third of that span.
fn left_over(first: Place, last: Place, node: Place, before: read Place?) -> Int {
  claim is_within(first, last, node.width, result)

  // The margins of one unit allow for rounding.
  claim every other: Int {
    if is_within(first, last, node.width, other)
        and is_over_middle(first, last, node.width, other, 1) {
      is_over_middle(first, last, node.width, result, -1)
        and if before is some(place) and place.children == node.children {
          (result - place.left).abs() <= (other - place.left).abs()
        }
    }
  }

  var left = (first.center() + last.center() - node.width).floor_div(2)
  if before is some(place) and place.children == node.children {
    leeway = (last.center() - first.center()) / 6
    left = place.left.clamp(left - leeway, left + leeway)
  }

  // No node is wider than its children, so this keeps it clear of its neighbors.
  left.clamp(first.left, last.right() - node.width)
}
