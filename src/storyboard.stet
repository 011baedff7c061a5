// Performs each operation on the real tree, and retells what happened as a run of small scenes.
import ./btree { Capacity, Location, Repair, Side, Tree }
import ./captions
import ./figure { Figure, Ids, NodeId }
import ./script { Operation, Script }

pub type Tone = plain | visited | troubled | helping

// Points at a node's key, or at the boundary just before it.
pub data Pointer { node: NodeId, slot: Size, is_on_key: Bool }

// What a scene draws the eye to.
pub data Focus {
  tones: Map<NodeId, Tone> = Map(),
  key: Int? = none,
  pointer: Pointer? = none,
  carried: Int? = none,  // A new key rides above the pointer until it's stored.
}

pub data Scene { figure: Figure, caption: Text, focus: Focus = Focus {} }

pub data Event {
  repair: Repair,
  moved_key: Int,  // The key that goes up in a split, or comes down in a borrow or a merge.
}

// The scenes of one operation.
pub data Act {
  operation: Operation,
  lead_up: List<Scene>,  // These go as far as the key's arrival in a leaf, or departure from one.
  repair_scenes: List<Scene> = [],
  events: List<Event> = [],
  levels_gained: Int = 0,
}

pub data Storyboard {
  capacity: Capacity,
  preferred: Side,  // The neighbor that a short node uses if either would do.
  opening: Scene,
  acts: List<Act>,
}

pub fn Storyboard.scenes(self) -> List<Scene> {
  [@opening] + @acts.flat_map(act => act.lead_up + act.repair_scenes)
}

pub fn stage(script: Script, capacity: Capacity, preferred: Side) -> Storyboard {
  var tree = Tree(capacity), ids = Ids()
  for key in script.start { _ = tree.insert(key) }
  root = Figure.of(tree.root, edit ids)
  stored = root.keys()
  opening = Scene { figure: root, caption: captions.opening(stored.size) }

  var director = Director { tree, preferred, ids, root, stored }, acts = List<Act>()
  for operation in script.operations { acts.push(director.perform(operation)) }
  Storyboard { capacity, preferred, opening, acts }
}

type Director {
  tree: Tree,
  preferred: Side,
  ids: Ids,
  root: Figure,
  stored: List<Int>,  // The keys that the next scene has to show, in order.
  scenes: List<Scene> = [],
}

fn Director.shoot(edit self, take caption: Text, take focus: Focus) {
  if @root.keys().sorted() != @stored { panic("a scene doesn't show each stored key exactly once") }
  @scenes.push(Scene { figure: @root, caption, focus })
}

fn Director.perform(edit self, operation: Operation) -> Act {
  key = operation.key
  location = @tree.locate(key)
  height_before = @root.height()
  var route = copy location.route, repairs = List<Repair>()

  @show_search(operation, location)
  if operation.verb == :insert and not location.is_found {
    repairs = @tree.insert(key)
    @show_arrival(key, location)
  } else if operation.verb == :delete and location.is_found {
    repairs = @tree.delete(key, @preferred)
    route = @show_removal(key, location)
  }

  var act = Act { operation, lead_up: replace(edit @scenes, []) }
  for repair in repairs {
    index = route.pop()
    moved_key = match repair {
      :split => @show_split(route, index)
      :borrow(side) => @show_borrow(route, index else panic("the root is never short"), side)
      :merge(side) => @show_merge(route, index else panic("the root is never short"), side)
    }

    act.events.push(Event { repair, moved_key })
  }

  if @root.cells.is_empty() and not @root.is_leaf() {
    @root = @root.child(0).into_owned()
    @shoot(captions.shrunk, spotlight(@root.id, false, none))
  }

  if not @root.shows(@tree.root) { panic("the scenes don't end with the real tree") }
  act.repair_scenes = replace(edit @scenes, [])
  act.levels_gained = @root.height() - height_before
  act
}

// Marks the nodes from the root to the end of a route.
fn Director.trail(self, route: [Size]) -> Map<NodeId, Tone> {
  var tones = Map<NodeId, Tone>()
  for depth in 0..=route.size { tones[@root.descendant(route[..depth]).id] = :visited }
  tones
}

fn Director.show_search(edit self, operation: Operation, location: Location) {
  key = operation.key
  carried: Int? = if operation.verb == :insert and not location.is_found { key } else { none }
  for depth, slot in location.route + [location.slot] {
    route = location.route[..depth]
    node = @root.descendant(route)
    is_last = depth == location.route.size
    is_on_key = is_last and location.is_found
    caption = match operation.verb {
      _ if not is_last => captions.descend(key, node.own_keys(), slot)
      :insert if is_on_key => captions.duplicate(key)
      :insert => captions.belongs(key, node.own_keys(), slot)
      :delete if is_on_key and not node.is_leaf() => captions.needs_replacement(key)
      :delete | :search if is_on_key => captions.found(key, depth + 1)
      :delete | :search => captions.absent(key, node.own_keys(), slot)
    }

    @shoot(caption, Focus {
      tones: @trail(route),
      key: if is_on_key { key } else { carried },
      pointer: Pointer { node: node.id, slot, is_on_key },
      carried,
    })
  }
}

// Marks one node, to show whether it needs a repair.
fn spotlight(node: NodeId, is_troubled: Bool, key: Int?) -> Focus {
  Focus {
    tones: Map.of_pairs([(node, if is_troubled { Tone.troubled } else { Tone.visited })]),
    key,
  }
}

fn Director.is_overfull(self, node: Figure) -> Bool { node.cells.size > @tree.capacity }

fn Director.is_short(self, route: [Size]) -> Bool {
  not route.is_empty() and @root.descendant(route).cells.size < btree.min_keys(@tree.capacity)
}

fn Director.show_arrival(edit self, key: Int, location: Location) {
  @root.edit_at(location.route, leaf => leaf.cells.insert(location.slot, key))
  @stored.insert(@stored.partition_point(other => other < key), key)

  leaf = @root.descendant(location.route)
  is_overfull = @is_overfull(leaf)
  @shoot(captions.placed(key, is_overfull), spotlight(leaf.id, is_overfull, key))
}

// Returns the route to the leaf that has lost a key.
fn Director.show_removal(edit self, key: Int, location: Location) -> List<Size> {
  node = @root.descendant(location.route)
  if not node.is_leaf() { return @show_replacement(key, location) }

  @root.edit_at(location.route, leaf => { _ = leaf.cells.remove(location.slot) })
  @stored.retain(other => other != key)
  is_short = @is_short(location.route)
  @shoot(captions.removed(key, is_short, @stored.is_empty()), spotlight(node.id, is_short, none))
  location.route
}

// Replaces a key above the leaves with its predecessor, and returns the route to that key's leaf.
fn Director.show_replacement(edit self, key: Int, location: Location) -> List<Size> {
  var route = location.route + [location.slot]
  while not @root.descendant(route).is_leaf() { route.push(@root.descendant(route).cells.size) }
  leaf = @root.descendant(route)
  slot = leaf.cells.size - 1
  heir = leaf.key(slot)
  pointer = Pointer { node: leaf.id, slot, is_on_key: true }
  @shoot(captions.predecessor(heir), Focus { tones: @trail(route), key, pointer })

  @root.edit_at(location.route, node => node.cells[location.slot] = none)
  @stored.retain(other => other != key)
  @shoot(captions.left_gap(key), Focus { tones: @trail(route), key: heir })

  @root.edit_at(route, node => node.cells.truncate(slot))
  @root.edit_at(location.route, node => node.cells[location.slot] = heir)
  is_short = @is_short(route)
  @shoot(captions.replaced(heir, is_short), spotlight(leaf.id, is_short, heir))
  route
}

// Splits a child of the node at `route`, or the root if `child` is none. Returns the lifted key.
fn Director.show_split(edit self, route: [Size], child: Size?) -> Int {
  is_root = child is none
  if is_root {
    @root = Figure { id: @ids.next(), branches: [Frozen.of(@root)] }
  }

  index = child else 0
  node = @root.descendant(route).child(index)
  middle = btree.min_keys(@tree.capacity)
  key = node.key(middle)

  @root.edit_at(route, parent => parent.lift_key(index, middle))
  @shoot(captions.lifted(key, node.cells.size, is_root), spotlight(node.id, true, key))

  sibling_id = @ids.next()
  @root.edit_at(route, parent => parent.divide(index, middle, sibling_id))
  parent = @root.descendant(route)
  is_overfull = @is_overfull(parent)
  var focus = spotlight(parent.id, is_overfull, key)
  for id in [node.id, sibling_id] { focus.tones[id] = :helping }
  @shoot(captions.divided(key, is_root, is_overfull), focus)
  key
}

// Marks a short node and the neighbor that helps it.
fn pair(parent: Figure, index: Size, side: Side, key: Int?) -> Focus {
  var focus = spotlight(parent.child(index).id, true, key)
  focus.tones[parent.child(figure.neighbor_index(index, side)).id] = :helping
  focus
}

// Shows which neighbor will help and why, and brings down the key between the two. Returns that
// key.
fn Director.show_lowering(
  edit self,
  route: [Size],
  index: Size,
  side: Side,
  take why: Text,
) -> Int {
  before = @root.descendant(route)
  separator = before.key(figure.separator_slot(index, side))
  @shoot(why, pair(before, index, side, none))

  @root.edit_at(route, parent => parent.lower_separator(index, side))
  @shoot(captions.lowered(separator), pair(before, index, side, separator))
  separator
}

fn Director.show_borrow(edit self, route: [Size], index: Size, side: Side) -> Int {
  before = @root.descendant(route)
  lender = before.child(figure.neighbor_index(index, side))
  separator = @show_lowering(route, index, side, captions.will_borrow(side, lender.cells.size))

  spare = lender.key(figure.end_slot(lender.cells.size, figure.opposite(side)))
  var focus = pair(before, index, side, spare)
  focus.tones[before.child(index).id] = :helping
  @root.edit_at(route, parent => parent.raise_spare_key(index, side))
  @shoot(captions.raised(spare, lender.is_leaf()), focus)

  if not lender.is_leaf() {
    branch = lender.child(figure.end_slot(lender.branches.size, figure.opposite(side)))
    focus.tones[branch.id] = :visited
    @root.edit_at(route, parent => parent.hand_over_branch(index, side))
    @shoot(captions.handed_over(spare, side), focus)
  }

  separator
}

fn Director.show_merge(edit self, route: [Size], index: Size, side: Side) -> Int {
  before = @root.descendant(route)
  has_two_neighbors = 0 < index < before.cells.size
  separator = @show_lowering(route, index, side, captions.will_merge(side, has_two_neighbors))

  @root.edit_at(route, parent => parent.join(index, side))
  state: captions.ParentState = if @is_short(route) {
    :short
  } else if @root.cells.is_empty() {
    :empty_root
  } else {
    :sound
  }

  var focus = spotlight(before.id, state != :sound, separator)
  focus.tones[@root.descendant(route).child(figure.separator_slot(index, side)).id] = :helping
  @shoot(captions.joined(state), focus)
  separator
}
