// The wording of the captions.
import ./btree { Capacity, Side }

pub fn rules(capacity: Capacity) -> Text {
  "A node holds {btree.min_keys(capacity)} to {capacity} keys"
}

pub fn opening(key_count: Size) -> Text {
  if key_count == 0 { return "The tree starts empty." }
  "The tree starts with {key_count.with_noun("key", "keys")}."
}

// `slot` is how many of the node's keys are below `key`.
fn comparison(key: Int, keys: [Int], slot: Size) -> Text {
  if slot == 0 { return "{key} is less than {keys[0]}" }
  if slot == keys.size { return "{key} is greater than {keys[slot - 1]}" }
  "{key} is between {keys[slot - 1]} and {keys[slot]}"
}

pub fn descend(key: Int, keys: [Int], slot: Size) -> Text {
  branch = if slot == 0 {
    "to its left"
  } else if slot == keys.size {
    "to its right"
  } else {
    "between them"
  }

  "{comparison(key, keys, slot)}, so follow the branch {branch}."
}

pub fn belongs(key: Int, keys: [Int], slot: Size) -> Text {
  if keys.is_empty() { return "The tree is empty, so {key} goes in the root." }
  "{comparison(key, keys, slot)}, so it belongs here in this leaf."
}

pub fn absent(key: Int, keys: [Int], slot: Size) -> Text {
  if keys.is_empty() { return "The tree is empty, so {key} isn't in it." }
  "{comparison(key, keys, slot)}, but this is a leaf. So {key} isn't in the tree."
}

pub fn found(key: Int, visited: Size) -> Text {
  "Found {key}, after looking in {visited.with_noun("node", "nodes")}."
}

pub fn duplicate(key: Int) -> Text { "{key} is already in the tree, so nothing changes." }

pub fn placed(key: Int, is_overfull: Bool) -> Text {
  if is_overfull { return "{key} drops in. Now the leaf has one key too many." }
  "{key} drops in. The leaf has room, so there's nothing to repair."
}

pub fn lifted(key: Int, key_count: Size, is_root: Bool) -> Text {
  middle = if key_count % 2 == 0 { "lower middle" } else { "middle" }
  if is_root {
    return "The root splits. Its {middle} key, {key}, moves up into a new root."
  }

  "The node splits. Its {middle} key, {key}, moves up into the parent."
}

pub fn divided(key: Int, was_root: Bool, is_parent_overfull: Bool) -> Text {
  outcome = if was_root {
    "The tree is one level taller."
  } else if is_parent_overfull {
    "Now the parent has one key too many."
  } else {
    "The parent has room, so the repair is done."
  }

  "The rest become two nodes, one on each side of {key}. {outcome}"
}

pub fn needs_replacement(key: Int) -> Text {
  "Found {key}. It separates two branches, so another key has to take its place."
}

pub fn predecessor(key: Int) -> Text {
  "That's its predecessor, {key}: the largest key in the branch to its left."
}

pub fn left_gap(key: Int) -> Text { "{key} is removed, which leaves a gap." }

fn leaf_outcome(is_short: Bool) -> Str {
  if is_short { "Now the leaf is one key short." } else { "The leaf needs no repair." }
}

pub fn removed(key: Int, is_short: Bool, is_tree_empty: Bool) -> Text {
  "{key} is removed. {if is_tree_empty { "The tree is empty." } else { leaf_outcome(is_short) }}"
}

pub fn replaced(key: Int, is_short: Bool) -> Text {
  "{key} moves up to fill the gap. {leaf_outcome(is_short)}"
}

pub fn will_borrow(side: Side, key_count: Size) -> Text {
  "Its {side.name} neighbor has {key_count} keys and can spare one, so it borrows."
}

pub fn will_merge(side: Side, has_two_neighbors: Bool) -> Text {
  if has_two_neighbors {
    return "Neither neighbor can spare a key, so it merges with the {side.name} one."
  }

  "Its only neighbor under this parent can't spare a key, so the two merge."
}

pub fn lowered(key: Int) -> Text { "The key between them, {key}, comes down from the parent." }

pub fn raised(key: Int, is_leaf: Bool) -> Text {
  outcome = if is_leaf { " The repair is done." } else { "" }
  "The neighbor's nearest key, {key}, goes up to fill the gap.{outcome}"
}

pub fn handed_over(key: Int, side: Side) -> Text {
  order = if side == :left { "greater" } else { "less" }
  "One branch has keys {order} than {key}, so it changes parents. The repair is done."
}

pub type ParentState = sound | short | empty_root

pub fn joined(parent: ParentState) -> Text {
  outcome = match parent {
    :sound => "The parent has enough keys left, so the repair is done."
    :short => "Now the parent is one key short."
    :empty_root => "The root has no keys left."
  }

  "The two nodes become one. {outcome}"
}

pub const shrunk = "The empty root is dropped, and the tree is one level shorter."
