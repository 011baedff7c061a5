// The lemmas behind the tree's claims.
part of btree

proof fn leaf_is_at_height(node: Node, depth: Int) {
  claim if is_balanced(node) and has_leaf_at(node, depth) { depth == height(node) }
}

// The keys of a node's subtree that come before those of one child, and those that come after.
spec fn before_child(node: Node, index: Int) -> [Int] {
  if 0 <= index <= node.keys.size and index <= node.children.size {
    interleaved(node.children[..index], node.keys[..index])
  } else {
    []
  }
}

spec fn after_child(node: Node, index: Int) -> [Int] {
  if 0 <= index < node.keys.size and index < node.children.size {
    [node.keys[index]] + interleaved(node.children[index + 1..], node.keys[index + 1..])
  } else {
    []
  }
}

proof fn interleaved_divides(children: [Node], keys: [Int], index: Int) {
  require 0 <= index <= keys.size, index < children.size
  claim interleaved(children, keys)
    == interleaved(children[..index], keys[..index]) + interleaved(children[index..], keys[index..])

  if index > 0 { interleaved_divides(children[1..], keys[1..], index - 1) }
}

proof fn interleaved_joins(left: [Node], low: [Int], key: Int, right: [Node], high: [Int]) {
  require left.size == low.size + 1 or (left.size == 0 and right.size == 0)
  claim interleaved(left + right, low + [key] + high)
    == interleaved(left, low) + [key] + interleaved(right, high)

  if left.size > 0 and low.size > 0 { interleaved_joins(left[1..], low[1..], key, right, high) }
}

proof fn around_child(node: Node, index: Int) {
  require node.children.size == node.keys.size + 1, 0 <= index < node.children.size
  claim in_order(node)
    == before_child(node, index) + in_order(node.children[index]) + after_child(node, index)

  interleaved_divides(node.children, node.keys, index)
}

// `joined` is `apart` with two neighboring children made into one.
proof fn joining_keeps_order(apart: Node, joined: Node, index: Int) {
  require is_balanced(apart), 0 <= index < apart.children.size - 1
  require joined.keys == apart.keys.without(index), joined.children.size == apart.children.size - 1
  require joined.children[..index] == apart.children[..index]
  require joined.children[index + 1..] == apart.children[index + 2..]
  require joined.children[index].keys
    == apart.children[index].keys + [apart.keys[index]] + apart.children[index + 1].keys
  require joined.children[index].children
    == apart.children[index].children + apart.children[index + 1].children
  claim in_order(joined) == in_order(apart)

  left = apart.children[index]
  right = apart.children[index + 1]
  interleaved_joins(left.children, left.keys, apart.keys[index], right.children, right.keys)
  around_child(apart, index)
  around_child(joined, index)
}

spec fn is_slot_for(node: Node, key: Int, slot: Int) -> Bool {
  0 <= slot <= node.keys.size
    and (every index in 0..slot { node.keys[index] < key })
    and (slot == node.keys.size or node.keys[slot] >= key)
}

// All that's left of the slot is below the key, and all that's right of it is at least the key.
proof fn narrows_to_slot(node: Node, key: Int, slot: Int) {
  require is_balanced(node), is_ascending(in_order(node)), is_slot_for(node, key, slot)
  require node.children.size > 0
  claim in_order(node)
    == before_child(node, slot) + in_order(node.children[slot]) + after_child(node, slot)
  claim is_ascending(in_order(node.children[slot]))
  claim every other in before_child(node, slot) { other < key }
  claim every other in after_child(node, slot)[min(1, node.keys.size - slot)..] { other > key }
  claim if slot < node.keys.size {
    every other in in_order(node.children[slot]) { other < node.keys[slot] }
  }

  around_child(node, slot)
  if slot > 0 { ends_with_key(node.children[..slot], node.keys[..slot]) }
}

proof fn ends_with_key(children: [Node], keys: [Int]) {
  require children.size == keys.size, keys.size > 0
  claim interleaved(children, keys).last() == keys.last()
}

proof fn with_key_between(low: [Int], middle: [Int], high: [Int], key: Int) {
  require every other in low { other < key }
  require every other in high { other > key }
  claim with_key(low + middle + high, key) == low + with_key(middle, key) + high

  prove low.filter(other => other < key) == low and low.filter(other => other > key) == []
}

proof fn without_key_between(low: [Int], middle: [Int], high: [Int], key: Int) {
  require not low.has(key), not high.has(key)
  claim without_key(low + middle + high, key) == low + without_key(middle, key) + high
}

proof fn inserts_at_slot(node: Node, key: Int, slot: Int) {
  require is_balanced(node), is_ascending(in_order(node)), is_slot_for(node, key, slot)
  claim with_key(in_order(node), key)
    == if node.keys.get(slot) == key {
      in_order(node)
    } else if node.children.size == 0 {
      node.keys[..slot] + [key] + node.keys[slot..]
    } else {
      before_child(node, slot)
        + with_key(in_order(node.children[slot]), key)
        + after_child(node, slot)
    }

  if node.children.size == 0 {
    if node.keys.get(slot) == key {
      with_key_between(node.keys[..slot], [key], node.keys[slot + 1..], key)
    } else {
      with_key_between(node.keys[..slot], [], node.keys[slot..], key)
    }
  } else {
    narrows_to_slot(node, key, slot)
    inside = in_order(node.children[slot])
    if node.keys.get(slot) == key {
      with_key_between(before_child(node, slot) + inside, [key], after_child(node, slot)[1..], key)
    } else {
      with_key_between(before_child(node, slot), inside, after_child(node, slot), key)
    }
  }
}

proof fn deletes_at_slot(node: Node, key: Int, slot: Int) {
  require is_balanced(node), is_ascending(in_order(node)), is_slot_for(node, key, slot)
  claim without_key(in_order(node), key)
    == if node.children.size == 0 {
      if node.keys.get(slot) == key { node.keys.without(slot) } else { node.keys }
    } else if node.keys.get(slot) == key {
      before_child(node, slot) + in_order(node.children[slot]) + after_child(node, slot)[1..]
    } else {
      before_child(node, slot)
        + without_key(in_order(node.children[slot]), key)
        + after_child(node, slot)
    }

  if node.children.size > 0 {
    narrows_to_slot(node, key, slot)
    inside = in_order(node.children[slot])
    if node.keys.get(slot) == key {
      without_key_between(
        before_child(node, slot) + inside,
        [key],
        after_child(node, slot)[1..],
        key,
      )
    } else {
      without_key_between(before_child(node, slot), inside, after_child(node, slot), key)
    }
  }
}

proof fn without_last(keys: [Int]) {
  require is_ascending(keys), keys.size > 0
  claim without_key(keys, keys[keys.size - 1]) + [keys[keys.size - 1]] == keys

  without_key_between(keys[..keys.size - 1], [keys[keys.size - 1]], [], keys[keys.size - 1])
}

proof fn filled_is_never_empty(node: Node, capacity: Int) {
  claim if capacity >= 2 and is_filled(node, capacity) { is_never_empty(node) }
}
