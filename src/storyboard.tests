import ./samples { Sample }

fn last_act(capacity: Capacity, text: Str, preferred: Side = :left) -> Act {
  stage(script.parse(text), capacity, preferred).acts.last() else panic("there's no operation")
}

fn captions_of(capacity: Capacity, text: Str, preferred: Side = :left) -> List<Text> {
  act = last_act(capacity, text, preferred)
  (act.lead_up + act.repair_scenes).map(scene => scene.caption)
}

test "a search takes a scene for each node that it looks in" {
  expect captions_of(2, "start 10 20 30 40 50 search 30") == [
    "30 is between 20 and 40, so follow the branch between them.",
    "Found 30, after looking in 2 nodes.",
  ]
  expect captions_of(2, "start 10 20 30 search 5") == [
    "5 is less than 20, so follow the branch to its left.",
    "5 is less than 10, but this is a leaf. So 5 isn't in the tree.",
  ]
  expect captions_of(2, "search 5") == ["The tree is empty, so 5 isn't in it."]
}

test "a key that's already stored isn't carried down as a second copy" {
  act = last_act(2, "start 1 2 3 insert 3")
  expect act.lead_up.all(scene => scene.focus.carried is none)
  expect act.lead_up.last()?.caption == "3 is already in the tree, so nothing changes."
}

test "each split takes two scenes" {
  expect captions_of(2, "start 1 2 3 4 5 6 insert 7") == [
    "7 is greater than 4, so follow the branch to its right.",
    "7 is greater than 6, so it belongs here in this leaf.",
    "7 drops in. Now the leaf has one key too many.",
    "The node splits. Its middle key, 6, moves up into the parent.",
    "The rest become two nodes, one on each side of 6. Now the parent has one key too many.",
    "The root splits. Its middle key, 4, moves up into a new root.",
    "The rest become two nodes, one on each side of 4. The tree is one level taller.",
  ]

  act = last_act(2, "start 1 2 3 4 5 6 insert 7")
  expect act.levels_gained == 1
  expect act.events
    == [Event { repair: :split, moved_key: 6 }, Event { repair: :split, moved_key: 4 }]
}

expect captions_of(3, "start 1 2 3 insert 4")[2]
  == "The root splits. Its lower middle key, 2, moves up into a new root."

test "a borrow passes one key down and another up" {
  expect captions_of(2, "start 10 20 30 40 delete 10")[2..] == [
    "10 is removed. Now the leaf is one key short.",
    "Its right neighbor has 2 keys and can spare one, so it borrows.",
    "The key between them, 20, comes down from the parent.",
    "The neighbor's nearest key, 30, goes up to fill the gap. The repair is done.",
  ]
}

test "a merge can leave the parent to borrow a branch" {
  expect captions_of(2, "start 1 2 3 4 5 6 7 8 9 delete 1")[4..] == [
    "Its only neighbor under this parent can't spare a key, so the two merge.",
    "The key between them, 2, comes down from the parent.",
    "The two nodes become one. Now the parent is one key short.",
    "Its right neighbor has 2 keys and can spare one, so it borrows.",
    "The key between them, 4, comes down from the parent.",
    "The neighbor's nearest key, 6, goes up to fill the gap.",
    "One branch has keys less than 6, so it changes parents. The repair is done.",
  ]
}

test "deleting the root's key brings up its predecessor, and can shrink the tree" {
  expect captions_of(2, "start 1 2 3 delete 2") == [
    "Found 2. It separates two branches, so another key has to take its place.",
    "That's its predecessor, 1: the largest key in the branch to its left.",
    "2 is removed, which leaves a gap.",
    "1 moves up to fill the gap. Now the leaf is one key short.",
    "Its only neighbor under this parent can't spare a key, so the two merge.",
    "The key between them, 1, comes down from the parent.",
    "The two nodes become one. The root has no keys left.",
    "The empty root is dropped, and the tree is one level shorter.",
  ]
  expect last_act(2, "start 1 2 3 delete 2").levels_gained == -1
}

test "a repair from the left says so" {
  expect captions_of(2, "start 9 8 7 6 5 4 3 2 1 delete 9")[7..] == [
    "Its left neighbor has 2 keys and can spare one, so it borrows.",
    "The key between them, 6, comes down from the parent.",
    "The neighbor's nearest key, 4, goes up to fill the gap.",
    "One branch has keys greater than 4, so it changes parents. The repair is done.",
  ]
  expect captions_of(2, "start 1 2 3 4 5 delete 3")[3..] == [
    "Neither neighbor can spare a key, so it merges with the left one.",
    "The key between them, 2, comes down from the parent.",
    "The two nodes become one. The parent has enough keys left, so the repair is done.",
  ]
}

test "if the right is preferred, a caption names the side that's used" {
  expect captions_of(2, "start 1 2 3 4 5 delete 3", :right)[3..] == [
    "Neither neighbor can spare a key, so it merges with the right one.",
    "The key between them, 4, comes down from the parent.",
    "The two nodes become one. The parent has enough keys left, so the repair is done.",
  ]
  expect captions_of(2, "start 1 2 3 4 5 6 0 delete 3", :right)[3]
    == "Its right neighbor has 2 keys and can spare one, so it borrows."
  expect captions_of(2, "start 1 2 3 4 5 0 delete 3", :right)[3]
    == "Its left neighbor has 2 keys and can spare one, so it borrows."
}

test "the preferred side changes nothing in a lesson with no deletion" (sample: Sample) {
  var lesson = sample.script(30)
  lesson.operations.retain(operation => operation.verb != :delete)
  expect stage(lesson, sample.capacity, :right).scenes()
    == stage(lesson, sample.capacity, :left).scenes()
}

test "the arrow points at a predecessor, whose leaf may need no repair" {
  act = last_act(4, "start 1 2 3 4 5 0 delete 3")
  leaf = act.lead_up[1].figure.child(0)
  expect act.lead_up[1].focus.pointer == Pointer { node: leaf.id, slot: 2, is_on_key: true }
  expect act.lead_up.last()?.caption == "2 moves up to fill the gap. The leaf needs no repair."
}

expect captions_of(4, "start 10 20 30 40 insert 35")[0]
  == "35 is between 30 and 40, so it belongs here in this leaf."

test "a caption says that a repair is needed, or that the last is done, just when that's so" (
  sample: Sample,
) {
  for act in stage(sample.script(40), sample.capacity, sample.preferred).acts {
    scenes = act.lead_up + act.repair_scenes
    alarms = scenes.count(
      scene => ["one key short.", "one key too many."].any(end => scene.caption.ends_with(end))
    )
    expect alarms == act.events.size
    for index, scene in scenes {
      is_last = index == scenes.size - 1 and not act.events.is_empty()
      expect scene.caption.ends_with("repair is done.") == (is_last and act.levels_gained == 0)
      expect scene.caption.ends_with("one level taller.") == (is_last and act.levels_gained == 1)
      expect scene.caption.ends_with("one level shorter.") == (is_last and act.levels_gained == -1)
    }
  }
}

expect captions_of(4, "start 1 delete 1").last() == "1 is removed. The tree is empty."

// Each key's height above the leaves.
fn levels_of(node: Figure) -> List<(Int, Int)> {
  below = node.branches.flat_map(branch => branch.map(child => levels_of(child)) else [])
  below + node.own_keys().map(key => (key, node.height()))
}

test "a scene adds, removes or carries at most one key, and highlights one that it carries" (
  sample: Sample,
) {
  var earlier: Map<Int, Int>? = none
  for scene in stage(sample.script(40), sample.capacity, sample.preferred).scenes() {
    levels = Map.of_pairs(levels_of(scene.figure))
    if earlier is some(before) {
      arrivals = levels.keys().filter(key => before.get(key) != levels.get(key))
      expect arrivals.size + before.count((key, _) => not levels.has(key)) <= 1
      expect arrivals.all(key => scene.focus.key == key)
    }

    earlier = levels
  }
}
