fn last_act(capacity: Capacity, text: Str) -> Act {
  stage(script.parse(text), capacity).acts.last() else panic("there's no operation")
}

fn captions_of(capacity: Capacity, text: Str) -> List<Text> {
  act = last_act(capacity, text)
  (act.lead_up + act.repair_scenes).map(scene => scene.caption)
}

test "a search takes a scene for each node that it looks in" {
  expect captions_of(2, "start 10 20 30 40 50 search 30") == [
    "30 is between 20 and 40, so follow the branch between them.",
    "Found 30, after looking in 2 nodes.",
  ]
  expect captions_of(2, "start 10 20 30 search 5") == [
    "5 is less than 20, so follow the branch to its left.",
    "5 is less than 10, but this is a leaf. So 5 isn't in the tree.",
  ]
  expect captions_of(2, "search 5") == ["The tree is empty, so 5 isn't in it."]
}

test "a key that's already stored isn't carried down as a second copy" {
  act = last_act(2, "start 1 2 3 insert 3")
  expect act.lead_up.all(scene => scene.focus.carried is none)
  expect act.lead_up.last()?.caption == "3 is already in the tree, so nothing changes."
}

test "each split takes two scenes" {
  expect captions_of(2, "start 1 2 3 4 5 6 insert 7") == [
    "7 is greater than 4, so follow the branch to its right.",
    "7 is greater than 6, so it belongs here in this leaf.",
    "7 drops in. Now the leaf has one key too many.",
    "The node splits. Its middle key, 6, moves up into the parent.",
    "The rest become two nodes, one on each side of 6. Now the parent has one key too many.",
    "The root splits. Its middle key, 4, moves up into a new root.",
    "The rest become two nodes, one on each side of 4. The tree is one level taller.",
  ]

  act = last_act(2, "start 1 2 3 4 5 6 insert 7")
  expect act.levels_gained == 1
  expect act.events == [
    Event { repair: :split, node_keys: [5, 6, 7], moved_key: 6 },
    Event { repair: :split, node_keys: [2, 4, 6], moved_key: 4 },
  ]
}
