# Notes

## Open questions
The spec is a short brief. These are the readings that were chosen, for the owner to confirm.
- **Is "capacity" a count of keys or of children?** It's the most keys that a node may hold, so
  capacity 2 is a 2-3 tree. A node other than the root is short below half of that, rounded down.
- **Does a full node split on the way down, or once it overflows?** Once it overflows, since that
  works for every capacity, and shows the class why the split is needed.
- **What is "as little as it can"?** It's judged a scene at a time, from the leaves up. The keys
  in the leaves that a scene doesn't change move the least total distance that makes room. A node
  above them then moves only as far as it must to stay over the middle third of its children.
- **May a moving key cross another?** It may. A new key on its way down, or a predecessor on its way
  up, goes straight through the rows between. About one move in five between rows crosses a key, and
  one in fifty goes behind it, which can hide most of the gold key for a fifth of a second. Opening
  a path would prevent that, but would move branches that the operation doesn't affect.
- **Is `1,000` one key or two?** It's two, 1 and 0, with no warning, since `100,200` has to be read
  one way or the other. The alternative is to refuse a comma that has no space after it.
- **Should a very long lesson be refused?** It isn't. 5,000 insertions take about 35 s and 3.5 GB of
  memory, and make a 1.5 GB file whose keys are too small to read. The alternative is a limit.

## Rules that must always hold
1. After every operation the keys are in order, and they're the ones that were inserted and not
   since deleted.
2. After every operation all leaves are at the same depth, and no node is overfull or short.
3. A short node borrows whenever a neighbor can spare a key, and merges only otherwise.
4. Each stored key is drawn exactly once, in every scene.
5. Every key can be followed by eye: at most one travels between levels in a scene, none jumps, and
   none comes to rest on another.
6. A branch that a scene doesn't affect moves no further than it must.
7. The questions come at the most eventful operations, and their answers are what then happens.

## Other rules
- A split sends up the middle key, or the lower of two middle keys.
- A short node's neighbors are the nodes beside it under the same parent. It borrows from the left
  one if both can spare a key, and merges with the left one if it has both.
- A deleted key above the leaves is always replaced by its predecessor.
- Inserting a stored key, or deleting one that isn't stored, is shown as a search that changes
  nothing.
- Keys are 64-bit integers. `start` inserts its keys in the order given, off screen.
- A line of the list, and so a comment, ends at any of Unicode's line breaks, such as a lone CR.
- The leaves stay on one line, so the tree grows and shrinks at the top.
- An operation is more eventful if it needs more repairs, and then if it changes the tree's height.
  Among equals, a run of repairs that has come up less often wins, and then the earlier one.
- An operation with no repair gets no question, so there may be fewer than were asked for.
- A question comes just before the first repair, and its answer just after the last.
- The animation has no script. It plays once and stays on its last scene, and a viewer that can't
  animate shows the opening.
- `--out` is refused if it names the file that's being read, or any file whose first word outside a
  comment is `start`, `insert`, `delete` or `search`.
