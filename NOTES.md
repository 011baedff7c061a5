# Notes

## Rules that must always hold
1. After every operation the keys are in order, and they're the ones that were inserted and not
   since deleted.
2. After every operation all leaves are at the same depth, and no node is overfull or short.
3. A short node borrows whenever a neighbor can spare a key, and merges only otherwise.
4. Each stored key is drawn exactly once, in every scene and in every step at rest.
5. Every key can be followed by eye: at most one travels between levels in a scene, none jumps, and
   none comes to rest on another.
6. A branch that a scene doesn't affect moves no further than it must.
7. The questions come at the most eventful operations, and their answers are what then happens.
8. Clicking through the steps shows just what the animation shows, in its order: the same headings,
   words, colors, scale and positions. Each step starts where the last one rested.
9. No step goes on until she asks. A question's slide doesn't give away its answer, and no step's
   file holds anything of a later step, even hidden.
10. After a run with `--steps` succeeds, the folder's slides are that lesson's alone, and every link
    leads to the right one. No file there that the program didn't make is ever changed or removed,
    and nor is one whose name it couldn't have written.
11. `--out` never changes a file that has something in it and doesn't begin as an SVG.
12. A run that fails while saving slides leaves them as they were, or says that it hasn't.

## Other rules
These are the ones that neither SPEC.md nor README.md gives.

### The list and the tree
- Keys are 64-bit integers. `start` inserts its keys in the order given.
- A line of the list, and so a comment, ends at any of Unicode's line breaks, such as a lone CR.
- Byte order marks don't stop a list from counting as empty, but a comma or a semicolon does.
- Inserting a stored key, or deleting one that isn't stored, is shown as a search that changes
  nothing.
- A node splits once it overflows, and not on the way down. Of two middle keys, the lower goes up.
- A deletion's hint names `--neighbor`'s side even if the leaf has no neighbor there, but a caption
  or an answer that names a side names the one that's used.

### The pictures
- The leaves stay on one line, so the tree grows and shrinks at the top.
- Least movement is judged a scene at a time, from the leaves up. The keys in the leaves that a
  scene doesn't change move the least total distance that makes room. A node above them then moves
  only as far as it must to stay over the middle third of its children. No branch moves to open a
  path for a key.
- Colors change with the caption, and only then does anything move.
- The animation has no script. It plays once and stays on its last scene, and a viewer that can't
  animate shows the opening.

### The questions
- An operation is more eventful if it needs more repairs, and then if it changes the tree's height.
  Among equals, a run of repairs that has come up less often wins, and then the earlier one.
- An operation with no repair gets no question, so there may be fewer than were asked for.
- A question comes just before the first repair, and its answer just after the last.

### The slides
- A file's number has three digits, or as many as the last step's if that has more.
- A step shows "Step 5 of 56", and has no progress bar or countdown.
- The links keep their places from step to step. The first step has no Back, and the last no Next.
  A click in the window's margin is Next too.
- Only the keyboard needs a script. A key that's pressed with Alt, Ctrl or Meta is left to the
  browser.
- The contents lists the opening too, and grows taller than a slide if it must.

### Refusals and failures
- The options are checked first, then the list, and then the files that would be replaced. A run
  that's refused for any of those creates and changes nothing. But a file of hers that takes a
  slide's name during a run stops it there, with 2.
- `--out` is also refused with 2 if it names a plain file that can't be read, or the pipe or device
  that FILE names.
- Under a slide's name, a symbolic link to a slide is refused with 2, and so is a file that can't be
  read. The mark counts wherever it is in a file. On a disk that ignores case, `Contents.svg` is the
  same name as `contents.svg`.
- Runs on the same folder take turns. One that fails or is killed as it writes may leave whole
  slides of both lessons, which the next run puts right. A kill may also leave one hidden,
  unfinished file, which goes when that slide is next saved.
- "The slides are unfinished" is a line of its own, after the failure's. It's also given if the first
  slide's save fails and the disk can't say whether it took effect. It isn't given if every slide
  was saved and only the handout couldn't be printed, and a run that's killed says nothing.
