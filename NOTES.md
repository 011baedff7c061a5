# Notes

## Open questions
- Is a marked `step-000.svg` the program's? The ticket says that "a marked copy with three digits or
  more" is, but also that `--steps` never removes "a file whose name it couldn't have written", and
  steps are numbered from 1. Keeping it loses nothing, so a number that's all zeros is refused, as
  `step-5.svg` is.
- Should `--out /dev/stdout >> log.txt` add to a log that has text in it? The ticket says that
  "devices and pipes work as today", but there `/dev/stdout` is a link to a plain file, which rule 11
  protects. So it's refused with 2. Leaving `--out` off still prints to any file.

## Rules that must always hold
1. After every operation the keys are in order, and they're the ones that were inserted and not
   since deleted.
2. After every operation all leaves are at the same depth, and no node is overfull or short.
3. A short node borrows whenever a neighbor can spare a key, and merges only otherwise.
4. Each stored key is drawn exactly once, in every scene.
5. Every key can be followed by eye: at most one travels between levels in a scene, none jumps, and
   none comes to rest on another.
6. A branch that a scene doesn't affect moves no further than it must.
7. The questions come at the most eventful operations, and their answers are what then happens.
8. Clicking through the steps shows just what the animation shows, in its order. Each step starts
   where the last one rested, and rests with each stored key drawn exactly once.
9. No step goes on until she asks. A question's slide doesn't give away its answer, and no step's
   file holds anything of a later step, even hidden.
10. After a run with `--steps` succeeds, the folder's slides are that lesson's alone, and every link
    leads to the right one. No file there that the program didn't make is ever changed or removed,
    and nor is one whose name it couldn't have written.
11. `--out` never changes a file that has something in it and doesn't begin as an SVG.
12. A run that fails while saving slides leaves them as they were, or says that it hasn't.

## Other rules
- Capacity counts keys, so capacity 2 is a 2-3 tree. A node other than the root is short below half
  of that, rounded down.
- A node splits once it overflows, and not on the way down.
- A split sends up the middle key, or the lower of two middle keys.
- A short node's neighbors are the nodes beside it under the same parent. If it has two, it
  borrows from the one that `--neighbor` names if both can spare a key, and merges with that one if
  neither can. That holds at every level, and the default is `left`.
- The hint in a deletion's question names `--neighbor`'s side, even if the leaf has no neighbor
  there. A caption or an answer that names a side names the one that's used.
- A `--neighbor` other than `left` or `right` is refused with 2, and nothing is created or changed.
- A deleted key above the leaves is always replaced by its predecessor.
- Inserting a stored key, or deleting one that isn't stored, is shown as a search that changes
  nothing.
- Keys are 64-bit integers. `start` inserts its keys in the order given, off screen.
- A line of the list, and so a comment, ends at any of Unicode's line breaks, such as a lone CR.
- A list with nothing but white space and byte order marks is refused as empty, with 1, and nothing
  is created or changed. A comment, a comma or a semicolon is enough to make it a lesson.
- The leaves stay on one line, so the tree grows and shrinks at the top.
- Least movement is judged a scene at a time, from the leaves up. The keys in the leaves that a
  scene doesn't change move the least total distance that makes room. A node above them then moves
  only as far as it must to stay over the middle third of its children.
- A moving key may cross another, or go behind it. No branch moves to open a path for it.
- No lesson is refused for its length.
- An operation is more eventful if it needs more repairs, and then if it changes the tree's height.
  Among equals, a run of repairs that has come up less often wins, and then the earlier one.
- An operation with no repair gets no question, so there may be fewer than were asked for.
- A question comes just before the first repair, and its answer just after the last.
- The animation has no script. It plays once and stays on its last scene, and a viewer that can't
  animate shows the opening.
- `--out` is also refused with 2 if it names a plain file that can't be read, or the pipe or device
  that FILE names.

### With `--steps`
- The opening, each scene, each question and each answer is one step, numbered from 1. A file's
  number has three digits, or as many as the last step's if that has more.
- A step's heading, words, colors, scale and positions are the animation's. So its colors change
  with its caption, as it opens, and only then does anything move.
- A step shows "Step 5 of 56", and has no progress bar or countdown.
- The links Back, Replay, Contents and Next cover nothing, and keep their places from step to step.
  The first step has no Back, and the last no Next. A click anywhere else is Next, even in the
  window's margin. Only the keyboard needs a script, and a key that's pressed with Alt, Ctrl or Meta
  is left to the browser.
- The contents lists the opening and each operation, and grows taller than a slide if it must.
- The handout says "The lesson has 56 steps.", and gives each question's own step for its time.
- Anything with a slide's name that isn't a plain file with the mark is named, and the run changes
  nothing and exits with 2. That includes a symbolic link to a slide, and a file that can't be read.
  The mark counts wherever it is in a file. On a disk that ignores case, `Contents.svg` is the same
  name as `contents.svg`.
- `--steps` with `--out` is refused with 2, before the list is read. Neither that nor a mistake in
  the list creates or changes anything.
- Runs on the same folder take turns. One that fails or is killed as it writes may leave whole
  slides of both lessons, which the next run puts right. A kill may also leave one hidden,
  unfinished file, which goes when that slide is next saved.
- "The slides are unfinished" is a line of its own, after the failure's. It's also given if the first
  slide's save fails and the disk can't say whether it took effect. It isn't given if every slide
  was saved and only the handout couldn't be printed, and a run that's killed says nothing.
