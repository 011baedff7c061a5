# rebalance

Animates insertions, deletions and searches in a B-tree, for a lecture. It writes one captioned SVG
that plays in a browser. Each split, borrow and merge is broken into scenes that carry one key at a
time, and at the most eventful operations it pauses to ask the class what will happen. It can also
save the lesson as slides to click through.

    stet build    # writes tmp/main
    tmp/main --capacity 2 examples/tour.txt --out tmp/tour.svg
    echo 'insert 5 9 3 7 1, delete 9 7' | tmp/main -c 3 --speed 150 > tmp/quick.svg
    tmp/main -c 2 examples/tour.txt --steps tmp/tour    # then open tmp/tour/step-001.svg

With `--out`, it also prints the questions as a handout, with their times and an answer key.

`--out` replaces an existing plain file, directly or through a link, only if it's empty or its first
four bytes are `<svg`. Otherwise the program names the file, changes nothing and exits with 2. It
can also write to a device or a pipe. A mistake in the list is reported first.

| Option | Meaning |
|-|-|
| `-c`, `--capacity N` | The most keys that a node may hold, 2 or more. This is required. |
| `-o`, `--out FILE` | Where to save the SVG. Without it, the SVG is printed. |
| `--steps DIR` | Save slides in this folder, in place of the animation. It can't go with `--out`. |
| `--neighbor SIDE` | The neighbor that a short node uses if either would do: `left`, the default, or `right`. |
| `--questions N` | The most questions to ask. The default is 3. |
| `--pause N` | How many seconds a question waits, from 1 to 3600. The default is 12. |
| `--speed N` | A percentage of the normal speed, from 10 to 1000. |

The list comes from a file or standard input. It has the words `insert`, `delete` and `search`, each
followed by one or more whole numbers. An opening `start` gives keys that are already in the tree.
Commas and line breaks are optional, and `#` begins a comment. A comma always separates keys, so
write 1000 and not 1,000. A list with nothing in it but white space is a mistake, so a mistyped name
in a pipe can't wipe a lesson. A list of just a comment gives an empty tree.

Any of Unicode's white space separates words, so a list can be pasted. If an unknown word has
characters outside printable ASCII, the message gives the first one's code, such as `U+200B` for a
zero-width space.

The exit code is 1 for a mistake in the list, 2 for a bad option or a file that can't be read or
mustn't be replaced, and 3 if the output can't be written.

Capacity counts keys, so capacity 2 is a 2-3 tree. A node other than the root is short if it has
fewer than half of that, rounded down.

Use `--neighbor right` to match a textbook that tries the right neighbor first. It holds for borrows
and merges at every level, and the hint in a deletion's question names it. With either side, a node
whose other neighbor alone can spare a key borrows from that one, and doesn't merge.

A gold key is the one to watch. A red node needs repair, a green one is helping or has just been
repaired, and blue marks the path of a search, or a branch that changes parents. The whole tree is
scaled to fit a 16:9 slide, so it reads best with up to about 40 keys. The file grows with the
square of the lesson: 45 operations make 0.3 MB, 200 insertions make 4 MB, and 1,500 make 140 MB.
No lesson is refused for its length.

## Going step by step
`--steps DIR` saves the opening, each scene, each question and each answer as `step-001.svg` onward,
and prints the handout with step numbers for times. A step plays its move once, and then waits.
`--speed` paces the move, and `--pause` changes nothing. A viewer that can't animate shows the step
at rest, so each file is also a still.

| To go | Click | Or press |
|-|-|-|
| on | Next, or anywhere that isn't a link | Right, Space or Page Down |
| back | Back | Left or Page Up |
| through the move again | Replay | |
| to any operation | Contents, which marks those that have a question | |

The folder can be moved, and its links still work. It's made if it's missing, but its parent has to
exist. Another run replaces the earlier slides and removes those left over. A slide's name is
`contents.svg`, or `step-`, digits and `.svg`, and nothing with another name is touched.

Each slide has the mark `<!-- rebalance: generated slide -->`. **A slide that you edit by hand is
replaced, or removed, while it keeps the mark.** To keep your edit, save it under another kind of
name. If anything has a slide's name and isn't a plain file with the mark, the program names it,
changes nothing and exits with 2. It does the same for a number that it never writes, even with the
mark: one with fewer than three digits, as in `step-5.svg`, or one that's all zeros. **Any other
marked copy with three digits or more, such as `step-105.svg`, still counts as the program's.**

If a run fails after it has saved or removed a slide, as on a full disk, it adds: "The slides are
unfinished, and may be mixed with an earlier lesson's. Run it again." A run that changed no slide
doesn't say that.

Every slide holds the whole tree, so a folder is much larger than the animation: 45 insertions make
3 MB, 200 make 55 MB, and 1,500 make 3.8 GB.

## What's proved
Of the tree, for every capacity, either preferred side and every list of operations:
- The keys are in order. An insertion adds just its key, a deletion removes just its key, and a
  search finds a key exactly when it's stored.
- All leaves are at the same depth. No node is overfull, and none but the root is short.
- At every level, a short node borrows whenever a neighbor under the same parent can spare a key,
  and merges only otherwise. If either neighbor would do, it uses the one on the preferred side.
  The repair leaves its other neighbor alone.
- Each split adds one node, and each merge removes one. The only other node that comes or goes is a
  root, as the height changes by one.
- The tree's own code never indexes out of range or overflows.

Those proofs stop at the tree, and don't fix its exact shape. It's only tested that:
- The tree is given the operations in the list, and the side that `--neighbor` names.
- A search shows the right path.
- Only an overfull node splits, and its middle key goes up.
- A borrow takes just one key, and a deleted key above the leaves is replaced by its predecessor.

Three calculations behind the pictures and questions are proved as well:
- The leaves are spaced out in order, with no overlap, within the room that there is. No other
  spacing moves them less in total, where each leaf's move counts by a weight that it's given.
- A parent is put within the span of its children. If there's room, its center is over the middle
  third between the first child's center and the last's. If its children are the same as before,
  it moves no further than that takes. Those last two allow for rounding.
- Of the operations that could have a question, as many as were asked for are picked, or all of
  them if there are fewer. None is passed over for one with a lower score.

The positions, widths, weights and scores that go into those three are only tested. So is that the
lesson uses their results, and that they never crash.

Of saving with `--out`: a plain file is saved over only if it was found to be empty, or to begin
with `<svg`. Another program could still change it just after that look. That such a file is then
replaced, and what a refusal says, are only tested.

Of saving slides with `--steps`:
- A file is saved or removed only if the latest look at its name found nothing, or a plain file with
  the mark. Another program could still put a file there just after that look.
- A file is saved or removed only under a name that the program counts as its own.
- Saving doesn't begin if the list was refused, or if `--out` is given too.
- If saving fails once a slide has been saved, or a removal has begun, the failure is marked as
  unfinished.

What counts as the mark, the program's own name or a mistake in the list is only tested. So is that
a refused run creates and changes nothing. It's also only tested that an unfinished run prints its
warning, that one which changed no slide doesn't, and that a save counts if it fails with its file
already in place.

## What's checked on every run
Each scene of an operation holds each stored key exactly once, and its last scene is the proved
tree. If either failed, the program would stop without writing anything.

## What's only tested
- The SVG itself. Tests play it for generated lessons, with either side, and look at what's painted:
  - The boxes, lines and numbers make that scene's tree, where the layout put it. Each stored key
    shows once, and nothing covers it when it's at rest.
  - No key jumps or rests on another, and at most one changes rows at a time. An edge stays on the
    node below it as they move.
  - The right heading and the right caption, question or answer are showing, and no others.
  - Each borrow or merge, and its caption, is the one that the picture before it calls for.
  - The colors mean what's said above, and the arrow points where the key is or would go. Apart
    from a deleted key as it fades, only the key to watch is ever gold.

  The player is the tests' own, and not a browser. It leaves out easing, and estimates how wide text
  is. Nothing checks that a moving key stays clear of the others. One that passes a row often
  crosses a key there, and sometimes goes behind it for a moment.
- The steps. In generated lessons, the same player finds that each step paints what the animation
  does, starts where the last one rested, and rests as its still shows, with each stored key once.
  Its file has no later words or keys, and a question's has no answer. Every link leads to the right
  step and covers nothing. One lesson is also clicked through in Chromium, by mouse and keyboard. No
  other browser has been tried.
- That a run leaves just its own lesson's slides, even beside another run or after one that failed.
- That a whole scene moves unaffected branches as little as it can. In generated lessons, no leaves
  could be nudged so that unaffected keys move less, and a parent stops as soon as it may.
- That the questions are at the most eventful operations, and their answers are what then happens.
  Both are worked out again from the trees before and after, in generated lessons.
- Reading the list, the options, the wording of the captions, and the handout.
