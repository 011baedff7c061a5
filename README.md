# rebalance

rebalance makes animations of a B-tree for a lecture. You give it a list of insertions, deletions
and searches, and it writes a captioned SVG that plays in a browser. It breaks each split, borrow
and merge into scenes that carry one key at a time, and at the most eventful operations it pauses to
ask the class what will happen. It can also save the lesson as slides that you click through.

## A first lesson
Run these commands in the project's folder. They build the program, write a short list, and animate
it for a tree whose nodes hold at most two keys.

    stet build
    echo 'start 10 20 30 40, insert 50, delete 10' > tmp/lesson.txt
    tmp/main --capacity 2 tmp/lesson.txt --out tmp/lesson.svg

The last command prints this handout:

    The animation takes 1:18. A node holds 1 to 2 keys, and * marks the one to repair.

    1. Insert 50 (at 0:11)

             [20]
         [10] [30 40 50]*

       Which key will move up out of the overfull leaf?
       How many nodes will split, and will the tree get taller?

    2. Delete 10 (at 0:46)

            [20 40]
         []* [30] [50]

       Will the short leaf borrow or merge, and which key will come down into it?
       How many levels will need repair, and will the tree get shorter?
       (If either neighbor would do, it uses the left one.)

    Answers
    1. 40 moved up. 1 node split, and the tree kept its height.
    2. It merged with its right neighbor, and 20 came down. 1 level needed repair, and the tree kept its height.

Open `tmp/lesson.svg` in a browser to watch the lesson. For a longer one that shows every kind of
repair, use `examples/tour.txt` as the list.

The answers come last so that you can cut them off, but **a later question's tree can give away an
earlier answer.** Here, the tree in question 2 shows that 40 moved up in question 1.

In the pictures, a gold key is the one to watch. A red node needs repair, and a green one is helping
or has just been repaired. Blue marks the path of a search, or a branch that changes parents. The
whole tree is scaled to fit a 16:9 slide, so it reads best with up to about 40 keys.

## Writing a list
A list has the words `insert`, `delete` and `search`, each followed by one or more whole numbers. It
may open with `start`, which gives the keys that are already in the tree. The program reads the list
from the file that you name, or else from standard input.

Commas and line breaks are optional, and `#` begins a comment. A comma always separates keys, so
write 1000 and not 1,000. Any of Unicode's white space separates words, so you can paste a list. If
an unknown word has characters outside printable ASCII, the message gives the first one's code, such
as `U+200B` for a zero-width space.

A list with nothing in it but white space is a mistake, so that a mistyped name in a pipe can't wipe
a saved lesson. A list of just a comment gives an empty tree.

## Options
| Option | Meaning |
|-|-|
| `-c`, `--capacity N` | A node holds at most N keys. You have to give this, and it must be 2 or more. |
| `-o`, `--out FILE` | Save the animation in this file, and print the handout. |
| `--steps DIR` | Save slides in this folder, and print the handout. This can't go with `--out`. |
| `--neighbor SIDE` | A short node uses this neighbor if either would do. It's `left`, the default, or `right`. |
| `--questions N` | Ask at most N questions. The default is 3. |
| `--pause N` | Each question waits for N seconds, from 1 to 3600. The default is 12. |
| `--speed N` | Play at N percent of the normal speed, from 10 to 1000. |

With neither `--out` nor `--steps`, the program prints the animation's SVG, and no handout.

Capacity counts keys, so capacity 2 is a 2-3 tree. A node other than the root is short if it has
fewer than half of that, rounded down.

Use `--neighbor right` to match a textbook that tries the right neighbor first. It holds for borrows
and merges at every level, and the hint in a deletion's question names it. With either side, a node
whose other neighbor alone can spare a key borrows from that one, and doesn't merge.

## Going step by step
To go at your own pace, save the same lesson as slides, and open `tmp/slides/step-001.svg`.

    tmp/main --capacity 2 tmp/lesson.txt --steps tmp/slides

The opening, each scene, each question and each answer is one step, and the handout gives step
numbers in place of times. A step plays its move once, and then waits. `--speed` paces the move, and
`--pause` changes nothing. A viewer that can't animate shows the step at rest, so each file is also
a still.

| To go | Click | Or press |
|-|-|-|
| on | Next, or anywhere that isn't a link | Right, Space or Page Down |
| back | Back | Left or Page Up |
| through the move again | Replay | |
| to any operation | Contents, which marks those that have a question | |

The program makes the folder if it's missing, but its parent has to exist. You can move the folder,
and its links will still work.

## How large the files are
No lesson is refused for its length, but the files grow faster than the list does. Every slide holds
the whole tree, so a folder of slides is much larger than the animation. These sizes were measured
with the other options at their defaults, and other keys or another order will give other sizes.

| Lesson | Capacity | Animation | Steps | Slides |
|-|-|-|-|-|
| `examples/tour.txt` | 2 | 0.07 MB | 56 | 0.36 MB |
| Insert 1 to 45, in order | 2 | 0.46 MB | 295 | 4.4 MB |
| Insert 1 to 45, in order | 4 | 0.31 MB | 201 | 2.3 MB |
| Insert 1 to 200, in order | 2 | 2.8 MB | 1,741 | 98 MB |
| Insert 1 to 200, in order | 4 | 1.8 MB | 1,159 | 47 MB |
| Insert 1 to 1500, in order | 2 | 51 MB | 17,438 | 7.1 GB |
| Insert 1 to 1500, in order | 4 | 18 MB | 11,311 | 3.2 GB |

## What a run replaces
`--out` replaces an existing plain file, directly or through a link, only if it's empty or its first
four bytes are `<svg`. Otherwise the program names the file, changes nothing and exits with 2. It
can also write to a device or a pipe, but `/dev/stdout` counts as a plain file if it leads to one.

`--steps` replaces the folder's earlier slides, and removes those that are left over. A slide's name
is `contents.svg`, or `step-`, digits and `.svg`, and nothing with another name is touched.

Each slide has the mark `<!-- rebalance: generated slide -->`. **A slide that you edit by hand is
replaced, or removed, while it keeps the mark.** To keep your edit, save it under another kind of
name.

If anything has a slide's name and isn't a plain file with the mark, the program names it, changes
nothing and exits with 2. It does the same for a number that it never writes, even with the mark:
one with fewer than three digits, as in `step-5.svg`, or one that's all zeros, as in `step-000.svg`.
**Any other marked copy with three digits or more, such as `step-105.svg`, still counts as the
program's.**

## When a run fails
The exit code is 1 for a mistake in the list, 2 for a bad option or a file that can't be read or
mustn't be replaced, and 3 if the output can't be written.

If a run fails after it has saved or removed a slide, as on a full disk, it adds: "The slides are
unfinished, and may be mixed with an earlier lesson's. Run it again." A run that changed no slide
doesn't say that.

## What's proved
The compiler has shown that a proved rule holds for every input. A tested rule has only been tried
on examples, many of them generated. In short, the tree's rules are proved, along with three
calculations and the guards on your files. What you see on the screen is only tested.

### The tree
These are proved for every capacity, either preferred side and every list of operations:
- The keys are in order. An insertion adds just its key, a deletion removes just its key, and a
  search finds a key exactly when it's stored.
- All leaves are at the same depth. No node is overfull, and none but the root is short.
- At every level, a short node borrows whenever a neighbor under the same parent can spare a key,
  and merges only otherwise. If either neighbor would do, it uses the one on the preferred side.
  The repair leaves its other neighbor alone.
- Each split adds one node, and each merge removes one. The only other node that comes or goes is a
  root, as the height changes by one.
- The tree's own code never indexes out of range or overflows.

Those proofs stop at the tree, and don't fix its exact shape. These are only tested:
- The tree is given the operations in the list, and the side that `--neighbor` names.
- A search shows the right path.
- Only an overfull node splits, and its middle key goes up.
- A borrow takes just one key, and a deleted key above the leaves is replaced by its predecessor.

### Placing the nodes, and picking the questions
Three calculations are proved:
- The leaves are spaced out in order, with no overlap, within the room that there is. Each leaf is
  given a weight, and no other spacing has a smaller weighted total of moves.
- A parent is put within the span of its children. If there's room, its center is over the middle
  third between the first child's center and the last's. If its children are the same as before,
  it moves no further than that takes. Those last two allow for rounding.
- Of the operations that could have a question, as many as you asked for are picked, or all of them
  if there are fewer. None is passed over for one with a lower score.

The positions, widths, weights and scores that go into those calculations are only tested. It's also
only tested that the calculations never crash, and that the lesson uses their results.

### Your files
These are proved:
- `--out` saves over a plain file only if it found that the file was empty, or began with `<svg`.
- `--steps` saves or removes a file only under a name that it counts as its own, and only if its
  latest look at that name found nothing, or a plain file with the mark.
- `--steps` doesn't begin to save if the list was refused, or if `--out` is given too.
- If `--steps` fails to finish saving once it has saved a slide, or begun to remove one, the failure
  is marked as unfinished.

Another program could still change a file, or put one there, just after this one has looked.

These are only tested:
- `--out` does replace an empty file or an SVG.
- The program recognizes the mark, its own names and a mistake in the list.
- A refused run says why, and creates and changes nothing.
- An unfinished run prints its warning, and a run that changed no slide doesn't. A save counts as a
  change if it fails with its file already in place.

## What's checked on every run
The program checks that each scene of an operation holds each stored key exactly once, and that its
last scene is the proved tree. If either check failed, it would stop without writing anything.

## What else is only tested
### The animation
Tests play the SVG of generated lessons, with either side, and find these in what's painted:
- The boxes, lines and numbers make that scene's tree, where the layout put it. Each stored key
  shows once, and nothing covers it when it's at rest.
- No key jumps or rests on another, and at most one changes rows at a time. An edge stays on the
  node below it as they move.
- The right heading and the right caption, question or answer are showing, and no others.
- Each borrow or merge, and its caption, is the one that the picture before it calls for.
- The colors mean what's said above, and the arrow points where the key is or would go. Apart from
  a deleted key as it fades, only the key to watch is ever gold.

The player is the tests' own, and not a browser. It leaves out easing, and estimates how wide text
is. Nothing checks that a moving key stays clear of the others. One that passes a row often crosses
a key there, and sometimes goes behind it for a moment.

### The slides
The same player finds these in generated lessons:
- Each step paints what the animation does, starts where the last one rested, and rests as its still
  shows, with each stored key once.
- A step's file has no later words or keys, and a question's file has no answer.
- Every link leads to the right step, and covers nothing.

One lesson is also clicked through in Chromium, by mouse and keyboard. No other browser has been
tried.

### The rest
- A run leaves just its own lesson's slides, even beside another run or after one that failed.
- A whole scene moves unaffected branches as little as it can. In generated lessons, no leaves
  could be nudged so that unaffected keys move less, and a parent stops as soon as it may.
- The questions are at the most eventful operations, and their answers are what then happens. Tests
  work out both again from the trees before and after, in generated lessons.
- The list and the options are read as described above, and the captions and the handout have the
  right words.
