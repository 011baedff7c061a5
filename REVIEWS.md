# Reviews

## 2027-01-08, at 95bfcd1
**No bug found.**

### What was tried
- 800 generated lessons (62,008 slides), against a B-tree written separately: both sides, capacities
  2 to 7 and 10, and keys up to the 64-bit limits. The tree drawn after each operation, the keys and
  sides in the repairs' captions, the hints, the choice of questions and the answers all agreed.
  No slide lost or repeated a key, or had nodes that overlap. 10,000 more ran without a panic.
- Four lessons (287 steps) in Chromium, with `--neighbor right`, at speeds 10 to 1000. Each step
  started where the last one rested, rested as the animation does, and kept its words on the slide.
- Odd input: a byte order mark, CR LF, UTF-16, `-0`, `007`, a Unicode minus or space, the program's
  own SVG, the largest `--capacity` and `--questions`, and bad values of `--neighbor`.
- Files: links, pipes, a full standard output, one lesson's folder inside another's, two runs at
  once, a killed run, a slide cut short, and a file of hers put in a slide's place during a run.
  That file was kept, and the run stopped there with 2.
- Size: 1,500 insertions, 20,000 searches and a `start` of a million keys each took under 5 s and
  500 MB as an animation.

### For the owner to decide
Each of these is as README.md or NOTES.md describes it, but could hurt a user.
1. **`--neighbor right` borrows from the left if only that neighbor can spare a key.** With `-c 2`
   and `start 1 2 3 4 5 0 delete 3`, the answer is "It borrowed from its left neighbor". SPEC.md
   requires that, but a student whose book never looks left would merge, and be marked wrong. This
   is the open question in NOTES.md.
2. **`--out` overwrites another list without warning, if it doesn't recognize the first word.** It
   replaced a list that began with the title `Week 3` and no `#`, and one saved as UTF-16. The
   program can't run either of them as it stands.
3. **A copy of a slide is removed without warning, if its name is still like a slide's.** A copy of
   `step-005.svg` named `step-5.svg` was gone after the next run, and `keep.svg` was kept.
4. **A folder can be nearly twice the size that README.md gives.** It says that 200 insertions make
   55 MB. Inserting 1 to 200 made 98 MB with `-c 2`, and 48 MB with `-c 4`.

The owner has already settled two other gaps. `insert 1,000` inserts 1 and 0. And a moving key can
go behind another: with `-c 2`, a `start` of 1 to 13 and `delete 4`, 3's path in step 5 is behind 6.

## 2027-01-08, at 9002a79
**No bug found.** This review looked where the one above didn't.

### What was tried
- The ticket's "exactly as before". For 300 generated lessons, the animation and handout were byte
  for byte those of 43d1bb9, with `--neighbor left` and with no option. So were the slides of 60.
- Least movement, in 400 generated lessons (48,839 slides), with both sides and with trees that
  drift sideways. The unchanged leaves always moved the least total that a separately written solver
  found. No edges crossed at rest, and no node left the slide. Each of the 2,848 trees in the
  handouts was the one on its question's slide.
- Chromium in real time. The tour's animation at speed 1000 showed the same 60 captions and resting
  keys as its steps. Steps were filmed as they opened, from disk and from a web server. 200
  insertions played at 50 to 60 frames a second, and 500 fell to 16 near the end.
- Options that are repeated, empty, misspelled or joined by `=`. Keys like `+5`, `1_000` and `5-9`.
  `--out` onto a list with a byte order mark or in Latin-1, which it refused.
- Folders with hard links, an editor's backups, a pipe or a folder under a slide's name, and names
  that aren't UTF-8. A lesson of 1,001 steps replaced by one of 999. Writes that fail partway.
- Size: capacities of 200 and 1,000, 1,000 deletions, and 10,000 questions. Each took under 4 s and
  500 MB as an animation.

### For the owner to decide
1. **An empty pipe replaces a saved lesson, and exits with 0.** With the tour's 56 steps in `talk`,
   `cat mistyped.txt | tmp/main -c 2 --steps talk` left one step, of an empty tree. `--out` does the
   same. The given cases allow a list of just a comment, but one with no bytes could be refused.
2. **A slide that's edited by hand is replaced without warning, if it keeps the mark.** A changed
   heading was gone after the next run, though the file was read-only. README.md warns of the loss.
3. **Over a slow connection, a key can flash at its destination before it sets off.** Take `-c 2`, a
   `start` of 1 to 40 and `delete 1 20`, from a server that pauses 60 ms after each file's first
   14 KB. In step 16, the half-loaded slide showed 8 already down, and then 8 jumped back up to make
   its move. That happened in 6 of the 10 steps where a key changes rows. It was never seen from
   disk, even with the processor slowed sixfold, so it matters only if the slides go on a website.
4. **A run that fails as it writes leaves two lessons linked together,** as NOTES.md says. Saving
   `start 1 2 insert 3` over the tour under `ulimit -f 4` exited with 3, and left "Step 5 of 7"
   followed by "Step 6 of 56". The message names the file, but doesn't say that the folder is mixed.
5. **One question's tree on the handout can give away the answer to the one before,** even with the
   answers cut off. In the ticket's fourth case, `start 10 20 30 40 50 35 delete 50 delete 40`,
   question 2's [20 35] over [10] [30] [] shows that the leaf in question 1 borrowed.
