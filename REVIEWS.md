# Reviews

## 2027-01-08, at 95bfcd1
**No bug found.**

### What was tried
- 800 generated lessons (62,008 slides), against a B-tree written separately: both sides, capacities
  2 to 7 and 10, and keys up to the 64-bit limits. The tree drawn after each operation, the keys and
  sides in the repairs' captions, the hints, the choice of questions and the answers all agreed.
  No slide lost or repeated a key, or had nodes that overlap. 10,000 more ran without a panic.
- Four lessons (287 steps) in Chromium, with `--neighbor right`, at speeds 10 to 1000. Each step
  started where the last one rested, rested as the animation does, and kept its words on the slide.
- Odd input: a byte order mark, CR LF, UTF-16, `-0`, `007`, a Unicode minus or space, the program's
  own SVG, the largest `--capacity` and `--questions`, and bad values of `--neighbor`.
- Files: links, pipes, a full standard output, one lesson's folder inside another's, two runs at
  once, a killed run, a slide cut short, and a file of hers put in a slide's place during a run.
  That file was kept, and the run stopped there with 2.
- Size: 1,500 insertions, 20,000 searches and a `start` of a million keys each took under 5 s and
  500 MB as an animation.

### For the owner to decide
Each of these is as README.md or NOTES.md describes it, but could hurt a user.
1. **`--neighbor right` borrows from the left if only that neighbor can spare a key.** With `-c 2`
   and `start 1 2 3 4 5 0 delete 3`, the answer is "It borrowed from its left neighbor". SPEC.md
   requires that, but a student whose book never looks left would merge, and be marked wrong. This
   is the open question in NOTES.md.
2. **`--out` overwrites another list without warning, if it doesn't recognize the first word.** It
   replaced a list that began with the title `Week 3` and no `#`, and one saved as UTF-16. The
   program can't run either of them as it stands.
3. **A copy of a slide is removed without warning, if its name is still like a slide's.** A copy of
   `step-005.svg` named `step-5.svg` was gone after the next run, and `keep.svg` was kept.
4. **A folder can be nearly twice the size that README.md gives.** It says that 200 insertions make
   55 MB. Inserting 1 to 200 made 98 MB with `-c 2`, and 48 MB with `-c 4`.

The owner has already settled two other gaps. `insert 1,000` inserts 1 and 0. And a moving key can
go behind another: with `-c 2`, a `start` of 1 to 13 and `delete 4`, 3's path in step 5 is behind 6.
