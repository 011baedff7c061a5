#!/bin/sh
# Runs --steps on a real disk, and reads the slides with a real XML parser.
set -e
. "$(dirname "$0")/helpers.sh"

# Checks that a folder's slides are the contents and this many steps, and that their links are right.
check_slides() {
  python3 -c '
import os, re, sys, xml.etree.ElementTree as xml
folder, count = sys.argv[1], int(sys.argv[2])
steps = [f"step-{n:0{max(3, len(str(count)))}}.svg" for n in range(1, count + 1)]
found = [name for name in os.listdir(folder) if re.fullmatch(r"(contents|step-[0-9]+)\.svg", name)]
assert sorted(found) == ["contents.svg"] + steps
def links(name):
  return {a.get("href") for a in xml.parse(f"{folder}/{name}").findall(".//{*}a")}
for at, name in enumerate(steps):
  assert links(name) == {"contents.svg", *steps[max(at - 1, 0):at + 2]}, name
assert steps[0] in links("contents.svg") <= set(steps)' "$1" "$2"
}

echo 'start 1 2, insert 3' > lesson.txt
"$PROGRAM" -c 2 --steps talk lesson.txt > handout.txt
check_slides talk 7

# The folder itself may be a link.
ln -s talk shortcut
"$PROGRAM" -c 2 --steps shortcut/ lesson.txt | cmp - handout.txt

# Only a plain file can be a slide, whether the new lesson would replace it or remove it.
cp -R talk kept
for name in step-001.svg step-900.svg; do
  for make in mkdir mkfifo 'ln -s step-002.svg' 'ln -s ../kept/step-002.svg' 'ln -s nowhere'; do
    rm -f talk/$name
    $make talk/$name
    echo 'insert 9' | expect_exit 2 "$PROGRAM" -c 2 --steps talk
    grep -qF talk/$name error.txt
    rm -r talk/$name
    cp kept/step-001.svg talk
    diff -r talk kept
  done
done

# A slide that she has kept by a hard link stays as it was.
ln talk/step-002.svg favorite.svg
echo 'insert 9' | "$PROGRAM" -c 2 --steps talk > handout.txt
cmp favorite.svg kept/step-002.svg

# A run that fails partway says that the slides are unfinished. The limit lets the first few through.
(ulimit -f 8; expect_exit 3 "$PROGRAM" -c 2 --steps talk lesson.txt)
grep -q 'step-006.svg.*too large' error.txt
grep -q 'The slides are unfinished' error.txt

# If only the handout is lost, the slides are whole.
expect_exit 3 "$PROGRAM" -c 2 --steps talk lesson.txt > /dev/full
test "$(grep -c unfinished error.txt)" = 0
check_slides talk 7

# The numbers grow a digit after 999 steps, and lose it again.
for count in 999 1000 999; do
  seq 2 $count | sed 's/^/search /' | "$PROGRAM" -c 2 --steps talk > handout.txt
  check_slides talk $count
done

# A lesson that's far longer than any lecture: 150 keys go in and come out, in scrambled orders.
awk 'BEGIN {
  for (i = 0; i < 150; i++) print "insert", i * 61 % 150
  for (i = 0; i < 150; i++) print "delete", i * 37 % 150
}' | "$PROGRAM" -c 3 --steps talk > handout.txt
check_slides talk "$(sed -n 's/^The lesson has \([0-9]*\) steps.*/\1/p' handout.txt)"
