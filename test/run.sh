#!/bin/sh
# Runs the built program, $PROGRAM, in an empty folder, and reads its SVG with a real XML parser.
set -e
. "$(dirname "$0")/helpers.sh"

# Prints how many keys the SVG has an element for.
count_keys() {
  python3 -c '
import sys, xml.etree.ElementTree as xml
print(sum(e.get("class") == "key" for _, e in xml.iterparse(sys.argv[1])))' "$1"
}

echo 'start 10 20 30 40 50 60, insert 70, search 50, delete 10 40' > lesson.txt
"$PROGRAM" --capacity 2 lesson.txt --out lesson.svg > handout.txt
test "$(count_keys lesson.svg)" = 7
grep -qF '1. 60 moved up. 2 nodes split, and the tree got taller.' handout.txt
"$PROGRAM" --capacity 2 < lesson.txt | cmp - lesson.svg
cat lesson.txt | "$PROGRAM" --capacity 2 | cmp - lesson.svg

# The list is never overwritten, whether it's named, linked to, redirected or piped in.
cp lesson.txt kept.txt
ln -s lesson.txt link.txt
for arguments in 'lesson.txt -o link.txt' '-o lesson.txt' '-o link.txt'; do
  expect_exit 2 "$PROGRAM" -c 2 $arguments < lesson.txt
  grep -q 'would overwrite' error.txt
  cmp lesson.txt kept.txt
done

cat lesson.txt | expect_exit 2 "$PROGRAM" -c 2 -o lesson.txt
cmp lesson.txt kept.txt

# Devices and pipes are written to, apart from the pipe that the list came from.
"$PROGRAM" -c 2 lesson.txt -o /dev/null | cmp - handout.txt
cat lesson.svg handout.txt > both.txt
"$PROGRAM" -c 2 lesson.txt -o /dev/stdout | cmp - both.txt
"$PROGRAM" -c 2 lesson.txt -o /dev/stdout > printed.txt
cmp printed.txt both.txt

mkfifo pipe
"$PROGRAM" -c 2 lesson.txt -o pipe > printed.txt &
cmp pipe lesson.svg
wait $!

cat lesson.txt > pipe &
expect_exit 2 "$PROGRAM" -c 2 pipe -o pipe
grep -qxF "rebalance: --out would overwrite what doesn't begin with <svg: pipe" error.txt

# An empty list, one with no operations, and the most extreme numbers.
expect_exit 1 "$PROGRAM" -c 2 < /dev/null > empty.svg
test ! -s empty.svg
grep -q 'is empty' error.txt
echo '# nothing yet' | "$PROGRAM" -c 2 > empty.svg
test "$(count_keys empty.svg)" = 0
largest=9223372036854775807
echo "insert $largest -9223372036854775808 0" | "$PROGRAM" -c $largest --questions $largest > wide.svg
test "$(count_keys wide.svg)" = 3

# A lesson that's far longer than any lecture: 500 keys go in and come out, in scrambled orders.
awk 'BEGIN {
  for (i = 0; i < 500; i++) print "insert", i * 211 % 500
  for (i = 0; i < 500; i++) print "delete", i * 137 % 500
}' > long.txt
for side in left right; do
  "$PROGRAM" -c 3 --neighbor $side long.txt -o long.svg > handout.txt
  test "$(count_keys long.svg)" = 500
  grep -q 'The tree is empty\.' long.svg
  grep -q "so it merges with the $side one" long.svg
done

echo 'insert x' | expect_exit 1 "$PROGRAM" -c 2 -o bad.svg
test ! -e bad.svg
grep -q 'line 1' error.txt
