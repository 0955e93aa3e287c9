#!/bin/sh
# Plays the built program, $PROGRAM. It runs in an empty folder.
set -eu

expect_count() {
  found=$(grep -cE -- "$2" out || true)
  [ "$found" = "$1" ] || { echo "expected $1 lines that match '$2', but got $found"; exit 1; }
}

walk() {
  { printf 'Ada, she\nUncle Ted\n'; yes '' | head -n "$1"; echo reach; } | "$PROGRAM" > out
  expect_count "$1" '\.\.\. '
  expect_count "$1" ' the [A-Z]+,$'
  expect_count 1 '^  "Sorry," said Ada'
}

walk 3
walk 3000

# On one lap of the room, everything fits an ordinary terminal.
walk 32
expect_count 0 '^.{81}'

# With no seed, the next run takes another route.
mv out first
walk 32
if cmp -s first out; then echo "two runs took the same route"; exit 1; fi

# A long card has every row, and no commas in its numbers. Seed 11 begins each lap with the cheese.
{ printf 'Sam\nGran\n'; yes "$(printf '\ncheese')" | head -n 6000; } | "$PROGRAM" --seed 11 > out
expect_count 94 '^Yes! .* 3 points\.$'
expect_count 94 '^  [0-9]+\. CHEESE, 3 points: '
expect_count 2906 '^  [0-9]+\. [A-Z]+, missed: '
expect_count 1 '^  Sam scores 282 out of 9000\.$'

# However many hints are taken, the last letter stays blank and the word is still worth a point.
{ printf 'Sam\nGran\n\n'; yes hint | head -n 100000; echo cheese; } | "$PROGRAM" --seed 11 > out
expect_count 99996 '^It goes: c h e e s _$'
expect_count 1 '^  Sam scores 1 out of 3\.$'

# Brackets may nest to any depth, and a guess may have any number of emoji after it.
many() { yes "$1" | head -n 200000 | tr -d '\n'; }
heart=$(printf '\342\235\244\357\270\217')
printf 'Ada (she/%sher%s)\nGran\n\n%s\nc h e e s e%s\n' \
  "$(many '(')" "$(many ')')" "$(many 's ')" "$(many "$heart")" | "$PROGRAM" --seed 11 > out
expect_count 1 '^  Ada scores 2 out of 3\.$'

# A name needn't be UTF-8.
printf 'Ad\377a\nGran\n\n' | "$PROGRAM" > out
expect_count 1 '^  "Sorry," said Ad'

# Input that can't be read is reported, and doesn't count as reaching out.
status=0
"$PROGRAM" < . > out 2> errors || status=$?
[ "$status" = 1 ] || { echo "a failed read exited with $status"; exit 1; }
grep -q '^rhyme: ' errors
