#!/bin/sh
# Plays the built program, $PROGRAM. It runs in an empty folder.
set -eu

printf 'Ada, she\nUncle Ted\n\n\n\n' | "$PROGRAM" > out
test "$(grep -cF '... ' out)" = 3
