#!/bin/sh
# Runs the built program, $PROGRAM, on a real disk, with many runs at once. It starts in an empty
# folder.
set -eu

"$PROGRAM" album init
"$PROGRAM" album add wedding > /dev/null

# Eight cousins each insist on a different year, and only one may be believed.
for year in 1950 1951 1952 1953 1954 1955 1956 1957; do
  "$PROGRAM" album date wedding $year > "reply.$year" 2>&1 &
done
wait
test "$(cat reply.* | grep -c '^clue 1: ')" = 1
test "$(cat reply.* | grep -c '^circa: refused: ')" = 7

# Four of them add photos and ask questions, for long enough that the tree is copied meanwhile.
cousins=
for cousin in ann bo cy di; do
  (
    for n in $(seq 50); do
      "$PROGRAM" album add "$cousin$n" 1960..1970 > /dev/null
      "$PROGRAM" album after wedding | grep "^certain   $cousin$n:" > /dev/null
    done
  ) &
  cousins="$cousins $!"
done
for cousin in $cousins; do wait "$cousin"; done
test "$("$PROGRAM" album verify)" = "verified 201 photos and 201 clues"
test ! -e album/tree.1
