#!/bin/sh
# Loads albums of 200,000 clues in which some photos have very many, and then types every clue again.
# $PROGRAM is the built program, and it starts in an empty folder.
set -eu

# Prints a batch. With a second argument, it has just the clues, with each link the other way round.
album() {
  awk -v shape="$1" -v again="${2:-}" '
    function add(photo) { if (!again) print "add", photo }
    function link(photo, other, note) {
      print "link", (again ? other " -1..5 before " photo : photo " -1..5 after " other), "--note", note
    }
    BEGIN {
      n = 100000; add("hub"); add("other")
      for (i = 1; i <= n; i++) {
        print "date hub", (-i) ".." i
        if (shape == "hub") { add("p" i); link("p" i, "hub", "box") } else link("other", "hub", i)
      }
    }'
}

# Each of these takes a few seconds, so the limit only catches work that's quadratic.
circa() { timeout 60 "$PROGRAM" "$@"; }

for shape in hub pair; do
  circa $shape init
  album $shape | circa $shape batch > /dev/null
  circa $shape clues > clues
  test "$(wc -l < clues)" = 200000
  album $shape again | circa $shape batch > replies
  sed 's/^/already have /' clues | cmp - replies
  test "$(circa $shape date hub -2..2)" = "already have clue 3: hub is dated -2 to 2"
  test "$(circa $shape date hub -2..3)" = "clue 200001: hub is dated -2 to 3"
  circa $shape verify > /dev/null
done
