#!/bin/sh
# Does without a source, and retracts it, in albums of 100,000 photos and 200,000 clues from five
# sources. $PROGRAM is the built program, and it starts in an empty folder.
set -eu

# Prints a batch. If w0's clues were withdrawn one at a time, a chain would be reworked for each, and
# so would the list of a hub's clues.
album() {
  awk -v shape="$1" 'function below(n) { return int(rand() * n) }
    BEGIN {
      srand(1); n = 100000; year[0] = 1900
      print "add p0\ndate p0 1900 --from w0\ndate p0 1890..1910 --from w1"
      for (i = 1; i < n; i++) {
        other = shape == "chain" ? i - 1 : shape == "hub" ? 0 : below(i)
        year[i] = 1880 + below(120); gap = year[i] - year[other]
        print "add p" i
        if (shape == "web") {
          print "date p" i, (year[i] - below(30)) ".." (year[i] + below(30)), "--from w" below(5)
        } else {
          print "link p" i, gap, "after p" other, "--from w0"
        }
        print "link p" i, (gap - below(6)) ".." (gap + below(6)), "after p" other, "--from w" (1 + below(4))
      }
    }'
}

# Each of these takes about a second, so the limit only catches work that's quadratic.
circa() { timeout 60 "$PROGRAM" "$@"; }

ask() {
  circa "$shape" list "$@"
  circa "$shape" before p1 --plan --no-clues "$@"
  if [ "$shape" != web ]; then return; fi
  circa "$shape" during 1890..1899 --plan "$@"
  circa "$shape" after p2 --plan --no-clues --certain "$@"
  circa "$shape" order p1 p99999 "$@"
  circa "$shape" show p0 "$@"
}

for shape in web chain hub; do
  circa $shape init
  album $shape | circa $shape batch > /dev/null
  test "$(circa $shape sources | wc -l)" = 5
  circa $shape clues --from w0 | sed 's/^/withdrew /' > theirs
  circa $shape list > with
  files=$(cksum $shape/*)
  ask --without w0 > without
  test "$(cksum $shape/*)" = "$files"
  if head -n 100000 without | cmp -s - with; then echo "w0 made no difference"; exit 1; fi

  circa $shape retract w0 | grep '^withdrew ' | cmp - theirs
  ask | cmp - without
  circa $shape verify > /dev/null
done
