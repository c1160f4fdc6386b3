#!/bin/sh
# Runs each command of the built program, $PROGRAM, on large albums. It starts in an empty folder.
set -eu

# Prints a web of 50,000 photos and 100,000 links, which all fit one hidden dating. Photo n has clue
# n, and the notes keep any link from being a repeat. With an argument, the first 500 have no date.
web() {
  awk -v undated="${1:-}" 'function below(n) { return int(rand() * n) }
    BEGIN {
      srand(1); n = 50000
      for (i = 1; i <= n; i++) {
        year[i] = 1880 + below(120); width = i <= 500 ? 1 : 30
        range = (year[i] - below(width)) ".." (year[i] + below(width))
        print "add p" i, (undated && i <= 500 ? "" : range)
      }
      for (k = 0; k < 2 * n; k++) {
        a = 1 + below(n); b = 1 + (a + below(n - 1)) % n; gap = year[a] - year[b]
        print "link p" a, (gap - below(6)) ".." (gap + below(6)), "after p" b, "--note", k
      }
    }'
}

"$PROGRAM" web init
web | "$PROGRAM" web batch > /dev/null
test "$("$PROGRAM" web verify)" = "verified 50,000 photos and 150,000 clues"
"$PROGRAM" web list > all

# A search by index finds what a pass over every photo does.
"$PROGRAM" web during 1890..1899 > found
awk '$NF >= 1890 && $2 <= 1899 { print ($2 >= 1890 && $NF <= 1899 ? "certain" : "possible"), $1 }' all |
  sort > expected
test -s expected
awk '/^(certain|possible)/ { print $1, $2 }' found | sort | cmp - expected
"$PROGRAM" web before p1 > /dev/null
"$PROGRAM" web after p2 > /dev/null

# Withdrawing 500 dates gives the ranges of an album that never had them.
seq 500 | sed 's/^/withdraw /' | "$PROGRAM" web batch > /dev/null
"$PROGRAM" web verify > /dev/null
"$PROGRAM" web list > withdrawn
"$PROGRAM" never init
web undated | "$PROGRAM" never batch > /dev/null
"$PROGRAM" never list | cmp - withdrawn
if cmp -s all withdrawn; then echo "the dates made no difference"; exit 1; fi

# One chain of 50,000 photos, which a single clue dates, contradicts or sets adrift.
"$PROGRAM" chain init
awk 'BEGIN { print "add p0"; for (i = 1; i <= 50000; i++) print "add p" i "\nlink p" i " 1..2 after p" (i - 1) }' |
  "$PROGRAM" chain batch > /dev/null
if "$PROGRAM" chain link p0 0.. after p50000 2> refusal; then exit 1; fi
test "$(grep -c '^  clue ' refusal)" = 50000
"$PROGRAM" chain date p0 0 > /dev/null
"$PROGRAM" chain show p50000 > shown
test "$(head -n 1 shown)" = "p50000: 50000 to 100000"
"$PROGRAM" chain order p49999 p50000 | grep -x 'certain   p49999 came first (clue 50000)' > /dev/null
"$PROGRAM" chain withdraw 50001 > /dev/null
test "$("$PROGRAM" chain show p50000 | sed -n 1p)" = "p50000: any year"
"$PROGRAM" chain verify > /dev/null
