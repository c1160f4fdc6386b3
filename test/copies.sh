#!/bin/sh
# Replaces and hard-links albums on a real disk while the built program, $PROGRAM, is changing them.
# It starts in an empty folder.
set -eu

circa() { "$PROGRAM" "$@"; }
names() { cut -d: -f1 | paste -sd' ' -; }

mkfifo input
for way in moved deleted repointed; do
  rm -rf a b old current
  circa a init
  circa a add wedding > /dev/null
  cp -r a b
  circa b add picnic > /dev/null
  ln -s a current
  album=a; if [ $way = repointed ]; then album=current; fi

  # Once the input has been read, the batch is a few seconds from being saved.
  circa $album batch < input > /dev/null 2> errors &
  batch=$!
  seq 300000 | sed 's/.*/add scan& 1950/' > input
  sleep 0.3
  case $way in
    moved) mv a old; mv b a ;;
    deleted) rm -r a; mv b a ;;
    repointed) ln -sfn b current; mv a old ;;
  esac
  circa $album add harbour > /dev/null
  code=0; wait $batch || code=$?

  test "$(circa $album list | names)" = "wedding picnic harbour"
  circa $album verify > /dev/null
  if [ $way != deleted ]; then
    test $code = 0
    test ! -s errors
    test "$(circa old verify)" = "verified 300,001 photos and 300,000 clues"
  fi
done

# Four hard-linked copies of that large album are each changed at once, and each keeps just its own.
for copy in ann bo cy; do cp -al old $copy; done
cousins=
for copy in old ann bo cy; do
  (for n in 1 2 3; do circa $copy add "$copy$n" > /dev/null; done) &
  cousins="$cousins $!"
done
for cousin in $cousins; do wait "$cousin"; done
for copy in old ann bo cy; do
  test "$(circa $copy list | grep -v ^scan | names)" = "wedding ${copy}1 ${copy}2 ${copy}3"
  test "$(ls $copy | paste -sd' ' -)" = "head tree.2"
done
