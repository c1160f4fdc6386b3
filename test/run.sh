#!/bin/sh
# Tries the built program, $PROGRAM, on a real disk. It runs in an empty folder.
set -eu

"$PROGRAM" album init
"$PROGRAM" album add wedding
test "$("$PROGRAM" album list)" = "wedding: any year"
