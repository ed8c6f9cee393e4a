#!/bin/sh
# Tries the built program, $PROGRAM, on real files. It runs in an empty folder.
set -eu

"$PROGRAM" join Ann Bea Cy > /dev/null
ls -ld exhibition | grep -q '^drwx------'

# Paintings that are entered at the same moment are all kept.
for title in 1 2 3 4 5 6 7 8; do "$PROGRAM" enter Ann "Study $title" > /dev/null & done
wait
test "$("$PROGRAM" list | grep -c 'by Ann')" = 8
