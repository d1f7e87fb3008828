#!/bin/sh
# Runs the built program, $PROGRAM, on real files, in an empty folder.
set -e

examples=$(dirname "$0")/../examples
job="--area 2400 --pitch 6 --date 2027-01-07"

# The example in README.md.
"$PROGRAM" "$examples/quotes" $job > out
diff "$examples/report.txt" out

# Today's date comes from the real clock and time zone.
"$PROGRAM" "$examples/quotes" --area 2400 --pitch 6 | grep -q 'waste, on [0-9]'

# A named pipe and a broken link are listed, and don't hold up the rest.
cp -R "$examples/quotes" odd
mkfifo odd/pipe
ln -s nowhere odd/link
code=0
"$PROGRAM" odd $job > out || code=$?
[ "$code" = 1 ]
grep -q '^1 .*Crown' out
grep -q ' pipe ' out
grep -q ' link ' out
