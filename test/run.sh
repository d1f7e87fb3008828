#!/bin/sh
# Runs the built program, $PROGRAM, on real files, in an empty folder.
set -e

examples=$(dirname "$0")/../examples
job="--area 2400 --pitch 6 --date 2027-01-07"

# The example in README.md.
"$PROGRAM" "$examples/quotes" $job > out
diff "$examples/report.txt" out

# Today's date comes from the real clock and time zone.
"$PROGRAM" "$examples/quotes" --area 2400 --pitch 6 | grep -q 'waste, on [0-9]'

# A named pipe and a broken link are listed, and don't hold up the rest.
cp -R "$examples/quotes" odd
mkfifo odd/pipe
ln -s nowhere odd/link
code=0
"$PROGRAM" odd $job > out || code=$?
[ "$code" = 1 ]
grep -q '^1 .*Crown' out
grep -q ' pipe ' out
grep -q ' link ' out

# The readings aren't read as mail, even through a link, and may come from a pipe.
cp -R "$examples/quotes" linked
printf 'Source: acme.eml\nFrom: Acme Roofing\nSkip: withdrawn\n' > own.txt
"$PROGRAM" linked $job --readings own.txt > expected
grep -q 'acme.eml  *withdrawn$' expected
cat own.txt | "$PROGRAM" linked $job --readings /dev/stdin | diff expected -
ln own.txt linked/hard.txt
ln -s hard.txt linked/soft.txt
for name in own.txt linked/hard.txt linked/soft.txt; do
  "$PROGRAM" linked $job --readings $name | diff expected -
done

# A link that leads out of the folder is listed, unless it's what --readings names.
ln -s ../own.txt linked/out.txt
"$PROGRAM" linked $job --readings linked/out.txt | diff expected -
"$PROGRAM" linked $job --readings own.txt | grep -q 'out.txt  *access is denied$'
