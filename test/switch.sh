#!/bin/sh
# Switches archives under the built program, $PROGRAM, while it runs and while it waits for the lock.
set -eu

sheet() { echo station,date,mm; seq -f "g%g,$1" 5000; }
total() { "$PROGRAM" "$1" totals --from "$2" --to "$2" | tail -n 1 | cut -d, -f3,4; }

for name in dry wet; do
  { echo station,district; seq -f g%g,Pune 5000; } | "$PROGRAM" $name register
done
sheet 2026-07-01,0 | "$PROGRAM" dry record
sheet 2026-07-01,40 | "$PROGRAM" wet record
sheet 2026-07-02,5 > sheet.csv

start_over() { rm -rf a b live; cp -r dry a; cp -r wet b; ln -s a live; }

# The run has to have finished in $1, and left $2 alone.
expect_only() {
  wait $run
  diff -r wet "$2"
  [ "$(total "$1" 2026-07-01) $(total "$1" 2026-07-02)" = '0.0,exact 25000.0,exact' ]
  "$PROGRAM" "$1" check > /dev/null
}

start_over
"$PROGRAM" live record sheet.csv > receipt &
run=$!
until [ -e a/2026.unfinished ] || [ -s receipt ] || ! kill -0 $run; do :; done
sleep 0.02
ln -sfn b live
expect_only a b

start_over
exec 9< a
flock 9
"$PROGRAM" a record sheet.csv 9<&- 2> log &
run=$!
until [ -s log ]; do kill -0 $run; sleep 0.1; done  # After 10 s, it says that it's waiting.
mv a a.old
mv b a
exec 9<&-
expect_only a.old a
