#!/bin/sh
# Has the built program, $PROGRAM, record a reading while a report is waiting to be read.
set -eu

# Each report is then too long to fit in a pipe.
{ echo station,district; seq 5000 | sed 's/.*/gauge&,district&/'; } | "$PROGRAM" archive register
{ echo station,date,mm; seq -f 'gauge%g,2026-07-01,0' 5000; } | "$PROGRAM" archive record
days='--from 2026-07-01 --to 2026-07-02'

# Corrects the last station after reading the report's first line. The report mustn't change.
mm=0
record_during() {
  mm=$((mm + 1))
  "$PROGRAM" archive "$@" > expected
  "$PROGRAM" archive "$@" | {
    read -r header
    echo "$header"
    printf 'station,date,mm\ngauge5000,2026-07-02,%s\n' $mm |
      timeout 20 "$PROGRAM" archive record >&2
    cat
  } > printed
  cmp expected printed
}

record_during requests $days
record_during show $days
record_during spells $days
record_during totals $days
record_during stations

# A report that's too long to hold back still has each of its rows once.
"$PROGRAM" archive show --station gauge1 --from 0000-01-01 --to 9999-12-31 | wc -l > count
[ "$(cat count)" = 3652426 ]
