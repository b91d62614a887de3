#!/bin/sh
# Has the built program, $PROGRAM, record a reading while a report is waiting to be read.
set -eu

# Long names make each report too big for a pipe, which the program may grow to 1 MiB.
name=$(printf 'gauge%0250d' 0)
{ echo station,district; seq 5000 | sed "s/.*/$name&,$name&/"; } | "$PROGRAM" archive register
{ echo station,date,mm; seq -f "$name%g,2026-07-01,0" 5000; } | "$PROGRAM" archive record
days='--from 2026-07-01 --to 2026-07-02'

# Corrects the last station after reading the report's first line. The report mustn't change.
mm=0
record_during() {
  mm=$((mm + 1))
  "$PROGRAM" archive "$@" > expected
  "$PROGRAM" archive "$@" | {
    read -r header
    echo "$header"
    printf 'station,date,mm\n%s,2026-07-02,%s\n' ${name}5000 $mm |
      timeout 20 "$PROGRAM" archive record >&2
    cat
  } > printed
  cmp expected printed
}

record_during requests $days
record_during show $days
record_during spells $days
record_during totals $days
record_during bulletin $days
record_during stations

# A report that's too long to hold back still has each of its rows once.
"$PROGRAM" archive show --station ${name}1 --from 0000-01-01 --to 9999-12-31 | wc -l > count
[ "$(cat count)" = 3652426 ]
