#!/bin/sh
# Has the built program, $PROGRAM, report a week of spells that reach far outside it. Each report
# takes about a second, and would take minutes if it went through every day that a spell may have.
set -eu

# Counts the week's rows that end with $1.
count_rows() {
  timeout 30 "$PROGRAM" archive spells --from 2026-07-01 --to 2026-07-07 > rows
  grep -c "$1\$" rows
}

{ echo station,district; seq -f 'gauge%g,Pune' 5000; } | "$PROGRAM" archive register
record_all() { { echo station,date,mm; seq -f "gauge%g,$1" 5000; } | "$PROGRAM" archive record; }

for date in 0000-01-01 2026-07-01 9999-12-31; do record_all $date,0; done
[ "$(count_rows ,1,3652425,0000-01-01,9999-12-31,both,0)" = 5000 ]

record_all 2025-12-31,40
[ "$(count_rows ,1,2912443,2026-01-01,9999-12-31,after,0)" = 5000 ]
