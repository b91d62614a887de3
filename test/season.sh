#!/bin/bash
# Has the built program, $PROGRAM, give bulletins against thirty base years, and then the longest.
set -eu

{ echo station,district; seq 200 | awk '{ print "gauge" $1 ",district" $1 % 5 }'; } |
  "$PROGRAM" archive register

# Every gauge has this much rain on each day of these years.
record_years() {
  "$PROGRAM" archive show --station gauge1 --from "$1-01-01" --to "$2-12-31" > days
  awk -F, -v mm="$3" '
    NR == 1 { print "station,date,mm"; next }
    { for (n = 1; n <= 200; n++) print "gauge" n "," $2 "," mm }
  ' days | "$PROGRAM" archive record
}

record_years 1991 2020 4
record_years 2025 2026 5

# Prints the least processor time of five runs, in milliseconds, which other work hardly changes.
best_time() {
  TIMEFORMAT='%3U %3S'
  for _ in 1 2 3 4 5; do time "$PROGRAM" archive "$@" > rows; done 2>&1 |
    awk '{ printf "%d\n", 1000 * ($1 + $2) }' | sort -n | head -1
}

limit=$(best_time totals --from 1991-01-01 --to 2020-12-31)
expect_season() {
  took=$(best_time bulletin --normal 1991-2020 --from "$1" --to "$2")
  echo "the bulletin took $took ms, and totals $limit ms"
  [ "$(grep -c ",40,$1,$2,$3\$" rows)" = 5 ]
  [ "$took" -le "$limit" ]
}

expect_season 2026-06-01 2026-09-30 122,4880,610.0,exact,488.0,25,excess
expect_season 2025-12-01 2026-03-31 121,4840,605.0,exact,484.0,25,excess

# This would take hours if the base years were read again for each year of the period.
printf 'station,district\ngauge1,Pune\n' | "$PROGRAM" archive register
timeout 60 "$PROGRAM" archive bulletin --district Pune --from 0000-01-01 --to 9999-12-31 \
  --normal 0000-9999 --by day | wc -l > count
[ "$(cat count)" = 3652426 ]
