#!/bin/sh
# Kills the built program, $PROGRAM, at different points in correcting 112,000 readings over 20 years.
set -eu

# Prints a reading of $1 mm for each of 200 stations, on 28 days of each year.
readings() {
  awk -v mm="$1" 'BEGIN {
    print "station,date,mm"
    for (year = 2001; year <= 2020; year++) for (day = 1; day <= 28; day++)
      for (gauge = 1; gauge <= 200; gauge++) printf "gauge%d,%d-07-%02d,%d\n", gauge, year, day, mm
  }'
}

# Prints how many days have a reading from $1 to $2 mm.
count_between() {
  "$PROGRAM" archive show --from 2001-07-01 --to 2020-07-28 |
    awk -F, -v low="$1" -v high="$2" '$3 == "measured" && low <= $4 && $4 <= high { n++ } END { print n }'
}

{ echo station,district; seq -f 'gauge%g,Pune' 200; } | "$PROGRAM" archive register
readings 0 | "$PROGRAM" archive record

mm=0
for delay in 0.05 0.1 0.2 0.4; do
  mm=$((mm + 1))
  readings $mm > corrections.csv
  code=0
  timeout -s KILL $delay "$PROGRAM" archive record corrections.csv || code=$?
  [ $code = 0 ] || [ $code = 137 ]
  [ "$(count_between $((mm - 1)) $mm)" = 112000 ]

  "$PROGRAM" archive record corrections.csv
  [ "$(count_between $mm $mm)" = 112000 ]
  "$PROGRAM" archive check > /dev/null
done
