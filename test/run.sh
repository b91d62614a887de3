#!/bin/sh
# Runs the built program, $PROGRAM, on a real file system: README.md's session, and then sparseness.
set -eu

rain() { "$PROGRAM" "$@"; }

# Compares what a command prints, after its header, with standard input.
expect_rows() {
  "$@" > out < /dev/null
  tail -n +2 out > rows
  diff - rows
}

printf 'station,district\nKarad,Satara\n' | rain monsoon register
rain monsoon record <<END
station,date,mm
Karad,2026-07-01,41.5
Karad,2026-07-02,0
Karad,2026-07-03,0
Karad,2026-07-05,0
Karad,2026-07-06,12
END

days='--from 2026-07-01 --to 2026-07-06'
expect_rows rain monsoon spells $days <<END
Karad,2026-07-02,2026-07-03,2,4,2026-07-02,2026-07-05,no,0
Karad,2026-07-05,2026-07-05,1,4,2026-07-02,2026-07-05,no,0
END
echo 'Satara,1,53.5,at_least,5,0,1,0' | expect_rows rain monsoon totals $days
echo 'Karad,2026-07-04,2026-07-04,1,never_reported' | expect_rows rain monsoon requests $days

printf 'station,date,mm\nKarad,2026-07-07,Tr\n' | rain monsoon record
echo 'Karad,2026-07-07,measured,T' | expect_rows rain monsoon show --from 2026-07-07 --to 2026-07-07

printf 'station,district\nWai,Satara\n' | rain monsoon register
rain monsoon record <<END
station,date,mm
Wai,2026-07-01,20.5
Wai,2026-07-03,0
Karad,2025-07-01,25
Karad,2025-07-02,4
Karad,2025-07-03,2
END

expect_rows rain monsoon bulletin --from 2026-07-01 --to 2026-07-04 --by day --normal 2025-2025 <<END
Satara,2,2026-07-01,2026-07-01,1,2,31.0,exact,25.0,24,excess
Satara,2,2026-07-02,2026-07-02,1,1,0.0,estimate,4.0,-100,large_deficient
Satara,2,2026-07-03,2026-07-03,1,2,0.0,exact,2.0,-100,no_rain
Satara,2,2026-07-04,2026-07-04,0,0,,incomplete,,,no_record
END

# The cells of 10,000 silent stations lie between the two that have reported, and take no room.
{ echo station,district; seq -f 'gauge%g,Pune' 10001; } | rain monsoon register
printf 'station,date,mm\ngauge10001,2026-07-01,0\n' | rain monsoon record

expect_sparse() {
  for file in monsoon/2026.first monsoon/2026.second; do
    [ "$(stat -c %s $file)" -gt 50000000 ]
    [ "$(du -k $file | cut -f1)" -lt 1000 ]
  done
}

expect_sparse
rm monsoon/2026.second
code=0
rain monsoon check || code=$?
[ $code = 1 ]
rain monsoon repair
cmp monsoon/2026.first monsoon/2026.second
expect_sparse

# Output that can't be written is an error like any other, even if it's only a summary.
for command in register record repair check stations "show $days"; do
  code=0
  echo station,district,date,mm | rain monsoon $command > /dev/full || code=$?
  [ $code = 2 ]
done
