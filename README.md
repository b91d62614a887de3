# No Rain or No Record

`rain` is a Linux archive of daily rain gauge readings. It tells a measured 0.0 mm from a day that
was never reported or was damaged, so the zeros left by a crash don't pass for a drought.

Build it with `stet build -o tmp/rain`, and put tmp/rain on your PATH.

```
$ printf 'station,district\nKarad,Satara\n' | rain monsoon register
1 added, 0 moved, 0 unchanged
$ rain monsoon record <<END
> station,date,mm
> Karad,2026-07-01,41.5
> Karad,2026-07-02,0
> Karad,2026-07-03,0
> Karad,2026-07-05,0
> Karad,2026-07-06,12
> END
5 new, 0 corrected, 0 confirmed
$ rain monsoon spells --from 2026-07-01 --to 2026-07-06
station,from,to,shortest,longest,earliest_from,latest_to,beyond_period
Karad,2026-07-02,2026-07-03,2,4,2026-07-02,2026-07-05,no
Karad,2026-07-05,2026-07-05,1,4,2026-07-02,2026-07-05,no
$ rain monsoon totals --from 2026-07-01 --to 2026-07-06
district,stations,total_mm,total_is,measured,fallback,never_reported,damaged
Satara,1,53.5,at_least,5,0,1,0
$ rain monsoon requests --from 2026-07-01 --to 2026-07-06
station,from,to,days,reason
Karad,2026-07-04,2026-07-04,1,never_reported
```

July 4 is missing, so that was either two spells, of two days and one, or a single spell of four.

## Commands
Each is run as `rain ARCHIVE COMMAND`, where ARCHIVE is a folder. Input and reports are CSV.

| Command | What it does |
|-|-|
| `register [FILE]` | Adds stations, and creates the archive if it's new |
| `record [FILE]` | Stores new, late or corrected readings. If it's interrupted, run it again |
| `stations` | Lists the stations |
| `show` | Lists each day as `measured`, `fallback`, `never_reported` or `damaged` |
| `totals` | Adds up each district's rain. It's `exact`, `at_least` if days are missing, or `provisional` if it includes a fallback |
| `spells` | Lists dry spells. `--dry-below 2.5` counts light rain as dry. Lengths only count days in the period, and `beyond_period` says at which end a spell may go on |
| `requests` | Lists the days to ask for again, and why |
| `check` | Counts each kind of day in every year, and exits with 1 if `repair` has work to do. Run it after a restart |
| `repair` | Gives every reading two good copies again |

`show`, `totals`, `spells` and `requests` need `--from` and `--to`. They take `--district`, and all
but `totals` take `--station`. Any error exits with 2.

A *fallback* is a reading whose first copy was lost, as in a torn correction. It still counts, and
is requested until it's sent again.

## On disk
Each year has two sparse files, such as 2026.first and 2026.second. A day has a 16-byte cell in
each, at `(station number * 366 + days since January 1) * 16`, with a CRC-64 of its contents and its
place. No reading is all zeros. A change is synced to the first file before the second is touched.

A file such as 2026.unfinished marks a change under way. If `record` finds one, or finds that the
copies it's about to write over differ, it first rebuilds that year into new files. The register of
stations is kept twice too, and an flock on the folder makes commands take turns.

A cell also has a revision, which says which of two intact copies is the later. Each run of `record`
takes the next one from the file `revision`, so they keep rising even for a day that lost both cells.

With 5,000 stations and six years, a day's readings took 0.4 s to record, and totals or spells for
the whole archive about a second. Loading all 10.6 million readings at once took 7 s and 1.2 GB.

## What's proved
- A day is measured exactly when one of its two cells passes its check, and zeros never pass.
  No two days or stations share a cell.
- A correction whose first or second cell is torn reads as the old reading or the new one. This
  assumes that torn bytes fail the CRC-64. A change in place syncs the first file before it writes
  the second.
- Given the days that were read:
  - No hole or damaged day is among a spell's dry days, and every true zero is.
  - Whatever happened on the missing days, a spell's real length within the period is between its
    shortest and its longest, and each of those is possible.
  - A total is the sum of the readings, and is `exact` just when no day is missing or a fallback.
  - The days requested are just those that are missing or fallbacks.

## What's only tested
- That the files keep accepted readings through kills, power cuts, torn writes, failed syncs and
  commands that run at once. These are simulated, and the scripts in test/ try real kills and holes.
- That the CRC catches flipped bits, torn cells and cells in the wrong place.
- Reading the right cells for a report, rebuilding the files, saving the register, and all CSV.
