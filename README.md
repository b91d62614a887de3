# No Rain or No Record

`rain` is a Linux archive of daily rain gauge readings, for people who monitor a monsoon. It takes new,
late and corrected readings. From them it reports dry spells, each district's rain, and the readings to
ask for again. It tells a measured 0.0 mm from a day that was never reported or was damaged, so the
zeros left by a crash don't pass for a drought.

## A first archive
Build the program from the top of this project, and put it on your PATH.

```sh
stet build -o tmp/rain
export PATH="$PWD/tmp:$PATH"
```

Then, in an empty folder, register a station and record five readings. This creates the archive, which
is the folder `monsoon`. The later examples carry on with it.

```sh
printf 'station,district\nKarad,Satara\n' | rain monsoon register
rain monsoon record <<END
station,date,mm
Karad,2026-07-01,41.5
Karad,2026-07-02,0
Karad,2026-07-03,0
Karad,2026-07-05,0
Karad,2026-07-06,12
END
```
```
1 added, 0 moved, 0 unchanged
5 new, 0 corrected, 0 confirmed
```

Now ask for the dry spells, the district's total and the readings that are still needed.

```sh
rain monsoon spells --from 2026-07-01 --to 2026-07-06
rain monsoon totals --from 2026-07-01 --to 2026-07-06
rain monsoon requests --from 2026-07-01 --to 2026-07-06
```
```
station,from,to,shortest,longest,earliest_from,latest_to,open_end,fallback
Karad,2026-07-02,2026-07-03,2,4,2026-07-02,2026-07-05,no,0
Karad,2026-07-05,2026-07-05,1,4,2026-07-02,2026-07-05,no,0
district,stations,total_mm,total_is,measured,fallback,never_reported,damaged
Satara,1,53.5,at_least,5,0,1,0
station,from,to,days,reason
Karad,2026-07-04,2026-07-04,1,never_reported
```

July 4 is missing, so that was either two spells, of two days and one, or a single spell of four.
Before you rely on an archive, read [Limits](#limits).

## Commands
Each is run as `rain ARCHIVE COMMAND`, where ARCHIVE is a folder. Input and reports are CSV.

| Command | What it does |
|-|-|
| `register [FILE]` | Adds stations, and creates the archive if it's new |
| `record [FILE]` | Stores new, late or corrected readings. If it's interrupted, run it again |
| `stations` | Lists the stations |
| `show` | Lists each day as `measured`, `fallback`, `never_reported` or `damaged` |
| `totals` | Adds up each district's rain. It's `exact`, `at_least` if days are missing, or `provisional` if it includes a fallback |
| `bulletin` | Gives each district's depth of rain, and how far that is from normal |
| `spells` | Lists each run of dry readings that has a day in the period. `--dry-below 2.5` counts light rain as dry |
| `requests` | Lists the days to ask for again, and why |
| `check` | Counts each kind of day in every year, and exits with 1 if `repair` has work to do. Run it after a restart |
| `repair` | Gives every reading two good copies again |

`show`, `totals`, `bulletin`, `spells` and `requests` need `--from` and `--to`. They take `--district`,
and all but `totals` and `bulletin` take `--station`. Any error exits with 2, and a closed pipe with 141.

A *fallback* is a reading that may have lost a correction, as when its first copy was torn. It still
counts at its amount, and is requested until it's sent again.

## Input
`register` and `record` read a CSV in UTF-8, from FILE or else from standard input. One bad line refuses
the whole input, and nothing changes.

- The first line is a header. Its columns may be in any order and any mix of capitals, and extra ones,
  such as remarks, are ignored.
- Each line is a row of its own. A quoted cell may hold commas and doubled quotes, but no line break (LF
  or CR), even in the header or in a column that's ignored. The message for one that does names the line
  where it starts. So write a ditto mark as `""""`.
- The last line has to end with a newline, since otherwise it may have been cut short.
- Spaces around a cell are ignored. Apart from that, names are compared exactly.

**A list of stations,** for `register`, has the columns `station` and `district`.
- A name can't be blank or hold a control character.
- A list can't give one station two districts. A later run can move it, with all of its history.
- A new name can't hold white space beyond ASCII, such as a no-break space, or U+200B or U+FEFF. The
  joiners U+200C and U+200D are allowed.
- A new station can't be called just `station` or `district`, in any mix of capitals, since that's the
  header of a second list. A district can.
- Names that an archive already has keep working, even if they'd be refused as new ones.

**A sheet of readings,** for `record`, has the columns `station`, `date` and `mm`.
- The station has to be registered.
- A date is written as 2026-07-01. It can be in any year from 0000 to 9999, even in the future.
- An amount is 0 to 6553.5 mm, in tenths. A blank or a code such as -99.9 is refused.
- For a *trace,* which is rain that was too little to measure, write `T`, `Tr` or `trace`, in any mix of
  capitals.
- If the sheet has a `district` column, each line's district has to be its station's present one, even
  if a later line replaces it. A blank district isn't checked.
- If a sheet has a station and day twice, its last line counts. Otherwise the last run counts.

## Dry spells
A day is dry if its reading is 0.0 mm or a trace, or is less than the number that `--dry-below` gives.

A spell's dates and lengths count days outside the period too, across years. They go back no further
than the earlier of `--from` and the station's first reading, and on no further than the later of
`--to` and its last. `open_end` is `no`, `before`, `after` or `both`, for the ends where no wet day was
found. Such a spell may be longer still than its `longest`. `fallback` is the number of fallbacks from
`earliest_from` to `latest_to`, and on the wet day at either side.

## Traces
`show` prints a trace as `T`.

```sh
printf 'station,date,mm\nKarad,2026-07-07,Tr\n' | rain monsoon record
rain monsoon show --from 2026-07-07 --to 2026-07-07
```
```
1 new, 0 corrected, 0 confirmed
station,date,status,mm
Karad,2026-07-07,measured,T
```

In the other reports, a trace is a reading that counts as 0.0 mm. It adds nothing to a total, it's
among the readings behind a depth or a normal, and it's a dry day in a spell. It's only requested again
if it's a fallback. Since rain did fall, though, a bulletin's row with a trace doesn't say `no_rain`.

`record` counts a trace over a trace as `confirmed`, however each is spelled. A trace over a number, or
a number over a trace, is `corrected`, even if the number is 0.

## Bulletins
A bulletin gives each district's mean depth of rain, and compares it with the same days of earlier years.

```sh
printf 'station,district\nWai,Satara\n' | rain monsoon register
rain monsoon record <<END
station,date,mm
Wai,2026-07-01,20.5
Wai,2026-07-03,0
Karad,2025-07-01,25
Karad,2025-07-02,4
Karad,2025-07-03,2
END
rain monsoon bulletin --from 2026-07-01 --to 2026-07-04 --by day --normal 2025-2025
```
```
1 added, 0 moved, 0 unchanged
5 new, 0 corrected, 0 confirmed
district,stations,from,to,covered,readings,depth_mm,certainty,normal_mm,departure,category
Satara,2,2026-07-01,2026-07-01,1,2,31.0,exact,25.0,24,excess
Satara,2,2026-07-02,2026-07-02,1,1,0.0,estimate,4.0,-100,large_deficient
Satara,2,2026-07-03,2026-07-03,1,2,0.0,exact,2.0,-100,no_rain
Satara,2,2026-07-04,2026-07-04,0,0,,incomplete,,,no_record
```

An `estimate` may be too high or too low, unlike a total that's `at_least`. A gauge with no reading,
like Wai on July 2, may have had more rain than the others or less.

A district has one row for the period, or one for each part with `--by day`, `--by week` or
`--by month`. Weeks start at `--from`, and months are the calendar's.

A day's *depth* is the mean of its readings, to the nearest tenth, with halves rounded up. Holes and
damaged cells are left out. A day is *covered* if at least half of the district's stations have a
reading, or the share that `--min-cover PERCENT` gives. `covered`, `readings`, `depth_mm` and
`normal_mm` count only those days.

`--normal 1991-2020` gives the base years. A date's *normal* is the mean of the district's depths on
that month and day, over the base years that have any reading then. It takes four fifths of them, and
February 29 uses February 28's. `normal_mm` is empty if a covered day has no normal. `departure` is how
far `depth_mm` is from it, in whole percent, and is empty for a normal of 0.0 or for `no_record`.

`certainty` and `category` are each the first that applies.

| `certainty` | When |
|-|-|
| `provisional` | A fallback is behind the printed depth or normal |
| `incomplete` | A day isn't covered |
| `estimate` | A station lacks a reading on some day |
| `exact` | Otherwise |

| `category` | When |
|-|-|
| `no_record` | Fewer than four fifths of the days are covered |
| `no_rain` | Every station measured 0.0 on every day, with no trace or fallback |
| `no_normal` | There's no departure |
| `large_excess`, `excess`, `normal`, `deficient` | The departure is at least 60, 20, -19 or -59, in that order |
| `large_deficient` | Otherwise |

## On disk
Each year has two sparse files, such as 2026.first and 2026.second. A day has a 16-byte cell in
each, at `(station number * 366 + days since January 1) * 16`, with a CRC-64 of its contents and its
place. No reading is all zeros. A change is synced to the first file before the second is touched.

A file such as 2026.unfinished marks a change under way. If `record` finds one, or finds that the
copies it's about to write over differ, it first rebuilds that year into new files. The register of
stations is kept twice too, and the newer copy counts. An flock on the folder makes commands take
turns.

A command opens the folder once, before it waits for the lock, and finishes there even if the folder is
renamed or a link to it is switched.

A cell also has a revision, which says which of two intact copies is the later. Each run of `record`
takes the next one from the file `revision`, so they keep rising even for a day that lost both cells.
The count never falls behind the clock's seconds. A `record` that finds no intact count, as an archive's
first does, sets that clock a day ahead for good, which skips 86,400 revisions. The file `restarts` says
how often that has happened. Back it up with the rest.

With 5,000 stations and six years, a day's readings took 0.4 s to record, and totals or spells for
the whole archive about a second. Loading all 10.6 million readings at once took 8 s and 1.6 GB.
A week's spells took 0.15 s, since no year is read beyond the nearest wet day. With a hundred years of
files and no wet day in any of them, it took 4 s. With 2,000 stations, a season's bulletin against
thirty base years took 0.6 s, where `totals` over those years took 1.9 s.

## Limits
**Time and waiting**
- A far `--from`, `--to` or `--normal` is slow, even if the archive has nothing for those years. With
  5,000 stations, `totals` up to 9999-12-31 took over eight minutes.
- `record` waits while any report is being worked out. So a slow report keeps it waiting, and reports
  that overlap can keep it out for as long as they go on.
- A report of over 64 MiB, or some two million rows, also keeps writers waiting while it's read. It hangs
  if its reader runs `record` before reading the rest.

**Input**
- A second header can be registered as a station if its columns are in another order, so that one such
  as `remarks` comes where the first header has `station`. A station can never be removed.
- Names that only look alike, such as `Satara` and `satara`, count as different.
- A reading can be replaced but not withdrawn, so one with a mistyped year stays, and can stretch a spell.
- `show` piped into `record` turns a fallback into `measured`, since the `status` column is ignored.
  That day is then no longer requested.

**Reports**
- Damage in a base year can change a bulletin's category while its row stays `exact`. A normal comes from
  the readings that are left, and neither holes nor damage there make a row an `estimate`.
- Stations have no opening or closing dates, so each owes a reading for every day that's asked about.
  Adding stations to a district can change its old bulletins.

**Damage and backups of readings**
- A day needs one of its two cells to be intact and up to date. If the first file is from a backup and
  the second is lost or damaged, the backup's amount can show as `measured`.
- A day whose two cells were both wiped to zeros reads as never reported, and so do the days lost when
  both of a year's files are removed, or cut at the same block. They're requested, but `check` passes.
- Another archive's year file passes for this one's. Its readings can show as `measured`, and a `repair`
  then erases this archive's own.
- Twins that are linked to each other pass `check`, though they're only one copy. So keep tools that
  remove duplicate files away from an archive.
- If a year's first file is lost or moved away, each of its readings is a fallback until it's sent again,
  even after a `repair`.
- A new reading is only sure to outrank a backup if the `revision` file was intact and up to date. If
  that's lost or garbled, a backup can still undo the reading if the count had got 86,400 ahead of the
  clock, as after that many quick runs, or if the clock was set back. If `revision` is replaced by an old
  copy, or `restarts` is lost with it, `record` has only the clock to go by, and a backup made after a
  few quick runs is enough.

**Backups of the register**
- Of the register's two copies, the one that has counted more changes is taken for the newer. So an old
  stations.first can beat its current twin, if the register was remade or came from the first build.
  That undoes a station's move, and a `repair` then erases it.
- If an old copy is used, a lost move or a lost station that has no readings goes unnoticed.
- A register that's remade in another order swaps the gauges' histories, and `check` passes. Readings
  go by a station's place in the register, and not by its name.

**Folders and builds**
- After a folder is renamed or a link to it is switched, a `record` that was under way has gone to the
  old archive. Let such commands finish before you empty the old folder. A switch just as a command
  starts can make it exit with 2, having changed nothing.
- A folder that's written as `monsoon/.` is refused as an invalid path.
- Once an archive has a trace, don't use a build from before traces on it. That would take the cell for
  a damaged one, and its `repair` or `record` could erase it.

## What's proved
`stet prove` checks these rules for every input, from the claims that are written in the code.

**Cells**
- A day has a reading just when at least one of its two cells passes its check, and a cell of zeros
  never passes. No two days or stations share a cell.
- If a day's two cells are equal, losing one doesn't change the reading's amount, and tearing one during
  a correction leaves the old reading or the new one.
- A reading keeps its amount if one of its cells is replaced by a backup's that has a lower revision.
  That holds even if the day was damaged, wiped or already at that amount when the reading was sent.
- Once a repair has marked a day as damaged or a fallback, replacing one of its cells with an earlier
  revision doesn't make it `measured`.
- Each `record` takes a higher revision than the one in an intact `revision` file, and saves it before
  it writes a reading.

A trace is an amount of its own, so none of those mishaps turns it into 0.0, or 0.0 into a trace.

These rules assume that a torn or damaged cell fails its check, and that one of the day's cells is intact
and up to date. [Limits](#limits) says what happens otherwise. Skipping a day's revisions when the
`revision` file is lost or garbled is only tested.

**Writing**
- A command opens an archive once at most, and reads and writes its files only through an open folder.
  That the lock is on that folder, and that a switch of archives then does no harm, is only tested.
- `record` rebuilds a year before it writes there, unless the year has no unfinished mark and the
  blocks to be written are the same in both files.
- The unfinished mark is on the disk before a year's files are written or rebuilt, and is only removed
  once that has succeeded.
- A change in place syncs the first file before it writes the second. A rebuild writes only to a
  draft, which is synced before it replaces the old file. If it fails, it tries to remove the draft.
- When a year has been recorded, each of its readings was written to its own cell in both files, and
  synced. The other days in those blocks were written as they read before.
- A year that's examined is only found to need no repair if every day's two cells are equal, up to the
  last byte of the longer file.
- Copying a year to a draft reads to the last byte of the longer file, and leaves out only the blocks
  in which no day was ever reported.

These are about the steps that the program takes. That the files then survive a crash is only tested.
So is joining the steps up: that `record` takes each line to its year and cell, that `check` and
`repair` examine every year, and that `repair` copies each year that needs it before replacing its files.

**The register**
- Adding or moving a station leaves every station its cells, and every other its district.
- The register that's saved has each station of the list in the district that the list gives, so no
  list that gives a station two districts is saved.
- `register` saves no new name that holds white space beyond ASCII, U+200B or U+FEFF, and no new station
  called `station` or `district`.
- The register that's loaded has counted as many changes as either intact copy, and has all of their
  stations in the same order.
- No day is reported, and the register isn't changed or saved, until the check for lost stations has
  passed. That the check finds a lost station is only tested.
- `record` writes nothing unless each district that its input gives is that station's in the register.
  Reading the column is only tested.

**Reports**
- The days behind a report are those in the station's own cells, for each date from `--from` to
  `--to`, whatever bytes the files hold. This assumes that the files don't change meanwhile.
- No hole or damaged day is among a spell's dry days. Every true zero or trace in the period is in a
  spell.
- Each spell is a whole run of dry readings with a day in the period. It's followed to the nearest wet
  day at each end, or else to the period's end or the farthest reading, whichever is farther. One with
  a wet day on each side is the same in every period. Finding which years have files to follow it
  through is only tested.
- Whatever happened on the missing days, the real length of a spell with a wet day on each side is
  between its shortest and its longest, and each of those is possible. With an open end, that holds
  for the part from `earliest_from` to `latest_to`.
- A spell's `fallback` counts every fallback between those dates and on the wet day at either side, so
  it's 0 only if there's none.
- The days found for `requests` are just those that are missing or fallbacks.
- Each row of `show`, `spells` and `requests` names a station that was asked for, and matches one of
  its days, spells or requests in every column: dates, lengths, counts, `open_end` and reasons.
- Each row of `totals` adds up every registered station of its district once, and its four counts
  are right. It's `exact` just when no day is missing or a fallback, and `provisional` just when one
  is a fallback. If the `measured` days are right, an `exact` total is the rain that fell, and an
  `at_least` total is no more than that, taking each trace as 0.0.
- A trace adds no rain to a total or to the sum behind a depth. It counts there as a reading, and never
  as a missing day.

**Bulletins**
- A day's depth is the rounded mean of the readings in its stations' own cells for that date. A station
  with a hole or a damaged cell is left out of the mean, and counts against the day being covered.
- A date's normal is the rounded mean of such depths, over just the base years that have a reading on
  that month and day, and it's missing just when those are fewer than four fifths.
- Each row is for one part of the period, at all of its district's stations, and every column follows
  the rules for bulletins above. Its depth and its normal add up the same days.
- `no_rain` means that every gauge measured a true zero, and not a trace, on every day of the row.
  `exact` means that none of those readings is missing, and that no fallback is among them or behind a
  printed normal.
- However a period is cut, the parts have each day once, and their depths add up to the whole period's.
  That the cuts fall at the ends of days, weeks or months is only tested.

The claims about reports and bulletins stop where a row is handed to the CSV writer. That no row is left
out or repeated is only tested.

## What's only tested
`stet test --scripts` tries these on examples and generated cases, but nothing proves them.

- The files keep accepted readings through kills, power cuts, torn writes, failed syncs, a file put back
  from a backup, and commands that run at once. These are simulated, and the scripts in test/ try real
  kills and holes.
- The CRCs catch flipped bits, torn cells and cells in the wrong place.
- Each report has all of its rows, in order. The tests compare it with a plain model.
- The register is saved safely, its lost stations are noticed, and a refused input changes nothing.
- The lock makes commands take turns, and switching archives at any step of a command does no harm.
- An archive's files may be links, and a report of up to 64 MiB doesn't hold up a writer while it waits
  to be read.
- The files' names, what `record` and `check` print, the command line and all CSV are as described here.
  That includes how a trace is spelled, and that each line is read as a line of its own.

A reading's range, a name's form and the order of `--from` and `--to` are checked as they're read.
Indexes and sums that the compiler can't prove safe are checked at run time.

## Finding your way in the code
[NOTES.md](NOTES.md) has the rules that a change has to keep. In the code, a *report* is a printed table,
and a *twin* is one of a pair of files. A day with any reading is `recorded`, and it's `measured` if that
reading isn't a fallback.

| In src/ | What's there |
|-|-|
| main, output | The command line, and holding output back until the archive is unlocked |
| tables, listing, sheet | Reading and checking the input |
| registration, recording, repairs | The three commands that write |
| archive, reports | Reading days, and the tables that are printed |
| spells, margins, whole_spells, tally, bulletin, normals, rounding, requests | Working out the reports |
| folders, register_files, revisions, year_files | The lock, and the files in an archive |
| cell, pair, layout, stations, rainfall, period | The data, and how it's laid out |
| stored | What the files mean, spelled out again for the claims |
| scenes/ | Tests of whole commands, with a file for each subject, and the plain models |

A module's own tests are beside it, in a .tests file. The scripts in test/ run the built program.
