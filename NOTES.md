# Notes

## Open questions
There are none.

## Rules that must always hold
1. A hole or a damaged cell never counts as a dry day, or as 0.0 in a bulletin's depth or normal. A true
   zero is always a dry day.
2. An interrupted correction leaves the old reading or the new one.
3. An accepted reading, whether a number or a trace, stays as it is until it's corrected, through a
   crash, a repair or the loss of one of its two copies. A repair never loses a reading that either file
   holds as the day's latest.
4. Each dry spell is reported with its shortest and longest possible length, given the missing days.
   One with a wet day on each side has the same row in every period that lists it. One without is
   marked in `open_end`, and may be longer still. Its `fallback` is 0 only if it rests on no fallback.
5. A district's total has only recorded rain in it, and isn't called exact if a day is missing.
6. A trace adds nothing to any sum of rain, and is never taken for a missing day.
7. Every day that's missing or in doubt is requested again, and no other day is.
8. A bulletin's row says `no_rain` only if every gauge measured a true zero on every one of its days,
   and `exact` only if none of its readings is missing and it rests on no fallback. Its departure
   compares the same days on both sides.
9. However a bulletin's period is cut, a district's rows have each day once, and their depths add up
   to the whole period's.
10. An accepted input had each of its lines read as a line of its own, and a refused one changes nothing.
11. No reading is stored for a station outside the district that its line gives.
12. A command reads and changes only the one archive that it locked.

## Other rules
- A stretch of missing days with no dry reading in it is no spell.
- A district's total is the sum over its gauges.
- A bulletin's row can say `no_rain` even if a trace or a fallback is behind its normal.
- A normal comes from the stations that are in the district now. Its base years may include the
  bulletin's own, and their readings of February 29 aren't used.
- A bulletin's message for a bad value names the option, even for an unknown district.
- An interrupted `record` may have stored some of its readings and not others.
- A station's name is new unless a station has it, and a district's unless a station is in it, when
  `register` starts. A list that's refused doesn't create the archive's folder.
- If neither copy of the register can have grown from the other, every command refuses to run until one
  is moved away.
- If the register has lost stations that have readings, only `stations` still runs, and `record` if
  the register's two copies are equal. Restore stations.first and stations.second, or make them by
  registering the same stations in the same order in a new folder. A name that `register` refuses as
  new has to be respelled there. The station keeps its readings.
- If one of a year's files comes from a backup, the later reading of each day still counts. It's a
  fallback if only the second file has it. A year has to survive that much, and no more.
- If the file `revision` is lost, damaged or out of date, `record` carries on and says nothing. Its
  readings have to outrank any backup's after one loss of that file, even after ten thousand quick runs.
- A damaged day is requested until it's sent again. After a `repair`, it no longer fails `check`, and
  a reading that turns up in just one of its files, from a backup or an interrupted `record`, is a
  fallback.
- A read error stops the command, even if the file's twin is intact. If the file is moved away,
  `repair` remakes it from its twin.
- One of an archive's files may be a symbolic link to another file in its folder. One that leads outside
  or nowhere stops the commands that need it. If an archive has links, a command that waited for the
  lock while the archive was switched exits with 2.
- An archive written by a build of 2027-01-08 or later has to open. Earlier builds don't matter.
