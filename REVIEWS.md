# Reviews

## 2027-01-08, at 95bb387
Two bugs, neither of which comes up in everyday use.

**Tried on the built program, with nothing else found:**
- Some 1,800 random archives with traces, corrections, damage and repairs, over new years and leap
  days. `record`'s counts and the five reports on a period matched a separate model, row for row.
- A kill, and an I/O error, at each open, read, write, sync, rename, removal and lock of `record`,
  `repair` and `register`, with and without one file cut short. Each day kept its old or new reading.
- About 80 odd inputs: numbers, trace marks, dates, quotes, ragged rows, repeated columns, line ends.
- Links, pipes, one archive inside another, `rain` piped into itself, 28 writers at once, a two-minute
  wait for input and for the lock, a full standard output, and an archive from the first build.
- The years 0 and 9999, 300,000 stations, and 3.5 million readings. The slowest report, on 5,000
  stations over 126 years, took 7 s.

### Bug 1: after many quick runs and a lost `revision`, an old 0.0 replaces an accepted 40 mm
With Karad registered in the archive `a`, and the clock right throughout:
```
rec() { printf 'station,date,mm\nKarad,2026-07-01,%s\n' "$1" | rain a record; }
for i in $(seq 100); do rec 0; done    # as a script that records one sheet at a time would
cp a/2026.first kept
rm a/revision a/2026.first a/2026.second
sleep 2; rec 40
cp kept a/2026.first
rain a show --from 2026-07-01 --to 2026-07-01
```
**Right:** `fallback,40.0`, and the day is requested. NOTES.md says that the later reading counts when
one file comes from a backup, and that the clock puts a run after any backup if `revision` is lost.
That's the answer with 5 runs and a wait of 8 s, or if `revision` is kept.

**Seen:** `measured,0.0`. `requests` lists nothing, and `spells` has a dry day with `fallback` 0.
`repair` then writes over the only copy of the 40, against rule 3. Garbling the day's two cells, in
place of removing the files, does the same. It takes three mishaps, and a resend soon after the runs.

### Bug 2: two lists of stations joined together register a gauge named `station`, for good
```
printf 'station,district\nKarad,Satara\nstation,district\nBhor,Pune\n' | rain a register
```
That's what `cat satara.csv pune.csv` gives.

**Right:** refuse line 3 and change nothing, as `record` does with a second header, or add just the two
gauges. A header is no gauge, and a station can never be removed.

**Seen:** `3 added, 0 moved, 0 unchanged`, and exit 0. From then on `totals` has a row such as
`district,1,0.0,at_least,0,0,1,0`, every bulletin has a `no_record` row for `district`, and `requests`
asks `station` for every day. The real districts' rows are right.

### For the owner to decide
Each was seen, and could hurt a user. README.md and NOTES.md don't mention the first three.
1. **A year's file from another archive passes for this one's.** Karad had 40 mm. With another
   archive's newer 2026.first copied in, it showed that archive's 0.0 as `measured`. `check` asked for
   a repair, which erased the 40. Should a file say which archive it belongs to?
2. **Two names for one file pass for two copies.** The twins are equal, so a tool that removes
   duplicates may link them. After `ln -f 2026.first 2026.second`, `check` passes and `repair` has
   nothing to do, but one torn cell loses the reading. A symbolic link to the twin passes too. One to
   another disk stops the commands that read it. Should `check` notice linked twins?
3. **Ditto marks can swallow a line.** In an extra column of remarks, a lone `"` on two lines in a row
   is valid CSV for one long cell. The second line's correction was dropped, with exit 0, and only the
   count showed it. Should a cell that spans lines be refused?
4. **An old first file beside a damaged second gives a false dry day.** Record 0, keep 2026.first,
   correct it to 40, put the kept file back and garble the second cell. It's `measured` 0.0, and isn't
   requested. The same comes of restoring just 2026.first when both files are lost. Should a reading
   with no good twin be a fallback on either side?
5. **A register that's remade in another order swaps the gauges' histories.** Karad's 40 mm became
   Bhor's, and `check` passed. With just an old copy of the register, a move was undone, and the old
   district's total was `exact`.
6. **`check` passes when both of a year's files are removed, or cut at the same block.** The lost days
   read as never reported, so they're still requested.
7. **A name that looks alike splits a district.** With Wai's 40 mm under `satara`, Satara's bulletin
   was `exact` and `no_rain`.
8. **New stations change old bulletins.** After two gauges joined Satara's one, last year's row went
   from 9.0 `exact` to `no_record`.
9. **A mistyped year can't be withdrawn.** A wet reading dated 2062 gave the latest spell a `longest`
   of 13,150 days, with `open_end` `no`.
10. **A report of over 64 MiB hangs if its reader runs `record`** before it has read the rest. Two years
    of `show` for 5,000 stations is enough.
11. **A build from before traces erases them.** Its `repair` left a trace's day `damaged` for good.
