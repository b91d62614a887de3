# Reviews

## 2027-01-08, at 95bb387
Two bugs, neither of which comes up in everyday use.

**Tried on the built program, with nothing else found:**
- Some 1,800 random archives with traces, corrections, damage and repairs, over new years and leap
  days. `record`'s counts and the five reports on a period matched a separate model, row for row.
- A kill, and an I/O error, at each open, read, write, sync, rename, removal and lock of `record`,
  `repair` and `register`, with and without one file cut short. Each day kept its old or new reading.
- About 80 odd inputs: numbers, trace marks, dates, quotes, ragged rows, repeated columns, line ends.
- Links, pipes, one archive inside another, `rain` piped into itself, 28 writers at once, a two-minute
  wait for input and for the lock, a full standard output, and an archive from the first build.
- The years 0 and 9999, 300,000 stations, and 3.5 million readings. The slowest report, on 5,000
  stations over 126 years, took 7 s.

### Bug 1: after many quick runs and a lost `revision`, an old 0.0 replaces an accepted 40 mm
With Karad registered in the archive `a`, and the clock right throughout:
```
rec() { printf 'station,date,mm\nKarad,2026-07-01,%s\n' "$1" | rain a record; }
for i in $(seq 100); do rec 0; done    # as a script that records one sheet at a time would
cp a/2026.first kept
rm a/revision a/2026.first a/2026.second
sleep 2; rec 40
cp kept a/2026.first
rain a show --from 2026-07-01 --to 2026-07-01
```
**Right:** `fallback,40.0`, and the day is requested. NOTES.md says that the later reading counts when
one file comes from a backup, and that the clock puts a run after any backup if `revision` is lost.
That's the answer with 5 runs and a wait of 8 s, or if `revision` is kept.

**Seen:** `measured,0.0`. `requests` lists nothing, and `spells` has a dry day with `fallback` 0.
`repair` then writes over the only copy of the 40, against rule 3. Garbling the day's two cells, in
place of removing the files, does the same. It takes three mishaps, and a resend soon after the runs.

### Bug 2: two lists of stations joined together register a gauge named `station`, for good
```
printf 'station,district\nKarad,Satara\nstation,district\nBhor,Pune\n' | rain a register
```
That's what `cat satara.csv pune.csv` gives.

**Right:** refuse line 3 and change nothing, as `record` does with a second header, or add just the two
gauges. A header is no gauge, and a station can never be removed.

**Seen:** `3 added, 0 moved, 0 unchanged`, and exit 0. From then on `totals` has a row such as
`district,1,0.0,at_least,0,0,1,0`, every bulletin has a `no_record` row for `district`, and `requests`
asks `station` for every day. The real districts' rows are right.

### For the owner to decide
Each was seen, and could hurt a user. README.md and NOTES.md don't mention the first three.
1. **A year's file from another archive passes for this one's.** Karad had 40 mm. With another
   archive's newer 2026.first copied in, it showed that archive's 0.0 as `measured`. `check` asked for
   a repair, which erased the 40. Should a file say which archive it belongs to?
2. **Two names for one file pass for two copies.** The twins are equal, so a tool that removes
   duplicates may link them. After `ln -f 2026.first 2026.second`, `check` passes and `repair` has
   nothing to do, but one torn cell loses the reading. A symbolic link to the twin passes too. One to
   another disk stops the commands that read it. Should `check` notice linked twins?
3. **Ditto marks can swallow a line.** In an extra column of remarks, a lone `"` on two lines in a row
   is valid CSV for one long cell. The second line's correction was dropped, with exit 0, and only the
   count showed it. Should a cell that spans lines be refused?
4. **An old first file beside a damaged second gives a false dry day.** Record 0, keep 2026.first,
   correct it to 40, put the kept file back and garble the second cell. It's `measured` 0.0, and isn't
   requested. The same comes of restoring just 2026.first when both files are lost. Should a reading
   with no good twin be a fallback on either side?
5. **A register that's remade in another order swaps the gauges' histories.** Karad's 40 mm became
   Bhor's, and `check` passed. With just an old copy of the register, a move was undone, and the old
   district's total was `exact`.
6. **`check` passes when both of a year's files are removed, or cut at the same block.** The lost days
   read as never reported, so they're still requested.
7. **A name that looks alike splits a district.** With Wai's 40 mm under `satara`, Satara's bulletin
   was `exact` and `no_rain`.
8. **New stations change old bulletins.** After two gauges joined Satara's one, last year's row went
   from 9.0 `exact` to `no_record`.
9. **A mistyped year can't be withdrawn.** A wet reading dated 2062 gave the latest spell a `longest`
   of 13,150 days, with `open_end` `no`.
10. **A report of over 64 MiB hangs if its reader runs `record`** before it has read the rest. Two years
    of `show` for 5,000 stations is enough.
11. **A build from before traces erases them.** Its `repair` left a trace's day `damaged` for good.

## 2027-01-08, a second review, at 8a01449
Three more bugs. The code is as it was for the review above, whose findings still stand.

**Tried on the built program, with nothing else found:**
- Some 43,000 simulated power cuts in `record`, `repair` and `register`, replayed from their system
  calls. Unsynced sectors were lost, zeroed, torn or garbled, and unsynced names kept or lost at random.
  Later runs began from what was left, at times with a file lost. Each day kept its old or new reading.
- A limit on file size that stops a write partway, standing in for a full disk. No real disk was filled.
- One of a year's files put back from a backup in the middle of a `record`.
- Archives from six earlier builds, corrected and repaired by this one.
- Odd option values, folder names and station names, stray files in the folder, closed and non-blocking
  standard streams, and the files' modes and owners after a repair.

### Bug 1: if the folder is replaced during a `record`, the new one's readings are overwritten
In an empty folder:
```
sheet() { echo station,date,mm; seq -f "g%g,$1" 5000; }
for x in a b; do { echo station,district; seq -f g%g,Pune 5000; } | rain $x register; done
sheet 2026-07-01,0 | rain a record; sheet 2026-07-01,40 | rain b record
ln -s a live
sheet 2026-07-02,5 | rain live record &
until [ -e a/2026.unfinished ]; do :; done; sleep 0.02; ln -sfn b live; wait
rain b totals --from 2026-07-01 --to 2026-07-01
```
That's a link switched to a restored or corrected archive while a scheduled `record` runs.

**Right:** 200000.0, since no command asked to change July 1 in `b`. The `record` should finish in the
archive that it locked, or fail. README.md says that a block's other days are written as they read
before, and rule 3 that an accepted reading is kept.

**Seen,** in 10 runs of 10: `Pune,5000,1600.0,exact,5000,0,0,0`. Of `b`'s readings of 40 mm, 4,960 became
`a`'s 0.0, in both files. `record` exited with 0, and `check` passed. With no link, `mv a a.old; mv b a`
does the same. The switch has to fall within the run, and the pause that hits it may vary by machine.

A report mixes the two archives too, with exit 0. One total was 2730.0, where theirs were 20000.0 and 0.0.

### Bug 2: a period with a far end takes minutes, and no reading can be recorded meanwhile
```
{ echo station,district; seq -f g%g,Pune 5000; } | rain a register
{ echo station,date,mm; seq -f g%g,2026-07-01,0 5000; } | rain a record
rain a totals --from 2026-01-01 --to 9999-12-31
```
`--to` can't be left out, so that's a natural way to ask for everything since a date.

**Right:** the one row in a few seconds at most. The archive has a single year of files, whose total
takes 0.08 s, and README.md gives about a second for a whole archive of 5,000 stations.

**Seen:** the right row after 8 min 35 s. A `record` of one reading waited for all of that. With six
years of readings, `spells --from 2026-06-01 --to 9999-12-31` took 11 min, and `requests` with 2026
mistyped as `--from 0026-06-01` took 2 min.

### Bug 3: an old copy of the register can beat its current twin, and undo a move
`old_rain` is a build of a045e21, whose archives NOTES.md says have to open.
```
printf 'station,district\nKarad,Satara\nBhor,Pune\n' | old_rain a register
cp a/stations.first kept
printf 'station,district\nKarad,Sangli\n' | old_rain a register
printf 'station,date,mm\nKarad,2026-07-01,40\n' | rain a record
cp kept a/stations.first
rain a totals --from 2026-07-01 --to 2026-07-01
```
**Right:** the 40 mm under Sangli, or a refusal until one copy is moved away. NOTES.md says that the
newer copy counts, whichever file it's in, and that one old file beside a current twin is survived.

**Seen:** `Satara,1,40.0,exact,1,0,0,0`, and no row for Sangli. `check` asks for a repair, which erases
the move. Archives from d080169 on were right, unless the register had been remade in a new folder, as
NOTES.md advises. Move Karad to Sangli and back, keep stations.first, move it to Kolhapur, remake the
register and put the kept file back: with this build alone, Karad is in Satara again.

### For the owner to decide
Each was seen, and could hurt a user. The numbers go on from the list above. README.md and NOTES.md
don't mention the first three.

12. **Reports that overlap keep `record` out for as long as they go on.** Two loops of a one-second
    `totals` held off one reading for all 90 s that they ran. Should a waiting writer go before reports
    that start after it?
13. **`record` ignores a `district` column that contradicts the register.** With Karad in Satara, a sheet
    with `Karad,Satara,2026-07-01,40` and then `Karad,Bidar,2026-07-01,0` left a measured 0.0, with exit
    0. `register` refuses such a pair as two gauges with one name. Should `record`?
14. **`show` piped into `record` turns a fallback into `measured`,** since `status` is ignored. Copying
    readings to another archive that way drops the doubt, so the day is no longer requested.
15. **Damage in a base year can reverse a bulletin's verdict, while its row stays `exact`.** Three gauges
    had 2, 2 and 80 mm in the one base year. With the 80 damaged, the row went from -71,
    `large_deficient`, to 300, `large_excess`. Should a base year's day have to meet `--min-cover`?
16. **Moving a first file away, as NOTES.md advises for a read error, puts its whole year in doubt.**
    After the `repair`, every reading of that year is a fallback until it's sent again.

Noticed: every command refuses a folder written as `a/.`, with a puzzling message about an invalid
path. `.`, `a/` and `a/./` work.
