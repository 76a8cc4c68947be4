# Reviews

## 2027-01-08, after `--station-budget` (9c8b82c)
Two bugs. Each deletes recordings that an event should protect, with no warning and exit code 0.
None was found in the cap.

### What was tried
All of it was with the built program.
- 700 random archives of up to four stations and seven runs, checked against a model: caps at and just under
  a station's size, a pooled past, late tides and events, moves, rewrites, compression and unfinished removals.
  Over 500 more, each recording's weight averaged about one under a cap and a budget.
- Odd CSVs, options, sizes, times in names, station names and modification times. Links, pipes, nested
  archives, a ledger cut short, three runs at once, and files being opened for writing during a scan.
- 200,000 recordings with 300,000 events, also with 70,000 written off and with runs killed partway, and
  100,000 recordings over 100 stations. No run took a minute, and the weights added up.
- Not tried: unreadable files, a full disk, a power cut, and FLACs from a real encoder.

### Bugs
The commands are run in an empty tmp/, with the program built there as README.md says.

**1. With `--events` given twice, the first file is ignored, and its events' recordings are deleted.**
One list for each station or observer is a natural thing to have.

    python3 ../test/sites.py . 2026-01
    printf 'start,end,station\n2026-01-20T12:00:00Z,,reference\n' > more.csv
    ./fairsample thin sites --tides tides.csv --events events.csv --events more.csv --budget 10GB --stations

- Right: both files' events are protected, or the run stops with 2 and changes nothing. SPEC.md says that a
  recording which overlaps a protected period is never removed, and neither the help nor README.md says that
  only one file counts.
- Seen: exit code 0, and nothing on standard error. Of the 12 recordings that events.csv protects when it's
  given alone, 11 were deleted, such as turbine/2026/01/turbine_20260103T020000Z.wav. The first of two
  `--tides` or `--budget` options is dropped as silently.

**2. A name that says it's in local time is read as UTC if the zone is in brackets.** The wrong hours are protected.

Run `python3 ../test/bay.py . 2026-01`, and give each file its local time, so that fundy_20260103T013000Z.wav
becomes `fundy_20260102_213000(UTC-4).wav`. Extend tides.csv back four hours. Then:

    ./fairsample thin bay --tides tides.csv --events events.csv --budget 10GB

- Right: the files are left alone with a warning, as they are when they end in `_UTC-4.wav`. README.md says
  "A name that may be in local time … is left alone", and NOTES.md names UTC-4 and Canadian zones.
- Seen: exit code 0, and nothing on standard error. Of the 12 recordings within the events' margins, 10 were
  deleted, including the one above. The endings ` (AST)`, `_ch1_AST` and `_localtime` lost 10, 11 and 12.
  `2026-03-14 06.15.00 p.m..wav` and `ADT_20260314_061500.wav` are both read as 06:15 UTC too.

### For the owner to decide
Each of these was seen. They follow README.md or NOTES.md, or fall outside them, but could hurt.

Recordings are deleted that someone would want:
- **A cap below what's protected** deletes the station's sample and still isn't met. With 7 of 60 recordings
  protected and room for 6, it removed 52 of the other 53, and then exited with 3. Should it stop first?
- **After a station's folder is renamed,** an event under the new name is accepted, but doesn't protect the
  older recordings in that folder. The one at the event's time was deleted, with no warning about it.
- **The first time in a name is taken for the start.** `20260301_101234_20260314T101500Z.wav` (a deployment
  date and a serial number) is dated March 1. Files that are named for their session, such as
  `f_20260314T000000Z_00002.wav`, all get one start, so events would miss them. They're slow too: 5,000 took
  0.3 s, and adding 5,000 more took 109 s. Should either kind be left alone?
- **Ditto marks in the events' notes hide events.** A lone `"` on two rows is valid CSV for one long note, so
  the second row's event was dropped, and its recordings deleted, with no warning.

The wrong files are kept:
- **A backup inside the tree can be the copy that's thinned.** With s/backup/ beside the originals, the backup
  went from 24 files to 6 and all the originals stayed. The run warned of them, but exited with 0, with the
  station's folder at five times its cap.
- **A FLAC that was cut off** is counted in place of its whole WAV if both are new. The warning calls the WAV
  "already counted", which invites deleting the only good copy.
- **A cap does nothing to a pooled past.** Adding `--stations --station-budget 10kB` to an archive with 73 kB
  in each of two folders removed nothing and exited with 0, with no warning that neither fits a drive.

The counts go wrong:
- **Dead hydrophones can count as one.** README.md advises giving FLACs their own names, but that only helps if
  they arrive in one run. A second station's 12, added later, were all called copies of the first's. Silent WAVs
  with the same name and modification time in two folders count as one too, or with stations stop the run.
- **With no warning,** 6 survivors that were compressed into another folder were counted again (12 became 18),
  and 3 that were moved to another archive without weights.csv counted as 3, where they had stood for 24.
- **An old ledger that's restored with its weights.csv** only shows as missing survivors. After the write-off
  that the message suggests, 48 recordings counted as 39.
- **A station that's wholly gone** stops every `plan` and `thin` of the archive, even with `--write-off-missing`.
  That includes one whose survivors were moved, and not copied, to its drive.

## 2027-01-08, a second look at the same code (6ddb9d8)
Three more bugs, each smaller than the two above, which are still open. The first deletes a protected recording.

### What was tried
All of it was with the built program, and where the review above didn't look.
- Files and folders that may not be read, listed or changed, on first and later runs. A limit on file size and on
  open files, output to a full device, and Ctrl-C.
- 3,084 runs in which one system call failed (a full disk, a bad disk, denied, missing or interrupted) or killed
  the run, at each call on a file in turn. No protected recording was lost, and the next run's weights added up.
- 600 random archives of seven runs, with swapped station folders and channel names, restores from a backup,
  late events, write-offs and kills. Plans matched their runs, and counts, stations and protection held.
- Fractions of a second, events in the years 0 and 9999, odd line endings, piped inputs, a linked ledger, odd
  station names, a path of 6,000 bytes, and a month of tide readings at one a second.
- Not tried: a real power cut or full disk, a tree over several disks, and FLACs from a real encoder.

### Bugs
The commands are run in an empty tmp/, as above.

**1. The milliseconds in a name are dropped, so the recording that holds an event can be deleted.**

    python3 ../test/bay.py . 2026-01
    for f in bay/*/*/*/*.wav; do mv $f ${f%Z.wav}_900Z.wav; done
    printf 'start,end\n2026-01-20T12:05:00.5Z,\n' > events.csv
    ./fairsample thin bay --tides tides.csv --events events.csv --budget 1GB --margin 0s

- Right: fundy_20260120T120000_900Z.wav runs from 12:00:00.9 to 12:05:00.9, so it holds the event, and SPEC.md
  says that it's never removed. It should be protected, as it is when the names end in `.900Z`, or left alone.
  Neither README.md nor NOTES.md says that only some fractions count.
- Seen: it was deleted, with exit code 0 and no warning. The same goes for `_900`, `.900` and `,900Z`.
  The error is under a second, so with the usual margin it only costs a recording at the margin's very edge.

**2. If a folder is moved during a run, its recordings are reported as removed, but they stay for good.**

    python3 ../test/bay.py . 2026-01 2026-02 2026-03
    (until [ -e bay/weights.csv ]; do :; done; mv bay/2026 bay/y2026) &
    ./fairsample thin bay --tides tides.csv --events events.csv --budget 10GB

- Right: the run counts only what it removed, says that the rest weren't, and exits with 1. NOTES.md says so of
  a file that changes between the scan and its removal, which takes minutes in a large archive.
- Seen: "3,973 removed", exit code 0 and no warning, with all 4,320 files (124 GB) still there. In two more
  tries, 6 and 8 had gone. The next `thin` removes none and exits with 0 too. It warns that each is "already
  counted, as" a path where there's no file.

**3. A run can need more free space than README.md says is the most,** which matters on a nearly full disk.

Thin 400 new recordings that all fit the budget, with paths of 111 bytes, such as
`turbine/deployment_2026-03_berth-D/icListen_HF_SBW1234/2026/03/14/FORCE_berthD_SBW1234_ch1_20260314T000000Z.wav`.

- Right: "up to 250 bytes free for each recording ever made", or a figure that allows for the path's length.
- Seen: 368 bytes for each, 195 in the ledger and 173 in weights.csv.

**More names for the first review's bug 2.** NOTES.md says that a western European zone is left alone, but
`fundy_20260703_030000_WEST.wav` is read as UTC, and a month of such names lost 5 of its 12 protected recordings.
The endings ` UTC -4`, `_UTC_-0400`, `-4`, `_IST` and `_HNA` (AST in French) are read as UTC too.

### For the owner to decide
Each of these was seen. They follow README.md or NOTES.md, or fall outside them, but could hurt.

Recordings are deleted that someone would want, with exit code 0 and no warning:
- **A budget that was too small can't be taken back.** A run was stopped by Ctrl-C with 29,574 of 30,000 files
  left. The next, with `--budget 10TB`, deleted 29,124 of them. Files that are restored with `cp -p` are deleted
  again in the same way. Should a run finish old removals when the tree fits its budget?
- **Corrected tide readings are ignored,** even if nothing has been removed yet. One reading was corrected from
  1 to 4 m/s before the first removal. The only recording in an extreme current was deleted as a weak one.
- **Events that protect nothing pass without a word.** With an event in the wrong year, or a file that had only
  its headings, the month was thinned with nothing protected. Only a 0 in the table shows it.
- **A recording that's still growing is deleted if its file is closed at that moment,** as between two appends
  or in a paused upload. One had just been written, and its remaining minutes would have reached an event's margin.
- **Clips that someone cut from the recordings** count as recordings if their names keep the time. With 12 in
  clips/, 48 became 60, and 10 of the clips were deleted. Making a file read-only doesn't save it either.

The counts or the survivors go wrong:
- **A FLAC named `x.wav.flac`** beside its x.wav is a new recording. 48 became 96, with no warning.
- **A survivor that's cut short** to 100 bytes still has its weight of 11 and its 300 seconds in weights.csv. The
  only warning calls its whole backup "already counted".
- **A lost ledger isn't noticed if its weights.csv was saved with semicolons or as UTF-16,** as a spreadsheet may
  do. Thinning the folder above counted 48 recordings as 8, with no warning.

And two smaller ones:
- **With more than 32 survivors, only the top folder's disk is synced** before the removals, as a trace of the
  system calls shows. If a station's folder is another disk, a power cut could lose survivors that were just copied there.
- **The run after a failed one is slow if there are many hydrophones.** With 64 that share a schedule, and 96,000
  files, a plan took 3 s, and 31 s while the removals were unfinished.
