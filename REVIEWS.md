# Reviews

## 2027-01-08, after `--station-budget` (9c8b82c)
Two bugs. Each deletes recordings that an event should protect, with no warning and exit code 0.
None was found in the cap.

### What was tried
All of it was with the built program.
- 700 random archives of up to four stations and seven runs, checked against a model: caps at and just under
  a station's size, a pooled past, late tides and events, moves, rewrites, compression and unfinished removals.
  Over 500 more, each recording's weight averaged about one under a cap and a budget.
- Odd CSVs, options, sizes, times in names, station names and modification times. Links, pipes, nested
  archives, a ledger cut short, three runs at once, and files being opened for writing during a scan.
- 200,000 recordings with 300,000 events, also with 70,000 written off and with runs killed partway, and
  100,000 recordings over 100 stations. No run took a minute, and the weights added up.
- Not tried: unreadable files, a full disk, a power cut, and FLACs from a real encoder.

### Bugs
The commands are run in an empty tmp/, with the program built there as README.md says.

**1. With `--events` given twice, the first file is ignored, and its events' recordings are deleted.**
One list for each station or observer is a natural thing to have.

    python3 ../test/sites.py . 2026-01
    printf 'start,end,station\n2026-01-20T12:00:00Z,,reference\n' > more.csv
    ./fairsample thin sites --tides tides.csv --events events.csv --events more.csv --budget 10GB --stations

- Right: both files' events are protected, or the run stops with 2 and changes nothing. SPEC.md says that a
  recording which overlaps a protected period is never removed, and neither the help nor README.md says that
  only one file counts.
- Seen: exit code 0, and nothing on standard error. Of the 12 recordings that events.csv protects when it's
  given alone, 11 were deleted, such as turbine/2026/01/turbine_20260103T020000Z.wav. The first of two
  `--tides` or `--budget` options is dropped as silently.

**2. A name that says it's in local time is read as UTC if the zone is in brackets.** The wrong hours are protected.

Run `python3 ../test/bay.py . 2026-01`, and give each file its local time, so that fundy_20260103T013000Z.wav
becomes `fundy_20260102_213000(UTC-4).wav`. Extend tides.csv back four hours. Then:

    ./fairsample thin bay --tides tides.csv --events events.csv --budget 10GB

- Right: the files are left alone with a warning, as they are when they end in `_UTC-4.wav`. README.md says
  "A name that may be in local time … is left alone", and NOTES.md names UTC-4 and Canadian zones.
- Seen: exit code 0, and nothing on standard error. Of the 12 recordings within the events' margins, 10 were
  deleted, including the one above. The endings ` (AST)`, `_ch1_AST` and `_localtime` lost 10, 11 and 12.
  `2026-03-14 06.15.00 p.m..wav` and `ADT_20260314_061500.wav` are both read as 06:15 UTC too.

### For the owner to decide
Each of these was seen. They follow README.md or NOTES.md, or fall outside them, but could hurt.

Recordings are deleted that someone would want:
- **A cap below what's protected** deletes the station's sample and still isn't met. With 7 of 60 recordings
  protected and room for 6, it removed 52 of the other 53, and then exited with 3. Should it stop first?
- **After a station's folder is renamed,** an event under the new name is accepted, but doesn't protect the
  older recordings in that folder. The one at the event's time was deleted, with no warning about it.
- **The first time in a name is taken for the start.** `20260301_101234_20260314T101500Z.wav` (a deployment
  date and a serial number) is dated March 1. Files that are named for their session, such as
  `f_20260314T000000Z_00002.wav`, all get one start, so events would miss them. They're slow too: 5,000 took
  0.3 s, and adding 5,000 more took 109 s. Should either kind be left alone?
- **Ditto marks in the events' notes hide events.** A lone `"` on two rows is valid CSV for one long note, so
  the second row's event was dropped, and its recordings deleted, with no warning.

The wrong files are kept:
- **A backup inside the tree can be the copy that's thinned.** With s/backup/ beside the originals, the backup
  went from 24 files to 6 and all the originals stayed. The run warned of them, but exited with 0, with the
  station's folder at five times its cap.
- **A FLAC that was cut off** is counted in place of its whole WAV if both are new. The warning calls the WAV
  "already counted", which invites deleting the only good copy.
- **A cap does nothing to a pooled past.** Adding `--stations --station-budget 10kB` to an archive with 73 kB
  in each of two folders removed nothing and exited with 0, with no warning that neither fits a drive.

The counts go wrong:
- **Dead hydrophones can count as one.** README.md advises giving FLACs their own names, but that only helps if
  they arrive in one run. A second station's 12, added later, were all called copies of the first's. Silent WAVs
  with the same name and modification time in two folders count as one too, or with stations stop the run.
- **With no warning,** 6 survivors that were compressed into another folder were counted again (12 became 18),
  and 3 that were moved to another archive without weights.csv counted as 3, where they had stood for 24.
- **An old ledger that's restored with its weights.csv** only shows as missing survivors. After the write-off
  that the message suggests, 48 recordings counted as 39.
- **A station that's wholly gone** stops every `plan` and `thin` of the archive, even with `--write-off-missing`.
  That includes one whose survivors were moved, and not copied, to its drive.
