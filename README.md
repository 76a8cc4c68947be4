# fairsample

fairsample thins a tree of underwater recordings to a size budget. It keeps everything around notable
events, and a balanced sample of the rest by current strength, direction and season. **It deletes the
others,** and writes how many original recordings each survivor stands for, which is its *weight*.
Later runs take in new months without treating the thinned ones as complete. It runs on Linux.

It's proved that a run never removes a protected recording, and that the weights add up to the number of
recordings counted. It's only tested that the recordings' times, the events and the tides are read correctly,
and that the sample is fair. [What's proved](#whats-proved) has the details.

## Before you delete anything
- **Run `plan` first.** It shows what `thin` would do with the same files, and changes nothing. With `--list`
  it names each recording that would go. Neither a larger budget nor a restore takes back a removal.
- **Give every event before its month is thinned,** and look at the plan's `protected` column. An event that
  protects nothing, such as one in the wrong year, gets no warning.
- **Check that the files' names give their starts in UTC.** If a start is wrong, the wrong hours are protected.
- **Check the tide readings.** Once a run has used a reading, a correction to it is ignored.
- **Keep backups, clips and unfinished uploads out of the tree,** since any of them can be deleted. Don't move
  anything during a `thin`.
- **Keep fairsample.ledger with the tree, and back it up after every `thin`.** Later runs need it to know
  what was removed, and an older one won't do.

[Limits](#limits) has everything else that can go wrong.

## Try it
From the top of this project, these commands make up two months of recordings, thin them, and then take in
a third.

    stet build -o tmp/fairsample
    cd tmp
    python3 ../test/bay.py . 2026-01 2026-02
    ./fairsample plan bay --tides tides.csv --events events.csv --budget 10GB
    ./fairsample thin bay --tides tides.csv --events events.csv --budget 10GB
    python3 ../test/bay.py . 2026-03
    ./fairsample thin bay --tides tides.csv --events events.csv --budget 10GB
    ./fairsample status bay
    head bay/weights.csv

`plan` and `thin` print a table of what's recorded and kept under each combination of conditions, and `status`
prints the last run's again. `./fairsample thin --help` describes every option.

## What it reads
- **Recordings** are WAV or FLAC files at any depth, with their start in UTC in the name, as in
  `fundy_20260314T101500Z.wav` or `2026-03-14_10-15-00.flac`. The header gives the length. A name
  with no clear start is left alone (see [Names](#names)).
- **`--tides`** is a CSV with the columns `time,speed,direction`, as in `2026-03-14T10:15:00Z,3.1,flood`.
  Speeds are the current's, in m/s. A direction is `flood` or `ebb`, or degrees if you give `--flood-bearing`.
- **`--events`** is a CSV with the columns `start,end`. A blank end means an instant. Each event is
  protected, with a `--margin` of 30 minutes on either side. Give the option once for each file, and
  they all count.
- **`--budget`** is the most that the survivors' files may take, such as `500GB`. Other files don't count.

A later run needs only the new months' readings and events. Earlier events stay protected unless you pass
`--forget-events`.

An option that takes a value, other than `--events`, stops the run with exit code 2 if it's given twice, even
with the same value. One that takes none may be repeated.

Other columns, such as notes, are ignored. But a lone `"`, as for a ditto mark, opens a cell that takes in
the rows below it. So if a line begins inside a quoted cell and, split at its commas, has a time in the
`start` column (`time` in the tides), the run stops with 2 and names that line. Write a ditto mark as `""""`.

## What it writes
`thin` saves two files at the top of the tree, before it removes anything. After a crash, run it again.
- **weights.csv** has each survivor's path, weight, time and conditions. Weight a measurement by that
  column to estimate it over all that was recorded.
- **fairsample.ledger** remembers every recording and protected period.

The exit code is 0 if all went well, 1 for a failure, 2 for a wrong option or input file, and 3 if the
run finished but what has to be kept is over the budget, or a station is over its cap.

## How it samples
While the tree is too large, the program takes the combination of conditions that has the most recordings,
and there the two neighbors in time that weigh least together. One is drawn, with odds in proportion to
its weight, and takes both weights. So rare conditions keep as many recordings as common ones, as far as
they have them, new months are thinned to the density of old ones, and weighted totals stay unbiased from
run to run. The draw's seed comes from the recordings, so a plan matches its run, but two sites with one
schedule don't keep the same hours.

Three kinds of recording stay even if the budget can't be met:
- Protected recordings stay.
- So does one more of each combination, since an event can't stand for ordinary times.
- A recording with no tide reading stays, under "unknown", until one arrives. Unless it's protected, nothing
  is removed to make room for it, but it does count toward exit code 3.

## Stations
With `--stations`, each folder at the top of the tree is a station, with a fair sample of its own. There's
still one budget, which is balanced over each station's conditions, and weight never passes between
stations. Once a `thin` has saved with the option, the archive has stations for good. Still in tmp/,
these commands thin a turbine and a reference site together:

    python3 ../test/sites.py . 2026-01 2026-02
    ./fairsample thin sites --tides tides.csv --events events.csv --budget 10GB --stations
    python3 ../test/sites.py . 2026-03
    ./fairsample thin sites --tides tides.csv --events events.csv --budget 10GB

The table gains a first column, `station`, and a row of sums for each. weights.csv gains it as its last.

A new recording's station is the top folder that holds it, at any depth, and it keeps that wherever it's
moved. If it has a file in no station's folder, or files in two, the run stops with 1 and names them.
All that was counted before the archive had stations is in one named `(pooled)`. A folder of that name is no
station's, and the periods that were protected at that time protect every station.

Tides and events may have a `station` column, which an archive without stations ignores. A blank cell
means every station.
- A recording takes its own station's nearest reading within `--max-gap`, or failing that the nearest
  shared one. It never takes another station's.
- An event that names a station protects that station's recordings and the pooled ones, in later runs too.
- A name has to match, capitals included, a station's folder or a station that has had recordings
  counted. Otherwise the run stops with 2.

### A cap for each station
`--station-budget SIZE` is the most that any one station may keep, as when each goes on a drive of its own.
It's written like `--budget`, which is still required, and applies to that run only. It needs an archive
with stations, or `--stations`. Otherwise the run stops with 2.

    ./fairsample plan sites --tides tides.csv --events events.csv --budget 10GB --station-budget 5GB

Each station that's over the cap is first thinned by itself, by the same draw, only until it's within. Then
the whole archive is thinned to `--budget`, so the room that a capped station gives up goes to the others.
A station's size is the one in its `total` row, and exactly the cap is within it. The three kinds of recording
that outrank the budget outrank the cap in the same way. If a station ends up over the cap, the run finishes,
says by how much, and exits with 3.

## Compressing, moving and renaming
Each recording is counted once. A survivor keeps its weight, conditions and protection in both of these cases:
- **It's compressed, or turned back into WAV, in its folder.** Files in one folder whose names differ only
  in their .wav and .flac endings, in capitals or not and however many are stacked, are one recording.
  A file is in the form that its last ending says, so `x.wav.flac` is the FLAC of `x.wav`. When the counted
  file has gone, another takes its place in weights.csv and the budget. If both are new, the FLAC is counted.
- **It's moved, renamed, or both.** It's known by the start in its name, its size and a block of its
  sound. If that block is silent or stuck at one level, its modification time has to match too.

Any further file of a counted recording, even of a removed one, is a second copy. It's left alone,
outside the count and the budget, with a warning that says whether the recording is already counted at
another path, was thinned out or was written off. Once a run has seen a file, it can be rewritten or
compressed where it is and still be the same recording, and so is a backup of what it was before.

A survivor keeps the longest length that any `thin` has found for it, however its file is rewritten or
cut short. That length decides its protection, and is its `seconds` in weights.csv. Its `bytes`, and
what it takes of the budget, are those of the file as it is now.

Two hydrophones' recordings with one start, in different folders or under different names, count as
two. Since dead channels sound alike, so do files that differ only in name, if they're silent or if
they're new in the same run.

## If a survivor or a ledger is lost
A survivor that's gone, unfinished or unreadable is reported missing, and the run stops with 1. Put it back,
or pass `--write-off-missing`, which hands its weight to another survivor for good. That option refuses while
a new file has the survivor's start, and while a file with that start, or a folder that the survivor was in,
is left alone. If what's left alone is beyond repair, take it out of the tree first.

`plan` and `thin` also stop with 1 if a weights.csv other than the tree's own lists any file of a recording
that they would count as new, since that shows that a ledger was lost. They look in every folder that's
scanned and, on a first run, in every folder above the top. A listed path is taken from the folder of that
weights.csv, and matches WAV or FLAC. Restore the ledger beside it and thin that folder as its own archive.
Or, if each file should count as one, rename that weights.csv.

A weights.csv stops nothing if it lists no such file, lacks a `path` or a `weight` column, isn't a
regular file or may not be read. So a copy in a reports folder is fine.

## Names
A file with a doubtful name is left alone, uncounted and with a warning, since a wrong start would protect
the wrong hours. A name is doubtful if it has two times more than 24 hours apart, as
`dep20251201T000000Z_20260101T040000Z.wav` does.

Unless a Z follows the time or its fraction, a name is also doubtful in these cases, since it may be in
local time. A word is a whole run of letters, in any case.
- Anywhere in it, it has the word local, localtime, NST, NDT, AST, ADT, EST, EDT, CST, CDT, MST, MDT, PST,
  PDT, BST, CET or CEST.
- Anywhere after the time, it has AM, PM, a.m. or p.m., or UTC or GMT and then a signed number, perhaps after
  a space or an underscore.
- Straight after the time, it has a sign and two or four digits, as in `20260314T101500-04.wav`. If that's
  only a counter, put a Z after the time.

**If an earlier version kept a file with such a name,** it's now missing. Runs stop until it's renamed, and it
can't be written off while it's in the tree. To keep its weight, rename it with `mv` so that it has **the
`start` that weights.csv gives it, even if that's wrong,** and no far-off second time:

    mv 'h_20260101_020000(UTC-4).wav' 'h_20260101_020000Z(UTC-4).wav'
    mv dep20251201T000000Z_20260101T040000Z.wav dep20251201T000000Z_20260101_04h00m00.wav

Run `thin` before you compress or edit it. Files that were never counted should get their true start.

## Limits
### Removals
- A larger budget or a restore doesn't take back a removal. The next `thin` finishes an interrupted run's
  removals, and removes a file that's restored with its old modification time, unless they're protected by then.
- A file that's still growing can be removed if it's closed at that moment, as in a paused upload.
- A backup inside the tree may be the copy that's counted and thinned, while the originals stay.
- A file that's moved or deleted during a `thin` is named in a "not removed" warning and isn't counted as
  removed, and the run exits with 1. If it's moved back, the next `thin` removes it. Otherwise it's a second
  copy of a recording that was thinned out, and is left alone.
- In a tree over several disks, only the top folder's disk may be synced before the removals. A power cut
  could then lose survivors that were just copied to another.

### Tides and events
- A corrected tide reading is ignored for the recordings that already have their conditions.
- Events that protect nothing get no warning.
- A note over several lines may be refused if its column comes before `start` or `time`, since the row's own
  time can be taken for a hidden row's. Put such notes in the last column.

### Times in names
- Zones that [Names](#names) doesn't list are read as UTC, such as WEST, IST, HNA, a bare `-4`, or `UTC-4`
  before the time.
- The first of two times within 24 hours is the start, whatever it really is.
- Clips, and files that are named for their session, count as recordings at the time in their names.
- A fraction of a second counts only in the form `.900Z`. With `_900Z`, `,900Z` or `.900`, the start is the
  whole second, so keep a `--margin` of a second or more.
- A survivor's start can't be corrected. It keeps that start and the conditions that went with it, so to
  protect it, give an event at that start. A file whose name gets another start is a new recording with a
  weight of one. The survivor is then missing, and writing it off would count it twice.

### Counting
- A WAV's sound is never compared with a FLAC's. So compress a file where it is, and run `thin` before you
  move or rename the result. Otherwise one of two things happens:
  - If the WAV is still there, or was removed by thinning, the FLAC is counted as a new recording.
  - If the WAV was a survivor and has gone, it's missing, and the run stops, even with `--write-off-missing`.
    Give the FLAC the survivor's folder and name, apart from its ending. If it's a different recording, keep
    it out of the tree for that one run.
- A FLAC that was cut short is the one counted if it and its whole WAV are both new.
- Silence is only recognized in a WAV. Dead hydrophones' FLACs count as one if they share a name, so give
  each hydrophone its own. If they arrive in different runs, they can count as one whatever their names.
- Counts that an earlier version inflated stay as they are.

### Lost and old ledgers
- Survivors that are moved to another archive without their weights.csv can't be recognized, and count there
  as one each. The same goes for survivors with no ledger that are no longer at the paths that their
  weights.csv gives.
- Another folder's weights.csv doesn't show that a ledger was lost if it was saved with semicolons or in UTF-16.
- An old ledger isn't noticed if weights.csv is restored from the same backup. Nor is one that lacks only the
  length of a survivor which has since grown and been cut again.

### Stations and the cap
- A renamed folder starts a new station, for new recordings only, and the two can't be joined. Events
  and readings under the new name don't reach the older recordings, though they're in that folder, and
  remembered events under the old name don't reach the new ones. If in doubt, give a row for each name.
- A pooled past can't be split, and has no cap. Its weights stand for all the hydrophones together, so don't
  compare sites by it.
- A station that's wholly lost can't be written off, since no other may take its weight. Every `plan`
  and `thin` stops with 1 until it has a survivor again. Restore one, or put a new recording in a folder
  of its name, and then pass `--write-off-missing`. What's there then stands for all that the station
  recorded, whatever the conditions. `(pooled)` gets no new recordings, so it needs one restored.
- The cap is on a station's survivors and not on its folder, which may also hold second copies, other files
  and other stations' recordings.
- If a station's protected recordings alone are over the cap, its sample is thinned to one of each
  combination before the run says so.

### Space and time
- A run needs free space for each recording ever made: about 200 bytes, plus twice its path and twice its
  station's name. Each of its other names, forms, rewrites or copies takes about 70 more, plus its path.
- Ten years of five-minute recordings (a million sparse files) took 35 s to plan, in 440 MB of memory.
  Thinning them to 1 TB took 220 s and 530 MB, and keeping them all took 45 s and 620 MB. With every one of
  those renamed, a plan took about a minute and 900 MB.
- Thousands of files with one start and one size are slow. Adding 5,000 to 5,000 others took two minutes.

## What's proved
These hold of every run, from the ledger that it loads to the one that it saves. A *period* is an event
with its margin, and a *combination* is a station and its conditions together. Without stations, every
recording is in `(pooled)`, which every period protects. Most of the claims are in src/main.stet, in terms
that src/rules.stet defines.

**The proofs begin once the options, the CSVs and the files' names and headers have been read.** If one of
those is misread, a recording that should be protected can be deleted. [Limits](#limits) says which names
can be.

**Removal**
- Only recordings that the scan found are removed, and never one that overlaps a period which protects
  its station.
- A file is removed only after a ledger has been saved in which it has no weight and isn't a survivor.
- Every events file has been read by then. That ledger has every period that was read from any of them
  and, without `--forget-events`, all of the earlier ledger's.
- A run's count of removals is the number that the system said it had carried out. Printing that count,
  and naming the other files, is only tested.
- No recording gets shorter from one ledger to the next. Without `--forget-events`, a survivor that's
  protected in one is protected in the next, and isn't marked for removal, whatever was done to its file.
- Before the ledger is saved, every survivor is synced to the disk with its folders, and is seen to still
  have the size and modification time that the scan found.
- `plan` and `status` change no file, and `thin` saves only the ledger and weights.csv.

**Weights**
- The survivors' whole-number weights always add up to the number of recordings counted.
- Each station's weights add up to the number counted there, even with write-offs.
- Until a survivor is written off, which takes `--write-off-missing`, each observed combination
  has a survivor, and weighs exactly the number of recordings counted under it.
- Once a recording has conditions, they never change. Until then it's under "unknown".
- Apart from that, a combination loses its last survivor, or gives weight to another, only if all of its
  survivors are written off.
- Each survivor is a file that the scan found, at a path of its own.
- weights.csv is saved after the ledger. Read as CSV, it has one row for each survivor and no others,
  with the ledger's path, weight, protection, size and conditions, and its station if the archive has them.

**Stations**
- An archive gets stations when `--stations` is given, and only then, and keeps them for good.
- With stations, a new recording is never pooled. Its file, and the second copies that are noted for it,
  are in its station's folder.
- No recording's station ever changes.

**The budget and the cap**
- `thin` ends in success only if the survivors fit `--budget`, and no station but `(pooled)` is over
  `--station-budget`. Second copies and files that are left alone don't count, so the folders may hold more.
- With `--station-budget`, nothing is saved unless the archive has stations.
- If the archive fits the budget once the caps are applied, the draw picks nothing to remove from a station
  that was within the cap, or from `(pooled)`. For this proof, files that an interrupted run has yet to remove
  still count toward both sizes.
- With a cap that no station is over, the draw makes the same choices as with no cap.

The last two are proved of the draw's choices, and not of a whole run. That a run gives the draw its cap,
and carries out just those choices, is only tested.

**Counting once**
- A file is never counted as new if the earlier ledger has a recording with the same start, and the same
  path or fingerprint (its name, size and a block of its sound). The paths of second copies count too.
- No new recording, or second copy of one, is at a path that another weights.csv lists. Finding and reading
  those weights.csv files is only tested.
- The saved ledger has the fingerprint of every recording and copy that the scan found, and all that
  the earlier ledger had.
- Matching the files to the ledger changes no recording's weight, station or conditions.
- No run both writes off a survivor and counts a new recording with the same start.
- No run writes off a survivor if the scan left alone its file, a folder above it or a file with its start.

That a compressed, moved or renamed file is known again also depends on matching a WAV's path to its FLAC's,
and on taking fingerprints. Both are only tested.

**Where the proofs stop.** They take the disk to be as the scan found it. They say what a run may save and
remove, and not that it finishes or removes anything. They show that a run keeps each combination's and each
station's weights exact, and not that an earlier version's ledger had them right.

## What's checked as it runs
- Each step of the draw is checked. One that would move weight between combinations, or touch a protected
  recording, stops the run before anything changes. The proofs rely on this check, and not on the draw.
- A write-off's heir has to be a survivor of the same station. The proofs rely on this check too.
- A loaded ledger has to have the right checksum, and weights that add up.
- It has to have as many recordings as weights.csv stands for and, with the events that are given, to protect
  all that weights.csv does.
- The archive has to have stations if weights.csv has a row in `(pooled)`.
- Just before a file is removed, it has to have the size, modification time and fingerprint that the scan
  found, to last no longer, and not to be open for writing.

## What's only tested
These have tests, but no proof. The tests in src/main.tests and src/scenes/ run the whole program on a
simulated machine, and the scripts in test/ run it on a real disk. `stet test --scripts` runs them all.
- The options, names, headers, events and tide readings are read correctly. They decide which sizes a run
  aims for, and which times and conditions go in the ledger. This includes adding the margin, which station
  an event or a reading is for, the check of that station's name, refusing a repeated option or a row inside
  quotes, and which names are left alone.
- Fingerprints are taken correctly, also under a file's earlier names, second copies are noted, and a known
  file is matched to the right recording. So it's only tested that a new recording is counted, that copies
  which are new together count once, and that a survivor on the disk isn't taken for missing.
- A recording is protected by an event that only its second copy reaches, and a survivor gets back a length
  that an earlier version took from it.
- The ledger's bytes read back as the same ledger. In weights.csv, the start, the length, the order of the
  rows and paths that aren't UTF-8 are right.
- The draw meets the budget and the caps where it can, and removes no more than it has to.
- The draw is balanced and unbiased, with the seeds that runs really use, and in a few fixed cases it keeps
  the same recordings as earlier versions did.
- Each outcome prints the right words, and gets the right exit code.
- In simulation, the counts survive kills, power cuts, failing disks, two runs at once, and files that are
  moved or deleted during a run.
