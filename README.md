# fairsample

Thins a tree of underwater recordings to a size budget. It keeps everything around notable events,
and a balanced sample of the rest by current strength, direction and season. **It deletes the
others,** and writes how many original recordings each survivor stands for. It runs on Linux.

## Try it
This makes up two months of recordings, thins them, and then takes in a third.

    stet build -o tmp/fairsample
    cd tmp
    python3 ../test/bay.py . 2026-01 2026-02
    ./fairsample plan bay --tides tides.csv --events events.csv --budget 10GB
    ./fairsample thin bay --tides tides.csv --events events.csv --budget 10GB
    python3 ../test/bay.py . 2026-03
    ./fairsample thin bay --tides tides.csv --events events.csv --budget 10GB
    ./fairsample status bay
    head bay/weights.csv

`plan` shows what `thin` would do with the same files, and with `--list` names each recording that
would go. `fairsample thin --help` has every option.

## What it reads
- **Recordings** are WAV or FLAC files at any depth, with their start in UTC in the name, as in
  `fundy_20260314T101500Z.wav` or `2026-03-14_10-15-00.flac`. The header gives the length. A name
  with no clear start is left alone (see [Names](#names)).
- **`--tides`** is a CSV with the columns `time,speed,direction`, as in `2026-03-14T10:15:00Z,3.1,flood`.
  Speeds are in m/s. A direction is `flood` or `ebb`, or degrees if you give `--flood-bearing`.
- **`--events`** is a CSV with the columns `start,end`. A blank end means an instant. Each event is
  protected, with a `--margin` of 30 minutes on either side. Give the option once for each file, and
  they all count. Any other option that takes a value stops the run with 2 if it's given twice.

A later run needs only the new months' readings and events.

Other columns, such as notes, are ignored. But a lone `"`, as for a ditto mark, opens a cell that takes in
the rows below it. So if a line begins inside a quoted cell and, split at its commas, has a time in the
`start` column (`time` in the tides), the run stops with 2 and names that line. Write a ditto mark as `""""`.
Other notes may run over several lines. Put those in the last column, or the row's own time may be taken
for a hidden one.

## Names
These are left alone, uncounted and with a warning, since a wrong start would protect the wrong hours.
A word is a whole run of letters, in any case.
- A name with two times more than 24 hours apart, such as `dep20251201T000000Z_20260101T040000Z.wav`.
- Unless a Z follows the time or its fraction, a name that may be in local time. That's one with:
  - anywhere in it, the word local, localtime, NST, NDT, AST, ADT, EST, EDT, CST, CDT, MST, MDT, PST, PDT,
    BST, CET or CEST.
  - anywhere after the time, AM, PM, a.m. or p.m., or UTC or GMT and then a signed number, perhaps after
    a space or an underscore.
  - straight after the time, a sign and two or four digits, as in `20260314T101500-04.wav`. If that's only
    a counter, put a Z after the time.

**Where that stops.**
- Other zones are read as UTC, such as WEST, IST, HNA, a bare `-4`, or `UTC-4` before the time.
- The first of two times within 24 hours is the start, whatever it really is.
- A fraction of a second counts only in the form `.900Z`. With `_900Z`, `,900Z` or `.900`, the start is the
  whole second, so keep a `--margin` of a second or more.

**If an earlier run kept a file with such a name,** it's now missing. Runs stop until it's renamed, and it
can't be written off while it's in the tree. To keep its weight, rename it with `mv` so that it has **the
`start` that weights.csv gives it, even if that's wrong,** and no far-off second time:

    mv 'h_20260101_020000(UTC-4).wav' 'h_20260101_020000Z(UTC-4).wav'
    mv dep20251201T000000Z_20260101T040000Z.wav dep20251201T000000Z_20260101_04h00m00.wav

Run `thin` before you compress or edit it. It keeps that start and the conditions that went with it, so to
protect it, give an event at that start. Under its true start it would be a new recording with a weight of
one. The survivor would still be missing, and writing it off would count it twice. Files that were never
counted should get their true start.

## What it writes
Both files go at the top of the tree.
- **weights.csv** has each survivor's path, weight, time and conditions. Weight a measurement by that
  column to estimate it over all that was recorded.
- **fairsample.ledger** remembers every recording and protected period. Keep it with the tree, and
  back it up after every `thin`, since an older one won't do. It's saved before anything is removed,
  so a run needs free space for each recording ever made: about 200 bytes, plus twice its path and twice
  its station's name. Each of its other names, forms, rewrites or copies takes about 70 more, plus its path.
  After a crash, run `thin` again.

The exit code is 0 if all went well, 1 for a failure, 2 for a wrong option or input file, and 3 if the
run finished but what has to be kept is over the budget, or a station is over its cap.

## Stations
With `--stations`, each folder at the top of the tree is a station, with a fair sample of its own. There's
still one budget, which is balanced over each station's conditions, and weight never passes between
stations. Once a `thin` has saved with the option, the archive has stations for good. Still in tmp/,
this thins a turbine and a reference site together:

    python3 ../test/sites.py . 2026-01 2026-02
    ./fairsample thin sites --tides tides.csv --events events.csv --budget 10GB --stations
    python3 ../test/sites.py . 2026-03
    ./fairsample thin sites --tides tides.csv --events events.csv --budget 10GB

The table gains a first column, `station`, and a row of sums for each. weights.csv gains it as its last.

A new recording's station is the top folder that holds it, at any depth, and it keeps that wherever it's
moved. If it has a file in no station's folder, or files in two, the run stops with 1 and names them.

Tides and events may have a `station` column, which an archive without stations ignores. A blank cell
means every station.
- A recording takes its own station's nearest reading within `--max-gap`, or failing that the nearest
  shared one. It never takes another station's.
- An event that names a station protects that station's recordings and the pooled ones, in later runs too.
- A name has to match, capitals included, a station's folder or a station that has had recordings
  counted. Otherwise the run stops with 2.

**Where that stops.**
- **A renamed folder** starts a new station, for new recordings only, and the two can't be joined. Events
  and readings under the new name don't reach the older recordings, though they're in that folder, and
  remembered events under the old name don't reach the new ones. If in doubt, give a row for each name.
- **A pooled past** can't be split. All that was counted before the archive had stations is in one,
  `(pooled)`, whose weights stand for all the hydrophones together, so don't compare sites by it. A folder
  of that name is no station's. Periods from that time protect every station.
- **A station that's wholly lost** can't be written off, since no other may take its weight. Every `plan`
  and `thin` stops with 1 until it has a survivor again. Restore one, or put a new recording in a folder
  of its name, and then pass `--write-off-missing`. What's there then stands for all that the station
  recorded, whatever the conditions. `(pooled)` gets no new recordings, so it needs one restored.

## A cap for each station
`--station-budget SIZE` is the most that any one station may keep, as when each goes on a drive of its own.
It's written like `--budget`, which is still required, and applies to that run only. It needs an archive
with stations, or `--stations`. Otherwise the run stops with 2.

    ./fairsample plan sites --tides tides.csv --events events.csv --budget 10GB --station-budget 5GB

Each station that's over the cap is first thinned by itself, only until it's within. Then the whole archive
is thinned to `--budget`, so the room that a capped station gives up goes to the others.
- A station's size is the one in its `total` row, and exactly the cap is within it. That's its survivors
  in weights.csv, and not its folder, which may also hold second copies, other files and other stations'
  recordings. `(pooled)` has no cap.
- What's protected stays, as does one more recording of each combination. So do recordings that wait for a
  tide reading, and nothing is removed to make room for those unless they're protected.
- If a station ends up over the cap, the run finishes, says by how much, and exits with 3. If its protected
  recordings alone are over, its sample is by then down to one of each combination, so `plan` first.

## Compressing, moving and renaming
Each recording is counted once. A survivor keeps its weight, conditions and protection when it's:
- **Compressed, or turned back into WAV, in its folder.** Files in one folder whose names differ only
  in their .wav and .flac endings, in capitals or not and however many are stacked, are one recording.
  A file is in the form that its last ending says, so `x.wav.flac` is the FLAC of `x.wav`. When the counted
  file has gone, another takes its place in weights.csv and the budget. If both are new, the FLAC is counted.
- **Moved, renamed, or both.** It's known by the start in its name, its size and a block of its
  sound. If that block is silent or stuck at one level, its modification time has to match too.

Any further file of a counted recording, even of a removed one, is a second copy. It's left alone,
outside the count and the budget, with a warning that says whether the recording is already counted at
another path, was thinned out or was written off. Once a run has seen a file, it can be rewritten or
compressed where it is and still be the same recording, and so is a backup of what it was before.

Don't move anything during a `thin`. A file that's no longer at its path when its turn comes is named in a
"not removed" warning and isn't counted as removed, and the run exits with 1. If it's moved back, the next
`thin` removes it. Otherwise it's a second copy of a recording that was thinned out, and is left alone.

A survivor keeps the longest length that any `thin` has found for it, however its file is rewritten or
cut short. That length decides its protection, and is its `seconds` in weights.csv. Its `bytes`, and
what it takes of the budget, are those of the file as it is now.

Two hydrophones' recordings with one start, in different folders or under different names, count as
two. Since dead channels sound alike, so do files that differ only in name, if they're silent or if
they're new in the same run. Silence is only recognized in a WAV, so give hydrophones that write FLAC
their own names.

**Where that stops.** A WAV's sound is never compared with a FLAC's. So compress a file where it is,
and run `thin` before you move or rename the result. Otherwise:
- If the WAV is still there, or was removed by thinning, the FLAC is counted as a new recording.
- If the WAV was a survivor and has gone, it's missing, and the run stops. So does
  `--write-off-missing`, while any new file has a missing survivor's start. Give that file the
  survivor's folder and name, apart from its ending. If it's a different recording, keep it out of the
  tree for that one run.

A survivor that's unfinished or unreadable is reported missing too. `--write-off-missing` refuses while
a file with its start, or a folder that it was in, is left alone. If that's beyond repair, take it out
of the tree first.

A file whose name gets another start is a new recording. Counts that an earlier version inflated stay
as they are.

## If a ledger is lost
`plan` and `thin` stop, with exit code 1, if a weights.csv other than the tree's own lists a file that
they would count as new. They look in every folder that's scanned and, on a first run, in every folder
above the top. A listed path is taken from the folder of that weights.csv, and matches WAV or FLAC.
Restore the ledger beside it and thin that folder as its own archive. Or, if each file should count as
one, rename that weights.csv.

A weights.csv stops nothing if it lists no such file, lacks a `path` or a `weight` column, isn't a
regular file or may not be read. So a copy in a reports folder is fine.

**Survivors that are moved to another archive without their weights.csv can't be recognized,** and
count there as one each. The same goes for survivors with no ledger that are no longer at the paths
that their weights.csv gives.

## How it samples
While the tree is too large, it takes the combination of conditions that has the most recordings, and
there the two neighbors in time that weigh least together. One is drawn, with odds in proportion to
its weight, and takes both weights. So rare conditions keep as many recordings as common ones, new
months are thinned to the density of old ones, and weighted totals stay unbiased from run to run.
The draw's seed comes from the recordings, so a plan matches its run, but two sites with one schedule
don't keep the same hours. A cap is met by the same draw, among that station's combinations.

Ten years of five-minute recordings (a million sparse files) took 35 s to plan and 200 s to thin, in
400 MB of memory, or 530 MB if all are kept. With every file renamed, a plan took 42 s, in 800 MB.
That was before the ledger had a station for each recording, which takes 6 to 17% more memory. A million
over twenty stations take about as long as a million without.

## What's proved
These hold of every run, from the ledger that it loads to the one that it saves. A *period* is an event
with its margin, and a *combination* is a station and its conditions together. Without stations, every
recording is in `(pooled)`, which every period protects. Most of the claims are in src/main.stet, in terms
that src/rules.stet defines.

**The proofs begin once the options, the CSVs and the files' names and headers have been read.** If one of
those is misread, a recording that should be protected can be deleted. [Names](#names) says which names
can be.

**Removal**
- Only recordings that the scan found are removed, and never one that overlaps a period which protects
  its station.
- A file is removed only after a ledger has been saved in which it has no weight and isn't a survivor.
- Every events file has been read by then. That ledger has every period that was read from any of them
  and, without `--forget-events`, all of the earlier ledger's.
- A run's count of removals is the number that the system said it had carried out. Printing that count,
  and naming the other files, is only tested.
- No recording gets shorter from one ledger to the next. Without `--forget-events`, a survivor that's
  protected in one is protected in the next, and isn't marked for removal, whatever was done to its file.
- Before the ledger is saved, every survivor is synced to the disk with its folders, and is seen to still
  have the size and modification time that the scan found.
- `plan` and `status` change no file, and `thin` saves only the ledger and weights.csv.

**Weights**
- The survivors' whole-number weights always add up to the number of recordings counted.
- Each station's weights add up to the number counted there, even with write-offs.
- Until a survivor is written off, which takes `--write-off-missing`, each observed combination
  has a survivor, and weighs exactly the number of recordings counted under it.
- Once a recording has conditions, they never change. Until then it's under "unknown".
- Apart from that, a combination loses its last survivor, or gives weight to another, only if all of its
  survivors are written off.
- Each survivor is a file that the scan found, at a path of its own.
- weights.csv is saved after the ledger. Read as CSV, it has one row for each survivor and no others,
  with the ledger's path, weight, protection, size and conditions, and its station if the archive has them.

**Stations**
- An archive gets stations when `--stations` is given, and only then, and keeps them for good.
- With stations, a new recording is never pooled. Its file, and the second copies that are noted for it,
  are in its station's folder.
- No recording's station ever changes.

**The budget and the cap**
- `thin` ends in success only if the survivors fit `--budget`, and no station but `(pooled)` is over
  `--station-budget`. Second copies and files that are left alone don't count, so the folders may hold more.
- With `--station-budget`, nothing is saved unless the archive has stations.
- If the archive fits the budget once the caps are applied, the draw picks nothing to remove from a station
  that was within the cap, or from `(pooled)`. For this proof, files that an interrupted run has yet to remove
  still count toward both sizes.
- With a cap that no station is over, the draw makes the same choices as with no cap.

The last two are proved of the draw's choices, and not of a whole run. That a run gives the draw its cap,
and carries out just those choices, is only tested.

**Counting once**
- A file is never counted as new if the earlier ledger has a recording with the same start, and the same
  path or fingerprint (its name, size and a block of its sound). The paths of second copies count too.
- No new recording, or second copy of one, is at a path that another weights.csv lists. Finding and reading
  those weights.csv files is only tested.
- The saved ledger has the fingerprint of every recording and copy that the scan found, and all that
  the earlier ledger had.
- Matching the files to the ledger changes no recording's weight, station or conditions.
- No run both writes off a survivor and counts a new recording with the same start.
- No run writes off a survivor if the scan left alone its file, a folder above it or a file with its start.

That a compressed, moved or renamed file is known again also depends on matching a WAV's path to its FLAC's,
and on taking fingerprints. Both are only tested.

**Where the proofs stop.** They take the disk to be as the scan found it. They say what a run may save and
remove, and not that it finishes or removes anything. They show that a run keeps each combination's and each
station's weights exact, and not that an earlier version's ledger had them right.

## What's checked as it runs
- Each step of the draw. One that would move weight between combinations, or touch a protected
  recording, stops the run before anything changes. The proofs rely on this check, and not on the draw.
- That a write-off's heir is a survivor of the same station. The proofs rely on this check too.
- That a loaded ledger has the right checksum, and weights that add up.
- That it has as many recordings as weights.csv stands for and, with the events that are given, protects
  all that weights.csv does. If both files are restored from one old backup, that isn't noticed.
  Nor is an old ledger that lacks only the length of a survivor which has since grown and been cut again.
- That the archive has stations, if weights.csv has a row in `(pooled)`.
- That a file still has the size, modification time and fingerprint that the scan found, lasts no longer
  and isn't being written, just before it's removed.

## What's only tested
- Reading the options, names, headers, events and tide readings, and so which sizes a run aims for, and which
  times and conditions go in the ledger. That includes adding the margin, which station an event or a reading
  is for, the check of that station's name, refusing a repeated option or a row inside quotes, and which
  names are left alone.
- Taking fingerprints, also under a file's earlier names, noting where the second copies are, and which
  recording a known file is matched to. So it's only tested that a new recording is counted, that
  copies which are new together count once, and that a survivor on the disk isn't taken for missing.
- That a recording is protected by an event that only its second copy reaches, and that a survivor gets
  back a length that an earlier version took from it.
- That the ledger's bytes read back as the same ledger. In weights.csv, the start, the length, the order
  of the rows, and paths that aren't UTF-8.
- That the draw meets the budget and the caps where it can, and removes no more than it has to.
- That the draw is balanced and unbiased, with the seeds that runs really use, and that without a cap it
  keeps what the version before caps did.
- What's printed, and which exit code each outcome gets.
- Kills, power cuts, failing disks, two runs at once, and files that are moved or deleted during a run,
  in simulation.
