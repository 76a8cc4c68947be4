# Notes

## Rules that must always hold
An archive without stations counts as one station here, which every period protects.

1. A recording that overlaps a period which protects its station is never removed, even if the budget or the cap can't be met. Without `--forget-events`, nor is a survivor that was once protected, however its file is rewritten.
2. Every event in every events file that's given protects its recordings, or the run stops before it changes anything.
3. Unless its survivors are written off, every combination of conditions observed at a station keeps a recording from that station.
4. Each station's whole-number weights add up exactly to the number originally recorded there, after any runs, moves and write-offs. Compressing a recording in its folder, or renaming a survivor, changes neither a weight nor that number.
5. A month that was thinned is never taken for a complete one, and no recording is counted twice. So a file that another weights.csv lists is never counted as new, within the bounds that README.md gives.
6. A missing survivor is never written off while a new file with its start is counted in the same run, or while it may be among what the scan left alone.
7. The draw is fair: on average, every recording ends up with a weight of one, whatever its size or age. It never favors small files, even where that would meet a tight budget.
8. Nothing is removed until its weight is safely on disk, so a crash or a power cut loses no count.
9. Only recordings are removed, a run reports as removed only those that it removed, and a plan changes nothing.
10. A recording never changes its station, and an archive that has stations has them for good.
11. If the archive fits `--budget` once the caps are applied, a station that was within the cap loses nothing to the draw. If no station is over the cap, the run keeps the same recordings, with the same weights, as one without `--station-budget`.

## Other rules
These are the ones that neither SPEC.md nor README.md gives.

The budget and the cap
- The same files and ledger give the same draw. Any change to a counted file's name, size or sampled sound, or to a silent one's modification time, gives another, so plan again after one.
- Each station that's over the cap gets a warning, in the table's order, before any about the budget.
- A cap without stations is refused before the tides and events are read. The ledger decides whether there are stations, so one that can't be loaded is reported instead.

Tides and events
- Strength changes at 0.5, 1.5, 2.5 and 3.5 m/s. Winter is December to February, and so on, whatever the year.
- A recording takes its conditions from the reading nearest its middle, within `--max-gap`.
- A blank or NaN speed or direction is a gap. A speed over 15 m/s is refused, as are two readings that give one time different conditions, unless the archive has stations and their `station` cells differ.
- A recording that only touches a protected period overlaps it.
- An event that's given after its month was thinned gets a warning, and protects what's left.
- A survivor that becomes protected later keeps the weight that it had.

Stations
- A station's folder is any folder directly under the top, even an empty or unreadable one, but not a link or a hidden one. Files that are left alone needn't be in one.
- Tides and events may name `(pooled)` once it has recordings. They then apply to it alone.
- A `station` cell is trimmed like any other, so a folder whose name begins or ends with a space can't be named. The name is checked even in a row of tides that's a gap.
- A remembered period keeps its station, even if that name could no longer be given. Giving an event again with another station, or with none, adds to its protection. Only `--forget-events` narrows it.

Files and their names
- Hidden names and files other than .wav and .flac are ignored, and emptied folders stay.
- These are left alone and uncounted, with a warning but no change of exit code: links, what the user may not read, sound files with no clear start or length, and files that are open for writing. Where Linux can't tell that, it's those changed in the last ten minutes. Any other read error stops the run.
- A time with a two-digit year isn't a clear start, and folders' names aren't looked at.
- In README.md's rules for names, "the time" is the first one, so a Z after only an end time settles nothing. The Z is a capital, and may follow a fraction in any of the forms `.900`, `,900` and `_900`. Accented letters are letters, and digits aren't, so `AM2` has the word AM.
- A WAV file is taken to be sound to its end if its header has stale sizes, or if anything but whole chunks follows the sound that it declares.

Changes during a run
- A survivor that goes, or changes its size or time, between the scan and the save stops the run with 1, before anything has changed.
- A file that changes between the scan and its removal stays, and the run exits with 1.
- If the removals can't be synced, as when a link has taken their folder's place, the run stops with 1 and gives no count of them.

A recording's files
- The same sound under another name is a copy if its start and size match too, and the first file was counted in an earlier run, unless it's silent.
- Other sound at a known file's path is a rewrite, as by a tag editor, and is never counted. A removed recording's path stays known for good, so each hydrophone needs its own folder or names.
- Of a survivor's files, the one at its path is counted, or else its other form there, or else one that's been moved or renamed. A file that's left alone as unreadable or unfinished can't be the counted one, but its path stays that recording's.
- A survivor's longest length may come from any of its files, even a second copy, or from one that an earlier version saw. A plan, or a run that stops before its save, remembers no length.
- If an earlier version counted two forms separately, and one is deleted while both are survivors, it's missing.
- Warnings about further files come before the draw, so a recording that's first thinned out in this run is still called "already counted".

Recordings that go missing or come back
- `--write-off-missing` gives a survivor's weight to its station's nearest survivor in time with the same conditions, or with any if none is left. It's not taken back even if its file returns and its combination has nothing else.
- A removed or written-off recording that comes back stays with a weight of 0 if it's protected by then, since another stands for it. If it isn't protected, it's removed again only if it was thinned out, and is at its old path with its old modification time. Otherwise it's left alone.
- A survivor with a weight of 0 is removed once it's no longer protected, unless it's the last of its combination or has no tide reading yet.

Ledgers and locks
- A run is refused if the ledger is damaged, if there's a weights.csv without one, if a folder below has its own, or if another run holds the lock (an flock on the top folder).
- A first run is also refused if a folder above has a ledger, and a first `thin` if one is locked exclusively. It can't see a lock on a folder that the user may not list.
- Even `status` refuses a ledger with fewer recordings than weights.csv stands for. To go on without a later one, rename weights.csv: the survivors that the ledger lacks then count as one each. A weights.csv that's been edited beyond reading is just written again.
- A ledger from before the archive had stations is accepted if `--stations` is given again.
- Another weights.csv is read as comma-separated, with headings in any case. A row that isn't valid CSV is passed over, and the rest still count. Its paths may be absolute or have `..` in them, but no link in one is followed, and a weights.csv that's a link isn't a regular file.
