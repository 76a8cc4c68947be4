# Notes

## Open questions
- Should there be a way to correct a survivor's start? One that an earlier version misread keeps its weight only under a name with that wrong start, so an event at its true time doesn't protect it.
- Should a note over several lines be accepted in a column before `start` or `time`? Its last line begins inside quotes and can have the row's own time in that column, so it's refused, just as ditto marks there are.

## Rules that must always hold
An archive without stations counts as one station here, which every period protects.

1. A recording that overlaps a period which protects its station is never removed, even if the budget can't be met.
2. Unless its survivors are written off, every combination of conditions observed at a station keeps a recording from that station.
3. Each station's whole-number weights add up exactly to the number originally recorded there, after any runs, moves and write-offs.
4. A month that was thinned is never taken for a complete one, and no recording is counted twice.
5. The draw is fair: on average, every recording ends up with a weight of one, whatever its size or age.
6. Nothing is removed until its weight is safely on disk, so a crash or a power cut loses no count.
7. Only recordings are removed, and a plan changes nothing.
8. Compressing a recording in its folder, or renaming a survivor, never changes a weight or the number recorded.
9. A missing survivor is never written off while a new file with its start is counted in the same run, or while it may be among what the scan left alone.
10. A file that another weights.csv lists is never counted as new, within the bounds that README.md gives.
11. Without `--forget-events`, a survivor that was once protected is never removed, however its file is rewritten.
12. A recording never changes its station, and an archive that has stations has them for good.
13. If the archive fits `--budget` once the caps are applied, a station that was within the cap loses nothing to the draw.
14. A cap that no station is over changes nothing: the run keeps the same recordings, with the same weights, as one without `--station-budget`.
15. Every event in every events file that's given protects its recordings, or the run stops before it changes anything.
16. A run reports as removed only the files that it removed.

## Other rules
The command line
- An option that takes a value, other than `--events`, stops the run with 2 if it's given twice, even with the same value. One that takes none may be repeated.

The budget
- "Balanced" means equal numbers. Each combination of a station and its conditions keeps the same number of recordings, as far as it has them and its station's cap allows, and the weights restore the true proportions.
- The budget counts the file sizes of protected and sampled recordings. Other files in the tree don't count.
- A combination with unprotected recordings keeps one of those too, since an event can't stand for ordinary times.
- The same files and ledger give the same draw. Any change to a counted file's name, size or sampled sound, or to a silent one's modification time, gives another, so plan again after one.
- The draw never favors small files, even where that would meet a tight budget.
- A recording with no tide reading is kept, under "unknown", until one arrives. Unless it's protected, nothing is removed to make room for it, under the budget or under its station's cap, but it does count toward exit code 3.

The cap (`--station-budget`)
- A station's size is the one in its `total` row, wherever its files are now. Exactly at the cap is within it, and `(pooled)` has no cap.
- Each station that's over is thinned first, among its own recordings and only until it's within. The draw then goes on over the whole archive, capped stations included, until it fits `--budget`.
- Rules 1 and 2 outrank the cap. A station that can't meet it is thinned as far as they allow, and the run finishes with 3. Each station that's over gets a warning, in the table's order, before any about the budget.
- Without stations, the option stops the run with 2, before the tides and events are read. The ledger decides whether there are stations, so one that can't be loaded is reported instead.

Tides and events
- The tide readings give the current's speed and direction, and not the water's height.
- Strength changes at 0.5, 1.5, 2.5 and 3.5 m/s. Direction is flood or ebb. Winter is December to February, and so on, whatever the year.
- A recording takes its conditions from the reading nearest its middle, within `--max-gap` (its station's own, or failing that a shared one), and keeps them even if that reading is corrected later.
- A blank or NaN speed or direction is a gap. A speed over 15 m/s is refused, as are two readings that give one time different conditions, unless the archive has stations and their `station` cells differ.
- A recording that only touches a protected period overlaps it.
- A survivor that becomes protected later keeps the weight that it had.
- An event has to be given before its month is thinned. A late one gets a warning, and protects what's left.

Stations
- A station's folder is any folder directly under the top, even an empty or unreadable one, but not a link, a hidden one or `(pooled)`.
- A new recording takes the name of the station's folder that holds all of its files, or else the run stops. Files that are left alone, and those of counted recordings, may be anywhere.
- What was counted before the archive had stations is in `(pooled)`, which every period protects. Tides and events may name `(pooled)` once it has recordings. They then apply to it alone.
- A `station` cell is trimmed like any other, so a folder whose name begins or ends with a space can't be named. The name is checked even in a row of tides that's a gap.
- A remembered period keeps its station, even if that name could no longer be given. Giving an event again with another station, or with none, adds to its protection. Only `--forget-events` narrows it.
- `plan` and `thin` refuse a ledger from before the archive had stations if weights.csv has a row in `(pooled)`, unless `--stations` is given again.

Files
- The recorders' clocks are on UTC. A recording's start is read from its file name, as UTC.
- Hidden names and files other than .wav and .flac are ignored, and emptied folders stay.
- These are left alone and uncounted, with a warning but no change of exit code: links, what the user may not read, sound files with no clear start or length, and files that are open for writing. Where Linux can't tell that, it's those changed in the last ten minutes. Any other read error stops the run.
- A time followed by what may be a zone isn't a clear start: a sign and two or four digits (even a counter, such as -01), UTC-4, AM, PM, "local", or a Canadian or western European zone, such as ADT. A Z straight after the time says that it's UTC. Nor is a time with a two-digit year a clear start.
- In README.md's rules for names, "the time" is the first one, so a Z after only an end time settles nothing. The Z is a capital, and may follow a fraction in any of the forms `.900`, `,900` and `_900`. Accented letters are letters, and digits aren't, so `AM2` has the word AM. Folders' names aren't looked at.
- A WAV file is taken to be sound to its end if its header has stale sizes, or if anything but whole chunks follows the sound that it declares.
- A file that changes between the scan and its removal stays, and the run exits with 1. One that someone else deletes in that time is "not removed" too.
- If the removals can't be synced, as when a link has taken their folder's place, the run stops with 1 and gives no count of them.
- A survivor that goes, or changes its size or time, between the scan and the save stops the run with 1, before anything has changed.

Later runs
- The same sound under another name is a copy if its start and size match too, and the first file was counted in an earlier run, unless it's silent. Two such files that are new together count as two, as dead channels must.
- Other sound at a known file's path is a rewrite, as by a tag editor, and is never counted. A removed recording's path stays known for good, so each hydrophone needs its own folder or names.
- The same FLAC in two folders is a copy. FLAC isn't decoded, so two dead hydrophones' FLACs with one name count as one.
- Of a survivor's files, the one at its path is counted, or else its other form there, or else one that's been moved or renamed. A file that's left alone as unreadable or unfinished can't be the counted one, but its path stays that recording's.
- A survivor's longest length may come from any of its files, even a second copy, or from one that an earlier version saw. A plan, or a run that stops before its save, remembers no length.
- Two forms that an earlier version counted separately stay two recordings. If one is deleted while both are survivors, it's missing.
- A removed recording that's back at its path, with its old modification time, is removed again. If it's protected by then, it stays with a weight of 0, since another stands for it. Any other file at that path, or its other form, is left alone and uncounted, or if it's protected stays with a weight of 0.
- Warnings about further files come before the draw, so a recording that's first thinned out in this run is still called "already counted".
- A survivor with a weight of 0 is removed once it's no longer protected, unless it's the last of its combination or has no tide reading yet.
- A missing survivor stops the run. `--write-off-missing` gives its weight to its station's nearest survivor in time with the same conditions, or with any if none is left. If the station has no survivor, the run stops.
- A write-off is final. If the survivor's file returns, it's left alone and stays out of weights.csv, even if its combination has nothing else. If it's protected, it stays with a weight of 0.
- A run is refused if the ledger is damaged, if there's a weights.csv without one, if a folder below has its own, or if another run holds the lock (an flock on the top folder).
- A first run is also refused if a folder above has a ledger, and a first `thin` if one is locked exclusively. It can't see a lock on a folder that the user may not list.
- Another weights.csv stops a run if it lists any file of a new recording, even one that would be left alone as its second copy.
- Such a weights.csv is read as comma-separated, with headings in any case. A row that isn't valid CSV is passed over, and the rest still count. Its paths may be absolute or have `..` in them, but no link in one is followed, and a weights.csv that's a link isn't a regular file.
- A ledger with fewer recordings than weights.csv stands for is refused, even by `status`. To go on without a later one, rename weights.csv: the survivors that the ledger lacks then count as one each. A weights.csv that's been edited beyond reading is just written again.
