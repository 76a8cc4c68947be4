// A station is one hydrophone's part of an archive, and is named for its folder.
import ./sheets { BadRow }

pub type Station = Text

// The station of all that's counted while an archive has no stations.
pub const pooled = "(pooled)"

// Returns the station whose folder holds the file at this path in the archive.
pub fn holding(path: Str) -> Str? {
  (folder, some(_)) = path.cut('/') else return none
  if folder == pooled { none } else { folder }
}

// The names that the `station` column of the tides or the events may have.
pub type Roster =
  | ignored  // The archive has no stations.
  | only(Set<Station>)
  | unchecked  // The archive can't be read, so there's no telling.

// Returns the station that a cell names, or none if its row is for every station.
pub fn Roster.station_in(self, cell: Str) -> Station? {
  if self is :ignored or cell.is_empty() { return none }
  if self is :only(names) and not names.has(cell) {
    fail BadRow { reason: "there's no station named \"{cell}\"" }
  }

  cell
}

expect holding("a/1.wav") == "a" and holding("a/b/(pooled)/1.wav") == "a"
expect holding("1.wav") is none and holding("(pooled)/a/1.wav") is none
