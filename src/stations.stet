// A station is one hydrophone's part of an archive, and is named for its folder.

pub type Station = Text

// The station of all that's counted while an archive has no stations.
pub const pooled = "(pooled)"

// Returns the station whose folder holds the file at this path in the archive.
pub fn holding(path: Str) -> Str? {
  (folder, some(_)) = path.cut('/') else return none
  if folder == pooled { none } else { folder }
}

expect holding("a/1.wav") == "a" and holding("a/b/(pooled)/1.wav") == "a"
expect holding("1.wav") is none and holding("(pooled)/a/1.wav") is none
