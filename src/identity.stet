// Works out which recording each file is. One recording can have several files, in two forms.
import graph { UnionFind }
import ./ledger { Ledger, Recording }
import ./names
import ./renames { OtherPrints }

// Returns each file's position in the ledger. New recordings are numbered on from its end, in the
// order of their first files.
pub fn positions(book: Ledger, found: [Recording], other_prints: OtherPrints) -> List<Size> {
  known = recognize(book, found, other_prints)
  family = families(found)
  var by_family: List<Size?> = List.filled(found.size, none)
  for file, position in known {
    if position is not none { by_family[family[file]] = position }
  }

  var all = List<Size>(), next = book.entries.size
  for file, position in known {
    at = position else by_family[family[file]] else next
    if at == next {
      by_family[family[file]] = at
      next += 1
    }

    all.push(at)
  }

  all
}

// Of a recording's files, the one with the lowest rank is counted. `counted` is none if it's new.
pub fn rank(file: Recording, counted: Recording?) -> (Int, Bool) {
  was = counted else return (0, not names.is_flac(file.path))
  (Int(closeness(file.path, was.path)), names.is_flac(file.path) != names.is_flac(was.path))
}

// How alike two paths are, from most to least.
type Closeness = same_path | other_form | same_name | prefixed | unrelated

fn closeness(path: Str, counted: Str) -> Closeness {
  if path == counted { return :same_path }
  if names.without_ending(path) == names.without_ending(counted) { return :other_form }
  (name, old_name) = (names.file_name(path), names.file_name(counted))
  if name == old_name { return :same_name }
  if name.ends_with(old_name) { :prefixed } else { :unrelated }
}

// Returns the position of each file that the ledger knows by its path or its sound.
fn recognize(book: Ledger, found: [Recording], other_prints: OtherPrints) -> List<Size?> {
  var known = unchanged_survivors(book, found)
  var has_file = List.filled(book.entries.size, false)
  for position in known {
    if position is some(at) { has_file[at] = true }
  }

  // A file can fit several entries, since dead channels sound alike, and an old ledger may have
  // counted both forms. So each survivor gets a file of its own first.
  clues = clues_for(book, found, other_prints, known)
  for clue in clues {
    if known[clue.file] is not none or has_file[clue.at] { continue }
    if book.entries[clue.at].fate is not :kept { continue }
    known[clue.file] = clue.at
    has_file[clue.at] = true
  }

  for clue in clues {
    if known[clue.file] is none { known[clue.file] = clue.at }
  }

  known
}

fn unchanged_survivors(book: Ledger, found: [Recording]) -> List<Size?> {
  var survivors = Map<(Str, u64), Size>()
  for at, entry in book.entries {
    if entry.fate is :kept {
      survivors[(entry.recording.path[..], entry.recording.fingerprint)] = at
    }
  }

  found.map(file => copy survivors.get((file.path[..], file.fingerprint)))
}

// A reason to take a file for the recording at a position in the ledger.
data Clue { file: Size, at: Size, sounds_alike: Bool, closeness: Closeness }

// Returns the clues to the files that aren't `known` yet, best first.
fn clues_for(
  book: Ledger,
  found: [Recording],
  other_prints: OtherPrints,
  known: [Size?],
) -> List<Clue> {
  var starts = Set<Moment>()
  for file, recording in found {
    if known[file] is none { starts.add(recording.span.start) }
  }

  var by_stem = Map<Str, List<Size>>(), by_sound = Map<u64, List<Size>>()
  for at, entry in book.entries {
    if not starts.has(entry.recording.span.start) { continue }
    by_stem.get_or_insert(names.without_ending(entry.recording.path), []).push(at)
    for path in entry.copies {
      by_stem.get_or_insert(names.without_ending(path), []).push(at)
    }

    for seen in entry.files() { by_sound.get_or_insert(seen.fingerprint, []).push(at) }
  }

  var clues = List<Clue>()
  for file, recording in found {
    if known[file] is not none { continue }
    prints = [recording.fingerprint] + (other_prints.get(file) else [])
    alike = prints.flat_map(print => copy (by_sound.get(print) else []))
    for at in alike + (by_stem.get(names.without_ending(recording.path)) else []) {
      closeness = closeness(recording.path, book.entries[at].recording.path)
      clues.push(Clue { file, at, sounds_alike: alike.has(at), closeness })
    }
  }

  clues.sort_by(clue => (not clue.sounds_alike, Int(clue.closeness)))
  clues
}

// Returns a number for each file, which it shares with its copies and other forms, and with theirs.
fn families(found: [Recording]) -> List<Size> {
  var sets = UnionFind(), by_stem = Map<Str, Size>(), by_sound = Map<u64, Size>()
  for file, recording in found {
    _ = sets.union(file, by_stem.get_or_insert(names.without_ending(recording.path), file))
    _ = sets.union(file, by_sound.get_or_insert(recording.fingerprint, file))
  }

  sets.labels(found.size)
}
