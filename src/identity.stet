// Works out which recording each file is. One recording can have several files, in two forms.
import graph { UnionFind }
import ./ledger { Entry, Ledger, Recording }
import ./names
import ./renames { OtherPrints }
import ./rules

// Returns each file's position in the ledger. New recordings are numbered on from its end, in the
// order of their first files.
pub fn positions(book: Ledger, found: [Recording], other_prints: OtherPrints) -> List<Size> {
  claim result.size == found.size and every file, recording in found {
    if rules.is_known(book, recording, other_prints.get(file) else []) {
      result[file] < book.entries.size
    }
  }

  known = recognize(book, found, other_prints)
  family = families(found)
  var by_family: List<Size?> = List.filled(found.size, none)
  for file, position in known {
    if position is not none { by_family[family[file]] = position }
  }

  var all = List<Size>(), next = book.entries.size
  for file, position in known {
    at = position else by_family[family[file]] else next
    if at == next {
      by_family[family[file]] = at
      next += 1
    }

    all.push(at)
  }

  all
}

// Of a recording's files, the one with the lowest rank is counted. `counted` is none if it's new.
pub fn rank(file: Recording, counted: Recording?) -> (Int, Bool) {
  was = counted else return (0, not names.is_flac(file.path))
  (Int(closeness(file.path, was.path)), names.is_flac(file.path) != names.is_flac(was.path))
}

// How alike two paths are, from most to least.
type Closeness = same_path | other_form | same_name | prefixed | unrelated

fn closeness(path: Str, counted: Str) -> Closeness {
  if path == counted { return :same_path }
  if names.without_ending(path) == names.without_ending(counted) { return :other_form }
  (name, old_name) = (names.file_name(path), names.file_name(counted))
  if name == old_name { return :same_name }
  if name.ends_with(old_name) { :prefixed } else { :unrelated }
}

// Returns the position of each file that the ledger knows by its path or its sound.
fn recognize(book: Ledger, found: [Recording], other_prints: OtherPrints) -> List<Size?> {
  claim result.size == found.size and every file, recording in found {
    if rules.is_known(book, recording, other_prints.get(file) else []) { result[file] is not none }
  }

  claim every position in result {
    if position is some(at) { at < book.entries.size }
  }

  var known = unchanged_survivors(book, found)
  var has_file = List.filled(book.entries.size, false)
  for position in known {
    if position is some(at) { has_file[at] = true }
  }

  // A file can fit several entries, since dead channels sound alike, and an old ledger may have
  // counted both forms. So each survivor gets a file of its own first.
  clues = clues_for(book, found, other_prints, known)
  spec unchanged = known
  for clue in clues {
    invariant every file, position in unchanged { position is none or known[file] is not none }

    if known[clue.file] is not none or has_file[clue.at] { continue }
    if book.entries[clue.at].fate is not :kept { continue }
    known[clue.file] = clue.at
    has_file[clue.at] = true
  }

  for i, clue in clues {
    invariant every file, position in unchanged { position is none or known[file] is not none }
    invariant every j in 0..i {
      clues[j].file < known.size and known[clues[j].file] is not none
    }

    if known[clue.file] is none { known[clue.file] = clue.at }
  }

  known
}

fn unchanged_survivors(book: Ledger, found: [Recording]) -> List<Size?> {
  claim result.size == found.size
  claim every position in result {
    if position is some(at) { at < book.entries.size }
  }

  var survivors = Map<(Str, u64), Size>()
  for at, entry in book.entries {
    if entry.fate is :kept {
      survivors[(entry.recording.path[..], entry.recording.fingerprint)] = at
    }
  }

  found.map(file => copy survivors.get((file.path[..], file.fingerprint)))
}

// A reason to take a file for the recording at a position in the ledger.
data Clue { file: Size, at: Size, sounds_alike: Bool, closeness: Closeness }

// Returns the clues to the files that aren't `known` yet, best first.
fn clues_for(
  book: Ledger,
  found: [Recording],
  other_prints: OtherPrints,
  known: [Size?],
) -> List<Clue> {
  require known.size == found.size
  claim every clue in result { clue.at < book.entries.size }
  claim every file, recording in found {
    if known[file] is none and rules.is_known(book, recording, other_prints.get(file) else []) {
      any clue in result { clue.file == file }
    }
  }

  var starts = Set<Moment>()
  for file, recording in found {
    if known[file] is none { starts.add(recording.span.start) }
  }

  prove every file, recording in found {
    if known[file] is none { starts.has(recording.span.start) }
  }

  index = Index(book, starts)
  var clues = List<Clue>()
  for file, recording in found {
    invariant every i in 0..file {
      if known[i] is none and rules.is_known(book, found[i], other_prints.get(i) else []) {
        any clue in clues { clue.file == i }
      }
    }

    if known[file] is not none { continue }
    clues.append(index.clues(book, file, recording, other_prints.get(file) else []))
  }

  clues.sort_by(clue => (not clue.sounds_alike, Int(clue.closeness)))
  clues
}

// Positions in the ledger, by a path without its ending, and by fingerprint.
type Index { by_stem: Map<Str, List<Size>>, by_sound: Map<u64, List<Size>> }
  claim every _, group in @by_stem { group.size > 0 }
  claim every _, group in @by_sound { group.size > 0 }

// It takes in only the entries that have one of these starts.
fn Index.new(book: Ledger, starts: Set<Moment>) -> Index {
  claim every entry in book.entries {
    if starts.has(entry.recording.span.start) { result.has(entry) }
  }

  var index = Index { by_stem: Map(), by_sound: Map() }
  for at, entry in book.entries {
    invariant every i in 0..at {
      if starts.has(book.entries[i].recording.span.start) { index.has(book.entries[i]) }
    }

    if starts.has(entry.recording.span.start) { index.add(at, entry) }
  }

  index
}

fn Index.add(edit self, at: Size, entry: Entry) {
  from entry

  claim @has(entry)
  claim every stem, _ in old @by_stem { @by_stem.has(stem) }
  claim every print, _ in old @by_sound { @by_sound.has(print) }

  for i, path in entry.copies {
    invariant every done in entry.copies[..i] { @by_stem.has(names.without_ending(done)) }

    @by_stem.get_or_insert(names.without_ending(path), []).push(at)
  }

  for i, alias in entry.aliases {
    invariant every done in entry.aliases[..i] { @by_sound.has(done.fingerprint) }

    @by_sound.get_or_insert(alias.fingerprint, []).push(at)
  }

  @by_stem.get_or_insert(names.without_ending(entry.recording.path), []).push(at)
  @by_sound.get_or_insert(entry.recording.fingerprint, []).push(at)
}

spec fn Index.has(self, entry: Entry) -> Bool {
  @by_stem.has(names.without_ending(entry.recording.path))
    and @by_sound.has(entry.recording.fingerprint)
    and (every path in entry.copies { @by_stem.has(names.without_ending(path)) })
    and every alias in entry.aliases { @by_sound.has(alias.fingerprint) }
}

fn Index.clues(self, book: Ledger, file: Size, recording: Recording, renamed: [u64]) -> List<Clue> {
  claim every clue in result { clue.file == file and clue.at < book.entries.size }
  claim if @by_stem.has(names.without_ending(recording.path))
      or @by_sound.has(recording.fingerprint)
      or any print in renamed { @by_sound.has(print) } {
    result.size > 0
  }

  var alike = copy (@by_sound.get(recording.fingerprint) else [])
  for print in renamed { alike.extend(@by_sound.get(print) else []) }
  fitting = alike + (@by_stem.get(names.without_ending(recording.path)) else [])
  fitting.map(at => Clue {
    file,
    at,
    sounds_alike: alike.has(at),
    closeness: closeness(recording.path, book.entries[at].recording.path),
  })
}

// Returns a number for each file, which it shares with its copies and other forms, and with theirs.
fn families(found: [Recording]) -> List<Size> {
  var sets = UnionFind(), by_stem = Map<Str, Size>(), by_sound = Map<u64, Size>()
  for file, recording in found {
    _ = sets.union(file, by_stem.get_or_insert(names.without_ending(recording.path), file))
    _ = sets.union(file, by_sound.get_or_insert(recording.fingerprint, file))
  }

  sets.labels(found.size)
}
