// Brings the ledger up to date with what's on the disk.
import ./identity
import ./ledger { Combination, Entry, Fate, Ledger, Recording, has_sound }
import ./protection { Protection }
import ./renames { OtherPrints }
import ./rules
import ./stations { pooled }
import ./tides { Tides }
import ./unread { Unread }

pub data Intake {
  new_count: Int = 0,
  missing: List<Size> = [],  // the positions of survivors that weren't found
  strays: List<Stray> = [],
}

// A file of a counted recording that doesn't stand for it, and isn't safe to remove.
// `ledger_path` is the recording's path in the ledger. If it's no longer kept, that may have no
// file, or be this one's.
pub data Stray { path: Text, ledger_path: Text, fate: Fate }

pub fn take_in(
  edit book: Ledger,
  found: [Recording],
  other_prints: OtherPrints = Map(),
  left_alone: Unread = Unread([]),
) -> Intake {
  // Whatever has been done to the files, a counted recording keeps its weight and combination.
  claim book.entries.size == old book.entries.size + result.new_count and result.new_count >= 0
  claim every at, was in old book.entries {
    book.entries[at].weight == was.weight and book.entries[at].combination() == was.combination()
  }

  claim every at in old book.entries.size..book.entries.size { book.entries[at].weight == 1 }

  claim every at in old book.entries.size..book.entries.size {
    book.has_stations or book.entries[at].station == pooled
  }

  claim book.has_stations == old book.has_stations

  // Nothing is removed or written off here, and only a survivor can be missing.
  claim every at, was in old book.entries {
    book.entries[at].fate == was.fate or book.entries[at].fate is :kept
  }

  claim every at in result.missing { (old book.entries).get(at)?.fate == :kept }

  // A recording keeps all of its span, and so its protection.
  claim book.periods == old book.periods
  claim rules.shortens_none(old book, book)

  // Each survivor that isn't reported missing has a file of its own.
  claim every at, entry in book.entries {
    if entry.fate is :kept and not result.missing.has(at) {
      rules.was_found(entry.recording, found)
    }
  }

  claim if rules.has_distinct_paths(found) { rules.share_no_path(book.entries, result.missing) }

  // A known file is never new, and every file is known afterward.
  claim rules.counts_only_unknown(old book, book, found, other_prints)
  claim rules.forgets_no_sound(old book, book) and rules.has_every_sound(book, found)

  positions = identity.positions(book, found, other_prints)
  chosen = choose_files(book, found, positions)
  unseen = unread_paths(book, left_alone)
  first_new = book.entries.size
  count_new(edit book, found, positions, chosen)
  missing = find_counted(edit book, found, chosen, first_new)
  fit_longest_files(edit book, found, positions)
  strays = note_strays(edit book, found, positions, unseen)

  Intake { new_count: book.entries.size - first_new, missing, strays }
}

spec fn is_chosen(recording: Recording, found: [Recording], choice: Size?) -> Bool {
  choice is some(file) and file < found.size and rules.describes(recording, found[file])
}

// Adds an entry for each new recording, and remembers the sound of every file.
fn count_new(edit book: Ledger, found: [Recording], positions: [Size], chosen: [Size?]) {
  claim book.periods == old book.periods and book.entries.size >= old book.entries.size
  claim every at, was in old book.entries { is_counted_alike(was, book.entries[at]) }
  claim every at in old book.entries.size..book.entries.size {
    book.entries[at].weight == 1
      and (book.has_stations or book.entries[at].station == pooled)
      and at < chosen.size
      and chosen[at] is some(file)
      and found.get(file) == book.entries[at].recording
  }

  claim rules.forgets_no_sound(old book, book)
  claim every file, at in positions {
    at < book.entries.size
      and file < found.size
      and has_sound(book.entries[at], found[file].fingerprint)
  }

  for file, at in positions {
    if at == book.entries.size {
      book.add(found[chosen[at] else panic("this recording has a file")])
    }

    book.remember(at, found[file])
  }
}

// Gives the entries before `first_new` their files, and returns the survivors that have none.
fn find_counted(
  edit book: Ledger,
  found: [Recording],
  chosen: [Size?],
  first_new: Size,
) -> List<Size> {
  require first_new <= book.entries.size and first_new <= chosen.size
  claim book.periods == old book.periods and book.entries.size == old book.entries.size
  claim every at in first_new..book.entries.size { book.entries[at] == (old book.entries)[at] }
  claim every at, was in old book.entries {
    now = book.entries[at]
    now.weight == was.weight
      and now.combination() == was.combination()
      and (now.fate == was.fate or now.fate is :kept)
      and rules.includes(now.recording.span, was.recording.span)
  }

  claim every at in result { at < first_new and (old book.entries)[at].fate is :kept }
  claim every at in 0..first_new {
    if book.entries[at].fate is :kept and not result.has(at) {
      is_chosen(book.entries[at].recording, found, chosen[at])
    }
  }

  claim rules.forgets_no_sound(old book, book)

  var represented = Set<Combination>()
  for entry in book.entries {
    if entry.weight > 0 { represented.add(entry.combination()) }
  }

  protection = Protection(book.periods)
  var missing = List<Size>()
  for at in 0..first_new {
    invariant every i in at..book.entries.size { book.entries[i] == (old book.entries)[i] }
    invariant every i in 0..at {
      if book.entries[i].fate is :kept and not missing.has(i) {
        is_chosen(book.entries[i].recording, found, chosen[i])
      }
    }

    entry = book.entries[at]
    file = chosen[at] else {
      if entry.fate is :kept { missing.push(at) }
      continue
    }

    // A removed recording is still here after a crash, or is back after a restore. Its weight has
    // been handed on, so it returns with none, and goes again unless it's protected by now.
    recording = found[file]
    is_spare = entry.fate is :removed
      and entry.recording.found_as(recording) == entry.recording
      and represented.has(entry.combination())
    if entry.fate is :kept or is_spare or protection.covers(recording.span, entry.station) {
      book.find_again(at, recording)
    }
  }

  missing
}

// A survivor is protected if any of its files reaches an event, and not just the counted one.
fn fit_longest_files(edit book: Ledger, found: [Recording], positions: [Size]) {
  claim book.periods == old book.periods and book.entries.size == old book.entries.size
  claim every at, was in old book.entries {
    now = book.entries[at]
    now == Entry { ..was, recording: now.recording }
      and rules.is_lengthened(now.recording, was.recording)
  }

  for file, at in positions {
    if book.entries[at].fate is :kept { book.lengthen(at, found[file].span.end) }
  }
}

// Returns the ledger's paths that the scan couldn't look at, each with its entry's position.
fn unread_paths(book: Ledger, left_alone: Unread) -> List<(Size, Text)> {
  var unseen = List<(Size, Text)>()
  for at, entry in book.entries {
    for path in entry.paths() {
      if left_alone.hides(path) { unseen.push((at, path)) }
    }
  }

  unseen
}

// An unread file may be in the middle of a rewrite, after which only its path will tell what it is.
fn note_strays(
  edit book: Ledger,
  found: [Recording],
  positions: [Size],
  unseen: [(Size, Text)],
) -> List<Stray> {
  claim book.periods == old book.periods and book.entries.size == old book.entries.size
  claim every at, was in old book.entries { is_counted_alike(was, book.entries[at]) }
  claim rules.forgets_no_sound(old book, book)

  book.forget_copies()
  for (at, path) in unseen { book.note_copy(at, path) }

  // One whose removal is unfinished is a survivor again, but only until the draw.
  spares = Set.of(book.spares(Protection(book.periods)))
  var strays = List<Stray>()
  for file, at in positions {
    (path, entry) = (found[file].path, book.entries[at])
    if entry.fate is :kept and entry.recording.path == path { continue }
    fate = if spares.has(at) { :removed } else { entry.fate }
    strays.push(Stray { path, ledger_path: entry.recording.path, fate })
    book.note_copy(at, path)
  }

  strays
}

// They differ only in what's known of their other files.
spec fn is_counted_alike(was: Entry, now: Entry) -> Bool {
  now.recording == was.recording
    and now.combination() == was.combination()
    and now.weight == was.weight
    and now.fate == was.fate
}

// Returns the file that's to stand for each position, if it has any.
fn choose_files(book: Ledger, found: [Recording], positions: [Size]) -> List<Size?> {
  claim every at, choice in result {
    if choice is some(file) { file < positions.size and positions[file] == at }
  }

  var chosen: List<Size?> = List.filled(book.entries.size + found.size, none)
  for file, at in positions {
    if chosen[at] is some(rival) {
      counted = book.entries.get(at)?.recording
      if identity.rank(found[rival], counted) <= identity.rank(found[file], counted) { continue }
    }

    chosen[at] = file
  }

  chosen
}

// Gives conditions to the recordings that have none yet.
pub fn classify(edit book: Ledger, readings: Tides, max_gap: Duration) {
  claim book.has_stations == old book.has_stations
  claim book.periods == old book.periods and book.entries.size == old book.entries.size
  claim every at, was in old book.entries {
    now = book.entries[at]
    now == Entry { ..was, conditions: was.conditions else now.conditions }
  }

  for at in 0..book.entries.size {
    entry = book.entries[at]
    if entry.conditions is not none { continue }
    found = readings.conditions_during(entry.recording.span, entry.station, max_gap) else continue
    book.classify(at, found)
  }
}
