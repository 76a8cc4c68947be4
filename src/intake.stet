// Brings the ledger up to date with what's on the disk.
import ./conditions { Conditions }
import ./identity
import ./ledger { Ledger, Recording }
import ./renames { OtherPrints }
import ./spans { Protection }
import ./tides { Tides }

pub data Intake {
  new_count: Int = 0,
  missing: List<Size> = [],  // the positions of survivors that weren't found
  strays: List<Stray> = [],
}

// A file of a counted recording that doesn't stand for it, and isn't safe to remove.
pub data Stray { path: Text, counted_as: Text }

pub fn take_in(edit book: Ledger, found: [Recording], other_prints: OtherPrints = Map()) -> Intake {
  // Whatever has been done to the files, a counted recording keeps its weight and conditions.
  claim book.entries.size == old book.entries.size + result.new_count and result.new_count >= 0
  claim every at, was in old book.entries {
    book.entries[at].weight == was.weight and book.entries[at].conditions == was.conditions
  }

  // Nothing is written off here.
  claim every at, was in old book.entries {
    was.fate is :lost or book.entries[at].fate is not :lost
  }

  // A recording that's found at another path keeps all of its span, and so its protection.
  claim book.periods == old book.periods
  claim every at, was in old book.entries { keeps_span(was.recording, book.entries[at].recording) }

  positions = identity.positions(book, found, other_prints)
  chosen = choose_files(book, found, positions)
  var intake = Intake {}
  for file, at in positions {
    invariant every i, was in old book.entries { book.entries[i].recording == was.recording }

    if at == book.entries.size {
      book.add(found[chosen[at] else panic("this recording has a file")])
      intake.new_count += 1
    }

    book.remember(at, found[file])
  }

  var represented = Set<Conditions?>()
  for entry in book.entries {
    if entry.weight > 0 { represented.add(entry.conditions) }
  }

  protection = Protection(book.periods)
  for at in 0..book.entries.size - intake.new_count {
    invariant every i, was in old book.entries {
      now = book.entries[i].recording
      keeps_span(was.recording, now) and (i < at or now == was.recording)
    }

    entry = book.entries[at]
    file = chosen[at] else {
      if entry.fate is :kept { intake.missing.push(at) }
      continue
    }

    // A removed recording is still here after a crash, or is back after a restore. Its weight has
    // been handed on, so it returns with none, and goes again unless it's protected by now.
    recording = found[file]
    is_spare = entry.fate is :removed
      and entry.recording.found_as(recording) == entry.recording
      and represented.has(entry.conditions)
    if entry.fate is :kept or is_spare or protection.covers(recording.span) {
      book.find_again(at, recording)
    }
  }

  book.forget_copies()
  for file, at in positions {
    (path, entry) = (found[file].path, book.entries[at])
    if entry.fate is not :kept or entry.recording.path != path {
      intake.strays.push(Stray { path, counted_as: entry.recording.path })
      book.note_copy(at, path)
    }
  }

  intake
}

spec fn keeps_span(was: Recording, now: Recording) -> Bool {
  now.path == was.path or (now.span.start <= was.span.start and was.span.end <= now.span.end)
}

// Returns the file that's to stand for each position, if it has any.
fn choose_files(book: Ledger, found: [Recording], positions: [Size]) -> List<Size?> {
  var chosen: List<Size?> = List.filled(book.entries.size + found.size, none)
  for file, at in positions {
    if chosen[at] is some(rival) {
      counted = book.entries.get(at)?.recording
      if identity.rank(found[rival], counted) <= identity.rank(found[file], counted) { continue }
    }

    chosen[at] = file
  }

  chosen
}

// Gives conditions to the recordings that have none yet.
pub fn classify(edit book: Ledger, readings: Tides, max_gap: Duration) {
  for at in 0..book.entries.size {
    if book.entries[at].conditions is not none { continue }
    found = readings.conditions_during(book.entries[at].recording.span, max_gap) else continue
    book.classify(at, found)
  }
}
