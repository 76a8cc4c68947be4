// Brings the ledger up to date with what's on the disk.
import ./conditions { Conditions }
import ./ledger { Ledger, Recording }
import ./spans { Protection }
import ./tides { Tides }

pub data Intake {
  new_count: Int = 0,
  missing: List<Size> = [],  // the positions of survivors that weren't found
  strays: List<Stray> = [],
}

// A file that has the path or the sound of a counted recording, and isn't safe to remove.
pub data Stray { path: Text, counted_as: Text }

pub fn take_in(edit book: Ledger, found: [Recording]) -> Intake {
  var by_path = Map<Text, Size>(), by_sound = Map<u64, Size>(), represented = Set<Conditions?>()
  for at, entry in book.entries {
    by_path[entry.recording.path] = at
    by_sound[entry.recording.fingerprint] = at
    if entry.weight > 0 { represented.add(entry.conditions) }
  }

  // A file that's still at its own path comes before any copy of it.
  var is_found = List.filled(book.entries.size, false)
  for recording in found {
    if by_path.get(recording.path) is some(at) { is_found[at] = true }
  }

  protection = Protection(book.periods)
  var intake = Intake {}
  for recording in found {
    at = by_path.get(recording.path) else by_sound.get(recording.fingerprint) else {
      by_sound[recording.fingerprint] = book.entries.size
      book.add(recording)
      is_found.push(true)
      intake.new_count += 1
      continue
    }

    entry = book.entries[at]
    is_copy = is_found[at] and entry.recording.path != recording.path

    // A removed recording is still here after a crash, or is back after a restore. Its weight has
    // been handed on, so it returns with none, and goes again unless it's protected by now.
    is_spare =
      entry.fate is :removed and entry.recording == recording and represented.has(entry.conditions)
    if not is_copy and (entry.fate is :kept or is_spare or protection.covers(recording.span)) {
      book.find_again(at, recording)
      is_found[at] = true
    } else {
      intake.strays.push(Stray { path: recording.path, counted_as: entry.recording.path })
    }
  }

  for at, entry in book.entries {
    if entry.fate is :kept and not is_found[at] { intake.missing.push(at) }
  }

  intake
}

// Gives conditions to the recordings that have none yet.
pub fn classify(edit book: Ledger, readings: Tides, max_gap: Duration) {
  for at in 0..book.entries.size {
    if book.entries[at].conditions is not none { continue }
    found = readings.conditions_during(book.entries[at].recording.span, max_gap) else continue
    book.classify(at, found)
  }
}
