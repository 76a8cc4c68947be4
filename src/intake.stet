// Brings the ledger up to date with what's on the disk.
import ./ledger { Ledger, Recording }
import ./spans { Protection }
import ./tides { Tides }

pub data Intake {
  new_count: Int = 0,
  missing: List<Size> = [],  // the positions of survivors that weren't found
  strays: List<Text> = [],   // files at paths that are already counted, which aren't safe to remove
}

pub fn take_in(edit book: Ledger, found: [Recording]) -> Intake {
  known = positions_by_path(book)
  protection = Protection(book.periods)
  represented =
    Set.of(book.entries.filter(entry => entry.weight > 0).map(entry => entry.conditions))
  var intake = Intake {}, is_missing = book.entries.map(entry => entry.fate is :kept)
  for recording in found {
    at = known.get(recording.path) else {
      book.add(recording)
      intake.new_count += 1
      continue
    }

    // A removed recording is still here after a crash, or is back after a restore. Its weight has
    // been handed on, so it returns with none, and goes again unless it's protected by now.
    entry = book.entries[at]
    is_spare =
      entry.fate is :removed and entry.recording == recording and represented.has(entry.conditions)
    if entry.fate is :kept or is_spare or protection.covers(recording.span) {
      book.find_again(at, recording)
      is_missing[at] = false
    } else {
      intake.strays.push(recording.path)
    }
  }

  for at, is_gone in is_missing {
    if is_gone { intake.missing.push(at) }
  }

  intake
}

fn positions_by_path(book: Ledger) -> Map<Text, Size> {
  var positions = Map<Text, Size>()
  for at, entry in book.entries { positions[entry.recording.path] = at }
  positions
}

// Gives conditions to the recordings that have none yet.
pub fn classify(edit book: Ledger, readings: Tides, max_gap: Duration) {
  for at in 0..book.entries.size {
    if book.entries[at].conditions is not none { continue }
    found = readings.conditions_during(book.entries[at].recording.span, max_gap) else continue
    book.classify(at, found)
  }
}
