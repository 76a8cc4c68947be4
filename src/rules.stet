// The terms in which the claims about a whole run are stated. None of this is ever run, and it
// shares nothing with the code that it judges. `was` is the ledger as loaded, and `now` as saved.
import ./ledger { Entry, Ledger, Recording }
import ./spans { Span, overlaps_any }

pub spec fn protects_all(now: Ledger, periods: [Span]) -> Bool {
  every period in periods { now.periods.has(period) }
}

// No survivor has been written off while a recording with its start was added.
pub spec fn recounts_none(was: Ledger, now: Ledger) -> Bool {
  was.entries.size <= now.entries.size and every at, entry in was.entries {
    if entry.fate is :kept and now.entries[at].fate is :lost {
      every new in was.entries.size..now.entries.size {
        now.entries[new].recording.span.start != now.entries[at].recording.span.start
      }
    }
  }
}

// The ledger has the file as the scan found it, though it may give it a longer span.
pub spec fn describes(recording: Recording, file: Recording) -> Bool {
  recording.path == file.path
    and recording.size == file.size
    and recording.modified == file.modified
    and recording.fingerprint == file.fingerprint
    and recording.span.start <= file.span.start
    and file.span.end <= recording.span.end
}

pub spec fn was_found(recording: Recording, found: [Recording]) -> Bool {
  any file in found { describes(recording, file) }
}

pub spec fn has_distinct_paths(found: [Recording]) -> Bool {
  every j in 0..found.size {
    every i in 0..j { found[i].path != found[j].path }
  }
}

// No two survivors have the same path, apart from those at the positions in `missing`.
pub spec fn share_no_path(entries: [Entry], missing: [Size]) -> Bool {
  every j in 0..entries.size {
    every i in 0..j {
      if entries[i].fate is :kept and entries[j].fate is :kept {
        entries[i].recording.path != entries[j].recording.path or missing.has(i) or missing.has(j)
      }
    }
  }
}

pub spec fn gives_each_survivor_a_file(now: Ledger, found: [Recording]) -> Bool {
  share_no_path(now.entries, []) and every entry in now.entries {
    if entry.fate is :kept { was_found(entry.recording, found) }
  }
}

pub spec fn has_no_survivor_at(now: Ledger, path: Str) -> Bool {
  every entry in now.entries { entry.fate is not :kept or entry.recording.path != path }
}

// This goes by the file's own name and header, whichever entry it was matched to.
pub spec fn is_unprotected_recording(path: Str, found: [Recording], periods: [Span]) -> Bool {
  (any file in found { file.path == path }) and every file in found {
    if file.path == path { not overlaps_any(file.span, periods) }
  }
}
