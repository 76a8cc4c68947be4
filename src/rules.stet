// The terms in which the claims about a whole run are stated. None of this is ever run.
// `was` is the ledger as loaded, and `now` as saved.
import io
import ./events
import ./ledger {
  Combination, Entry, Ledger, Recording, has_sound, has_survivor, is_over, surplus_at, weight_of,
}
import ./listings { Listed }
import ./names
import ./protection { Period, is_protected }
import ./renames { OtherPrints }
import ./spans { Span }
import ./stations { Station }
import ./survey { Skipped }

pub spec fn protects_all(now: Ledger, periods: [Period]) -> Bool {
  every period in periods { now.periods.has(period) }
}

// The file has been read, and every period that its text gave with this margin is among `periods`.
pub spec fn has_events_of(file: Path, margin: Duration, periods: [Period]) -> Bool {
  any io.read_text(path) returned contents {
    path == file and any events.protected_periods(text, used) returned found {
      text == contents and used == margin and every period in found { periods.has(period) }
    }
  }
}

// No recording's span has shrunk.
pub spec fn shortens_none(was: Ledger, now: Ledger) -> Bool {
  was.entries.size <= now.entries.size and every at, entry in was.entries {
    includes(now.entries[at].recording.span, entry.recording.span)
  }
}

pub spec fn includes(outer: Span, inner: Span) -> Bool {
  outer.start <= inner.start and inner.end <= outer.end
}

// Each survivor that was protected still is, and hasn't been removed.
pub spec fn keeps_protected(was: Ledger, now: Ledger) -> Bool {
  was.entries.size <= now.entries.size and every at, entry in was.entries {
    if entry.fate is :kept and is_protected(entry.recording.span, entry.station, was.periods) {
      now.entries[at].fate is not :removed
        and is_protected(now.entries[at].recording.span, now.entries[at].station, now.periods)
    }
  }
}

// No survivor has been written off while a recording with its start was added.
pub spec fn recounts_none(was: Ledger, now: Ledger) -> Bool {
  was.entries.size <= now.entries.size and every at, entry in was.entries {
    if entry.fate is :kept and now.entries[at].fate is :lost {
      every new in was.entries.size..now.entries.size {
        now.entries[new].recording.span.start != now.entries[at].recording.span.start
      }
    }
  }
}

// No survivor has been written off that may be among what the scan left alone.
pub spec fn writes_off_none_of(skipped: [Skipped], was: Ledger, now: Ledger) -> Bool {
  was.entries.size <= now.entries.size and every at, entry in was.entries {
    if entry.fate is :kept and now.entries[at].fate is :lost {
      not may_be_among(now.entries[at].recording, skipped)
    }
  }
}

pub spec fn may_be_among(recording: Recording, skipped: [Skipped]) -> Bool {
  any item in skipped {
    item.path == recording.path
      or is_above(item.path, recording.path)
      or names.apparent_start(names.file_name(item.path)) == recording.span.start
  }
}

pub spec fn writes_off_none(was: Ledger, now: Ledger) -> Bool {
  every at, entry in now.entries {
    if entry.fate is :lost { was.entries.get(at)?.fate == :lost }
  }
}

// No recording is dropped from the ledger, changes its station or is classed a second time.
pub spec fn keeps_conditions(was: Ledger, now: Ledger) -> Bool {
  was.entries.size <= now.entries.size and every at, entry in was.entries {
    now.entries[at].station == entry.station
      and (entry.conditions is none or now.entries[at].conditions == entry.conditions)
  }
}

// It came to the run as a survivor, or as a new recording.
pub spec fn took_part(was: Ledger, at: Int) -> Bool {
  (was.entries.get(at)?.fate else :kept) is :kept
}

// Each recording that took part, unless it's written off, leaves a survivor in its combination.
pub spec fn keeps_combinations(was: Ledger, now: Ledger) -> Bool {
  every at, entry in now.entries {
    if took_part(was, at) and entry.fate is not :lost {
      has_survivor(now.entries, entry.combination())
    }
  }
}

// The weight that the recordings which are now in this combination brought to the run.
pub spec fn weight_due(was: Ledger, now: Ledger, combination: Combination) -> Int {
  range_list(0, now.entries.size).sum(at => share_due(was, now, combination, at))
}

pub spec fn share_due(was: Ledger, now: Ledger, combination: Combination, at: Int) -> Int {
  entry = now.entries.get(at) else return 0
  if entry.combination() == combination { was.entries.get(at)?.weight else 1 } else { 0 }
}

// A combination with a survivor never loses weight. It gains some only if another has none left.
pub spec fn keeps_weights(was: Ledger, now: Ledger) -> Bool {
  all_survive = every at, entry in now.entries {
    if took_part(was, at) { has_survivor(now.entries, entry.combination()) }
  }

  every combination: Combination {
    (weight, due) = (weight_of(now.entries, combination), weight_due(was, now, combination))
    if all_survive {
      weight == due
    } else {
      weight >= due or not has_survivor(now.entries, combination)
    }
  }
}

// Each observed combination has a survivor, and weighs exactly the number recorded under it.
pub spec fn is_exact(book: Ledger) -> Bool {
  every entry in book.entries {
    has_survivor(book.entries, entry.combination())
      and weight_of(book.entries, entry.combination()) == recorded(book, entry.combination())
      and (entry.conditions is not none or entry.weight == 1)
  }
}

pub spec fn recorded(book: Ledger, combination: Combination) -> Int {
  book.entries.count(entry => entry.combination() == combination)
}

// Each station's weights add up exactly to the number recorded there.
pub spec fn stations_add_up(book: Ledger) -> Bool {
  every station: Station { surplus_at(book.entries, station) == 0 }
}

// This covers an empty ledger, and any from before there were stations.
pub proof fn pooled_ledger_adds_up(book: Ledger) {
  require every entry in book.entries { entry.station == "(pooled)" }
  claim stations_add_up(book)
}

pub spec fn fits(book: Ledger, budget: Int, cap: Int?) -> Bool {
  book.entries.sum(entry => if entry.fate is :kept { entry.recording.size } else { 0 }) <= budget
    and fits_cap(book, cap)
}

pub spec fn fits_cap(book: Ledger, cap: Int?) -> Bool {
  every station: Station { not is_over(book.entries, station, cap) }
}

// All of its files are in the folder, directly under the top, that has its station's name.
pub spec fn is_at_its_station(entry: Entry) -> Bool {
  entry.station != "(pooled)"
    and is_top_folder(entry.station, entry.recording.path)
    and every other in entry.copies { is_top_folder(entry.station, other) }
}

pub spec fn is_top_folder(folder: Str, file: Str) -> Bool {
  file.starts_with(folder) and file.get(folder.size) == '/' and not folder.has('/')
}

pub spec fn places_all_new(was: Ledger, now: Ledger) -> Bool {
  every new in was.entries.size..now.entries.size {
    if now.has_stations {
      is_at_its_station(now.entries[new])
    } else {
      now.entries[new].station == "(pooled)"
    }
  }
}

// The ending doesn't matter, so a WAV's path is its FLAC's too.
pub spec fn has_path(entry: Entry, path: Str) -> Bool {
  stem = names.without_ending(path)
  names.without_ending(entry.recording.path) == stem
    or any other in entry.copies { names.without_ending(other) == stem }
}

// `renamed` has the fingerprints that the file would have under other names.
pub spec fn knows(entry: Entry, file: Recording, renamed: [u64]) -> Bool {
  entry.recording.span.start == file.span.start
    and (has_path(entry, file.path)
      or has_sound(entry, file.fingerprint)
      or any print in renamed { has_sound(entry, print) })
}

pub spec fn is_known(book: Ledger, file: Recording, renamed: [u64]) -> Bool {
  any entry in book.entries { knows(entry, file, renamed) }
}

// It's the same as `file`, except that it may end later.
pub spec fn is_lengthened(recording: Recording, file: Recording) -> Bool {
  describes(recording, file) and recording.span.start == file.span.start
}

pub spec fn counts_only_unknown(
  was: Ledger,
  now: Ledger,
  found: [Recording],
  other_prints: OtherPrints,
) -> Bool {
  every new in was.entries.size..now.entries.size {
    any at, file in found {
      is_lengthened(now.entries[new].recording, file)
        and not is_known(was, file, other_prints.get(at) else [])
    }
  }
}

// Its file or one of its second copies is listed, in either form.
pub spec fn is_listed(entry: Entry, listed: Listed) -> Bool {
  listed.by_stem.has(names.without_ending(entry.recording.path))
    or any other in entry.copies { listed.by_stem.has(names.without_ending(other)) }
}

pub spec fn counts_none_of(listed: Listed, was: Ledger, now: Ledger) -> Bool {
  every new in was.entries.size..now.entries.size { not is_listed(now.entries[new], listed) }
}

pub spec fn forgets_no_sound(was: Ledger, now: Ledger) -> Bool {
  was.entries.size <= now.entries.size and every at, entry in was.entries {
    every print: u64 {
      if has_sound(entry, print) { has_sound(now.entries[at], print) }
    }
  }
}

pub spec fn has_every_sound(now: Ledger, found: [Recording]) -> Bool {
  every file in found {
    any entry in now.entries { has_sound(entry, file.fingerprint) }
  }
}

// The ledger has the file as the scan found it, though it may give it a longer span.
pub spec fn describes(recording: Recording, file: Recording) -> Bool {
  recording.path == file.path
    and recording.size == file.size
    and recording.modified == file.modified
    and recording.fingerprint == file.fingerprint
    and recording.span.start <= file.span.start
    and file.span.end <= recording.span.end
}

pub spec fn was_found(recording: Recording, found: [Recording]) -> Bool {
  any file in found { describes(recording, file) }
}

// The disk has been asked about its path, and had a file of its size and time there.
pub spec fn was_seen_again(recording: Recording) -> Bool {
  any io.Folder.stat(_, path) returned some(now) {
    path == recording.path
      and now.kind is :file
      and now.size == recording.size
      and now.modified == recording.modified
  }
}

pub spec fn has_distinct_paths(found: [Recording]) -> Bool {
  every j in 0..found.size {
    every i in 0..j { found[i].path != found[j].path }
  }
}

// No two survivors have the same path, apart from those at the positions in `missing`.
pub spec fn share_no_path(entries: [Entry], missing: [Size]) -> Bool {
  every j in 0..entries.size {
    every i in 0..j {
      if entries[i].fate is :kept and entries[j].fate is :kept {
        entries[i].recording.path != entries[j].recording.path or missing.has(i) or missing.has(j)
      }
    }
  }
}

pub spec fn gives_each_survivor_a_file(now: Ledger, found: [Recording]) -> Bool {
  share_no_path(now.entries, []) and every entry in now.entries {
    if entry.fate is :kept { was_found(entry.recording, found) }
  }
}

pub spec fn has_no_survivor_at(now: Ledger, path: Str) -> Bool {
  every entry in now.entries { entry.fate is not :kept or entry.recording.path != path }
}

// Its time goes by the file's own name and header, whichever entry it was matched to.
pub spec fn is_unprotected_recording(
  path: Str,
  station: Str,
  found: [Recording],
  periods: [Period],
) -> Bool {
  (any file in found { file.path == path }) and every file in found {
    if file.path == path { not is_protected(file.span, station, periods) }
  }
}

pub spec fn is_weights_heading(cells: [List<u8>], has_stations: Bool) -> Bool {
  has_station_cell(cells, has_stations, "station")
    and cells[..9] == [
      "path", "weight", "protected", "start", "seconds", "bytes", "season", "direction", "strength",
    ]
}

// With stations a row has a tenth cell, and without them it has nine.
pub spec fn has_station_cell(cells: [List<u8>], has_stations: Bool, name: Str) -> Bool {
  if has_stations { cells.size == 10 and cells[9] == name } else { cells.size == 9 }
}

// How the start and the length are written is left to the tests.
pub spec fn is_weights_row(
  cells: [List<u8>],
  entry: Entry,
  periods: [Period],
  has_stations: Bool,
) -> Bool {
  opaque
  [path, weight, protected, _, _, size, season, direction, strength, ..] = cells else return false
  path == entry.recording.path
    and has_station_cell(cells, has_stations, entry.station)
    and weight == signed_decimal(entry.weight)
    and protected
      == (if is_protected(entry.recording.span, entry.station, periods) { "true" } else { "false" })
    and size == signed_decimal(entry.recording.size)
    and if entry.conditions is some(known) {
      season == known.season.name
        and direction == known.direction.name
        and strength == known.strength.name
    } else {
      season == "unknown" and direction == "unknown" and strength == "unknown"
    }
}

pub spec fn has_file_and_folders(paths: [Text], file: Str) -> Bool {
  paths.has(file) and every folder: Text {
    if is_above(folder, file) { paths.has(folder) }
  }
}

// The archive's own folder is "".
pub spec fn is_above(folder: Str, file: Str) -> Bool {
  folder == "" or (file.starts_with(folder) and file.get(folder.size) == '/')
}
