// fairsample thins a tree of underwater recordings to a budget. README.md says how to use it.
import cli
import io
import system
import ./failures { BadInput, Refusal }
import ./ledger { Ledger }
import ./listings
import ./options { Command, Options }
import ./planning
import ./removal
import ./renames
import ./report { size_text }
import ./restores { LastRun }
import ./rules
import ./store
import ./survey
import ./warnings { warn }

// A file is removed only once a ledger is saved in which it has no weight and isn't protected.
claim before removal.unlink(_, path) {
  last store.save(_, book) returned _ and any at in 0..book.entries.size {
    book.may_remove(at) and book.entries[at].recording.path == path
  }
}

// Two entries can have one path, as when a survivor is renamed to where a removed recording was.
claim before removal.unlink(_, path) {
  last store.save(_, book) returned _ and rules.has_no_survivor_at(book, path)
}

// Whatever time the ledger has for it, the scan found a recording there, outside every period that
// protects its station.
claim before removal.unlink(_, path) {
  last store.save(_, book) returned _
    and last survey.scan returned found
    and any entry in book.entries {
      entry.fate is :removed
        and entry.recording.path == path
        and rules.is_unprotected_recording(path, entry.station, found.recordings, book.periods)
    }
}

// A survivor that was only just copied in has to outlast a power cut before it stands for others.
claim before store.save(_, book) {
  last io.Folder.sync_all(_, paths) returned _ and every entry in book.entries {
    if entry.fate is :kept { rules.has_file_and_folders(paths, entry.recording.path) }
  }
}

// A scan can take hours, and a sync of nothing succeeds, so each survivor is looked at again.
claim before store.save(_, book) {
  every entry in book.entries {
    if entry.fate is :kept { rules.was_seen_again(entry.recording) }
  }
}

claim never uses files except [
  files.read,
  io.Folder.open_to_edit,
  io.Folder.lock,
  io.Folder.sync_all,
  removal.unlink,
  store.save,
]

// So the claims on `thin` cover every ledger that's ever saved.
claim never uses store.save except [thin]

table Exit    | code: u8 {
  done        | 0
  failed      | 1
  bad_input   | 2
  over_budget | 3
}

// A run can last for hours, so a second one gives up, and doesn't queue behind it.
const lock_wait = 1s

fn plan(path: Path, given: Options) -> Exit {
  claim never uses files except [files.read, io.Folder.lock]

  archive = io.Folder.open_to_read(path)
  _lock = archive.lock(wait: lock_wait, shared: true)
  store.refuse_inner_folder(path, archive)
  planned = planning.prepare(path, archive, given)
  io.write_stdout(report.plan_text(planned, given.list))
  verdict(planned.book, given)
}

fn thin(path: Path, given: Options) -> Exit {
  // Each --events file was read, and the saved ledger protects its periods, with the --margin.
  claim before store.save(_, now) {
    every file in given.events { rules.has_events_of(file.path(), given.margin, now.periods) }
  }

  // It protects those of earlier runs too, unless it's told to forget them.
  claim before store.save(_, now) {
    given.forget_events or (last store.load returned was and rules.protects_all(now, was.periods))
  }

  // Whatever is done to its file, a recording never gets shorter.
  claim before store.save(_, now) {
    last store.load returned was and rules.shortens_none(was, now)
  }

  // A survivor that was once protected is never removed, and is still protected for the next run.
  claim before store.save(_, now) {
    given.forget_events or (last store.load returned was and rules.keeps_protected(was, now))
  }

  // From the loaded ledger to the saved one, each combination keeps its weight and a recording.
  claim before store.save(_, now) {
    last store.load returned was
      and rules.keeps_conditions(was, now)
      and rules.keeps_combinations(was, now)
      and rules.keeps_weights(was, now)
      and (given.write_off_missing or rules.writes_off_none(was, now))
  }

  // An empty ledger is exact, so this holds of any archive until its first write-off.
  claim before store.save(_, now) {
    last store.load returned was
      and if rules.is_exact(was) and rules.writes_off_none(was, now) { rules.is_exact(now) }
  }

  // Even with write-offs, weight never passes between stations.
  claim before store.save(_, now) {
    last store.load returned was and if rules.stations_add_up(was) { rules.stations_add_up(now) }
  }

  // An archive gets stations when it's asked to, for good, and a new recording's is its folder.
  claim before store.save(_, now) {
    last store.load returned was
      and now.has_stations == (was.has_stations or given.stations)
      and rules.places_all_new(was, now)
  }

  // A run with a cap saves nothing unless the archive has stations.
  claim before store.save(_, now) { given.station_budget is none or now.has_stations }

  // It ends with 0 only if what it saved fits the budget, and each station the cap.
  claim if succeeds and result is :done {
    last store.save(_, now) returned _
      and rules.fits(now, given.budget.bytes, given.station_budget?.bytes)
  }

  // Each survivor is a file that the scan found, and no two have the same path.
  claim before store.save(_, now) {
    last survey.scan returned found and rules.gives_each_survivor_a_file(now, found.recordings)
  }

  // A file whose path or sound the ledger knows is never counted as new.
  claim before store.save(_, now) {
    last store.load returned was
      and last survey.scan returned found
      and last renames.other_prints returned prints
      and rules.counts_only_unknown(was, now, found.recordings, prints)
  }

  // Nor is one that another weights.csv lists.
  claim before store.save(_, now) {
    last store.load returned was
      and last listings.read returned listed
      and rules.counts_none_of(listed, was, now)
  }

  // A sound that any run has found is known from then on.
  claim before store.save(_, now) {
    last store.load returned was
      and last survey.scan returned found
      and rules.forgets_no_sound(was, now)
      and rules.has_every_sound(now, found.recordings)
  }

  // No survivor is written off while a recording with its start is counted.
  claim before store.save(_, now) {
    last store.load returned was and rules.recounts_none(was, now)
  }

  // Nor is one that may only have been left alone.
  claim before store.save(_, now) {
    last store.load returned was
      and last survey.scan returned found
      and rules.writes_off_none_of(found.skipped, was, now)
  }

  archive = io.Folder.open_to_edit(path)
  _lock = archive.lock(wait: lock_wait)
  _locks_above = store.lock_folders_above(path, archive, lock_wait)
  store.refuse_inner_folder(path, archive)
  planned = planning.prepare(path, archive, given)
  io.write_stdout(report.plan_text(planned, given.list))

  outcome = removal.carry_out(archive, planned)
  io.write_stdout("{outcome.removed.with_commas()} removed\n")
  exit = verdict(planned.book, given)
  if outcome.not_removed > 0 { :failed } else { exit }
}

fn status(path: Path) -> Exit {
  claim never uses files except [files.read, io.Folder.lock]

  archive = io.Folder.open_to_read(path)
  _lock = archive.lock(wait: lock_wait, shared: true)
  store.refuse_inner_folder(path, archive)
  book = store.load(archive)
  LastRun.read(archive).check_recordings(book)
  io.write_stdout(report.summary(book))
  :done
}

// Warns of whatever needs the operator's attention.
fn verdict(book: Ledger, given: Options) -> Exit {
  claim result
    == if rules.fits(book, given.budget.bytes, given.station_budget?.bytes) {
      :done
    } else {
      :over_budget
    }

  waiting = book.entries.count(entry => entry.fate is :kept and entry.conditions is none)
  if waiting > 0 {
    warn(
      "no tide reading for {waiting.with_noun("recording", "recordings")}, which can't be thinned yet"
    )
  }

  over = book.excess_by_station(given.station_budget?.bytes)
  for station in over.keys().sorted_by(station => system.raw_name_bytes(station)) {
    warn("what has to be kept at {station} is {size_text(over[station])} over the station budget")
  }

  excess = book.kept_bytes() - given.budget.bytes
  if excess > 0 {
    warn("what has to be kept is {size_text(excess)} over the budget")
  }

  if over.is_empty() and excess <= 0 { :done } else { :over_budget }
}

fn run(command: Command) -> Exit {
  match command {
    :plan(archive, given) => plan(archive.path(), given)
    :thin(archive, given) => thin(archive.path(), given)
    :status(archive) => status(archive.path())
  }
}

fn stop(exit: Exit, message: Str) -> Exit {
  warn(message)
  exit
}

fn main() -> u8 {
  command = cli.read<Command>("fairsample", reject_repeats: true) catch e { return cli.report(e) }
  exit = run(command) catch e {
    match e {
      BadInput(bad) => stop(:bad_input, bad.message)
      Refusal(refusal) => stop(:failed, refusal.message())
      io.Error(cause) => stop(:failed, cause.unquoted())
    }
  }

  exit.code
}
