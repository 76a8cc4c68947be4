// Works out a run from its inputs and the archive, without changing anything.
part proofs/planning

import io
import ./failures { BadInput, Refusal }
import ./inputs
import ./intake
import ./ledger { Combination, Ledger, Recording, has_survivor, surplus_at, weight_of }
import ./listings
import ./losses
import ./options { Options }
import ./protection { Protection, is_protected }
import ./refusals {
  refuse_listed, refuse_lookalikes, refuse_misplaced, refuse_old_ledger, refuse_unread,
}
import ./renames
import ./rules
import ./sampler
import ./store
import ./survey
import ./unread { Unread }
import ./warnings { warn_of_intake, warn_of_late_events, warn_of_skipped }

// The ledger as it will be, and the positions in it of the recordings to remove.
pub type Plan {
  pub readonly book: Ledger,
  pub readonly doomed: List<Size>,
  pub readonly new_count: Int,
}
  claim every at in @doomed { @book.may_remove(at) }
  claim every at in @doomed {
    at < @book.entries.size and rules.has_no_survivor_at(@book, @book.entries[at].recording.path)
  }

pub fn prepare(path: Path, archive: io.Folder, given: Options) -> Plan {
  // main.stet claims the same of the ledger that's saved, and says there what each one means.
  claim if succeeds {
    every file in given.events {
      rules.has_events_of(file.path(), given.margin, result.book.periods)
    }
  }

  claim if succeeds and not given.forget_events {
    last store.load returned was and rules.protects_all(result.book, was.periods)
  }

  claim if succeeds {
    last store.load returned was and rules.shortens_none(was, result.book)
  }

  claim if succeeds and not given.forget_events {
    last store.load returned was and rules.keeps_protected(was, result.book)
  }

  claim if succeeds {
    last store.load returned was and rules.recounts_none(was, result.book)
  }

  claim if succeeds {
    last store.load returned was
      and last survey.scan returned found
      and rules.writes_off_none_of(found.skipped, was, result.book)
  }

  claim if succeeds {
    last store.load returned was
      and rules.keeps_conditions(was, result.book)
      and rules.keeps_combinations(was, result.book)
      and rules.keeps_weights(was, result.book)
      and (given.write_off_missing or rules.writes_off_none(was, result.book))
  }

  claim if succeeds {
    last store.load returned was
      and if rules.is_exact(was) and rules.writes_off_none(was, result.book) {
        rules.is_exact(result.book)
      }
  }

  claim if succeeds {
    last survey.scan returned found
      and rules.gives_each_survivor_a_file(result.book, found.recordings)
  }

  claim if succeeds {
    last survey.scan returned found and result.removes_only_unprotected(found.recordings)
  }

  claim if succeeds {
    last store.load returned was
      and last survey.scan returned found
      and last renames.other_prints returned prints
      and rules.counts_only_unknown(was, result.book, found.recordings, prints)
      and rules.forgets_no_sound(was, result.book)
      and rules.has_every_sound(result.book, found.recordings)
  }

  claim if succeeds {
    last store.load returned was
      and last listings.read returned listed
      and rules.counts_none_of(listed, was, result.book)
  }

  claim if succeeds {
    last store.load returned was
      and if rules.stations_add_up(was) { rules.stations_add_up(result.book) }
  }

  claim if succeeds {
    last store.load returned was
      and result.book.has_stations == (was.has_stations or given.stations)
      and rules.places_all_new(was, result.book)
  }

  claim if succeeds and given.station_budget is not none { result.book.has_stations }

  // The ledger decides how the inputs are read, but a fault in them is still the first to report.
  var book = store.load(archive) catch e {
    _ = inputs.read(given, :unchecked)
    fail e
  }

  spec loaded = book
  if given.stations { book.start_stations() }
  if given.station_budget is not none and not book.has_stations {
    fail BadInput { message: "--station-budget needs --stations, since this archive has none" }
  }

  (periods, readings) = inputs.read(given, inputs.roster_of(archive, book))
  earlier = Protection(book.periods)
  if given.forget_events { book.forget_periods() }
  book.protect(periods)
  prove book.has_stations == (loaded.has_stations or given.stations)
  refuse_old_ledger(archive, book, given.forget_events)

  found = survey.scan(archive)
  warn_of_skipped(found.skipped)

  other_prints = renames.other_prints(archive, book, found.recordings)
  left_alone = Unread(found.skipped)
  first_new = book.entries.size
  taken = intake.take_in(edit book, found.recordings, other_prints, left_alone)
  listed = listings.read(path, archive, found.other_weights)
  refuse_listed(archive, book, first_new, listed)
  if book.has_stations { refuse_misplaced(book, first_new) }
  warn_of_intake(book, taken)
  warn_of_late_events(book, earlier)
  intake.classify(edit book, readings, given.max_gap)
  prove is_taken_in(loaded, book, taken.missing)
  proof intake_adds_up(loaded, book, taken.missing)
  prove book.has_stations == (loaded.has_stations or given.stations)
  prove rules.places_all_new(loaded, book)
  settle_missing(edit book, taken.missing, first_new, left_alone, given.write_off_missing)
  prove rules.gives_each_survivor_a_file(book, found.recordings)
  prove rules.recounts_none(loaded, book)

  // Without this step, the proof needs the longer search.
  prove rules.writes_off_none_of(found.skipped, loaded, book)
  plan = draw(book, given.budget.bytes, taken.new_count, given.station_budget?.bytes)
  proof stays_exact(loaded, plan.book)
  plan
}

// Writes off the missing survivors, or stops the run. The entries from `first_new` on are new.
fn settle_missing(
  edit book: Ledger,
  missing: [Size],
  first_new: Size,
  left_alone: Unread,
  may_write_off: Bool,
) {
  claim book.periods == old book.periods and book.entries.size == old book.entries.size
  claim if succeeds {
    every at, was in old book.entries {
      book.entries[at].is_reweighted(was)
        and book.entries[at].fate == if missing.has(at) { :lost } else { was.fate }
    }
  }

  claim if succeeds {
    every new in first_new..book.entries.size {
      every at in missing {
        book.entries[new].recording.span.start != book.entries[at].recording.span.start
      }
    }
  }

  claim if succeeds {
    every at in missing {
      not rules.may_be_among(book.entries[at].recording, left_alone.skipped)
    }
  }

  claim every was: Ledger {
    if succeeds and is_taken_in(was, old book, missing) {
      keeps_sample(was, book) and (may_write_off or rules.writes_off_none(was, book))
    }
  }

  claim book.has_stations == old book.has_stations
  claim if rules.stations_add_up(old book) { rules.stations_add_up(book) }

  if not missing.is_empty() {
    if not may_write_off { fail Refusal.survivors_missing }
    refuse_unread(book, missing, left_alone)
    refuse_lookalikes(book, missing, first_new)
    losses.write_off(edit book, missing)
  }

  prove every was: Ledger {
    if is_taken_in(was, old book, missing) { keeps_sample(was, book) }
  } by {
    write_off_keeps_sample(was, old book, book, missing)
  }
}

fn draw(take book: Ledger, budget: Int, new_count: Int, cap: Int? = none) -> Plan {
  proved require rules.share_no_path(book.entries, [])
  claim result.book.periods == old book.periods
    and result.book.entries.size == old book.entries.size
  claim every at, was in old book.entries { result.book.entries[at].is_reweighted(was) }
  claim every at, was in old book.entries {
    if is_protected(was.recording.span, was.station, old book.periods) {
      result.book.entries[at] == was
    }
  }

  claim every was: Ledger {
    if rules.recounts_none(was, old book) { rules.recounts_none(was, result.book) }
  }

  claim every was: Ledger {
    if keeps_sample(was, old book) { keeps_sample(was, result.book) }
  }

  claim every was: Ledger {
    if rules.writes_off_none(was, old book) { rules.writes_off_none(was, result.book) }
  }

  claim every found: List<Recording> {
    if rules.gives_each_survivor_a_file(old book, found) {
      rules.gives_each_survivor_a_file(result.book, found)
    }
  }

  claim every found: List<Recording> {
    if rules.has_distinct_paths(found) and rules.gives_each_survivor_a_file(old book, found) {
      result.removes_only_unprotected(found)
    }
  }

  claim result.book.has_stations == old book.has_stations
  claim if rules.stations_add_up(old book) { rules.stations_add_up(result.book) }

  doomed = book.thin(sampler.propose(book, budget, sampler.seed_of(book), cap))
  prove every was: Ledger {
    if keeps_sample(was, old book) { keeps_sample(was, book) }
  } by {
    thinning_keeps_sample(was, old book, book)
  }

  Plan { book, doomed, new_count }
}

pub spec fn Plan.removes_only_unprotected(self, found: [Recording]) -> Bool {
  every at in @doomed {
    rules.is_unprotected_recording(
      @book.entries[at].recording.path,
      @book.entries[at].station,
      found,
      @book.periods,
    )
  }
}
