// Hands on the weights of survivors that someone else removed, or that a bad disk took.
import ./failures { Refusal }
import ./ledger { Combination, Ledger, has_survivor, surplus_at, weight_of }
import ./protection { Protection }
import ./stations { Station }

// A new file that may be a missing survivor, since it has its start. Both are ledger positions.
pub data Lookalike { new: Size, missing: Size }

// The ledger's entries from `first_new` on are the new ones.
pub fn lookalikes(book: Ledger, missing: [Size], first_new: Size) -> List<Lookalike> {
  claim if result.is_empty() {
    every new in first_new..book.entries.size {
      every at in missing {
        book.entries[new].recording.span.start != book.entries[at].recording.span.start
      }
    }
  }

  by_start = missing.group_by(at => book.entries[at].recording.span.start)
  var found = List<Lookalike>()
  for new in first_new..book.entries.size {
    alike = by_start.get(book.entries[new].recording.span.start) else continue
    for at in alike { found.push(Lookalike { new, missing: at }) }
  }

  found
}

pub fn write_off(edit book: Ledger, missing: [Size]) {
  // Only the missing are lost.
  claim book.entries.size == old book.entries.size
  claim every at, was in old book.entries {
    book.entries[at].is_reweighted(was) and (book.entries[at].fate == was.fate or missing.has(at))
  }

  claim if succeeds {
    every at in missing { at < book.entries.size and book.entries[at].fate is :lost }
  }

  // A weight leaves its combination only if that has no survivor left.
  claim if succeeds {
    every combination: Combination {
      if has_survivor(book.entries, combination) {
        weight_of(book.entries, combination) >= weight_of(old book.entries, combination)
      }
    }
  }

  claim if succeeds
      and every at in missing { has_survivor(book.entries, book.entries[at].combination()) } {
    every combination: Combination {
      weight_of(book.entries, combination) == weight_of(old book.entries, combination)
    }
  }

  // It never leaves its station.
  claim every station: Station {
    surplus_at(book.entries, station) == surplus_at(old book.entries, station)
  }

  spec before = book
  heirs = choose_heirs(book, missing)
  for i, at in missing {
    invariant every j, was in before.entries { book.entries[j].conditions == was.conditions }
    invariant every combination: Combination {
      if has_heir(before, missing, combination) {
        weight_of(book.entries, combination) >= weight_of(before.entries, combination)
      }
    }

    invariant if every j in missing { has_heir(before, missing, before.entries[j].combination()) } {
      every combination: Combination {
        weight_of(book.entries, combination) == weight_of(before.entries, combination)
      }
    }

    book.write_off(at, heirs[i])
  }

  prove every at in missing { book.entries[at].fate is :lost }
  prove every combination: Combination {
    if has_survivor(book.entries, combination) { has_heir(before, missing, combination) }
  }
}

// The heir is the station's survivor that's nearest in time, from the first of these that has any:
// the sampled ones with the same conditions, all with the same conditions, and all.
fn choose_heirs(book: Ledger, missing: [Size]) -> List<Size> {
  claim if succeeds {
    result.size == missing.size
      and every i, at in missing { is_fit_heir(book, missing, at, result[i]) }
  }

  present = candidates(book, missing)
  by_station = present.group_by(candidate => candidate.combination.station)
  groups = present.group_by(candidate => (candidate.combination, candidate.is_sampled))
  prove every key, group in groups {
    every candidate in group { candidate.combination == key.0 and present.has(candidate) }
  }

  var heirs = List<Size>()
  for i, at in missing {
    invariant heirs.size == i
      and every j in 0..i { is_fit_heir(book, missing, missing[j], heirs[j]) }

    lost = book.entries[at]
    start = lost.recording.span.start
    alike = groups.get((lost.combination(), true)) else groups.get((lost.combination(), false))
    prove if has_heir(book, missing, lost.combination()) { alike is not none }
    heir = nearest(alike else by_station.get(lost.station) else [], start)
      else fail Refusal.no_heir(lost_stations(book, missing))
    prove is_fit_heir(book, missing, at, heir)
    heirs.push(heir)
  }

  heirs
}

// Returns the stations whose survivors are all missing. No other station may take their weight.
fn lost_stations(book: Ledger, missing: [Size]) -> List<Station> {
  if not book.has_stations { return [] }
  var lost = Set.of(missing.map(at => copy book.entries[at].station))
  for candidate in candidates(book, missing) { _ = lost.swap_remove(candidate.combination.station) }
  lost.keys().sorted()
}

// Returns the survivors that aren't missing, in order of time.
fn candidates(book: Ledger, missing: [Size]) -> List<Candidate> {
  claim every candidate in result {
    candidate.at < book.entries.size
      and book.entries[candidate.at].combination() == candidate.combination
  }

  claim every at, entry in book.entries {
    if entry.fate is :kept and not missing.has(at) {
      any candidate in result { candidate.at == at }
    }
  }

  gone = Set.of(missing)
  protection = Protection(book.periods)
  var present = List<Candidate>()
  for at, entry in book.entries {
    if entry.fate is not :kept or gone.has(at) { continue }
    present.push(Candidate {
      at,
      start: entry.recording.span.start,
      combination: entry.combination(),
      is_sampled: entry.is_in_draw(protection),
    })
  }

  present.sort_by(candidate => candidate.start)
  present
}

spec fn is_fit_heir(book: Ledger, missing: [Size], lost: Size, heir: Size) -> Bool {
  entry = book.entries.get(lost) else return false
  if has_heir(book, missing, entry.combination()) {
    heir < book.entries.size and book.entries[heir].conditions == entry.conditions
  }
}

spec fn has_heir(book: Ledger, missing: [Size], combination: Combination) -> Bool {
  any at, entry in book.entries {
    entry.fate is :kept and entry.combination() == combination and not missing.has(at)
  }
}

data Candidate { at: Size, start: Moment, combination: Combination, is_sampled: Bool }

fn nearest(in_order: [Candidate], start: Moment) -> Size? {
  claim if result is some(at) {
    any candidate in in_order { candidate.at == at }
  }

  later = in_order.partition_point(candidate => candidate.start <= start)
  neighbors = in_order[max(later - 1, 0)..min(later + 1, in_order.size)]
  neighbors.min_by(candidate => (candidate.start - start).abs())?.at
}
