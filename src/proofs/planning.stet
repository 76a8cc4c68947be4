// Why the steps of a run, one after another, keep each combination's weight and a recording.
part of planning

spec fn keeps_sample(was: Ledger, now: Ledger) -> Bool {
  rules.keeps_conditions(was, now)
    and rules.keeps_combinations(was, now)
    and rules.keeps_weights(was, now)
    and (not rules.writes_off_none(was, now) or leaves_unclassed(was, now))
}

spec fn leaves_unclassed(was: Ledger, now: Ledger) -> Bool {
  every at, entry in now.entries {
    if entry.conditions is none { entry.weight == (was.entries.get(at)?.weight else 1) }
  }
}

// The files have been matched and classed, and no weight has moved yet.
spec fn is_taken_in(was: Ledger, now: Ledger, missing: [Size]) -> Bool {
  rules.keeps_conditions(was, now)
    and rules.writes_off_none(was, now)
    and (every at in missing { at < was.entries.size and rules.took_part(was, at) })
    and every at, entry in now.entries {
      entry.weight == (was.entries.get(at)?.weight else 1)
        and (entry.fate is :kept or not rules.took_part(was, at))
    }
}

proof fn intake_adds_up(was: Ledger, now: Ledger, missing: [Size]) {
  require is_taken_in(was, now, missing)
  claim if rules.stations_add_up(was) { rules.stations_add_up(now) }
}

proof fn due_weight_stays(was: Ledger, before: Ledger, after: Ledger, combination: Combination) {
  require has_same_combinations(before, after)
  claim rules.weight_due(was, after, combination) == rules.weight_due(was, before, combination)
}

spec fn has_same_combinations(before: Ledger, after: Ledger) -> Bool {
  after.entries.size == before.entries.size
    and every at, entry in before.entries { after.entries[at].combination() == entry.combination() }
}

proof fn write_off_keeps_sample(was: Ledger, before: Ledger, after: Ledger, missing: [Size]) {
  require is_taken_in(was, before, missing), has_same_combinations(before, after)
  require every at, entry in before.entries {
    after.entries[at].fate == if missing.has(at) { :lost } else { entry.fate }
  }

  require if missing.is_empty() { after == before }
  require every combination: Combination {
    if has_survivor(after.entries, combination) {
      weight_of(after.entries, combination) >= weight_of(before.entries, combination)
    }
  }

  require if every at in missing { has_survivor(after.entries, after.entries[at].combination()) } {
    every combination: Combination {
      weight_of(after.entries, combination) == weight_of(before.entries, combination)
    }
  }

  claim keeps_sample(was, after)

  prove every combination: Combination {
    weight_of(before.entries, combination) == rules.weight_due(was, after, combination)
  }
}

proof fn thinning_keeps_sample(was: Ledger, before: Ledger, after: Ledger) {
  require keeps_sample(was, before), has_same_combinations(before, after)
  require every at, entry in before.entries {
    after.entries[at].fate == entry.fate
      or (entry.fate is :kept and after.entries[at].fate is :removed)
  }

  require every at, entry in before.entries {
    if entry.conditions is none { after.entries[at].weight == entry.weight }
  }

  require every entry in before.entries {
    if entry.fate is :kept { has_survivor(after.entries, entry.combination()) }
  }

  require every combination: Combination {
    weight_of(after.entries, combination) == weight_of(before.entries, combination)
  }

  claim keeps_sample(was, after)

  prove every combination: Combination {
    has_survivor(after.entries, combination) == has_survivor(before.entries, combination)
  }

  prove every combination: Combination {
    rules.weight_due(was, after, combination) == rules.weight_due(was, before, combination)
  } by {
    due_weight_stays(was, before, after, combination)
  }
}

proof fn stays_exact(was: Ledger, now: Ledger) {
  require keeps_sample(was, now)
  claim if rules.is_exact(was) and rules.writes_off_none(was, now) { rules.is_exact(now) }

  if rules.is_exact(was) and rules.writes_off_none(was, now) {
    prove every combination: Combination {
      weight_of(now.entries, combination) == rules.recorded(now, combination)
    } by {
      due_weight_is_recorded(was, now, combination)
    }
  }
}

proof fn due_weight_is_recorded(was: Ledger, now: Ledger, combination: Combination) {
  require rules.is_exact(was), rules.keeps_conditions(was, now)
  claim rules.weight_due(was, now, combination) == rules.recorded(now, combination)

  surplus_is_old(was, now, combination, now.entries.size)
}

// Among the first `n` entries, only those that were already classed weigh more or less than one.
proof fn surplus_is_old(was: Ledger, now: Ledger, combination: Combination, n: Int) {
  require 0 <= n <= now.entries.size, rules.keeps_conditions(was, now)
  require every entry in was.entries { entry.conditions is not none or entry.weight == 1 }

  spec earlier = was.entries[..min(n, was.entries.size)]
  claim range_list(0, n).sum(at => rules.share_due(was, now, combination, at))
      - now.entries[..n].count(entry => entry.combination() == combination)
    == weight_of(earlier, combination) - earlier.count(entry => entry.combination() == combination)

  if n > 0 { surplus_is_old(was, now, combination, n - 1) }
}
