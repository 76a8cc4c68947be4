// That a loose cap changes nothing, and the terms of the draw's claims.
part of sampler

// A cap that no station is over gives the same merges as no cap.
pub proof fn loose_cap_changes_nothing(book: Ledger, budget: Int, seed: u64, cap: Int) {
  require cap >= 0, every station: Station { not is_over(book.entries, station, cap) }
  claim if propose(book, budget, seed, cap) returns capped {
    if propose(book, budget, seed, none) returns plain { capped == plain }
  }

  maps_go_by_entries()
}

spec fn freed(book: Ledger, merges: [Merge]) -> Int {
  merges.sum(merge => book.entries.get(merge.loser)?.recording.size else 0)
}

spec fn is_at(book: Ledger, at: Int, station: Str) -> Bool {
  0 <= at < book.entries.size and book.entries[at].station == station
}

spec fn are_at(book: Ledger, pools: [Pool], station: Str) -> Bool {
  every pool in pools {
    every member in pool.members { is_at(book, member.entry, station) }
  }
}
