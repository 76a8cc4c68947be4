import ./conditions { Conditions }
import ./samples { calm, hour, ledger_of, record, recording, rough, weights }

fn thin(edit book: Ledger, budget: Int, seed: Int = 1, cap: Int? = none) {
  _ = book.thin(propose(book, budget, u64(seed), cap))
}

fn hours(count: Size, found: Conditions?) -> List<Conditions?> { List.filled(count, found) }

fn kept(book: Ledger, found: Conditions?) -> Int {
  book.entries.count(entry => entry.fate is :kept and entry.conditions == found)
}

test "rare conditions keep as many as common ones, or all that they have" {
  var book = ledger_of(hours(200, calm) + hours(8, rough))
  thin(edit book, 300)
  expect kept(book, calm) == 22 and kept(book, rough) == 8
  thin(edit book, 100)
  expect kept(book, calm) == 5 and kept(book, rough) == 5
}

test "a small station keeps as many of each combination as a large one" {
  var book = Ledger()
  book.start_stations()
  for (folder, found, count) in [("a", calm, 200), ("a", rough, 30), ("b", calm, 8)] {
    for _ in 0..count { record(edit book, found, folder: folder) }
  }

  thin(edit book, 150)
  groups = book.entries.filter(entry => entry.fate is :kept).group_by(entry => entry.combination())
  expect groups.map((_, group) => (group.size, group.sum(entry => Int(entry.weight))))
    == [(5, 200), (5, 30), (5, 8)]
}

test "of combinations that are equally full, the one that was counted first is thinned first" {
  book = ledger_of(hours(3, calm) + hours(4, rough))
  losers = propose(book, 0, 1).map(merge => book.entries[merge.loser].conditions)
  expect losers == [rough, calm, rough, calm, rough]
}

test "a budget of nothing leaves what's protected, and one more of each combination" {
  var book = ledger_of(hours(5, calm) + hours(5, rough))
  book.protect(samples.everywhere([hour(0), hour(1)]))
  thin(edit book, 0)
  expect weights(book).filter(weight => weight > 0) == [1, 1, 3, 5]
}

test "recordings with no tide reading stay, and don't squeeze the others" {
  var book = ledger_of(hours(20, calm) + hours(50, none))
  thin(edit book, 100)
  expect kept(book, calm) == 10 and kept(book, none) == 50
}

test "of recordings with no weight, only those that have to stay are charged to the budget" {
  var book = ledger_of(hours(6, calm) + hours(3, rough) + hours(2, none))
  for at in 5..11 {
    book.write_off(at, heir: 0)
    book.find_again(at, recording(at))
  }

  thin(edit book, 40)
  expect kept(book, calm) == 3 and kept(book, rough) == 1 and kept(book, none) == 2
}

test "a new month is thinned to the density of an old one" {
  var book = ledger_of(hours(700, calm))
  thin(edit book, 1000)
  for _ in 0..700 { record(edit book, calm) }
  thin(edit book, 1000, seed: each(2..6))
  expect 45 <= weights(book)[..700].count(weight => weight > 0) <= 55
  expect weights(book).all(weight => weight == 0 or 4 <= weight <= 28)
}

test "neighbors go by time, whatever order they were counted in" {
  var book = Ledger()
  for at, number in [0, 2, 1] {
    book.add(recording(number))
    book.classify(at, calm)
  }

  [merge] = propose(book, 20, u64(each(0..10))) else panic("one has to go")
  expect merge.loser == 2 or merge.winner == 2
}

// FLAC makes loud recordings larger, so a draw that favored small files would make the bay quieter.
test "over two runs, every recording's weight averages one, whatever its size or age" {
  trials = 4000
  var totals = List.filled(12, 0)
  for trial in 0..trials {
    var book = Ledger()
    for size in [1, 9, 1, 1, 9, 9, 1] { record(edit book, calm, size) }
    thin(edit book, 15, seed: 2 * trial)
    for size in [9, 1, 9, 1, 1] { record(edit book, calm, size) }
    thin(edit book, 15, seed: 2 * trial + 1)
    for at, weight in weights(book) { totals[at] += weight }
  }

  // That's about four standard errors.
  expect totals.all(total => (total - trials).abs() < trials * 12 / 100)
}

data Hour { size: u8, is_rough: Bool, is_protected: Bool }

test "any series of runs meets its budgets, and removes no more than it must" (
  runs: List<(List<Hour>, u8)>,
) {
  var book = Ledger()
  for seed, (new_hours, quarter) in runs {
    for new in new_hours {
      if new.is_protected { book.protect(samples.everywhere([hour(book.entries.size)])) }
      record(edit book, if new.is_rough { rough } else { calm }, new.size)
    }

    budget = Int(quarter) * 4
    merges = propose(book, budget, u64(seed))
    _ = book.thin(merges)
    survivors = book.entries.filter(entry => entry.fate is :kept)
    size = survivors.sum(entry => Int(entry.recording.size))
    if merges.last() is some(last) {
      expect size + book.entries[last.loser].recording.size > budget
    }

    if size > budget {
      sampled = survivors.filter(
        entry => not book.periods.any(period => period.span == entry.recording.span)
      )
      expect sampled.group_by(entry => entry.conditions).all((_, group) => group.size == 1)
    }
  }
}

// The version before there were caps gave these weights.
test "the draw for the budget keeps the recordings that it always has" {
  var book = Ledger()
  book.start_stations()
  for at in 0..30 {
    found = if at % 5 == 0 { rough } else { calm }
    record(edit book, found, size: 5 + at % 7, folder: ["a", "b", "a", "(pooled)"][at % 4])
  }

  thin(edit book, 100)
  expect weights(book)
    == [1, 0, 0, 2, 4, 1, 0, 0, 0, 0, 0, 0, 0, 4, 0, 1, 0, 0, 0, 0, 2, 2, 0, 0, 8, 1, 0, 4, 0, 0]
}

// Each row has a station, its conditions and how many recordings of 10 bytes it has.
fn archive_of(rows: [(Str, Conditions?, Int)]) -> Ledger {
  var book = Ledger()
  book.start_stations()
  for (folder, found, count) in rows {
    for _ in 0..count { record(edit book, found, folder: folder) }
  }

  book
}

fn kept_at(book: Ledger, station: Str) -> Int {
  book.entries.count(entry => entry.fate is :kept and entry.station == station)
}

test "a station is thinned only until it's within the cap, and the pooled past has none" {
  var book = archive_of([("a", calm, 20), ("a", rough, 2), ("b", calm, 6), ("(pooled)", calm, 9)])
  thin(edit book, 1000, cap: each(60, 69))
  expect kept_at(book, "a") == 6 and kept(book, rough) == 2
  expect kept_at(book, "b") == 6 and kept_at(book, "(pooled)") == 9
}

test "the room that a capped station gives up goes to the others" {
  (cap, shares) = each((none, (8, 4)), (60, (6, 6)))
  var book = archive_of([("a", calm, 20), ("a", rough, 20), ("b", calm, 20)])
  thin(edit book, 120, cap: cap)
  expect (kept_at(book, "a"), kept_at(book, "b")) == shares
}

test "a capped station is thinned further for the budget" {
  var book = archive_of([("a", calm, 20), ("b", calm, 5)])
  thin(edit book, 60, cap: 80)
  expect kept_at(book, "a") == 3 and kept_at(book, "b") == 3
}

test "a station that can't meet the cap costs the others nothing" {
  var book = archive_of([("a", calm, 9), ("a", rough, 3), ("b", calm, 3)])
  book.protect(samples.everywhere([hour(0), hour(1), hour(2)]))
  thin(edit book, 80, cap: 30)
  expect weights(book).filter(weight => weight > 0) == [1, 1, 1, 6, 3, 1, 1, 1]
}

test "a recording with no tide reading is charged to the cap only if it's protected" {
  var book = archive_of([("a", none, 5), ("a", calm, 9)])
  book.protect(samples.everywhere([hour(0)]))
  thin(edit book, 1000, cap: 40)
  expect kept(book, none) == 5 and kept(book, calm) == 3
}

test "a recording that's back with no weight isn't charged to its station's cap" {
  var book = archive_of([("a", calm, 9), ("b", calm, 4)])
  thin(edit book, 1000, cap: 40)
  before = weights(book)
  for at in 0..9 { book.find_again(at, recording(at)) }
  thin(edit book, 1000, seed: 2, cap: 40)
  expect weights(book) == before and kept_at(book, "a") == 4
}

test "under a cap and then the budget, every recording's weight averages one" {
  trials = 4000
  var totals = List.filled(14, 0)
  for trial in 0..trials {
    var book = archive_of([])
    for size in [1, 9, 1, 9, 9, 1] { record(edit book, calm, size, "a") }
    for size in [9, 1, 1, 9] { record(edit book, calm, size, "b") }
    thin(edit book, 30, seed: 2 * trial, cap: 20)
    for size in [9, 1, 9, 1] { record(edit book, calm, size, "b") }
    thin(edit book, 30, seed: 2 * trial + 1, cap: 20)
    for at, weight in weights(book) { totals[at] += weight }
  }

  // That's about four standard errors.
  expect totals.filter(total => (total - trials).abs() >= trials * 12 / 100) == []
}

table Site | folder: Str {
  north    | "north"
  south    | "south"
  past     | "(pooled)"
}

type Kind = calm | rough | protected | waiting | waiting_and_protected
type Bytes = Int where 0 <= it <= 20
type Count = Int where 1 <= it <= 6

// Some recordings in a row that are all alike.
data Batch { site: Site, kind: Kind, size: Bytes, count: Count }
type Batches = List<Batch> where it.size <= 8

fn record_batches(edit book: Ledger, batches: [Batch]) {
  for batch in batches {
    found: Conditions? = match batch.kind {
      :calm | :protected => calm
      :rough => rough
      :waiting | :waiting_and_protected => none
    }

    for _ in 0..batch.count {
      if batch.kind is :protected | :waiting_and_protected {
        book.protect(samples.everywhere([hour(book.entries.size)]))
      }

      record(edit book, found, batch.size, batch.site.folder)
    }
  }
}

// The slow model of a draw. It follows which recordings are left, and counts afresh at each step.
data Left { station: Text, conditions: Conditions?, size: Int, is_protected: Bool, at: Int }

fn left_in(book: Ledger) -> List<Left> {
  var left = List<Left>()
  for at, entry in book.entries {
    is_protected = book.periods.any(period => period.span == entry.recording.span)
    if entry.fate is not :kept or (entry.conditions is none and not is_protected) { continue }
    size = entry.recording.size
    left.push(Left { station: entry.station, conditions: entry.conditions, size, is_protected, at })
  }

  left
}

// Returns the positions of those that may go next, if these recordings have to fit in `room`.
fn next_losers(left: [Left], room: Int) -> List<Int> {
  if left.sum(one => one.size) <= room { return [] }
  groups = left
    .filter(one => not one.is_protected)
    .group_by(one => (copy one.station, one.conditions))
    .values()
  most = max(groups.map(group => Int(group.size)).max() else 0, 2)
  groups.filter(group => group.size == most).flat_map(group => group.map(one => one.at))
}

fn model_losers(left: [Left], budget: Int, cap: Int) -> List<Int> {
  for_caps = ["north", "south"].flat_map(name => {
    next_losers(left.filter(one => one.station == name), cap)
  })

  if for_caps.is_empty() { next_losers(left, budget) } else { for_caps }
}

test "in any series of runs, each step of the draw is one that the caps or the budget call for" (
  runs: List<(Batches, u8, u8)>,
) {
  var book = archive_of([])
  for seed, (batches, budget, cap) in runs {
    record_batches(edit book, batches)
    var left = left_in(book)
    merges = propose(book, Int(budget) * 2, u64(seed), Int(cap))
    for merge in merges {
      expect model_losers(left, Int(budget) * 2, cap).has(merge.loser)
      left.retain(one => one.at != merge.loser)
    }

    expect model_losers(left, Int(budget) * 2, cap) == []
    _ = book.thin(merges)
    expect left_in(book) == left
  }
}

fn size_at(book: Ledger, station: Str) -> Int {
  survivors = book.entries.filter(entry => entry.fate is :kept and entry.station == station)
  survivors.sum(entry => Int(entry.recording.size))
}

test "a cap that no station is over changes nothing" (batches: Batches, budget: u8, seed: u64) {
  var book = archive_of([])
  record_batches(edit book, batches)
  cap = max(size_at(book, "north"), size_at(book, "south"))
  expect propose(book, budget, seed, cap) == propose(book, budget, seed)
}

test "if the caps are enough for the budget, a station that was within them loses nothing" (
  batches: Batches,
  cap: u8,
  seed: u64,
) {
  var book = archive_of([])
  record_batches(edit book, batches)
  var capped = copy book
  _ = capped.thin(propose(book, Int.max_value(), seed, Int(cap)))
  for merge in propose(book, capped.kept_bytes(), seed, Int(cap)) {
    station = book.entries[merge.loser].station
    expect station != "(pooled)" and size_at(book, station) > cap
  }
}
