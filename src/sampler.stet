// Chooses which recordings go. It only proposes merges, and the ledger checks each one.
//
// While the archive is too large, it takes the station and conditions with the most recordings,
// and there the two neighbors in time that weigh least together. One of them wins both weights,
// with odds in proportion to its own. A fair bet leaves each one's expected weight as it was, so
// weighted totals stay unbiased however many runs there are, and whenever the budget ends one.
// Taking the lightest first thins new months down to the density of the old ones.
//
// Before that, each station that's over the cap is thinned in the same way, by itself.
import random { Rng }
import ./ledger { Combination, Ledger, Merge }
import ./protection { Protection }
import ./stations { Station }

// It's the same for a plan and its run. The count makes it new after every run that drew from it,
// and without the sound, every archive with the same schedule would keep the same hours.
pub fn seed_of(book: Ledger) -> u64 {
  var seed = u64(book.entries.count(entry => entry.weight == 0))
  for entry in book.entries { seed +%= entry.recording.fingerprint }
  seed
}

// `cap` is the most that any one station may keep.
pub fn propose(book: Ledger, budget: Int, seed: u64, cap: Int? = none) -> List<Merge> {
  protection = Protection(book.periods)
  var groups = Map<Combination, List<Size>>(), sizes = Map<Station, i128>()
  for at, entry in book.entries {
    if entry.fate is not :kept { continue }
    if entry.is_in_draw(protection) { groups.get_or_insert(entry.combination(), []).push(at) }

    // One that waits for a tide reading isn't charged to the budget or the cap. Otherwise a late
    // export of readings would squeeze the rest of the sample, which can't be undone.
    if entry.conditions is not none or protection.covers(entry.recording.span, entry.station) {
      sizes.get_or_insert(entry.station, 0) += entry.recording.size
    }
  }

  for at in book.spares(protection) {
    sizes[book.entries[at].station] -= book.entries[at].recording.size
  }

  var draw = Draw { rng: random.new(seed), merges: [] }, by_station = Map<Station, Heap<Pool>>()
  for combination, group in groups {
    pool = Pool(book, group, edit draw.rng)
    by_station.get_or_insert(combination.station, Heap()).push(pool, is_fuller)
  }

  var size = sizes.values().sum(), all = Heap<Pool>()
  for station, edit pools in by_station {
    if stations.cap_of(station, cap) is some(most) {
      size -= draw.free(book, edit pools, sizes[station] - most)
    }

    while pools.pop(is_fuller) is some(pool) { all.push(pool, is_fuller) }
  }

  _ = draw.free(book, edit all, size - budget)
  draw.merges
}

// A run's bets all come from one `rng`, since a number that was used twice would bias the second.
type Draw { rng: Rng, merges: List<Merge> }

// Thins the pools until `excess` bytes are freed, or each has one recording. Returns how many are.
fn Draw.free(edit self, book: Ledger, edit pools: Heap<Pool>, excess: i128) -> i128 {
  var freed: i128 = 0
  while freed < excess {
    var fullest = pools.pop(is_fuller) else break
    merge = fullest.merge_lightest(edit @rng) else break
    pools.push(fullest, is_fuller)
    freed += book.entries[merge.loser].recording.size
    @merges.push(merge)
  }

  freed
}

// The recordings of one combination, linked in order of time. `count` have not lost yet.
type Pool { members: List<Member>, pairs: Heap<Pair>, count: Int, first_entry: Size }
data Member { entry: Size, weight: Int, previous: Int?, next: Int? }

// Without the random `tiebreak`, early recordings would be thinned harder than late ones.
data Pair { weight: Int, tiebreak: u64, earlier: Int, later: Int }

fn is_fuller(a: Pool, b: Pool) -> Bool { (-a.count, a.first_entry) < (-b.count, b.first_entry) }
fn is_lighter(a: Pair, b: Pair) -> Bool { (a.weight, a.tiebreak) < (b.weight, b.tiebreak) }

fn Pool.new(book: Ledger, group: [Size], edit rng: Rng) -> Pool {
  var pool = Pool { members: [], pairs: Heap(), count: group.size, first_entry: group[0] }
  for at, entry in group.sorted_by(entry => book.entries[entry].recording.span.start) {
    pool.members.push(Member {
      entry,
      weight: book.entries[entry].weight,
      previous: none,
      next: none,
    })

    if at > 0 { pool.link(at - 1, at, edit rng) }
  }

  pool
}

fn Pool.link(edit self, earlier: Int, later: Int, edit rng: Rng) {
  @members[earlier].next = later
  @members[later].previous = earlier
  weight = @members[earlier].weight + @members[later].weight
  @pairs.push(Pair { weight, tiebreak: rng.next(), earlier, later }, is_lighter)
}

// A pair stays in the heap after one of its members has been in another merge.
fn Pool.is_current(self, pair: Pair) -> Bool {
  (earlier, later) = (@members[pair.earlier].weight, @members[pair.later].weight)
  earlier > 0 and later > 0 and earlier + later == pair.weight
}

// Returns none if only one recording is left.
fn Pool.merge_lightest(edit self, edit rng: Rng) -> Merge? {
  var pair = try @pairs.pop(is_lighter)
  while not @is_current(pair) { pair = try @pairs.pop(is_lighter) }

  earlier_wins = rng.below(pair.weight) < @members[pair.earlier].weight
  (winner, loser) = if earlier_wins {
    (pair.earlier, pair.later)
  } else {
    (pair.later, pair.earlier)
  }

  (previous, next) = (@members[pair.earlier].previous, @members[pair.later].next)
  @members[winner] = Member { entry: @members[winner].entry, weight: pair.weight, previous, next }
  @members[loser].weight = 0
  @count -= 1
  if previous is some(neighbor) { @link(neighbor, winner, edit rng) }
  if next is some(neighbor) { @link(winner, neighbor, edit rng) }
  Merge { loser: @members[loser].entry, winner: @members[winner].entry }
}
