// Chooses which recordings go. It only proposes merges, and the ledger checks each one.
//
// While the archive is too large, it takes the station and conditions with the most recordings,
// and there the two neighbors in time that weigh least together. One of them wins both weights,
// with odds in proportion to its own. A fair bet leaves each one's expected weight as it was, so
// weighted totals stay unbiased however many runs there are, and whenever the budget ends one.
// Taking the lightest first thins new months down to the density of the old ones.
//
// Before that, each station that's over the cap is thinned in the same way, by itself.
part proofs/sampler

import random { Rng }
import ./ledger { Combination, Ledger, Merge, is_over }
import ./protection { Protection }
import ./stations { Station }

// It's the same for a plan and its run. The count makes it new after every run that drew from it,
// and without the sound, every archive with the same schedule would keep the same hours.
pub fn seed_of(book: Ledger) -> u64 {
  var seed = u64(book.entries.count(entry => entry.weight == 0))
  for entry in book.entries { seed +%= entry.recording.fingerprint }
  seed
}

// `cap` is the most that any one station may keep.
pub fn propose(book: Ledger, budget: Int, seed: u64, cap: Int? = none) -> List<Merge> {
  // If the archive fits the budget once the caps are applied, only those that were over lose any.
  spec capped = apply_caps(book, book.excess_by_station(cap), seed)
  claim if book.kept_bytes() - freed(book, capped.merges) <= budget {
    every merge in result {
      is_over(book.entries, book.entries[merge.loser].station, cap)
    }
  }

  apply_caps(book, book.excess_by_station(cap), seed).finish(book, budget)
}

// A draw that's under way. All of its bets come from one `rng`, since a number that was used twice
// would bias the second. `size` is what's still charged to the budget.
type Draw { rng: Rng, size: i128, pools: Heap<Pool> = Heap(), merges: List<Merge> = [] }

// `over` has the stations that are over the cap, and by how much.
fn apply_caps(book: Ledger, over: Map<Station, Int>, seed: u64) -> Draw {
  claim result.size <= book.kept_bytes() - freed(book, result.merges)
  claim every merge in result.merges {
    merge.loser < book.entries.size and over.has(book.entries[merge.loser].station)
  }

  protection = Protection(book.periods)
  uncharged = uncharged_bytes(book, protection)
  var draw = Draw { rng: random.new(seed), size: book.kept_bytes() - uncharged.values().sum() }
  by_station = pools_by_station(book, protection, edit draw.rng)
  for station, own in take by_station {
    invariant every merge in draw.merges {
      merge.loser < book.entries.size and over.has(book.entries[merge.loser].station)
    }

    var pools = own
    if over.get(station) is some(excess) {
      draw.free(book, edit pools, excess - (uncharged.get(station) else 0))
    }

    while pools.pop(is_fuller) is some(pool) { draw.pools.push(pool, is_fuller) }
  }

  draw
}

fn Draw.finish(take self, book: Ledger, budget: Int) -> List<Merge> {
  claim if old @size <= budget { result == old @merges }

  var pools = replace(edit @pools, Heap())
  @free(book, edit pools, @size - budget)
  @merges
}

// Thins the pools until `excess` bytes are freed, or each has one recording.
fn Draw.free(edit self, book: Ledger, edit pools: Heap<Pool>, excess: i128) {
  claim if excess <= 0 { @merges == old @merges }
  claim @size + freed(book, @merges) == old @size + freed(book, old @merges)
  claim every station: Station {
    if are_at(book, (old pools).items(), station) {
      every merge in @merges {
        (old @merges).has(merge) or is_at(book, merge.loser, station)
      }
    }
  }

  target = @size - excess
  while @size > target {
    invariant every station: Station {
      if are_at(book, (old pools).items(), station) {
        are_at(book, pools.items(), station) and every merge in @merges {
          (old @merges).has(merge) or is_at(book, merge.loser, station)
        }
      }
    }

    var fullest = pools.pop(is_fuller) else break
    merge = fullest.merge_lightest(edit @rng) else break
    pools.push(fullest, is_fuller)
    @size -= book.entries[merge.loser].recording.size
    @merges.push(merge)
  }
}

// Nothing is removed to make room for a survivor that goes anyway, or that waits for a tide
// reading. Otherwise a late export of readings would squeeze the rest, which can't be undone.
fn uncharged_bytes(book: Ledger, protection: Protection) -> Map<Station, i128> {
  claim result.values().sum() >= 0

  var sizes = Map<Station, i128>()
  for entry in book.entries {
    if entry.fate is not :kept or entry.conditions is not none { continue }
    if protection.covers(entry.recording.span, entry.station) { continue }
    sizes.get_or_insert(entry.station, 0) += entry.recording.size
  }

  for at in book.spares(protection) {
    sizes.get_or_insert(book.entries[at].station, 0) += book.entries[at].recording.size
  }

  sizes
}

fn pools_by_station(
  book: Ledger,
  protection: Protection,
  edit rng: Rng,
) -> Map<Station, Heap<Pool>> {
  claim every station, pools in result { are_at(book, pools.items(), station) }

  var groups = Map<Combination, List<Size>>()
  for at, entry in book.entries {
    invariant every combination, group in groups {
      every member in group { is_at(book, member, combination.station) }
    }

    if entry.is_in_draw(protection) { groups.get_or_insert(entry.combination(), []).push(at) }
  }

  var pools = Map<Station, Heap<Pool>>()
  for combination, group in groups {
    invariant every station, own in pools { are_at(book, own.items(), station) }

    pools.get_or_insert(combination.station, Heap()).push(Pool(book, group, edit rng), is_fuller)
  }

  pools
}

// The recordings of one combination, linked in order of time. `count` have not lost yet.
type Pool { members: List<Member>, pairs: Heap<Pair>, count: Int, first_entry: Size }
data Member { entry: Size, weight: Int, previous: Int?, next: Int? }

// Without the random `tiebreak`, early recordings would be thinned harder than late ones.
data Pair { weight: Int, tiebreak: u64, earlier: Int, later: Int }

fn is_fuller(a: Pool, b: Pool) -> Bool { (-a.count, a.first_entry) < (-b.count, b.first_entry) }
fn is_lighter(a: Pair, b: Pair) -> Bool { (a.weight, a.tiebreak) < (b.weight, b.tiebreak) }

fn Pool.new(book: Ledger, group: [Size], edit rng: Rng) -> Pool {
  claim every member in result.members { group.has(member.entry) }

  var pool = Pool { members: [], pairs: Heap(), count: group.size, first_entry: group[0] }
  for at, entry in group.sorted_by(entry => book.entries[entry].recording.span.start) {
    pool.members.push(Member {
      entry,
      weight: book.entries[entry].weight,
      previous: none,
      next: none,
    })

    if at > 0 { pool.link(at - 1, at, edit rng) }
  }

  pool
}

fn Pool.link(edit self, earlier: Int, later: Int, edit rng: Rng) {
  @members[earlier].next = later
  @members[later].previous = earlier
  weight = @members[earlier].weight + @members[later].weight
  @pairs.push(Pair { weight, tiebreak: rng.next(), earlier, later }, is_lighter)
}

// A pair stays in the heap after one of its members has been in another merge.
fn Pool.is_current(self, pair: Pair) -> Bool {
  (earlier, later) = (@members[pair.earlier].weight, @members[pair.later].weight)
  earlier > 0 and later > 0 and earlier + later == pair.weight
}

// Returns none if only one recording is left.
fn Pool.merge_lightest(edit self, edit rng: Rng) -> Merge? {
  claim @members.size == old @members.size
    and every at, member in @members { member.entry == (old @members)[at].entry }
  claim if result is some(merge) {
    any member in old @members { member.entry == merge.loser }
  }

  var pair = try @pairs.pop(is_lighter)
  while not @is_current(pair) { pair = try @pairs.pop(is_lighter) }

  earlier_wins = rng.below(pair.weight) < @members[pair.earlier].weight
  (winner, loser) = if earlier_wins {
    (pair.earlier, pair.later)
  } else {
    (pair.later, pair.earlier)
  }

  (previous, next) = (@members[pair.earlier].previous, @members[pair.later].next)
  @members[winner] = Member { entry: @members[winner].entry, weight: pair.weight, previous, next }
  @members[loser].weight = 0
  @count -= 1
  if previous is some(neighbor) { @link(neighbor, winner, edit rng) }
  if next is some(neighbor) { @link(winner, neighbor, edit rng) }
  Merge { loser: @members[loser].entry, winner: @members[winner].entry }
}
