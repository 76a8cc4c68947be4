// The account of every recording that the archive has ever had. Weights change only here.
import bytes { Bytes }
import system { FileTime }
import ./conditions { Conditions }
import ./protection { Period, Protection, is_protected }
import ./spans { Span }
import ./stations { Station, pooled }

pub data Recording {
  path: Text,  // relative to the archive
  span: Span,
  size: Size,
  modified: FileTime,
  fingerprint: u64,  // the same after it's moved or copied to another folder
}

// The recording as it is once `file` stands for it. Another form or a rewrite may end sooner, which
// mustn't cost it its protection, so its span never shrinks.
pub fn Recording.found_as(self, file: Recording) -> Recording {
  span = Span { start: min(@span.start, file.span.start), end: max(@span.end, file.span.end) }
  Recording { ..file, span }
}

pub type Fate = kept | removed | lost

pub data Entry {
  recording: Recording,
  conditions: Conditions?,  // none until there's a tide reading for it
  weight: Size,             // how many original recordings it stands for
  fate: Fate,
  aliases: List<Recording> = [],  // its other files, past and present, that have other fingerprints
  copies: List<Text> = [],        // where its second copies were at the latest run
  station: Station = pooled,      // where it was counted, wherever it's moved
}

// The sample is balanced over these, and the draw never moves weight from one to another.
pub data Combination { station: Station, conditions: Conditions? }

pub fn Entry.combination(self) -> Combination {
  // The claims about combinations use this too, and would all still hold if it left out a part.
  claim result.station == @station and result.conditions == @conditions

  Combination { station: @station, conditions: @conditions }
}

pub fn Entry.files(self) -> List<Recording> { [@recording] + @aliases }
pub fn Entry.paths(self) -> List<Text> { [@recording.path] + @copies }

// It differs from what it was only in its weight and its fate.
pub spec fn Entry.is_reweighted(self, was: Entry) -> Bool {
  self == Entry { ..was, weight: @weight, fate: @fate }
}

pub spec fn has_sound(entry: Entry, fingerprint: u64) -> Bool {
  entry.recording.fingerprint == fingerprint
    or any alias in entry.aliases { alias.fingerprint == fingerprint }
}

// One survivor takes over another's weight. Both are positions in the ledger.
pub data Merge { loser: Size, winner: Size }

pub type Ledger {
  pub readonly entries: List<Entry>,
  pub readonly periods: List<Period>,
  pub readonly has_stations: Bool = false,
}
  // The weights add up to the number originally recorded, and only survivors have any.
  claim @entries.sum(entry => entry.weight) == @entries.size
  claim every entry in @entries { entry.fate is :kept or entry.weight == 0 }

pub Ledger is Bytes { is_saved = true }

pub fn Ledger.new() -> Ledger { Ledger { entries: [], periods: [] } }

// What's been counted so far stays pooled.
pub fn Ledger.start_stations(edit self) { @has_stations = true }

// Counts a recording that has never been seen before.
pub fn Ledger.add(edit self, take recording: Recording) {
  claim @entries[..old @entries.size] == old @entries and @entries.size == old @entries.size + 1

  // A run that adds one outside every station's folder is refused before it saves.
  station: Station = if @has_stations {
    stations.holding(recording.path) else pooled
  } else {
    pooled
  }

  @entries.push(Entry { recording, conditions: none, weight: 1, fate: :kept, station })
}

// Notes that a recording which is already counted is on the disk, and what it's like now.
pub fn Ledger.find_again(edit self, at: Size, file: Recording) {
  require at < @entries.size
  claim @entries.size == old @entries.size
  claim every i, was in old @entries { @entries[i].weight == was.weight }
  claim every i, was in old @entries {
    every print: u64 {
      if has_sound(was, print) { has_sound(@entries[i], print) }
    }
  }

  was = @entries[at].recording
  @entries[at].recording = was.found_as(file)
  @entries[at].fate = :kept

  // In an older ledger, only an alias has the length of a survivor that was cut short.
  if @entries[at].aliases.map(alias => alias.span.end).max() is some(end) { @lengthen(at, end) }
  @entries[at].aliases.retain(alias => alias.fingerprint != file.fingerprint)
  @remember(at, was)
}

pub fn Ledger.lengthen(edit self, at: Size, end: Moment) {
  require at < @entries.size

  span = @entries[at].recording.span
  @entries[at].recording.span = Span { start: span.start, end: max(span.end, end) }
}

// Notes that a file is of this recording, so that it's known wherever it turns up later.
pub fn Ledger.remember(edit self, at: Size, file: Recording) {
  require at < @entries.size
  claim has_sound(@entries[at], file.fingerprint)

  if @entries[at].files().any(seen => seen.fingerprint == file.fingerprint) { return }
  @entries[at].aliases.push(file)
}

// Notes where a second copy is, so that it's still known if it's rewritten or compressed there.
pub fn Ledger.note_copy(edit self, at: Size, path: Str) {
  require at < @entries.size

  if path != @entries[at].recording.path { @entries[at].copies.push_unique(path) }
}

// A path that a copy has left is free for another hydrophone, so each run notes them afresh.
pub fn Ledger.forget_copies(edit self) {
  for edit entry in @entries { entry.copies.clear() }
}

pub fn Ledger.write_off(edit self, lost: Size, heir: Size) {
  require lost < @entries.size and heir < @entries.size and lost != heir
  require @entries[heir].fate is :kept and @entries[heir].station == @entries[lost].station
  claim every combination: Combination {
    (giver, taker) = (old @entries[lost], old @entries[heir])
    weight_of(@entries, combination)
      == weight_of(old @entries, combination)
        + (if taker.combination() == combination { giver.weight } else { 0 })
        - (if giver.combination() == combination { giver.weight } else { 0 })
  }

  claim every station: Station {
    surplus_at(@entries, station) == surplus_at(old @entries, station)
  }

  @entries[heir].weight += @entries[lost].weight
  @entries[lost].weight = 0
  @entries[lost].fate = :lost
}

// Conditions are set once, since the recordings that a survivor stands for can't be classed again.
pub fn Ledger.classify(edit self, at: Size, conditions: Conditions) {
  require at < @entries.size and @entries[at].conditions is none

  @entries[at].conditions = conditions
}

// Periods are remembered, so a later list of events needn't repeat the earlier ones.
pub fn Ledger.protect(edit self, periods: [Period]) {
  claim every period in old @periods { @periods.has(period) }
  claim every period in periods { @periods.has(period) }

  var known = Set.of(@periods)
  known.extend(periods)
  @periods = known.keys()
}

pub fn Ledger.forget_periods(edit self) { @periods.clear() }

pub spec fn weight_of(entries: [Entry], combination: Combination) -> Int {
  entries.sum(entry => if entry.combination() == combination { entry.weight } else { 0 })
}

// How much more a station weighs than the number recorded there.
pub spec fn surplus_at(entries: [Entry], station: Str) -> Int {
  entries.sum(entry => if entry.station == station { entry.weight - 1 } else { 0 })
}

// The bytes that a station's survivors take.
pub spec fn size_at(entries: [Entry], station: Str) -> Int {
  entries.sum(entry => if entry.fate is :kept and entry.station == station {
    entry.recording.size
  } else {
    0
  })
}

pub spec fn is_over(entries: [Entry], station: Str, cap: Int?) -> Bool {
  cap is some(most) and station != "(pooled)" and size_at(entries, station) > most
}

pub spec fn has_survivor(entries: [Entry], combination: Combination) -> Bool {
  any entry in entries { entry.fate is :kept and entry.combination() == combination }
}

// Applies the merges, and returns the positions of the recordings that are to be removed. It trusts
// nothing about the merges, and panics at one that would break a rule.
pub fn Ledger.thin(edit self, merges: [Merge]) -> List<Size> {
  claim @periods == old @periods and @entries.size == old @entries.size

  // A protected recording is left exactly as it was, and so is one with no tide reading.
  claim every at, was in old @entries {
    if is_protected(was.recording.span, was.station, @periods) or was.conditions is none {
      @entries[at] == was
    }
  }

  // Each combination keeps its whole weight, and a recording to carry it.
  claim every combination: Combination {
    weight_of(@entries, combination) == weight_of(old @entries, combination)
  }

  claim every was in old @entries {
    if was.fate is :kept { has_survivor(@entries, was.combination()) }
  }

  claim every station: Station {
    surplus_at(@entries, station) == surplus_at(old @entries, station)
  }

  claim every at, was in old @entries { @entries[at].is_reweighted(was) }

  claim every at, was in old @entries {
    if result.has(at) { was.fate is :kept } else { @entries[at].fate == was.fate }
  }

  claim every at in result { @may_remove(at) }

  protection = Protection(@periods)

  // allow(slow-guard): the loop in the guard is a binary search.
  for merge in merges { @merge(merge, protection) }

  doomed = @spares(protection)
  for at in doomed { @entries[at].fate = :removed }
  doomed
}

// Returns the positions of the survivors that nothing needs. A write-off can leave a combination
// with no weight at all, and then its first survivor stays.
pub fn Ledger.spares(self, protection: Protection) -> List<Size> {
  claim every at in result {
    at < @entries.size and @entries[at].fate is :kept and not @entries[at].must_stay(protection)
  }

  claim every at in result {
    any other in 0..@entries.size {
      @entries[other].fate is :kept
        and @entries[other].combination() == @entries[at].combination()
        and not result.has(other)
    }
  }

  var staying = Map<Combination, Size>()
  for at, entry in @entries {
    if entry.fate is :kept and entry.must_stay(protection) { staying[entry.combination()] = at }
  }

  var spares = List<Size>()
  for at, entry in @entries {
    invariant every spare in spares { spare < at and staying.has(@entries[spare].combination()) }
    invariant every combination, i in staying {
      i < @entries.size
        and @entries[i].fate is :kept
        and @entries[i].combination() == combination
        and not spares.has(i)
        and (i < at or @entries[i].must_stay(protection))
    }

    if entry.fate is not :kept or entry.must_stay(protection) { continue }
    if staying.has(entry.combination()) {
      spares.push(at)
    } else {
      staying[entry.combination()] = at
    }
  }

  spares
}

fn Entry.must_stay(self, protection: Protection) -> Bool {
  @weight > 0 or @conditions is none or protection.covers(@recording.span, @station)
}

pub spec fn Ledger.may_remove(self, at: Int) -> Bool {
  0 <= at < @entries.size
    and @entries[at].fate is :removed
    and @entries[at].conditions is not none
    and not is_protected(@entries[at].recording.span, @entries[at].station, @periods)
}

fn Ledger.merge(edit self, merge: Merge, protection: Protection) {
  require merge.loser < @entries.size and merge.winner < @entries.size
  require merge.loser != merge.winner
  require @entries[merge.loser].is_in_draw(protection)
  require @entries[merge.winner].is_in_draw(protection)
  require @entries[merge.loser].combination() == @entries[merge.winner].combination()

  @entries[merge.winner].weight += @entries[merge.loser].weight
  @entries[merge.loser].weight = 0
}

// A protected recording wasn't picked by chance, so it mustn't stand for others.
pub fn Entry.is_in_draw(self, protection: Protection) -> Bool {
  @weight > 0 and @conditions is not none and not protection.covers(@recording.span, @station)
}

pub fn Ledger.kept_bytes(self) -> Int {
  @entries.sum(entry => if entry.fate is :kept { entry.recording.size } else { 0 })
}

// Returns the stations that are over the cap, and by how many bytes. The pooled past holds several
// hydrophones, so it has no cap.
pub fn Ledger.excess_by_station(self, cap: Int?) -> Map<Station, Int> {
  require (cap else 0) >= 0
  claim every station: Station { result.has(station) == is_over(@entries, station, cap) }
  claim every station, excess in result { size_at(@entries, station) - excess == cap }

  var over = Map<Station, Int>()
  most = cap else return over
  for station, size in @kept_bytes_by_station() {
    if station != pooled and size > most { over[station] = size - most }
  }

  over
}

fn Ledger.kept_bytes_by_station(self) -> Map<Station, Int> {
  claim every station: Station { (result.get(station) else 0) == size_at(@entries, station) }

  var sizes = Map<Station, Int>()
  for entry in @entries {
    if entry.fate is :kept {
      sizes.get_or_insert(entry.station, 0) += entry.recording.size
    }
  }

  sizes
}
