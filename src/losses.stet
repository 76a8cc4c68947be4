// Hands on the weights of survivors that someone else removed, or that a bad disk took.
import ./conditions { Conditions }
import ./ledger { Ledger }
import ./spans { Protection }

pub data NoHeir {}

// The heir is the survivor that's nearest in time, from the first of these that has any: the
// sampled ones with the same conditions, all with the same conditions, and all.
pub fn write_off(edit book: Ledger, missing: [Size]) {
  gone = Set.of(missing)
  protection = Protection(book.periods)
  var present = List<Candidate>()
  for at, entry in book.entries {
    if entry.fate is not :kept or gone.has(at) { continue }
    present.push(Candidate {
      at,
      start: entry.recording.span.start,
      conditions: entry.conditions,
      is_sampled: entry.is_in_draw(protection),
    })
  }

  present.sort_by(candidate => candidate.start)
  groups = present.group_by(candidate => (candidate.conditions, candidate.is_sampled))
  for at in missing {
    lost = book.entries[at]
    start = lost.recording.span.start
    alike = groups.get((lost.conditions, true)) else groups.get((lost.conditions, false))
    heir = if alike is some(group) { nearest(group, start) } else { nearest(present, start) }
    book.write_off(at, heir)
  }
}

data Candidate { at: Size, start: Moment, conditions: Conditions?, is_sampled: Bool }

fn nearest(in_order: [Candidate], start: Moment) -> Size {
  later = in_order.partition_point(candidate => candidate.start <= start)
  neighbors = in_order[max(later - 1, 0)..min(later + 1, in_order.size)]
  neighbors.min_by(candidate => (candidate.start - start).abs())?.at else fail NoHeir {}
}
