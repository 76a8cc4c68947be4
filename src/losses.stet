// Hands on the weights of survivors that someone else removed, or that a bad disk took.
import ./conditions { Conditions }
import ./ledger { Ledger }
import ./spans { Protection }

pub data NoHeir {}

// A new file that may be a missing survivor, since it has its start. Both are ledger positions.
pub data Lookalike { new: Size, missing: Size }

// The ledger's entries from `first_new` on are the new ones.
pub fn lookalikes(book: Ledger, missing: [Size], first_new: Size) -> List<Lookalike> {
  claim if result.is_empty() {
    every new in first_new..book.entries.size {
      every at in missing {
        book.entries[new].recording.span.start != book.entries[at].recording.span.start
      }
    }
  }

  by_start = missing.group_by(at => book.entries[at].recording.span.start)
  var found = List<Lookalike>()
  for new in first_new..book.entries.size {
    alike = by_start.get(book.entries[new].recording.span.start) else continue
    for at in alike { found.push(Lookalike { new, missing: at }) }
  }

  found
}

// The heir is the survivor that's nearest in time, from the first of these that has any: the
// sampled ones with the same conditions, all with the same conditions, and all.
pub fn write_off(edit book: Ledger, missing: [Size]) {
  // Only the missing are lost.
  claim book.entries.size == old book.entries.size
  claim every at, was in old book.entries {
    book.entries[at].recording == was.recording
      and (book.entries[at].fate == was.fate or missing.has(at))
  }

  claim if succeeds {
    every at in missing { at < book.entries.size and book.entries[at].fate is :lost }
  }

  gone = Set.of(missing)
  protection = Protection(book.periods)
  var present = List<Candidate>()
  for at, entry in book.entries {
    if entry.fate is not :kept or gone.has(at) { continue }
    present.push(Candidate {
      at,
      start: entry.recording.span.start,
      conditions: entry.conditions,
      is_sampled: entry.is_in_draw(protection),
    })
  }

  present.sort_by(candidate => candidate.start)
  groups = present.group_by(candidate => (candidate.conditions, candidate.is_sampled))
  for at in missing {
    lost = book.entries[at]
    start = lost.recording.span.start
    alike = groups.get((lost.conditions, true)) else groups.get((lost.conditions, false))
    heir = if alike is some(group) { nearest(group, start) } else { nearest(present, start) }
    book.write_off(at, heir)
  }
}

data Candidate { at: Size, start: Moment, conditions: Conditions?, is_sampled: Bool }

fn nearest(in_order: [Candidate], start: Moment) -> Size {
  later = in_order.partition_point(candidate => candidate.start <= start)
  neighbors = in_order[max(later - 1, 0)..min(later + 1, in_order.size)]
  neighbors.min_by(candidate => (candidate.start - start).abs())?.at else fail NoHeir {}
}
