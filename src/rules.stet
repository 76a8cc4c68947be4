// The terms in which the claims about a whole run are stated. None of this is ever run, and it
// shares nothing with the code that it judges. `was` is the ledger as loaded, and `now` as saved.
import ./ledger { Ledger }
import ./spans { Span }

pub spec fn protects_all(now: Ledger, periods: [Span]) -> Bool {
  every period in periods { now.periods.has(period) }
}

// No survivor has been written off while a recording with its start was added.
pub spec fn recounts_none(was: Ledger, now: Ledger) -> Bool {
  was.entries.size <= now.entries.size and every at, entry in was.entries {
    if entry.fate is :kept and now.entries[at].fate is :lost {
      every new in was.entries.size..now.entries.size {
        now.entries[new].recording.span.start != now.entries[at].recording.span.start
      }
    }
  }
}
