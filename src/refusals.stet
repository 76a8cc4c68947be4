// The checks that stop a run while it's being planned. The ledger's entries from `first_new` on are
// the new ones, and `missing` has the positions of the survivors that weren't found.
import io
import ./failures { Refusal }
import ./ledger { Ledger }
import ./listings { Listed }
import ./losses
import ./restores { LastRun }
import ./rules
import ./stations
import ./unread { Unread }
import ./warnings { warn }

pub fn refuse_old_ledger(archive: io.Folder, book: Ledger, forgets_events: Bool) {
  last = LastRun.read(archive)
  last.check_recordings(book)
  last.check_stations(book)
  if not forgets_events { last.check_events(book) }
}

// A new recording's second copies are looked up too, since a backup may be the file that's counted.
pub fn refuse_listed(archive: io.Folder, book: Ledger, first_new: Size, listed: Listed) {
  claim if succeeds {
    every new in first_new..book.entries.size { not rules.is_listed(book.entries[new], listed) }
  }

  for new in first_new..book.entries.size {
    for path in book.entries[new].paths() {
      sheet = listed.sheet_for(path) else continue
      fail Refusal.listed_elsewhere(sheet, archive.name_of(path))
    }
  }
}

// A recording's station can't be changed later, so all of its files have to agree on one.
pub fn refuse_misplaced(book: Ledger, first_new: Size) {
  claim if succeeds {
    every new in first_new..book.entries.size { rules.is_at_its_station(book.entries[new]) }
  }

  var is_refused = false
  for new in first_new..book.entries.size {
    entry = book.entries[new]
    paths = entry.paths()
    if paths.all(path => stations.holding(path) == entry.station) { continue }
    warn("new, but not in one station's folder: {paths.join(" and ")}")
    is_refused = true
  }

  if is_refused { fail Refusal.misplaced }
}

// A write-off can't be undone, even if the survivor can be read again a minute later.
pub fn refuse_unread(book: Ledger, missing: [Size], left_alone: Unread) {
  doubtful = missing.filter(at => left_alone.may_have(book.entries[at]))
  for at in doubtful {
    warn("the missing {book.entries[at].recording.path} may be among what was left alone")
  }

  if not doubtful.is_empty() { fail Refusal.may_still_be_there }
}

// Writing off a survivor that's really here as a new file would count it twice, for good.
pub fn refuse_lookalikes(book: Ledger, missing: [Size], first_new: Size) {
  pairs = losses.lookalikes(book, missing, first_new)
  for pair in pairs {
    new = book.entries[pair.new].recording.path
    survivor = book.entries[pair.missing].recording.path
    warn("{new} is new, but has the same start as the missing {survivor}")
  }

  if not pairs.is_empty() { fail Refusal.may_count_twice }
}
