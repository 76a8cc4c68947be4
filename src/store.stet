// The two files that are kept at the top of an archive.
import bytes
import file_details
import io
import sha256
import ./failures { Refusal }
import ./ledger { Ledger }
import ./report

pub const ledger_name = "fairsample.ledger"
pub const weights_name = "weights.csv"
const checksum_size = 32

// Nearest first, and up to the root. They're above where the folder really is, if `path` has links.
pub fn folders_above(path: Path) -> List<Path> {
  var above = List<Path>(), folder = path
  while not io.is_same_file(folder, "{folder}/..") {
    folder = "{folder}/.."
    above.push(folder)
  }

  above
}

// Until it has a ledger, only these locks keep a run on a folder above from thinning the same
// files. They're shared, so archives side by side can be thinned at once.
pub fn lock_folders_above(path: Path, archive: io.Folder, wait: Duration) -> List<io.Lock> {
  var locks = List<io.Lock>()
  if archive.exists(ledger_name) { return locks }
  for folder in folders_above(path) {
    lock = io.Folder.open_to_read(folder)
        .lock(wait, shared: true) catch io.Error { reason: :denied, .. } {
      continue
    }

    locks.push(lock)
  }

  locks
}

// Fails if `path`, which is open and locked as `archive`, is a folder inside another archive. Two
// ledgers over the same recordings would each take the other's thinning for the whole record, and
// wouldn't know the other's protected periods.
pub fn refuse_inner_folder(path: Path, archive: io.Folder) {
  if archive.exists(ledger_name) { return }
  above = file_details.find_upward(path, [ledger_name]) catch file_details.UntrustedOwner(e) {
    fail Refusal.nested(e.path)
  }

  if above is some(found) { fail Refusal.nested("{found.path}") }
}

// Only an archive with no sign of an earlier run gets an empty ledger. Starting afresh on a thinned
// one would take its survivors for all that was recorded.
pub fn load(archive: io.Folder) -> Ledger {
  claim if succeeds {
    (last io.Folder.read(path: ledger_name) returned saved and unseal(saved) == result)
      or (io.Folder.read(path: ledger_name) failed io.Error { reason: :missing, .. }
        and io.Folder.exists(path: weights_name) returned false
        and result == Ledger())
  }

  saved = archive.read(ledger_name) catch io.Error { reason: :missing, .. } {
    if archive.exists(weights_name) { fail Refusal.no_ledger }
    return Ledger()
  }

  unseal(saved) else fail Refusal.damaged_ledger
}

// The ledger goes first and decides. The weights are a view of it, which any later run writes
// again.
pub fn save(archive: io.Folder, book: Ledger) {
  claim never uses files except [io.Folder.save]
  claim before io.Folder.save(_, name, _, _, durable) {
    durable and (name == ledger_name or name == weights_name)
  }

  // That `unseal` undoes `seal` is only tested, since Stet has no round trip for a FileTime.
  claim before io.Folder.save(_, name, contents) {
    if name == ledger_name { contents == seal(book) }
  }

  // The weights are those of this ledger, and are never ahead of it.
  claim before io.Folder.save(_, name, contents) {
    if name == weights_name {
      contents == report.weights_csv(book) and io.Folder.save(path: ledger_name) returned _
    }
  }

  claim if succeeds { io.Folder.save(path: ledger_name) returned _ }
  claim if succeeds { io.Folder.save(path: weights_name) returned _ }

  archive.save(ledger_name, seal(book))
  archive.save(weights_name, report.weights_csv(book))
}

fn seal(book: Ledger) -> List<u8> {
  body = bytes.encode(book)
  concat([sha256.sha256(body), body])
}

fn unseal(saved: [u8]) -> Ledger? {
  body = try saved.slice(checksum_size, saved.size)
  if not saved.starts_with(sha256.sha256(body)) { return none }
  bytes.try_decode<Ledger>(body)
}
