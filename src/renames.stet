// Finds the files that were counted under another name. A fingerprint covers the name, so each
// doubtful file's is taken again, under the names that the ledger has for its start and size.
import io
import ./ledger { Ledger, Recording }
import ./names
import ./survey

// For a file's position in the scan, the fingerprints that it would have under those names.
pub type OtherPrints = Map<Size, List<u64>>

pub fn other_prints(archive: io.Folder, book: Ledger, found: [Recording]) -> OtherPrints {
  var survivors = Set<u64>()
  for entry in book.entries {
    if entry.fate is :kept { survivors.add(entry.recording.fingerprint) }
  }

  var doubtful = Map<(Moment, Size), Candidates>()
  for file in found {
    if not survivors.has(file.fingerprint) { doubtful[outline(file)] = Candidates {} }
  }

  var in_place = Set<(Str, u64)>()
  for file in found { in_place.add((file.path[..], file.fingerprint)) }
  for entry in book.entries {
    is_displaced = entry.fate is :kept
      and not in_place.has((entry.recording.path[..], entry.recording.fingerprint))
    for seen in entry.files() {
      edit candidates = doubtful.get(outline(seen)) else continue
      candidates.all.add(names.file_name(seen.path))
      if is_displaced { candidates.displaced.add(names.file_name(seen.path)) }
    }
  }

  var prints = OtherPrints()
  for at, file in found {
    if survivors.has(file.fingerprint) { continue }
    candidates = doubtful.get(outline(file)) else continue
    if candidates.all.is_empty() { continue }

    sample = survey.resample(archive, file)
    var possible = candidates.all.map(name => sample.undated_fingerprint(name))

    // Two dead channels can be alike in all but name, so silence is no sign of a copy.
    if sample.is_silent() {
      possible.append(candidates.displaced.map(name => sample.fingerprint(name)))
    }

    prints[at] = possible
  }

  prints
}

// What a file keeps when it's renamed, apart from its sound.
fn outline(file: Recording) -> (Moment, Size) { (file.span.start, file.size) }

// Names from the ledger. `displaced` has those of survivors that aren't where they were.
data Candidates { all: Set<Text> = Set(), displaced: Set<Text> = Set() }
