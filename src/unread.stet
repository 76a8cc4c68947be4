// What a scan left alone. A counted file that wasn't found may still be there.
import ./ledger { Entry }
import ./names
import ./rules
import ./survey { Skipped }

pub type Unread {
  pub readonly skipped: List<Skipped>,
  paths: Set<Text>,
  stems: Set<Text>,
  starts: Set<Moment?>,
}
  claim every item in @skipped {
    @paths.has(item.path) and @starts.has(names.apparent_start(names.file_name(item.path)))
  }

pub fn Unread.new(skipped: [Skipped]) -> Unread {
  claim result.skipped == skipped

  var paths = Set<Text>(), stems = Set<Text>(), starts = Set<Moment?>()
  for item in skipped {
    paths.add(item.path)
    stems.add(names.without_ending(item.path))
    starts.add(names.apparent_start(names.file_name(item.path)))
  }

  Unread { skipped, paths, stems, starts }
}

// Whether the scan left alone this file, its other form or a folder above it.
pub fn Unread.hides(self, path: Str) -> Bool {
  claim every item in @skipped {
    if item.path == path or rules.is_above(item.path, path) { result }
  }

  for at, byte in path.bytes {
    if byte == '/' and @paths.has(path[..at]) { return true }
  }

  @paths.has("") or @paths.has(path) or @stems.has(names.without_ending(path))
}

// A file with its start counts wherever it is, since the recording may have been moved as well.
pub fn Unread.may_have(self, entry: Entry) -> Bool {
  claim if rules.may_be_among(entry.recording, @skipped) { result }

  @starts.has(entry.recording.span.start)
    or @hides(entry.recording.path)
    or entry.copies.any(path => @hides(path))
}

test "a file hides both of its forms, and a folder hides all that's in it" {
  unread = Unread(["a/1.wav", "b/c"].map(path => Skipped { path, reason: "" }))
  expect unread.hides(each("a/1.wav", "a/1.FLAC", "a/1.wav.flac", "b/c/1.wav", "b/c/d/1.wav"))
  expect not unread.hides(each("a/11.wav", "1.wav", "b/1.wav", "b/cd/1.wav"))
}
