// What a scan left alone. A counted file that wasn't found may still be there.
import ./names
import ./survey { Skipped }

pub type Unread { paths: Set<Text>, stems: Set<Text> }

pub fn Unread.new(skipped: [Skipped]) -> Unread {
  var unread = Unread { paths: Set(), stems: Set() }
  for item in skipped {
    unread.paths.add(item.path)
    unread.stems.add(names.without_ending(item.path))
  }

  unread
}

// Whether the scan left alone this file, its other form or a folder above it.
pub fn Unread.hides(self, path: Str) -> Bool {
  for at, byte in path.bytes {
    if byte == '/' and @paths.has(path[..at]) { return true }
  }

  @stems.has(names.without_ending(path))
}

test "a file hides both of its forms, and a folder hides all that's in it" {
  unread = Unread(["a/1.wav", "b/c"].map(path => Skipped { path, reason: "" }))
  expect unread.hides(each("a/1.wav", "a/1.FLAC", "b/c/1.wav", "b/c/d/1.wav"))
  expect not unread.hides(each("a/11.wav", "1.wav", "b/1.wav", "b/cd/1.wav"))
}
