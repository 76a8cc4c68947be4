// Carries out a plan. Nothing else changes the archive.
import io
import system
import unix { FileControl }
import ./ledger { Ledger, Recording }
import ./planning { Plan }
import ./rules
import ./store
import ./survey
import ./warnings { warn }

// What became of the recordings that a plan was to remove.
pub data Outcome { removed: Int, not_removed: Int }

// If it's stopped at any point, the ledger is the old one with all of its survivors, or the new
// one, whose removals the next run finishes.
pub fn carry_out(archive: io.Folder, plan: Plan) -> Outcome {
  // A power cut after the run brings nothing back.
  claim if succeeds {
    after unlink returned _ { io.Folder.sync_all returned _ }
  }

  // This count is reported, so the system has to have removed just that many.
  claim if succeeds {
    result.removed == FileControl.remove_in.calls.count(call => call.result is :done)
      and result.removed + result.not_removed == plan.doomed.size
  }

  survivors =
    plan.book.entries.filter(entry => entry.fate is :kept).map(entry => entry.recording.path)
  archive.sync_all(survivors + folders_holding(survivors))
  check_survivors(archive, plan.book)
  store.save(archive, plan.book)

  var removed = List<Text>()
  for at in plan.doomed {
    recording = plan.book.entries[at].recording
    remove_if_unchanged(archive, recording) catch e {
      // The failure may be that of a folder above it.
      name = archive.name_of(recording.path)
      warn("not removed: {if e.path == name { "" } else { "{name}: " }}{e.unquoted()}")
      continue
    }

    removed.push(recording.path)
  }

  archive.sync_all(folders_holding(removed))
  Outcome { removed: removed.size, not_removed: plan.doomed.size - removed.size }
}

// One that has gone or changed since the scan may not be fit to stand for those that are removed.
fn check_survivors(archive: io.Folder, book: Ledger) {
  claim if succeeds {
    every entry in book.entries {
      if entry.fate is :kept { rules.was_seen_again(entry.recording) }
    }
  }

  for entry in book.entries {
    if entry.fate is not :kept { continue }
    if archive.stat(entry.recording.path) is some(now) and has_size_and_time(now, entry.recording) {
      continue
    }

    fail archive.error(entry.recording.path, :changed)
  }
}

fn has_size_and_time(now: io.Stat, recording: Recording) -> Bool {
  now.kind is :file and now.size == recording.size and now.modified == recording.modified
}

// A scan can take hours, in which a file may have been replaced or added to. Its size and time
// aren't enough to go by, since one recorder's channels can share both.
fn remove_if_unchanged(archive: io.Folder, recording: Recording) {
  now = archive.stat(recording.path) else fail archive.error(recording.path, :missing)
  if not has_size_and_time(now, recording) or not survey.has_same_sound(archive, recording, now) {
    fail archive.error(recording.path, :changed)
  }

  unlink(archive, recording.path)
}

// `Folder.remove` would succeed if the file, or a folder above it, had been moved a moment ago.
fn unlink(archive: io.Folder, path: Str) {
  // The claims in main.stet are about this path, so nothing else may be removed.
  claim never uses files except [files.read, FileControl.remove_in]
  claim before io.Folder.with_parent(_, asked) { asked == path }

  archive.with_parent(path, (parent, name) => {
    claim before FileControl.remove_in(folder, bytes) {
      folder == parent.handle and bytes == system.raw_name_bytes(name)
    }

    if FileControl.remove_in(parent.handle, system.raw_name_bytes(name)) is :failed(reason) {
      fail reason
    }
  })
}

// Every folder of the archive that holds one of these paths, at any depth.
fn folders_holding(paths: [Text]) -> List<Text> {
  claim every path in paths {
    every folder: Text {
      if rules.is_above(folder, path) { result.has(folder) }
    }
  }

  var folders = Set<Text>()
  folders.add("")
  for i, path in paths {
    invariant every done in paths[..i] {
      every folder: Text {
        if rules.is_above(folder, done) { folders.has(folder) }
      }
    }

    for at, byte in path.bytes {
      if byte == '/' { folders.add(path[..at]) }
    }
  }

  folders.keys()
}
