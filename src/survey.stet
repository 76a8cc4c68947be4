// Finds the recordings in an archive. It only reads, and follows no link.
import io
import sha256
import system { FileTime }
import ./failures { Refusal }
import ./headers
import ./ledger { Recording }
import ./names
import ./rules
import ./spans
import ./stations { Station, pooled }
import ./store

pub data Skipped { path: Text, reason: Text }

pub data Survey {
  recordings: List<Recording> = [],
  skipped: List<Skipped> = [],
  other_weights: List<Text> = [],  // the paths of the weights.csv files below the top
}

table Unusable  | reason: Str {
  no_start      | "its name has no clear UTC time, such as 20260314T101500Z"
  no_length     | "its header doesn't give a length"
  being_written | "it's still being written, or only just was"
  not_a_file    | "it isn't a regular file"
}

// Hidden names are passed over, since they're snapshots, trash and copies in progress.
pub fn scan(archive: io.Folder) -> Survey {
  claim if succeeds { rules.has_distinct_paths(result.recordings) }

  var survey = Survey {}
  entries = archive.walk(
    enter: path => not is_hidden(path),
    on_failure: (path, e) => survey.skipped.push(Skipped { path, reason: excuse(e) }),
  )

  // A folder that changes as it's listed can give one name twice.
  var seen = Set<Str>()
  for entry in entries {
    invariant rules.has_distinct_paths(survey.recordings)
    invariant every recording in survey.recordings { seen.has(recording.path) }

    path = entry.name
    if is_hidden(path) or entry.stat.kind is :folder { continue }
    if path.ends_with("/{store.ledger_name}") { fail Refusal.nested(archive.name_of(path)) }

    if path.ends_with("/{store.weights_name}") and entry.stat.kind is :file {
      survey.other_weights.push(path)
    }

    if not names.is_sound(path) and entry.stat.kind is not :link { continue }
    recording = examine(archive, path, entry.stat) catch e {
      reason: Text = match e {
        Unusable(why) => why.reason
        io.Error(cause) => excuse(cause)
      }

      survey.skipped.push(Skipped { path, reason })
      continue
    }

    if seen.add(path) { survey.recordings.push(recording) }
  }

  survey
}

// Returns the stations that have a folder, even an empty one.
pub fn station_folders(archive: io.Folder) -> Set<Station> {
  var folders = Set<Station>()
  for entry in archive.list() {
    if entry.stat.kind is :folder and not is_hidden(entry.name) and entry.name != pooled {
      folders.add(entry.name)
    }
  }

  folders
}

// A file that's private or has just gone is passed over, but a failing disk stops the run.
fn excuse(e: io.Error) -> Text {
  if e.reason is not :denied | :missing { fail e }
  e.unquoted()
}

fn is_hidden(path: Str) -> Bool { names.file_name(path).starts_with(".") }

// Whether a new scan would find the same sound at its path, and no more of it.
pub fn has_same_sound(archive: io.Folder, recording: Recording, listed: io.Stat) -> Bool {
  now = examine(archive, recording.path, listed) catch Unusable(_) { return false }
  now.fingerprint == recording.fingerprint and now.span.end <= recording.span.end
}

fn examine(archive: io.Folder, path: Str, listed: io.Stat) -> Recording {
  if listed.kind is not :file { fail Unusable.not_a_file }
  start = names.start_time(names.file_name(path)) else fail Unusable.no_start
  age = Clock.now() - listed.modified.moment()
  if may_be_unfinished(archive.is_open_for_writing(path), age) { fail Unusable.being_written }

  file = archive.open(path)
  stat = file.stat()
  size = Size.of(stat.size) else fail file.error(:too_large)
  length =
    headers.length(size, (at, count) => file.read_exact(at, count)) else fail Unusable.no_length
  Recording {
    path,
    span: spans.Span { start, end: start + length },
    size,
    modified: stat.modified,
    fingerprint: Sample(file, size, stat.modified).fingerprint(names.file_name(path)),
  }
}

// Linux can't tell whether another user's file is open, or one on a network disk.
fn may_be_unfinished(is_open: Bool?, age: Duration) -> Bool { is_open else (age.abs() < 10m) }

// A block from the middle of a file, and the rest of what tells it from others.
pub type Sample { sound: List<u8>, size: Size, modified: FileTime }

fn Sample.new(file: io.File, size: Size, modified: FileTime) -> Sample {
  middle = size / 2
  sound = file.read_exact(middle, min(4096, size - middle)) else fail file.error(:changed)
  Sample { sound, size, modified }
}

pub fn resample(archive: io.Folder, found: Recording) -> Sample {
  Sample(archive.open(found.path), found.size, found.modified)
}

const max_frame_size = 32  // eight channels of 32 bits

// A dead channel stays at one level, which may take several bytes to write.
pub fn Sample.is_silent(self) -> Bool {
  for frame in 1..=min(max_frame_size, @sound.size / 2) {
    if @sound.starts_with(@sound[frame..]) { return true }
  }

  false
}

// The sea never sounds the same twice, so one block of it tells two hydrophones' files apart. Two
// dead channels do sound the same, so for those the name or the time of writing has to do.
pub fn Sample.fingerprint(self, name: Str) -> u64 {
  if @is_silent() { @digest(name, written: "{@modified}") } else { @undated_fingerprint(name) }
}

// An older ledger has this for silence too, unless all of its bytes are the same.
pub fn Sample.undated_fingerprint(self, name: Str) -> u64 { @digest(name, written: "") }

// Ledgers keep these numbers, so the recipe can't change.
fn Sample.digest(self, name: Str, written: Str) -> u64 {
  sha256.sha256(concat(["{name}/{@size}/{written}/", @sound])).load_le64(0)
}
