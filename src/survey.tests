import file_details
import system { FakeDisk, FileTime }
import ./samples { span, wav }

with Fs, Disk, FileInfo, FileControl = FakeDisk.new()

const name = "20260314T101500Z.wav"

fn scan_bay() -> Survey { scan(io.Folder.open_to_read("bay")) }

test "recordings are found at any depth, and hidden and other files are passed over" {
  for path in ["2026/03/{name}", ".snapshot/{name}", "._{name}", "{name}.bak"] {
    Fs.files["bay/" + path] = wav(60)
  }

  survey = scan_bay()
  expect survey.skipped.is_empty()
  expect survey.recordings.map(found => (found.path, found.span, Int(found.size)))
    == [("2026/03/{name}", span("2026-03-14T10:15:00Z", 1m), 104)]
}

test "what can't be placed in time, and any link, is reported" {
  Fs.files["bay/calibration.wav"] = wav(60)
  Fs.files["bay/{name}"] = []
  Fs.files["elsewhere/{name}"] = wav(60)
  file_details.make_symlink("../elsewhere", "bay/link")
  expect scan_bay() == Survey {
    skipped: [
      Skipped { path: name, reason: Unusable.no_length.reason },
      Skipped { path: "calibration.wav", reason: Unusable.no_start.reason },
      Skipped { path: "link", reason: Unusable.not_a_file.reason },
    ],
  }
}

test "a file that a recorder has open is left for a later run" {
  Fs.files["bay/{name}"] = wav(60)
  recorder = io.open_to_write("bay/{name}")
  expect scan_bay().skipped == [Skipped { path: name, reason: Unusable.being_written.reason }]
  recorder.close()
  expect scan_bay().recordings.size == 1
}

expect may_be_unfinished(none, 9m) and not may_be_unfinished(none, 10m)
expect may_be_unfinished(true, 24h) and not may_be_unfinished(false, 0s)

test "a folder that can't be read is reported, and the rest is still found" {
  Fs.files["bay/lost+found/{name}"] = wav(60)
  Fs.files["bay/{name}"] = wav(60)
  file_details.chmod("bay/lost+found", 0)
  survey = scan_bay()
  expect survey.recordings.size == 1 and survey.skipped.map(each => each.path) == ["lost+found"]
}

test "a failing disk stops the scan" {
  Fs.files["bay/{name}"] = wav(60)
  Disk.read_at.answer_next(:failed(:other))
  expect scan_bay() fails io.Error { reason: :other, .. }
}

test "a copy has its original's fingerprint, and another hydrophone's file doesn't" {
  for (folder, sample) in [("north", u8(1)), ("north copy", u8(1)), ("south", u8(2))] {
    var sound = wav(600)
    sound[400] = sample
    Fs.files["bay/{folder}/{name}"] = sound
  }

  prints = scan_bay().recordings.map(found => found.fingerprint)
  expect prints[0] == prints[1] and prints[0] != prints[2]
}

// Ledgers keep these numbers. With another recipe, every moved file or copy would be new to them.
test "the fingerprints of a long file and of a silent one never change" {
  Fs.files["bay/sea/{name}"] =
    concat([wav(20_000)[..44], List.filled_by(20_000, at => u8(at % 251))])
  Fs.files["bay/silence/{name}"] = wav(20_000)
  written = FileTime.from_seconds(1_800_000_000, 5)
  file_details.set_times("bay/silence/{name}", written, written)
  expect scan_bay().recordings.map(found => found.fingerprint)
    == [0xaec_a468_9e16_fac9, 0x8e9_d4b4_e332_f56f]
}
