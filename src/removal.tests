import file_details
import system { FakeDisk, FileTime }
import ./samples { recording, sea_wav }

with Fs, Disk, FileInfo, FileControl = FakeDisk.new()

test "a file is removed only if it's as the scan found it" {
  name = "20260101T000000Z.wav"
  Fs.files["bay/" + name] = sea_wav(0)
  file_details.set_times("bay/{name}", FileTime.from_seconds(0), FileTime.from_seconds(0))
  archive = io.Folder.open_to_edit("bay")
  scanned = survey.scan(archive).recordings[0]

  (added, seconds) = (each("", "x"), each(0, 1))
  Fs.files["bay/" + name] = concat([sea_wav(0), added])
  file_details.set_times("bay/{name}", FileTime.from_seconds(seconds), FileTime.from_seconds(0))
  remove_if_unchanged(archive, scanned) catch e { expect e.reason == :changed }
  expect archive.exists(name) == (added != "" or seconds != 0)
}

test "a link that has taken a recording's place stays, even with its size and time" {
  Fs.files["bay/a/1.wav"] = []
  file_details.make_symlink("1.wav", "bay/a/0.wav")
  archive = io.Folder.open_to_edit("bay")
  link = archive.stat("a/0.wav") else panic("the link was just made")
  scanned = Recording { ..recording(0, size: Size(link.size)), modified: link.modified }
  expect remove_if_unchanged(archive, scanned) fails io.Error { reason: :changed, .. }
}

expect folders_holding(["a/b/1.wav", "a/2.wav", "3.wav"]) == ["", "a", "a/b"]
