import file_details
import system { FakeDisk, FileTime }
import ./samples { recording }

with Fs, Disk, FileInfo, FileControl = FakeDisk.new()

test "a file is removed only if it's as the scan found it" {
  (size, seconds) = (each(10, 11), each(0, 1))
  Fs.files["bay/a/0.wav"] = List.filled(size, u8(0))
  file_details.set_times("bay/a/0.wav", FileTime.from_seconds(seconds), FileTime.from_seconds(0))

  archive = io.Folder.open_to_edit("bay")
  remove_if_unchanged(archive, recording(0, size: 10)) catch e { expect e.reason == :changed }
  expect archive.exists("a/0.wav") == (size != 10 or seconds != 0)
}

test "a link that has taken a recording's place stays, even with its size and time" {
  Fs.files["bay/a/1.wav"] = []
  file_details.make_symlink("1.wav", "bay/a/0.wav")
  archive = io.Folder.open_to_edit("bay")
  link = archive.stat("a/0.wav") else panic("the link was just made")
  scanned = Recording { ..recording(0, size: Size(link.size)), modified: link.modified }
  expect remove_if_unchanged(archive, scanned) fails io.Error { reason: :changed, .. }
}

expect folders_above(["a/b/1.wav", "a/2.wav", "3.wav"]) == ["", "a", "a/b"]
