import csv
import system { FakeDisk, FileTime }
import ./conditions { Conditions }
import ./ledger { Merge, Recording }
import ./protection { Period }
import ./samples { calm, hour, ledger_of, recording }
import ./spans { Span }

with Fs, Disk, FileInfo, FileControl = FakeDisk.new()

fn thinned() -> Ledger {
  var book = ledger_of([calm, calm, calm])
  book.add(Recording { ..recording(-1), path: "a, b.wav" })
  book.protect(samples.everywhere([hour(2)]))
  _ = book.thin([Merge { loser: 0, winner: 1 }])
  book
}

test "a ledger reads back, and the weights list its survivors" {
  archive = io.Folder.open_or_create("bay")
  expect load(archive) == Ledger()
  save(archive, thinned())
  expect load(archive) == thinned()
  expect archive.read_text(weights_name).lines() == [
    "path,weight,protected,start,seconds,bytes,season,direction,strength",
    "\"a, b.wav\",1,false,2025-12-31T23:00:00.000Z,300,10,unknown,unknown,unknown",
    "a/1.wav,2,false,2026-01-01T01:00:00.000Z,300,10,winter,ebb,slack",
    "a/2.wav,1,true,2026-01-01T02:00:00.000Z,300,10,winter,ebb,slack",
  ]
}

test "the weights give an odd path, and fractions of a second, as they are" {
  path = each("a \"b\".wav", "a\nb.wav", "=1+1.wav", " a.wav")
  var book = Ledger()
  book.add(Recording { ..recording(0), path, span: samples.span("2026-01-01T00:00:00.25Z", 1.5s) })
  sheet = csv.rows(report.weights_csv(book).utf8_lossy(), ',')
  expect sheet.size == 2
    and sheet[1][..5] == [path, "1", "false", "2026-01-01T00:00:00.250Z", "1.5"]
}

test "every part of a ledger reads back" (
  name: List<u8>,
  span: Span,
  size: Size,
  nanos: Int,
  fingerprint: u64,
  conditions: Conditions,
) {
  path = system.decode_file_name(name)
  file = Recording { path, span, size, modified: FileTime.from_nanos(nanos), fingerprint }
  var book = thinned()
  book.add(file)
  book.start_stations()
  book.add(Recording { ..file, path: "{path}/1.wav" })
  book.classify(4, conditions)
  book.write_off(3, heir: 4)
  book.remember(0, file)
  book.note_copy(0, path)
  book.protect(samples.everywhere([span]))
  book.protect([Period { span, station: path }])
  expect unseal(seal(book)) == book
}

test "any changed or lost byte is noticed" {
  var saved = seal(thinned())
  for at in 0..saved.size {
    expect unseal(saved[..at]) is none
    saved[at] ^= 1
    expect unseal(saved) is none
    saved[at] ^= 1
  }
}

test "a thinned archive without its ledger isn't taken for a new one" {
  archive = io.Folder.open_or_create("bay")
  save(archive, thinned())
  archive.save(ledger_name, "")
  expect load(archive) fails Refusal.damaged_ledger
  archive.remove(ledger_name)
  expect load(archive) fails Refusal.no_ledger
}
