import file_details
import random { Rng }
import system { FakeDisk, FileTime }
import ./removal { Outcome }
import ./samples { calm, recording, rough, sea_wav, weights }

with Fs, Disk, FileInfo, FileControl = FakeDisk.new()

// Adds a recording of each size, with a sound of its own. Every third is in rough water.
fn record_sizes(edit book: Ledger, sizes: [Size], edit sea: Rng) {
  for size in sizes {
    at = book.entries.size
    book.add(Recording { ..recording(at, size), fingerprint: sea.next() })
    book.classify(at, if at % 3 == 0 { rough } else { calm })
  }
}

// The runs with no new files would be biased if they drew from the seed of the run before.
test "with the seeds that runs really use, every recording's weight averages one" {
  archives = 6000
  var totals = List.filled(12, 0), sea = random.new(1)
  for _ in 0..archives {
    var book = Ledger()
    record_sizes(edit book, [2, 3, 2, 2, 3, 3, 2, 3], edit sea)
    for budget in [18, 15, 12, 9] { book = draw(book, budget, new_count: 0).book }
    record_sizes(edit book, [3, 2, 3, 2], edit sea)
    for budget in [15, 12] { book = draw(book, budget, new_count: 0).book }
    for at, weight in weights(book) { totals[at] += weight }
  }

  // That's about four standard errors.
  expect totals.filter(total => (total - archives).abs() >= archives * 9 / 100) == []
}

test "with those seeds and a cap, every recording's weight still averages one" {
  archives = 6000
  var totals = List.filled(12, 0), sea = random.new(2)
  for _ in 0..archives {
    var book = Ledger()
    book.start_stations()
    record_sizes(edit book, [2, 3, 2, 2, 3, 3, 2, 3], edit sea)
    for (budget, cap) in [(99, 18), (12, 15), (99, 9)] {
      book = draw(book, budget, new_count: 0, cap: cap).book
    }

    record_sizes(edit book, [3, 2, 3, 2], edit sea)
    book = draw(book, 12, new_count: 0, cap: 15).book
    for at, weight in weights(book) { totals[at] += weight }
  }

  expect totals.filter(total => (total - archives).abs() >= archives * 9 / 100) == []
}

test "a run that drew never leaves its seed to the next" {
  var book = Ledger(), sea = random.new(1), seeds = Set<u64>()
  record_sizes(edit book, List.filled(12, 1), edit sea)
  for budget in reverse 2..12 {
    expect seeds.add(sampler.seed_of(book))
    book = draw(book, budget, new_count: 0).book
  }
}

// The remaining tests are of what happens to the files between a plan and its removals.

const none_removed = Outcome { removed: 0, not_removed: 1 }

fn write_with_same_time(name: Str, contents: [u8]) {
  io.save("bay/{name}", contents)
  file_details.set_times("bay/{name}", FileTime.from_seconds(0), FileTime.from_seconds(0))
}

// Plans to thin two channels to one. Returns the paths of the one that stays and the one that goes.
fn plan_two_channels(archive: io.Folder) -> (Plan, Text, Text) {
  for number in 0..2 {
    var contents = sea_wav(number)
    contents[24] = 2  // This is the sample rate, which a test can then lower.
    write_with_same_time("ch{number}_20260101T000000Z.wav", contents)
  }

  var book = Ledger()
  _ = intake.take_in(edit book, survey.scan(archive).recordings)
  for at in 0..2 { book.classify(at, calm) }
  paths = book.entries.map(entry => copy entry.recording.path)
  plan = draw(book, budget: 0, new_count: 2)
  loser = plan.doomed[0]
  (plan, paths[1 - loser], paths[loser])
}

test "nothing is removed in favor of a survivor that has gone or been emptied since the scan" {
  archive = io.Folder.open_or_create("bay")
  (plan, survivor, doomed) = plan_two_channels(archive)
  if each(true, false) { archive.remove(survivor) } else { archive.save(survivor, "") }
  expect removal.carry_out(archive, plan) fails io.Error { reason: :changed, .. }
  expect archive.exists(doomed) and not archive.exists(store.ledger_name)
}

test "a survivor stays if it swaps names with a channel that's about to go" {
  archive = io.Folder.open_or_create("bay")
  (plan, survivor, doomed) = plan_two_channels(archive)
  archive.rename(survivor, "spare")
  archive.rename(doomed, survivor)
  archive.rename("spare", doomed)
  expect removal.carry_out(archive, plan) == none_removed and archive.exists(doomed)
}

test "a file goes only if a new scan would find the same sound, and no more of it" {
  archive = io.Folder.open_or_create("bay")
  (plan, _, doomed) = plan_two_channels(archive)
  planned = plan.book.entries[plan.doomed[0]].recording
  var contents = archive.read(doomed)
  contents[each(0..100)] ^= 3
  write_with_same_time(doomed, contents)
  may_go = survey.scan(archive).recordings.any(file => {
    file.fingerprint == planned.fingerprint and file.span.end <= planned.span.end
  })

  expect removal.carry_out(archive, plan)
    == if may_go { Outcome { removed: 1, not_removed: 0 } } else { none_removed }
  expect archive.exists(doomed) != may_go
}

test "a file stays if it's been opened for writing since the scan" {
  archive = io.Folder.open_or_create("bay")
  (plan, _, doomed) = plan_two_channels(archive)
  _editor = io.open_to_write("bay/{doomed}")
  expect removal.carry_out(archive, plan) == none_removed and archive.exists(doomed)
}

test "a file that has left its path since the scan isn't counted as removed" {
  archive = io.Folder.open_or_create("bay")
  (plan, _, doomed) = plan_two_channels(archive)
  archive.rename(doomed, "moved")
  expect removal.carry_out(archive, plan) == none_removed and archive.exists("moved")
}
