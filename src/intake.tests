import ./ledger { Merge }
import ./samples { calm, hour, ledger_of, recording, rough, span, stations_of, weights }

// Hour 1 stands for the first three hours, and hour 3 for itself.
fn thinned() -> Ledger {
  var book = ledger_of([calm, calm, calm, rough])
  _ = book.thin([Merge { loser: 0, winner: 1 }, Merge { loser: 2, winner: 1 }])
  book
}

fn files(hours: [Int]) -> List<Recording> { hours.map(number => recording(number)) }

test "survivors keep their weights, and new recordings count once" {
  var book = thinned()
  expect take_in(edit book, files([1, 3, 4])) == Intake { new_count: 1 }
  expect take_in(edit book, files([1, 3, 4])) == Intake {}
  expect weights(book) == [0, 3, 0, 1, 1]
}

test "a removed recording that's back isn't counted twice, and goes again" {
  var book = thinned()
  expect take_in(edit book, files([0, 1, 3])) == Intake {}
  expect book.thin([]) == [0] and book == thinned()
}

test "one that's back and is now protected stays, with no weight" {
  var book = thinned()
  book.protect(samples.everywhere([hour(0)]))
  expect take_in(edit book, files([1, 3]) + [recording(0, size: each(10, 11))]) == Intake {}
  expect book.thin([]) == [] and book.entries[0].fate == :kept and weights(book) == [0, 3, 0, 1]
}

test "another file at a removed one's path is left alone" {
  var book = thinned()
  expect take_in(edit book, files([1, 3]) + [recording(0, size: 11)])
    == Intake { strays: [Stray { path: "a/0.wav", ledger_path: "a/0.wav", fate: :removed }] }
  expect book == thinned()
}

test "a survivor that isn't there is reported" {
  var book = thinned()
  expect take_in(edit book, files([3])) == Intake { missing: [1] }
}

test "late readings class what was waiting, and nothing else" {
  var book = ledger_of([calm, none, none])
  readings = "time,speed,direction\n2026-01-01T00:00:00Z,4,flood\n2026-01-01T01:00:00Z,4,flood"
  classify(edit book, Tides.parse(readings, none), 30m)
  expect book.entries.map(entry => entry.conditions) == [calm, rough, none]
}

fn elsewhere(number: Int) -> Recording { Recording { ..recording(number), path: "b/{number}.wav" } }

test "a survivor that's moved takes its weight along" {
  var book = thinned()
  expect take_in(edit book, [elsewhere(1), recording(3)]) == Intake {}
  expect book.entries[1].recording.path == "b/1.wav" and weights(book) == [0, 3, 0, 1]
}

test "a copy in another folder isn't counted, whether its original was kept or removed" {
  var book = thinned()
  (number, fate) = each((0, Fate.removed), (1, Fate.kept))
  expect take_in(edit book, [elsewhere(number), recording(1), recording(3)])
    == Intake { strays: [Stray { path: "b/{number}.wav", ledger_path: "a/{number}.wav", fate }] }
  expect book.entries[number].copies == ["b/{number}.wav"]
  book.forget_copies()
  expect book == thinned()
}

test "of two new copies, one is counted" {
  var book = Ledger()
  expect take_in(edit book, [recording(0), elsewhere(0)]).new_count == 1
}

test "after a combination's last survivor is written off, nothing of it that returns is removed" {
  var book = thinned()
  book.write_off(1, heir: 3)
  expect take_in(edit book, files([0, 1, 3])).strays.size == 2
  expect book.thin([]) == []
}

test "nor is it removed because another station has a survivor with its conditions" {
  var book = stations_of([("a", calm), ("a", calm), ("a", rough), ("b", calm)])
  _ = book.thin([Merge { loser: 0, winner: 1 }])
  book.write_off(1, heir: 2)
  expect take_in(edit book, files([0, 2]) + [elsewhere(3)]).strays.size == 1
  expect book.thin([]) == []
}

fn compressed(number: Int, folder: Str = "a") -> Recording {
  Recording {
    ..recording(number, size: 6),
    path: "{folder}/{number}.flac",
    fingerprint: u64.wrap(100 + number),
  }
}

test "a removed recording's other form stays, with no weight, if it's now protected" {
  var book = thinned()
  book.protect(samples.everywhere([hour(0)]))
  expect take_in(edit book, [compressed(0)] + files([1, 3])) == Intake {}
  expect book.thin([]) == [] and weights(book) == [0, 3, 0, 1]
  expect book.entries[0].fate == :kept and book.entries[0].recording == compressed(0)
}

test "a shorter form that outlasts its removal goes again" {
  var book = ledger_of([calm, calm])
  shorter = Recording { ..compressed(0), span: span("2026-01-01T00:00:00Z", 4m) }
  expect take_in(edit book, [shorter, recording(1)]) == Intake {}
  expect book.thin([Merge { loser: 0, winner: 1 }]) == [0]
  expect take_in(edit book, [shorter, recording(1)]) == Intake {} and book.thin([]) == [0]
}

test "a longer form is protected by an event that only it reaches" {
  var book = ledger_of([calm])
  book.protect(samples.everywhere([span("2026-01-01T00:06:00Z", 0s)]))
  _ = take_in(edit book, [Recording { ..compressed(0), span: span("2026-01-01T00:00:00Z", 6m) }])
  expect Protection(book.periods).covers(book.entries[0].recording.span, book.entries[0].station)
}

test "a recording is protected if any of its files is, whichever is counted and came first" {
  forms = [recording(0), compressed(0), compressed(0, "b"), elsewhere(0)]
  longest = each(0..4)
  var found = copy forms
  found[longest].span = span("2026-01-01T00:00:00Z", 6m)
  found[longest].fingerprint = 999

  var book = Ledger()
  book.protect(samples.everywhere([span("2026-01-01T00:06:00Z", 0s)]))
  if each(true, false) { _ = take_in(edit book, [forms[each(0..4)]]) }
  _ = take_in(edit book, found)
  expect book.entries.size == 1
    and Protection(book.periods).covers(book.entries[0].recording.span, book.entries[0].station)
}

test "a survivor gets back the length that an earlier version took from it" {
  var book = Ledger()
  cut = Recording { ..recording(0), span: span("2026-01-01T00:00:00Z", 1m), fingerprint: 999 }
  book.add(cut)
  book.remember(0, recording(0))
  _ = take_in(edit book, [Recording { ..cut, fingerprint: each(999, 998, 0) }])
  expect book.entries[0].recording.span == hour(0)
}

test "both forms are one recording when they move together, or are new along with a copy" {
  var book = thinned()
  expect take_in(edit book, [compressed(1, "b"), elsewhere(1), recording(3)])
    == Intake { strays: [Stray { path: "b/1.flac", ledger_path: "b/1.wav", fate: :kept }] }
  book = Ledger()
  expect take_in(edit book, [recording(0), compressed(0, "b"), elsewhere(0)]).new_count == 1
  expect book.entries[0].recording == compressed(0, "b")
}

test "a copy of a survivor's WAV is still a copy after the survivor is compressed" {
  var book = thinned()
  for _ in 0..2 {
    expect take_in(edit book, [compressed(1), recording(3), elsewhere(1)])
      == Intake { strays: [Stray { path: "b/1.wav", ledger_path: "a/1.flac", fate: :kept }] }
  }
}

test "another hydrophone may use a folder that a survivor has left" {
  var book = thinned()
  expect take_in(edit book, [recording(3), elsewhere(1)]) == Intake {}
  expect take_in(edit book, [compressed(1), recording(3), elsewhere(1)]) == Intake { new_count: 1 }
}

test "a ledger that counted both forms keeps its counts, and its survivor can be compressed" {
  flac = Recording { ..compressed(0), path: each("a/0.flac", "a/0.wav.flac") }
  var book = ledger_of([calm])
  book.add(flac)
  book.classify(1, calm)
  expect take_in(edit book, [flac, recording(0)]) == Intake {} and weights(book) == [1, 1]
  expect take_in(edit book, [flac]) == Intake { missing: [0] }
  _ = book.thin([Merge { loser: 1, winner: 0 }])
  for _ in 0..2 {
    expect take_in(edit book, [flac]) == Intake {} and book.thin([]) == []
    expect book.entries[0].recording == flac and weights(book) == [2, 0]
  }
}

test "dead channels that swap places in the scan's order are told apart by their names" {
  var book = Ledger()
  for number, name in ["left.wav", "right.wav"] {
    book.add(Recording { ..recording(0), path: name, fingerprint: u64(number) })
  }

  found = [
    Recording { ..recording(0), path: "a_right.wav", fingerprint: 2 },
    Recording { ..recording(0), path: "b_left.wav", fingerprint: 3 },
  ]
  var either = OtherPrints()
  for file in 0..2 { either[file] = [0, 1] }
  expect take_in(edit book, found, either) == Intake {}
  expect book.entries.map(entry => entry.recording.path) == ["b_left.wav", "a_right.wav"]
}
