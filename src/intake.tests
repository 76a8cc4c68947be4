import ./ledger { Merge }
import ./samples { calm, hour, ledger_of, recording, rough, weights }

// Hour 1 stands for the first three hours, and hour 3 for itself.
fn thinned() -> Ledger {
  var book = ledger_of([calm, calm, calm, rough])
  _ = book.thin([Merge { loser: 0, winner: 1 }, Merge { loser: 2, winner: 1 }])
  book
}

fn files(hours: [Int]) -> List<Recording> { hours.map(number => recording(number)) }

test "survivors keep their weights, and new recordings count once" {
  var book = thinned()
  expect take_in(edit book, files([1, 3, 4])) == Intake { new_count: 1 }
  expect take_in(edit book, files([1, 3, 4])) == Intake {}
  expect weights(book) == [0, 3, 0, 1, 1]
}

test "a removed recording that's back isn't counted twice, and goes again" {
  var book = thinned()
  expect take_in(edit book, files([0, 1, 3])) == Intake {}
  expect book.thin([]) == [0] and book == thinned()
}

test "one that's back and is now protected stays, with no weight" {
  var book = thinned()
  book.protect([hour(0)])
  expect take_in(edit book, files([1, 3]) + [recording(0, size: each(10, 11))]) == Intake {}
  expect book.thin([]) == [] and book.entries[0].fate == :kept and weights(book) == [0, 3, 0, 1]
}

test "another file at a removed one's path is left alone" {
  var book = thinned()
  expect take_in(edit book, files([1, 3]) + [recording(0, size: 11)])
    == Intake { strays: [Stray { path: "a/0.wav", counted_as: "a/0.wav" }] }
  expect book == thinned()
}

test "a survivor that isn't there is reported" {
  var book = thinned()
  expect take_in(edit book, files([3])) == Intake { missing: [1] }
}

test "late readings class what was waiting, and nothing else" {
  var book = ledger_of([calm, none, none])
  readings = "time,speed,direction\n2026-01-01T00:00:00Z,4,flood\n2026-01-01T01:00:00Z,4,flood"
  classify(edit book, Tides.parse(readings, none), 30m)
  expect book.entries.map(entry => entry.conditions) == [calm, rough, none]
}

fn elsewhere(number: Int) -> Recording { Recording { ..recording(number), path: "b/{number}.wav" } }

test "a survivor that's moved takes its weight along" {
  var book = thinned()
  expect take_in(edit book, [elsewhere(1), recording(3)]) == Intake {}
  expect book.entries[1].recording.path == "b/1.wav" and weights(book) == [0, 3, 0, 1]
}

test "a copy in another folder isn't counted, whether its original was kept or removed" {
  var book = thinned()
  number = each(0, 1)
  expect take_in(edit book, [elsewhere(number), recording(1), recording(3)])
    == Intake { strays: [Stray { path: "b/{number}.wav", counted_as: "a/{number}.wav" }] }
  expect book == thinned()
}

test "of two new copies, one is counted" {
  var book = Ledger()
  expect take_in(edit book, [recording(0), elsewhere(0)]).new_count == 1
}

test "after a combination's last survivor is written off, nothing of it that returns is removed" {
  var book = thinned()
  book.write_off(1, heir: 3)
  expect take_in(edit book, files([0, 1, 3])).strays.size == 2
  expect book.thin([]) == []
}
