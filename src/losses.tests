import ./samples { calm, hour, ledger_of, recording, rough, stations_of, weights }

test "the weight goes to the nearest sampled survivor of the same conditions" {
  var book = ledger_of([calm, calm, rough, calm, calm, calm])
  book.protect(samples.everywhere([hour(3)]))
  write_off(edit book, [4, 5])
  expect weights(book) == [1, 3, 1, 1, 0, 0] and book.entries[4].fate == :lost
}

test "or else to a protected one, or else to any" {
  var book = ledger_of([calm, rough, calm])
  book.protect(samples.everywhere([hour(0)]))
  write_off(edit book, [2])
  expect weights(book) == [2, 1, 0]
  write_off(edit book, [0])
  expect weights(book) == [0, 3, 0]
  expect write_off(edit book, [1]) fails Refusal.no_heir([])
}

test "nearest goes by time, on either side, whatever order they were counted in" {
  var book = Ledger()
  for number in [9, 5, 1, 4, 0, 2] { book.add(recording(number)) }
  write_off(edit book, [3, 5])
  expect weights(book) == [1, 2, 2, 0, 1, 0]
}

test "the heir is of the same station, though another's is nearer and has the same conditions" {
  var book = stations_of([("a", calm), ("a", rough), ("b", calm), ("a", calm)])
  write_off(edit book, [3])
  expect weights(book) == [2, 1, 1, 0]
  write_off(edit book, [0])
  expect weights(book) == [0, 3, 1, 0]
  expect write_off(edit book, [1]) fails Refusal.no_heir(["a"])
}
