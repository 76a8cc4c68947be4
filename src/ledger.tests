import sim
import tasks
import ./samples { calm, hour, ledger_of, record, rough, stations_of, weights }

test "a weight is carried from one thinning to the next" {
  var book = ledger_of([calm, calm, rough])
  expect book.thin([Merge { loser: 0, winner: 1 }]) == [0]
  record(edit book, calm)
  expect book.thin([Merge { loser: 1, winner: 3 }]) == [1]
  expect weights(book) == [0, 0, 1, 3]
}

test "a merge that would break a rule is stopped" {
  sim.allow_panics(1)
  var book = ledger_of([calm, calm, calm, rough, none, none])
  book.protect(samples.everywhere([hour(2)]))
  _ = book.thin([Merge { loser: 0, winner: 1 }])
  merge = Merge { loser: each(0..7), winner: each(0..7) }
  expect tasks.isolated(() => {
    var trial = copy book
    trial.thin([merge])
  }) fails tasks.StopReport { .. }
}

test "neither a merge nor a write-off may cross stations" {
  sim.allow_panics(1)
  is_merge = each(true, false)
  expect tasks.isolated(() => {
    var book = stations_of([("a", calm), ("b", calm)])
    if is_merge {
      _ = book.thin([Merge { loser: 0, winner: 1 }])
    } else {
      book.write_off(0, heir: 1)
    }
  }) fails tasks.StopReport { .. }
}

test "a period that's given again is remembered once" {
  var book = Ledger()
  book.protect(samples.everywhere([hour(1), hour(2)]))
  book.protect(samples.everywhere([hour(2), hour(3)]))
  expect book.periods == samples.everywhere([hour(1), hour(2), hour(3)])
}
