import ./samples { span }
import ./sheets { BadSheet }

const header = "time,speed,direction\n"
const unsorted = """
  time,speed,direction
  2026-07-01T13:00:00Z,0.2,Ebb
  2026-07-01T10:00:00Z,3.0,110
  2026-07-01T12:00:00Z,NaN,
  2026-07-01T11:00:00Z,1.0,290
  2026-07-01T10:00:00Z,3.0,flood
  """

fn during(start: Str) -> Conditions? {
  Tides.parse(unsorted, 100.0).conditions_during(span("2026-07-01T{start}:00Z", 10m), 30m)
}

test "the reading nearest to the middle decides, and a tie goes to the earlier" {
  expect during(each("09:25", "10:25"))
    == Conditions { season: :summer, direction: :flood, strength: :strong }
  expect during("10:26") == Conditions { season: :summer, direction: :ebb, strength: :weak }
  expect during("13:25") == Conditions { season: :summer, direction: :ebb, strength: :slack }
}

test "nothing is guessed before the readings, after them or in a gap" {
  expect during(each("09:24", "11:55", "13:26")) is none
  expect Tides.parse(header, none).conditions_during(span("2026-07-01T10:00:00Z", 1m), 1h) is none
}

test "a reading that makes no sense is refused" {
  cells = each("-1,ebb", "250,ebb", "inf,ebb", "fast,ebb", "1,361", "1,north")
  expect Tides.parse("{header}2026-07-01T10:00:00Z,{cells}", 100.0) fails BadSheet { line: 2, .. }
}

test "degrees need the flood's bearing" {
  expect Tides.parse(unsorted, none) fails BadSheet {
    line: 3,
    reason: "a direction in degrees needs --flood-bearing",
  }
}

test "two readings for one time have to agree" {
  expect Tides.parse("{unsorted}\n2026-07-01T13:00:00Z,2,ebb", 100.0) fails BadSheet { line: 7, .. }
}
