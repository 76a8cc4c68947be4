import ./samples { span }
import ./sheets { BadSheet }

const header = "time,speed,direction\n"
const unsorted = """
  time,speed,direction
  2026-07-01T13:00:00Z,0.2,Ebb
  2026-07-01T10:00:00Z,3.0,110
  2026-07-01T12:00:00Z,NaN,
  2026-07-01T11:00:00Z,1.0,290
  2026-07-01T10:00:00Z,3.0,flood
  """

fn during(start: Str) -> Conditions? {
  Tides.parse(unsorted, 100.0).conditions_during(span("2026-07-01T{start}:00Z", 10m), "a", 30m)
}

test "the reading nearest to the middle decides, and a tie goes to the earlier" {
  expect during(each("09:25", "10:25"))
    == Conditions { season: :summer, direction: :flood, strength: :strong }
  expect during("10:26") == Conditions { season: :summer, direction: :ebb, strength: :weak }
  expect during("13:25") == Conditions { season: :summer, direction: :ebb, strength: :slack }
}

test "nothing is guessed before the readings, after them or in a gap" {
  expect during(each("09:24", "11:55", "13:26")) is none
  expect Tides.parse(header, none).conditions_during(span("2026-07-01T10:00:00Z", 1m), "a", 1h)
    is none
}

test "a reading that makes no sense is refused" {
  cells = each("-1,ebb", "250,ebb", "inf,ebb", "fast,ebb", "1,361", "1,north")
  expect Tides.parse("{header}2026-07-01T10:00:00Z,{cells}", 100.0) fails BadSheet { line: 2, .. }
}

test "degrees need the flood's bearing" {
  expect Tides.parse(unsorted, none) fails BadSheet {
    line: 3,
    reason: "a direction in degrees needs --flood-bearing",
  }
}

test "two readings for one time have to agree" {
  expect Tides.parse("{unsorted}\n2026-07-01T13:00:00Z,2,ebb", 100.0) fails BadSheet { line: 7, .. }
}

const station_header = "time,speed,direction,station\n"
const cell_names: List<Text> = ["", "a", "b"]

fn a_and_b() -> Roster { :only(Set.of(cell_names[1..])) }

test "two readings for one time conflict only if their stations are the same, or are ignored" {
  (first, second, roster) = (each(cell_names), each(cell_names), each(a_and_b(), Roster.ignored))
  text = "{station_header}2026-07-01T10:00:00Z,1,ebb,{first}\n2026-07-01T10:00:00Z,3,ebb,{second}\n"
  if first == second or roster is :ignored {
    expect Tides.parse(text, none, roster) fails BadSheet { line: 3, .. }
  } else {
    expect Tides.parse(text, none, roster).by_station.size == 2
  }
}

test "a misspelled station is refused, even in a gap" {
  text = "{station_header}2026-07-01T10:00:00Z,{each("1", "")},ebb,A\n"
  expect Tides.parse(text, none, a_and_b()) fails BadSheet {
    line: 2,
    reason: "there's no station named \"A\"",
  }
}

type Minute = Int where 0 <= it <= 20
type Cell = Int where 0 <= it <= 2  // a position in `cell_names`

test "a recording takes the reading that a search of every row gives" (
  rows: Map<(Minute, Cell), conditions.Strength>,
  middle: Minute,
  max_gap: Minute,
) {
  var text: Text = station_header, usable = List<((Bool, Int, Int), conditions.Strength)>()
  for (minute, cell), strength in rows {
    (name, gap) = (cell_names[cell], (minute - middle).abs())
    text.add("2026-07-01T10:{minute.zero_pad(2)}:00Z,{Int(strength)},ebb,{name}\n")
    if name != "b" and gap <= max_gap { usable.push(((name == "", gap, minute), strength)) }
  }

  instant = span("2026-07-01T10:{middle.zero_pad(2)}:00Z", 0s)
  expect Tides.parse(text, none, a_and_b()).conditions_during(instant, "a", 1m * max_gap)?.strength
    == usable.min_by(row => row.0)?.1
}
