// Reads the tide readings, and finds the conditions that a recording was made in.
import time
import ./conditions { Bearing, Conditions, Direction, Speed }
import ./sheets { BadRow, Sheet }
import ./spans { Span }
import ./stations { Roster, Station }

data Reading { at: Moment, conditions: Conditions }

// Each list is in order of time. The readings under none are shared by every station.
pub type Tides { by_station: Map<Station?, List<Reading>> }

// The rows may be in any order and may repeat, as they do when exports are joined.
pub fn Tides.parse(text: Str, flood: Bearing?, roster: Roster = :ignored) -> Tides {
  var sheet = Sheet(text)
  times = sheet.column("time")
  speeds = sheet.column("speed")
  directions = sheet.column("direction")
  station_names = sheet.optional_column("station")
  sheet.refuse_hidden_rows(times)

  var rows = Map<Station?, Map<Moment, Conditions>>()
  sheet.each_row(row => {
    at = sheets.moment(row.cell(times))
    station = roster.station_in(row.cell(station_names))
    (speed, direction) = (row.cell(speeds), row.cell(directions))
    if is_gap(speed) or is_gap(direction) { return }
    found = Conditions {
      season: conditions.season_of(time.date(at).month),
      direction: parse_direction(direction, flood),
      strength: conditions.strength_of(parse_speed(speed)),
    }

    if rows.get_or_insert(station, Map()).get_or_insert(at, found) != found {
      fail BadRow { reason: "an earlier row gives other conditions for the same time" }
    }
  })

  var by_station = Map<Station?, List<Reading>>()
  for station, by_time in rows {
    var readings = by_time.map((at, found) => Reading { at, conditions: found })
    readings.sort_by_int(reading => reading.at.micros())
    by_station[station] = readings
  }

  Tides { by_station }
}

fn is_gap(cell: Str) -> Bool { cell.is_empty() or cell.equals_no_case_ascii("nan") }

fn parse_speed(cell: Str) -> Speed {
  if cell.to_float() is some(number) and Speed.of(number) is some(speed) { return speed }
  fail BadRow { reason: "\"{cell}\" isn't a speed from 0 to 15 m/s" }
}

fn parse_direction(cell: Str, flood: Bearing?) -> Direction {
  if cell.to_float() is some(number) and Bearing.of(number) is some(heading) {
    bearing = flood else fail BadRow { reason: "a direction in degrees needs --flood-bearing" }
    return conditions.direction_of(heading, bearing)
  }

  Direction.from_name(cell.lower_ascii())
    else fail BadRow { reason: "\"{cell}\" isn't flood, ebb or degrees from 0 to 360" }
}

// A station's own reading comes first, even if a shared one is nearer.
pub fn Tides.conditions_during(self, span: Span, station: Str, max_gap: Duration) -> Conditions? {
  nearest_conditions(@by_station.get(station) else [], span, max_gap)
    else nearest_conditions(@by_station.get(none) else [], span, max_gap)
}

// Goes by the reading that's nearest to the middle of the span, or by the earlier of two. Returns
// none if that's more than `max_gap` away.
fn nearest_conditions(readings: [Reading], span: Span, max_gap: Duration) -> Conditions? {
  middle = span.middle()
  later = readings.partition_point(reading => reading.at <= middle)
  neighbors = readings[max(later - 1, 0)..min(later + 1, readings.size)]
  nearest = try neighbors.min_by(reading => (reading.at - middle).abs())
  if (nearest.at - middle).abs() <= max_gap { nearest.conditions } else { none }
}
