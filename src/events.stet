// Reads the list of events, and turns each into a protected period.
import ./protection { Period }
import ./sheets { BadRow }
import ./spans { Span }
import ./stations { Roster }

pub type Margin = Duration where it >= 0s, "can't be negative"

// An event with a blank end is an instant.
pub fn protected_periods(text: Str, margin: Margin, roster: Roster = :ignored) -> List<Period> {
  var periods = List<Period>()
  sheets.each_row(
    text,
    ["start", "end"],
    cells => {
      start = sheets.moment(cells[0])
      end = if cells[1].is_empty() { start } else { sheets.moment(cells[1]) }
      if end < start { fail BadRow { reason: "the event ends before it starts" } }
      span = Span { start: start - margin, end: end + margin }
      periods.push(Period { span, station: roster.station_in(cells[2]) })
    },
    optional: ["station"],
    time_column: "start",
  )

  periods
}
