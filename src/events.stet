// Reads the list of events, and turns each into a protected period.
import ./protection { Period }
import ./sheets { BadRow, Sheet }
import ./spans { Span }
import ./stations { Roster }

pub type Margin = Duration where it >= 0s, "can't be negative"

// An event with a blank end is an instant.
pub fn protected_periods(text: Str, margin: Margin, roster: Roster = :ignored) -> List<Period> {
  var sheet = Sheet(text)
  (starts, ends) = (sheet.column("start"), sheet.column("end"))
  station_names = sheet.optional_column("station")
  sheet.refuse_hidden_rows(starts)

  var periods = List<Period>()
  sheet.each_row(row => {
    start = sheets.moment(row.cell(starts))
    end = if row.cell(ends).is_empty() { start } else { sheets.moment(row.cell(ends)) }
    if end < start { fail BadRow { reason: "the event ends before it starts" } }
    span = Span { start: start - margin, end: end + margin }
    periods.push(Period { span, station: roster.station_in(row.cell(station_names)) })
  })

  periods
}
