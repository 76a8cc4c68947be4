// Notices a ledger that was restored from too old a backup. A run saves its ledger first, so
// weights.csv never knows more than the latest one does.
import io
import time
import ./failures { Refusal }
import ./ledger { Ledger }
import ./protection { Protection }
import ./sheets { BadSheet, Sheet }
import ./spans { Span }
import ./stations { Station, pooled }
import ./store

// What weights.csv says of the run that wrote it.
pub type LastRun {
  recorded: i128 = 0,
  protected: List<(Span, Station)> = [],
  names_pooled: Bool = false,
}

pub fn LastRun.read(archive: io.Folder) -> LastRun {
  var last = LastRun {}
  saved = archive.read(store.weights_name) catch io.Error { reason: :missing, .. } { return last }

  // A spreadsheet may have saved it in another form. What can't be read shows nothing either way.
  last.add_rows(saved.utf8_lossy()) catch BadSheet(_) {}
  last
}

fn LastRun.add_rows(edit self, text: Str) {
  var sheet = Sheet(text)
  (weights, protections) = (sheet.column("weight"), sheet.column("protected"))
  (starts, lengths) = (sheet.column("start"), sheet.column("seconds"))
  station_names = sheet.optional_column("station")
  sheet.each_row(row => {
    station = row.cell(station_names)
    if station == pooled { @names_pooled = true }
    @recorded += row.cell(weights).to_int() else 0
    if row.cell(protections).equals_no_case_ascii("true")
        and span_of(row.cell(starts), row.cell(lengths)) is some(span) {
      @protected.push((span, if station.is_empty() { pooled } else { station }))
    }
  })
}

fn span_of(start_cell: Str, seconds_cell: Str) -> Span? {
  start = try time.parse(start_cell)
  length = try Duration.from_float_seconds(try seconds_cell.to_float())
  if length < 0s { none } else { Span { start, end: start + length } }
}

// The survivors of the months that it lacks would be taken for all that was recorded in them.
pub fn LastRun.check_recordings(self, book: Ledger) {
  if book.entries.size < @recorded { fail Refusal.ledger_lacks_recordings }
}

// New recordings would be pooled for good. A row of any other station either fails the check above,
// or is in a column that someone added by hand.
pub fn LastRun.check_stations(self, book: Ledger) {
  if @names_pooled and not book.has_stations { fail Refusal.ledger_lacks_stations }
}

pub fn LastRun.check_events(self, book: Ledger) {
  protection = Protection(book.periods)
  if not @protected.all(((span, station)) => protection.covers(span, station)) {
    fail Refusal.ledger_lacks_events
  }
}
