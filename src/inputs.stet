// Reads the events and the tides from the files that the command line names.
import io
import ./events
import ./failures { BadInput }
import ./ledger { Ledger }
import ./options { Options }
import ./protection { Period }
import ./rules
import ./sheets { BadSheet }
import ./stations { Roster }
import ./survey
import ./tides { Tides }

pub fn roster_of(archive: io.Folder, book: Ledger) -> Roster {
  if not book.has_stations { return :ignored }
  var names = survey.station_folders(archive)
  for entry in book.entries { names.add(entry.station) }
  :only(names)
}

// Returns the periods of every events file, and the tide readings.
pub fn read(given: Options, roster: Roster) -> (List<Period>, Tides) {
  claim if succeeds {
    every file in given.events { rules.has_events_of(file.path(), given.margin, result.0) }
  }

  var periods = List<Period>()
  for file in given.events {
    more = events.protected_periods(
      read_sheet(file.path()),
      given.margin,
      roster,
    ) catch BadSheet(e) {
      fail bad_sheet("{file}", e)
    }

    periods.append(more)
  }

  readings = Tides.parse(
    read_sheet(given.tides.path()),
    given.flood_bearing,
    roster,
  ) catch BadSheet(e) {
    fail bad_sheet("{given.tides}", e)
  }

  (periods, readings)
}

fn read_sheet(file: Path) -> Text {
  io.read_text(file) catch e { fail BadInput { message: e.unquoted() } }
}

fn bad_sheet(name: Str, e: BadSheet) -> BadInput {
  BadInput { message: "{name}: line {e.line}: {e.reason}" }
}
