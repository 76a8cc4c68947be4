// The command line. The comments on fields and cases are its help.
import cli
import settings
import ./conditions { Bearing }
import ./events { Margin }

// Thins a tree of underwater recordings to a budget, keeping events and a balanced sample of tides.
pub type Command =
  | plan(archive: cli.File, Options)  // show what would be kept, and change nothing
  | thin(archive: cli.File, Options)  // remove the rest, and write weights.csv
  | status(archive: cli.File)         // show what the last run kept

pub data Options {
  tides: cli.File,  // CSV with the columns time, speed (m/s), direction and optionally station
  events: EventFiles,  // CSV with the columns start, end and optionally station; every file counts
  budget: Budget,  // the most that the recordings may take, such as 500GB or 2TiB
  station_budget: Budget?,  // the most that any one station may keep, in this run
  margin: Margin = 30m,  // the time to protect before and after each event
  flood_bearing: Bearing?,  // the direction of the flood, if the readings give degrees
  max_gap: Margin = 30m,  // how far a tide reading may be from the middle of a recording
  forget_events: Bool,  // stop protecting earlier runs' events, unless they're given again
  write_off_missing: Bool,  // hand the weights of lost survivors to their neighbors
  stations: Bool,  // from now on, sample each folder at the top as a station of its own
  list: Bool,  // name each recording that goes
}

pub type EventFiles = List<cli.File> where it.size > 0

pub Command is cli.Cli

pub Options is cli.Cli {
  tides as "--tides FILE",
  events as "--events FILE",
  budget as "--budget SIZE",
  station_budget as "--station-budget SIZE",
  flood_bearing as "--flood-bearing DEGREES"
}

pub data Budget { bytes: Int }

// It needs a unit, since taking a forgotten one for bytes would remove nearly everything.
pub Budget is Shown, FromText {
  misfit = "must be a size with a unit, such as 500GB"

  fn text(self) -> Text { "{@bytes}B" }

  fn read(text: Str) -> Budget? {
    if not (try text.bytes.last()).is_letter() { return none }
    Budget { bytes: try settings.SizeBase.decimal.parse_size(text) }
  }
}

expect Budget.read("1.5TB")?.bytes == 1_500_000_000_000 and Budget.read("2KiB")?.bytes == 2048
expect Budget.read("0B")?.bytes == 0 and Budget.read("500") is none and Budget.read("-1GB") is none
