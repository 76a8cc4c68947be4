// Why a run stops, in the words that it prints. Any other failure is an io.Error.
import ./stations { Station }

// An option or an input file is wrong.
pub data BadInput { message: Text }

// The archive isn't in a state to be thinned, and nothing has been changed.
pub type Refusal =
  | damaged_ledger
  | no_ledger
  | nested(other_ledger: Text)
  | ledger_lacks_recordings
  | ledger_lacks_events
  | ledger_lacks_stations
  | listed_elsewhere(sheet: Text, file: Text)
  | misplaced
  | survivors_missing
  | may_still_be_there
  | may_count_twice
  | no_heir(stations: List<Station>)  // It names none if the archive has none.

pub fn Refusal.message(self) -> Text {
  match self {
    :damaged_ledger =>
      "fairsample.ledger is damaged or is from a newer version: restore it from a backup"
    :no_ledger => "there's a weights.csv but no fairsample.ledger: restore the ledger, or rename weights.csv if this archive was never thinned"
    :nested(other_ledger) => "one archive can't be inside another: see {other_ledger}"
    :ledger_lacks_recordings => "fairsample.ledger has fewer recordings than weights.csv stands for: restore the latest ledger"
    :ledger_lacks_events => "weights.csv has protected recordings that fairsample.ledger has no event for: restore the latest ledger, give those events again, or pass --forget-events"
    :ledger_lacks_stations => "weights.csv has stations, but fairsample.ledger has none: restore the latest ledger, or pass --stations"
    :listed_elsewhere(sheet, file) => "{sheet} lists {file}, which this run would count as new: restore the ledger beside that weights.csv and thin its folder as its own archive, or rename that weights.csv if each file should count as one"
    :misplaced => "each new recording needs a station: keep all of its files in one folder at the top of the archive, other than (pooled)"
    :survivors_missing => "survivors are missing: put them back, or pass --write-off-missing"
    :may_still_be_there => "nothing was written off: run again when what was left alone is finished and readable, or, if it's of no use, keep it out of the tree for this one run"
    :may_count_twice => "nothing was written off: give the new file the survivor's folder and name, apart from its ending, or, if it's a different recording, keep it out of the tree for this one run"
    :no_heir([]) => "no recording is left to take the missing weights"
    :no_heir(names) => "no recording is left to take the missing weights at {names.join(", ")}"
  }
}
