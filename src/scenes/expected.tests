// The tables and warnings that several scenes expect.

// The table for recordings that are all of a weak flood and unprotected.
pub fn weak_flood(recorded: Int, kept: Int, bytes: Int) -> Text {
  counts = "{recorded}     {kept}          0       {recorded}  {bytes} B"
  """
    season  direction  strength  recorded  kept  protected  weight   size
    winter  flood      weak             {counts}
    total                               {counts}

    """
}

pub fn left_alone(file: Str, counted_as: Str) -> Text {
  "fairsample: left alone: {file}: it's already counted, as {counted_as}\n"
}

pub fn not_counted(file: Str, because: Str) -> Text {
  "fairsample: left alone: {file}: the recording at that path was {because}, and this file isn't counted\n"
}

pub fn no_longer_kept(file: Str, ledger_path: Str, fate: Str) -> Text {
  "fairsample: left alone: {file}: its recording, {ledger_path}, was {fate}\n"
}

pub fn no_clear_time(file: Str) -> Text {
  "fairsample: left alone: {file}: its name has no clear UTC time, such as 20260314T101500Z\n"
}

pub fn over_cap(station: Str, excess: Str) -> Text {
  "fairsample: what has to be kept at {station} is {excess} over the station budget\n"
}
