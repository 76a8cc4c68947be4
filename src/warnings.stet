// What a run says on standard error of the files and events that it finds.
import system
import ./intake { Intake }
import ./ledger { Ledger }
import ./protection { Protection }
import ./survey { Skipped }

pub fn warn(message: Str) { Log.line("fairsample: {system.unquoted_line(message)}") }

pub fn warn_of_skipped(skipped: [Skipped]) {
  for item in skipped { warn("left alone: {item.path}: {item.reason}") }
}

pub fn warn_of_intake(book: Ledger, taken: Intake) {
  for stray in taken.strays {
    reason: Text = match stray.fate {
      :kept => "it's already counted, as {stray.ledger_path}"
      :removed if stray.path == stray.ledger_path => "the recording at that path was thinned out and removed earlier, and this file isn't counted"
      :lost if stray.path == stray.ledger_path =>
        "the recording at that path was written off, and this file isn't counted"
      :removed => "its recording, {stray.ledger_path}, was thinned out"
      :lost => "its recording, {stray.ledger_path}, was written off"
    }

    warn("left alone: {stray.path}: {reason}")
  }

  for at in taken.missing { warn("missing: {book.entries[at].recording.path}") }
}

pub fn warn_of_late_events(book: Ledger, earlier: Protection) {
  now = Protection(book.periods)
  count = book.entries.count(entry => {
    span = entry.recording.span
    entry.fate is :removed
      and now.covers(span, entry.station)
      and not earlier.covers(span, entry.station)
  })

  if count > 0 {
    warn(
      "new events come too late for {count.with_noun("recording", "recordings")} that an earlier run removed"
    )
  }
}
