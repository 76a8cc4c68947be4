// What a ledger looks like to people and to their analysis scripts.
import csv
import printf
import system
import unicode
import ./conditions { Conditions, Direction, Season, Strength }
import ./ledger { Entry, Ledger, Recording }
import ./spans { Protection }

pub fn size_text(bytes: Int) -> Text { printf.format_size(bytes, :decimal) }

data Tally { recorded: Int = 0, kept: Int = 0, protected: Int = 0, weight: Int = 0, bytes: Int = 0 }

fn Tally.add(edit self, entry: Entry, protection: Protection) {
  @recorded += 1
  if entry.fate is not :kept { return }
  @kept += 1
  @weight += entry.weight
  @bytes += entry.recording.size
  if protection.covers(entry.recording.span) { @protected += 1 }
}

fn Tally.cells(self) -> List<Text> {
  [@recorded, @kept, @protected, @weight].map(count => count.with_commas()) + [size_text(@bytes)]
}

fn condition_cells(found: Conditions?) -> List<Text> {
  known = found else return ["unknown", "unknown", "unknown"]
  [known.season.name, known.direction.name, known.strength.name]
}

fn combinations() -> List<Conditions?> {
  var all = List<Conditions?>()
  for season in Season.all {
    for direction in Direction.all {
      for strength in Strength.all { all.push(Conditions { season, direction, strength }) }
    }
  }

  all.push(none)
  all
}

// A table with a row for each observed combination of conditions.
pub fn summary(book: Ledger) -> Text {
  protection = Protection(book.periods)
  var tallies = Map<Conditions?, Tally>(), total = Tally {}
  for entry in book.entries {
    tallies.get_or_insert(entry.conditions, Tally {}).add(entry, protection)
    total.add(entry, protection)
  }

  var rows: List<List<Text>> = [
    ["season", "direction", "strength", "recorded", "kept", "protected", "weight", "size"],
  ]
  for found in combinations() {
    if tallies.get(found) is some(tally) { rows.push(condition_cells(found) + tally.cells()) }
  }

  label: List<Text> = ["total", "", ""]
  rows.push(label + total.cells())
  unicode.format_table(rows, [:left, :left, :left, :right, :right, :right, :right, :right])
}

// A row for each survivor, in order of time. A path has the file's own bytes, UTF-8 or not.
pub fn weights_csv(book: Ledger) -> List<u8> {
  protection = Protection(book.periods)
  var survivors = book.entries.filter(entry => entry.fate is :kept)
  survivors.sort_by_int(entry => entry.recording.span.start.micros())

  var out = csv.Writer.for_programs(',', line_ending: :lf)
  out.write_row(weights_columns)
  for entry in survivors {
    Recording { path, span, size, .. } = entry.recording
    seconds = (span.end - span.start).float_seconds()
    cells: List<Text> = [
      path,
      "{entry.weight}",
      "{protection.covers(span)}",
      "{span.start}",
      "{seconds}",
      "{size}",
    ]
    out.write_row(cells + condition_cells(entry.conditions))
  }

  system.raw_name_bytes(out.take_text())
}

const weights_columns: List<Text> = [
  "path", "weight", "protected", "start", "seconds", "bytes", "season", "direction", "strength",
]
