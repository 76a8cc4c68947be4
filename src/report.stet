// What a ledger or a plan looks like to people and to their analysis scripts.
import csv
import printf
import system
import unicode
import ./conditions { Conditions, Direction, Season, Strength }
import ./ledger { Entry, Ledger, Recording }
import ./planning { Plan }
import ./protection { Protection }
import ./rules
import ./stations { Station, pooled }

pub fn size_text(bytes: Int) -> Text { printf.format_size(bytes, :decimal) }

data Tally { recorded: Int = 0, kept: Int = 0, protected: Int = 0, weight: Int = 0, bytes: Int = 0 }

fn Tally.add(edit self, entry: Entry, protection: Protection) {
  @recorded += 1
  if entry.fate is not :kept { return }
  @kept += 1
  @weight += entry.weight
  @bytes += entry.recording.size
  if protection.covers(entry.recording.span, entry.station) { @protected += 1 }
}

fn Tally.cells(self) -> List<Text> {
  [@recorded, @kept, @protected, @weight].map(count => count.with_commas()) + [size_text(@bytes)]
}

fn condition_cells(found: Conditions?) -> List<Text> {
  known = found else return ["unknown", "unknown", "unknown"]
  [known.season.name, known.direction.name, known.strength.name]
}

// In the table's order, with none last for the recordings that have no tide reading.
fn all_conditions() -> List<Conditions?> {
  var all = List<Conditions?>()
  for season in Season.all {
    for direction in Direction.all {
      for strength in Strength.all { all.push(Conditions { season, direction, strength }) }
    }
  }

  all.push(none)
  all
}

data StationTally { by_conditions: Map<Conditions?, Tally> = Map(), total: Tally = Tally {} }

fn StationTally.rows(self) -> List<List<Text>> {
  var rows = List<List<Text>>()
  for found in all_conditions() {
    if @by_conditions.get(found) is some(tally) {
      rows.push(condition_cells(found) + tally.cells())
    }
  }

  rows.push(["total", "", ""] + @total.cells())
  rows
}

// A table with a row for each observed combination of conditions, at each station.
pub fn summary(book: Ledger) -> Text {
  protection = Protection(book.periods)
  var tallies = Map<Station, StationTally>(), total = Tally {}
  for entry in book.entries {
    edit station = tallies.get_or_insert(entry.station, StationTally {})
    station.by_conditions.get_or_insert(entry.conditions, Tally {}).add(entry, protection)
    station.total.add(entry, protection)
    total.add(entry, protection)
  }

  headings: List<Text> = [
    "season", "direction", "strength", "recorded", "kept", "protected", "weight", "size",
  ]
  alignments: List<unicode.Align> = [:left, :left, :left, :right, :right, :right, :right, :right]
  if not book.has_stations {
    return unicode.format_table(
      [headings] + (tallies.get(pooled) else StationTally {}).rows(),
      alignments,
    )
  }

  var rows: List<List<Text>> = [["station"] + headings]
  for station in tallies.entry_list().sorted_by(station => system.raw_name_bytes(station.key)) {
    name = printf.replace_control_chars(station.key)
    for row in station.value.rows() { rows.push([name] + row) }
  }

  rows.push(["total", "", "", ""] + total.cells())
  unicode.format_table(rows, [:left] + alignments)
}

// What `plan` prints, and `thin` too before it removes anything.
pub fn plan_text(plan: Plan, lists_files: Bool) -> Text {
  var text = "", freed = 0
  for at in plan.doomed {
    recording = plan.book.entries[at].recording
    freed += recording.size
    if lists_files {
      text.add("remove {printf.replace_control_chars(recording.path)}\n")
    }
  }

  text.add(summary(plan.book))
  text.add("{plan.new_count.with_commas()} new, {plan.doomed.size.with_commas()} to remove")
  text + " ({size_text(freed)})\n"
}

// A path has the file's own bytes, UTF-8 or not.
pub fn weights_csv(book: Ledger) -> List<u8> {
  // This ties the bytes that are saved to the claims on `weights_text`.
  claim result == system.raw_name_bytes(weights_text(book))

  system.raw_name_bytes(weights_text(book))
}

fn weights_text(book: Ledger) -> Text {
  // A CSV reader finds the headings, a true row for each survivor, and nothing else.
  spec sheet = csv.table_of(result, ',')
  claim csv.is_table(result, ',', system.no_limit)
  claim sheet.size == 1 + survivors(book).size
    and rules.is_weights_heading(sheet[0], book.has_stations)
    and every at, entry in survivors(book) {
      rules.is_weights_row(sheet[1 + at], entry, book.periods, book.has_stations)
    }

  protection = Protection(book.periods)
  listed = survivors(book)
  var out = csv.Writer.for_programs(',', line_ending: :lf)
  headings = weights_headings(book.has_stations)
  out.write_row(headings)
  spec var written: List<List<Text>> = [headings]
  proof csv.written_table_grows(out.pending_text(), "", written, 0, out)
  for at, entry in listed {
    invariant written.size == 1 + at and written[0] == headings
    invariant every i in 0..at {
      rules.is_weights_row(
        written[1 + i].map(cell => cell.bytes),
        listed[i],
        book.periods,
        book.has_stations,
      )
    }

    invariant out.separator_byte() == ',' and not out.escapes_formulas()
    invariant csv.is_written_table(out.pending_text(), written, ',', false)

    row = weights_row(entry, protection, book.has_stations)
    spec before = out.pending_text()
    out.write_row(row)
    proof row_extends_table(before, written, row, out)
    spec written += [row]
  }

  proof csv.written_table_reads_back(out.pending_text(), written, ',', false)
  out.take_text()
}

proof fn row_extends_table(before: [u8], rows: [List<Text>], row: List<Text>, out: csv.Writer) {
  require out.separator_byte() == ',', not out.escapes_formulas()
  require csv.is_written_table(before, rows, ',', false),
    csv.appends_row(out.pending_text(), before, row, out)
  claim csv.is_written_table(out.pending_text(), rows + [row], ',', false)

  csv.written_table_grows(out.pending_text(), before, rows + [row], rows.size, out)
}

// In order of time.
fn survivors(book: Ledger) -> List<Entry> {
  claim is_permutation(result, book.entries.filter(entry => entry.fate is :kept))
  claim result.sum(entry => entry.weight) == book.entries.size

  var kept = book.entries.filter(entry => entry.fate is :kept)
  kept.sort_by_int(entry => entry.recording.span.start.micros())
  kept
}

fn weights_row(entry: Entry, protection: Protection, has_stations: Bool) -> List<Text> {
  claim rules.is_weights_row(
    result.map(cell => cell.bytes),
    entry,
    protection.periods,
    has_stations,
  )

  Recording { path, span, size, .. } = entry.recording
  seconds = (span.end - span.start).float_seconds()
  var cells: List<Text> = [
    path,
    "{entry.weight}",
    "{protection.covers(span, entry.station)}",
    "{span.start}",
    "{seconds}",
    "{size}",
  ]
  cells.append(condition_cells(entry.conditions))
  if has_stations { cells.push(entry.station) }
  cells
}

fn weights_headings(has_stations: Bool) -> List<Text> {
  var headings: List<Text> = [
    "path", "weight", "protected", "start", "seconds", "bytes", "season", "direction", "strength",
  ]
  if has_stations { headings.push("station") }
  headings
}
