// What the two CSV inputs have in common: named columns, times, and errors that give a line.
import csv
import system
import time

pub data BadRow { reason: Text }
pub data BadSheet { line: Int, reason: Text }

// Calls `handle` with each row's cells, trimmed and in the order of `columns`. Every one of those
// columns has to be there, so that a misspelled heading isn't taken for a column of blanks. The
// cells of the `optional` columns follow, and are blank if there's no such column. If there's a
// `time_column`, a line with a time there mustn't be part of another row's cell.
pub fn each_row(
  text: Str,
  columns: [Str],
  handle: fn([Text]) fails BadRow,
  optional: [Str] = [],
  time_column: Str? = none,
) {
  var reader = csv.named_reader(text, ',') catch e { fail malformed(e) }
  reader.rename_columns(name => name.trim().lower_ascii()) catch e { fail malformed(e) }
  positions = columns.map(column => {
    reader.names.find_where(name => name == column)
      else fail BadSheet { line: 1, reason: "there's no column named {column}" }
  })

  if reader.names.find_where(name => name == time_column) is some(at) {
    refuse_hidden_rows(text, at)
  }

  optional_positions = optional.map(column => reader.names.find_where(name => name == column))
  while reader.next() catch e { fail malformed(e) } {
    var cells: List<Text> = positions.map(at => copy reader.row[at].trim())
    for position in optional_positions {
      cells.push(if position is some(at) { reader.row[at].trim() } else { "" })
    }

    handle(cells) catch e { fail BadSheet { line: reader.line, reason: e.reason } }
  }
}

// A lone quote on each of two rows is valid CSV for one cell, which takes in the rows between them.
fn refuse_hidden_rows(text: Str, time_position: Size) {
  if not text.has('"') { return }
  var rows = csv.line_reader(','), row_line = 0
  rows.max_row_bytes = system.no_limit
  for index, line in text.lines() {
    if not rows.is_mid_row() {
      if line.bytes.count(byte => byte == '"') % 2 == 0 { continue }  // It leaves no quote open.
      row_line = index + 1
    } else if line.split(',').get(time_position) is some(cell)
        and time.parse(cell.trim()) is not none {
      fail BadSheet {
        line: index + 1,
        reason: "this looks like a row, but it begins inside quotes from line {row_line}, as after a ditto mark",
      }
    }

    if rows.add_line(line) is :invalid(_) { return }  // `each_row` goes on to say why.
  }
}

fn malformed(e: csv.ParseError) -> BadSheet {
  BadSheet { line: e.line, reason: "{e.kind.message()}" }
}

pub fn moment(cell: Str) -> Moment {
  time.parse(cell) else fail BadRow { reason: "\"{cell}\" isn't a time like 2026-03-14T10:15:00Z" }
}
