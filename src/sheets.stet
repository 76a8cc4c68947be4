// Reads a CSV by the names of its columns, with errors that give a line.
import csv
import system
import time

pub data BadRow { reason: Text }
pub data BadSheet { line: Int, reason: Text }

// A CSV whose headings have been read. They match whatever their case and the spaces around them.
pub type Sheet { text: Str, reader: csv.Reader }

// The position is none for an optional column that the sheet lacks.
pub type Column { position: Size? }

pub type Row { cells: [Text] }

pub fn Sheet.new(text: Str) -> Sheet {
  var reader = csv.named_reader(text, ',') catch e { fail malformed(e) }
  reader.rename_columns(name => name.trim().lower_ascii()) catch e { fail malformed(e) }
  Sheet { text, reader }
}

// It has to be there, so that a misspelled heading isn't taken for a column of blanks.
pub fn Sheet.column(self, name: Str) -> Column {
  column = @optional_column(name)
  if column.position is none {
    fail BadSheet { line: 1, reason: "there's no column named {name}" }
  }

  column
}

pub fn Sheet.optional_column(self, name: Str) -> Column {
  Column { position: @reader.names.find_where(heading => heading == name) }
}

pub fn Sheet.each_row(edit self, handle: fn(Row) fails BadRow) {
  while @reader.next() catch e { fail malformed(e) } {
    handle(Row { cells: @reader.row }) catch e {
      fail BadSheet { line: @reader.line, reason: e.reason }
    }
  }
}

// It's trimmed, and is blank if the sheet lacks the column.
pub fn Row.cell(self, column: Column) -> Str {
  if column.position is some(at) { @cells[at].trim() } else { "" }
}

// Fails if a line that has a time in this column is part of another row's cell. A lone quote on
// each of two rows is valid CSV for one cell, which takes in the rows between them.
pub fn Sheet.refuse_hidden_rows(self, times: Column) {
  time_position = times.position else return
  if not @text.has('"') { return }
  var rows = csv.line_reader(','), row_line = 0
  rows.max_row_bytes = system.no_limit
  for index, line in @text.lines() {
    if not rows.is_mid_row() {
      if line.bytes.count(byte => byte == '"') % 2 == 0 { continue }  // It leaves no quote open.
      row_line = index + 1
    } else if line.split(',').get(time_position) is some(cell)
        and time.parse(cell.trim()) is not none {
      fail BadSheet {
        line: index + 1,
        reason: "this looks like a row, but it begins inside quotes from line {row_line}, as after a ditto mark",
      }
    }

    if rows.add_line(line) is :invalid(_) { return }  // `each_row` goes on to say why.
  }
}

fn malformed(e: csv.ParseError) -> BadSheet {
  BadSheet { line: e.line, reason: "{e.kind.message()}" }
}

pub fn moment(cell: Str) -> Moment {
  time.parse(cell) else fail BadRow { reason: "\"{cell}\" isn't a time like 2026-03-14T10:15:00Z" }
}
