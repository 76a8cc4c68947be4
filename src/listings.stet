// Finds what other weights.csv files list. Once a thinned folder's ledger has gone, only they show
// that its recordings stand for more than themselves.
import csv
import file_details
import io
import system
import ./names
import ./store

// By its path in the archive without the ending, which of the sheets lists a file.
pub type Listed { pub readonly by_stem: Map<Text, Size>, sheets: List<Text> }

// `path` is open as `archive`, and `below` has the weights.csv files that its scan found.
pub fn read(path: Path, archive: io.Folder, below: [Text]) -> Listed {
  var listed = Listed { by_stem: Map(), sheets: [] }
  top = io.real_path(path)
  for sheet in below {
    file = archive.open(sheet) catch io.Error { reason: :denied | :missing, .. } { continue }
    listed.add(file, top, folder: "{top}/{sheet}/..")
  }

  if archive.exists(store.ledger_name) { return listed }
  for level, folder in store.folders_above(path) {
    sheet: Path = "{folder}/{store.weights_name}"
    if file_details.metadata(sheet, follow: false)?.kind != :file { continue }
    file = io.open(sheet) catch io.Error { reason: :denied | :missing, .. } { continue }
    listed.add(file, top, folder: top + "/..".repeat(level + 1))
  }

  listed
}

// Returns the name of a weights.csv that lists this file, in either form.
pub fn Listed.sheet_for(self, path: Str) -> Str? {
  claim (result is none) == not @by_stem.has(names.without_ending(path))

  @sheets[try @by_stem.get(names.without_ending(path))]
}

// `top` and the sheet's `folder` are absolute paths, with no links in them.
fn Listed.add(edit self, sheet: io.File, top: Str, folder: Str) {
  inside = resolve(top, "") + "/"
  @sheets.push(sheet.name)
  each_path(sheet, cell => {
    if names.is_sound(cell) and resolve(folder, cell).strip_prefix(inside) is some(path) {
      @by_stem[names.without_ending(path)] = @sheets.size - 1
    }
  })
}

// Returns where `path` leads from `folder`, with a slash before each name. So the root is "".
fn resolve(folder: Str, path: Str) -> Text {
  joined: Text = if path.starts_with("/") { path } else { "{folder}/{path}" }
  var resolved = ""
  for name in joined.split('/') {
    match name {
      "" | "." => {}
      ".." => resolved.truncate(resolved.find_last('/') else 0)
      else => resolved.add("/{name}")
    }
  }

  resolved
}

// This isn't `sheets.each_row`, since a path has to keep its spaces and its own bytes, and a row
// that's been spoiled mustn't hide the ones after it.
fn each_path(sheet: io.File, handle: fn(Str)) {
  var lines = sheet.reader(), rows = csv.line_reader(',')
  rows.reread_after_error = true
  if not next_row(edit lines, edit rows) { return }
  headings = rows.row.map(heading => heading.trim().lower_ascii())
  column = headings.find("path") else return
  if not headings.has("weight") { return }

  while next_row(edit lines, edit rows) {
    if rows.row.get(column) is some(cell) { handle(cell) }
  }
}

// Moves on to the next valid row, and returns false if there's none.
fn next_row(edit lines: io.Reader, edit rows: csv.LineReader) -> Bool {
  loop {
    step = if rows.reread_next() is some(again) {
      again
    } else if lines.read_until('\n') is some(line) {
      rows.add_line(system.decode_file_name(line) + "\n")
    } else if rows.is_mid_row() {
      rows.end()
    } else {
      return false
    }

    if step is :row { return true }
  }
}
