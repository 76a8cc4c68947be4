import ./events
import ./samples { hour }
import ./tides { Tides }

// What people type as a note. The last three aren't valid CSV by themselves.
table Note     | text: Str {
  blank        | ""
  plain        | "seal"
  quoted       | "\"seal, close\""
  quoted_ditto | "\"\"\"\""
  two_lines    | "\"seal,\nnear 2026-01-01T00:00:00Z\""
  ditto        | "\""
  unclosed     | "\"seal"
  inches       | "5\""
}

type Notes = List<Note> where it.size <= 5

// Each row has an hour of its own, and a note before or after its other cells.
fn sheet(headings: Str, cells: Str, notes: Notes, is_note_first: Bool) -> Text {
  line_end = each("\n", "\r\n")
  var text: Text = if is_note_first { "note,{headings}" } else { "{headings},note" }
  for number, note in notes {
    row = "{hour(number).start},{cells}"
    text.add(if is_note_first { "\n{note.text},{row}" } else { "\n{row},{note.text}" })
  }

  text.replace("\n", line_end)
}

// A first cell that runs over two lines leaves its row's time on a line that begins inside quotes.
fn may_be_refused(notes: Notes, is_note_first: Bool) -> Bool {
  notes.any(note => note is :ditto | :unclosed | :inches or (note is :two_lines and is_note_first))
}

test "whatever the notes, every event is read or the sheet is refused" (
  notes: Notes,
  is_note_first: Bool,
) {
  periods = events.protected_periods(sheet("start,end", "", notes, is_note_first), 0s) catch _ {
    expect may_be_refused(notes, is_note_first)
    return
  }

  expect periods.map(period => period.span.start)
    == List.filled_by(notes.size, number => hour(number).start)
}

test "whatever the notes, every tide reading is read or the sheet is refused" (
  notes: Notes,
  is_note_first: Bool,
) {
  readings = Tides.parse(
    sheet("time,speed,direction", "1,ebb", notes, is_note_first),
    none,
  ) catch _ {
    expect may_be_refused(notes, is_note_first)
    return
  }

  for number in 0..notes.size {
    expect readings.conditions_during(hour(number), "a", 5m) is not none
  }
}

test "the first hidden row is named, whatever else its quotes do to the sheet" {
  (first, second) = (hour(0).start, hour(1).start)
  text = each(
    "start,end,note\n\n{first},,\"\n {second} ,,seal\n{second},,\"\n",
    "start,end,note\n\n{first},,\"\n{second},,\"\n{second},,\"\n",
    "start,end,note\n\n{first},,\"\n{second},,never closed\n",
    "start,end,note\n\n{first},\",\n{second},\",\n",
    "\u{feff}\"start\",end,note\n\n{first},,\"\n{second},,\"a quoted note\"",
  )
  expect events.protected_periods(text, 0s) fails BadSheet {
    line: 4,
    reason: "this looks like a row, but it begins inside quotes from line 3, as after a ditto mark",
  }
}

test "a row can't hide in a heading, and a stray quote inside a cell hides none" {
  row = "{hour(0).start},,5\"\n"
  text = each("start,end,\"\n{row}", "start,end,note\n{row}{row}")
  expect events.protected_periods(text, 0s) fails BadSheet { line: 2, .. }
}

test "a note's later lines may have a time in another column, or among words" {
  time = hour(1).start
  note = each("\nx,{time},", "\n{time} or so,", "\n\n{time}")
  expect events.protected_periods("start,end,note\n{hour(0).start},,\"{note}\"\n", 0s).size == 1
}

test "no valid note keeps the rows below it from being checked" {
  note = each("a\r\r\nb", "a\rb", "\r", "a\n\u{feff}b", "\n\n", "a".repeat(2 << 20))
  dittos = "{hour(1).start},,\"\n".repeat(2)
  text = "start,end,note\n{hour(0).start},,\"{note}\"\n{dittos}"
  line = 4 + note.count("\n")
  expect events.protected_periods(text, 0s) fails BadSheet { line: line, .. }
}
