import ./events
import ./samples { hour }
import ./tides { Tides }

// What people type as a note. The last three aren't valid CSV by themselves.
table Note     | text: Str {
  blank        | ""
  plain        | "seal"
  quoted       | "\"seal, close\""
  quoted_ditto | "\"\"\"\""
  two_lines    | "\"seal,\nnear 2026-01-01T00:00:00Z\""
  ditto        | "\""
  unclosed     | "\"seal"
  inches       | "5\""
}

type Notes = List<Note> where it.size <= 5

// Each row has an hour of its own, and a note before or after its other cells.
fn sheet(headings: Str, cells: Str, notes: Notes, is_note_first: Bool) -> Text {
  line_end = each("\n", "\r\n")
  var text: Text = if is_note_first { "note,{headings}" } else { "{headings},note" }
  for number, note in notes {
    row = "{hour(number).start},{cells}"
    text.add(if is_note_first { "\n{note.text},{row}" } else { "\n{row},{note.text}" })
  }

  text.replace("\n", line_end)
}

// A first cell that runs over two lines leaves its row's time on a line that begins inside quotes.
fn may_be_refused(notes: Notes, is_note_first: Bool) -> Bool {
  notes.any(note => note is :ditto | :unclosed | :inches or (note is :two_lines and is_note_first))
}

test "whatever the notes, every event is read or the sheet is refused" (
  notes: Notes,
  is_note_first: Bool,
) {
  periods = events.protected_periods(sheet("start,end", "", notes, is_note_first), 0s) catch _ {
    expect may_be_refused(notes, is_note_first)
    return
  }

  expect periods.map(period => period.span.start)
    == List.filled_by(notes.size, number => hour(number).start)
}

test "whatever the notes, every tide reading is read or the sheet is refused" (
  notes: Notes,
  is_note_first: Bool,
) {
  readings = Tides.parse(
    sheet("time,speed,direction", "1,ebb", notes, is_note_first),
    none,
  ) catch _ {
    expect may_be_refused(notes, is_note_first)
    return
  }

  for number in 0..notes.size {
    expect readings.conditions_during(hour(number), "a", 5m) is not none
  }
}
