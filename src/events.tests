import ./samples { span }
import ./sheets { BadSheet }

test "the margin goes on both sides of an event or an instant" {
  text = """
    Note, Start ,End
    "porpoise, close",2026-03-14T10:00:00Z,
    turbine start, 2026-03-14T08:00:00-04:00 ,2026-03-14T13:00:00Z
    """
  expect protected_periods(text, 30m)
    == samples.everywhere([span("2026-03-14T09:30:00Z", 1h), span("2026-03-14T11:30:00Z", 2h)])
}

test "a list may have no events, but not no headings" {
  expect protected_periods("start,end\n", 0s) == []
  expect protected_periods("", 0s) fails BadSheet { line: 1, .. }
  expect protected_periods("start,stop\n", 0s) fails BadSheet {
    line: 1,
    reason: "there's no column named end",
  }
}

test "an event that can't be read is never skipped" {
  row = each(
    "2026-03-14T10:00:00,",
    ",2026-03-14T10:00:00Z",
    "2026-03-14T10:00:00Z,soon",
    "2026-03-14T10:00:00Z,2026-03-14T09:00:00Z",
    "2026-03-14T10:00:00Z",
  )
  expect protected_periods("start,end\n{row}\n", 1h) fails BadSheet { line: 2, .. }
}

test "an event may last until the end of the calendar" {
  periods = protected_periods("start,end\n2026-01-01T00:00:00Z,9999-12-31T23:59:59Z\n", 1h)
  expect protection.Protection(periods).covers(span("2500-01-01T00:00:00Z", 5m), "a")
}
