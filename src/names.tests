import ./samples { at }

expect is_sound("a.wav")
  and is_sound("a.b.FLAC")
  and not is_sound("a.wav.md5")
  and not is_sound("wav")

test "the usual ways to put a time in a name" {
  name = each(
    "20260314T101500Z.wav",
    "SBW1234_20260314_101500.wav",
    "AMAR533.1.20260314T101500Z.wav",
    "berth-d-2026-03-14_10-15-00.flac",
    "2026-03-14T10:15:00Z.wav",
    "20260314101500.2.wav",
    "67120101_120000_20260314_101500.wav",
    "20260314T101500-20260314T102000.wav",
  )
  expect start_time(name) == at("2026-03-14T10:15:00Z")
}

expect start_time("ICLISTEN_20260314T101500.250Z.flac") == at("2026-03-14T10:15:00.250Z")
expect start_time("2023_01_20230114_101500.wav") == at("2023-01-14T10:15:00Z")

test "a doubtful name has no time" {
  name = each(
    "calibration.wav",
    "20260314.wav",
    "20260230T101500.wav",
    "20260314T241500.wav",
    "120260314T101500.wav",
    "20260314T1015001.wav",
    "20260314T101500-0400.wav",
    "20260314T101500-0400_01_02_192000.wav",
    "20260314T101500.5+01:00.wav",
  )
  expect start_time(name) is none
}

test "a time that's marked as local has no start, however the mark is written" {
  stamp = each("20260314T101500", "2026-03-14 10.15.00", "20260314T101500-20260314T102000")
  fraction = each("", ".25", ",25", "_250")
  gap = each("", " ", "_", "-", ".")
  zone = if each(true, false) {
    "{each("", "UTC", "gmt")}{each("+", "-")}{each("04", "0330", "03:30", "03-30")}"
  } else {
    "{each("UTC-4", "GMT+1", "AST", "ADT", "nst", "EDT", "CEST", "AM", "pm", "local")}"
  }

  expect start_time("{stamp}{fraction}{gap}{zone}{each("", "_ch1")}.wav") is none
}

test "a counter, a channel or a site isn't taken for a zone, and a Z settles a doubt" {
  ending =
    each("_01", "_0400", "-1", "-001", "_ch-01", "_UTC", "_east", "_AMAR", "_AM2", "Z-01", "Z_PM")
  expect start_time("20260314T101500{ending}.wav") == at("2026-03-14T10:15:00Z")
}

test "no ending moves a time by a second" (ending: Text) {
  if start_time("20260314T101500.{ending}") is some(start) {
    expect 0s <= start - at("2026-03-14T10:15:00Z") <= 1s
  }
}
