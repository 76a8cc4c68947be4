import ./samples { at }

expect is_sound("a.wav")
  and is_sound("a.b.FLAC")
  and not is_sound("a.wav.md5")
  and not is_sound("wav")

test "only .wav and .flac endings are taken off, and the last one gives the form" {
  stem = each("a/x", "a/x.1", "a.wav/x", "x.wav.old", "x.flac2", "xwav")
  expect without_ending(stem + each("", ".wav", ".wav.flac", ".FLAC.Wav.wav")) == stem
  expect is_flac("{stem}.wav.flac") and not is_flac("{stem}.flac.wav")
}

test "the usual ways to put a time in a name" {
  name = each(
    "20260314T101500Z.wav",
    "SBW1234_20260314_101500.wav",
    "AMAR533.1.20260314T101500Z.wav",
    "berth-d-2026-03-14_10-15-00.flac",
    "2026-03-14T10:15:00Z.wav",
    "20260314101500.2.wav",
    "67120101_120000_20260314_101500.wav",
    "20260314T101500-20260314T102000.wav",
  )
  expect start_time(name) == at("2026-03-14T10:15:00Z")
}

expect start_time("ICLISTEN_20260314T101500.250Z.flac") == at("2026-03-14T10:15:00.250Z")
expect start_time("2023_01_20230114_101500.wav") == at("2023-01-14T10:15:00Z")

test "a doubtful name has no time" {
  name = each(
    "calibration.wav",
    "20260314.wav",
    "20260230T101500.wav",
    "20260314T241500.wav",
    "120260314T101500.wav",
    "20260314T1015001.wav",
    "20260314T101500-0400.wav",
    "20260314T101500-0400_01_02_192000.wav",
    "20260314T101500.5+01:00.wav",
    "20260314T101500_AM2.wav",
    "AST20260314T101500.wav",
    "AST_20260314T101500.Zone1.wav",
    "AST_20260314T061500_20260314T101500Z.wav",
    "AST_20260314061500_20260314101500Z.wav",
    "20260314T101500Z_20260315T101500.5Z.wav",
  )
  expect start_time(name) is none
}

test "a time that's marked as local has no start, however the mark is written" {
  stamp = each("20260314T101500", "2026-03-14 10.15.00", "20260314T101500-20260314T102000")
  fraction = each("", ".25", ",25", "_250")
  gap = each("", " ", "_", "-", ".")
  zone = if each(true, false) {
    "{each("", "UTC", "gmt")}{each("+", "-")}{each("04", "0330", "03:30", "03-30")}"
  } else {
    "{each("UTC-4", "GMT+1", "AST", "ADT", "nst", "EDT", "CEST", "AM", "pm", "local")}"
  }

  expect start_time("{stamp}{fraction}{gap}{zone}{each("", "_ch1")}.wav") is none
}

test "a counter, a channel or a site isn't taken for a zone, and a Z settles a doubt" {
  ending = each(
    "_01",
    "_0400",
    "-1",
    "-001",
    "_ch-01",
    "_UTC",
    "_east",
    "_AMAR",
    "_Tlocaltime",
    "Z-01",
    "Z_PM",
  )
  expect start_time("20260314T101500{ending}.wav") == at("2026-03-14T10:15:00Z")
}

test "no ending moves a time by a second" (ending: Text) {
  if start_time("20260314T101500.{ending}") is some(start) {
    expect 0s <= start - at("2026-03-14T10:15:00Z") <= 1s
  }
}

// Where in a name something shows that its time is local.
type Telling = anywhere | after_the_time | nowhere

table Piece      | text: Str     | tells: Telling {
  atlantic       | "AST"         | :anywhere
  newfoundland   | "ndt"         | :anywhere
  european       | "Cest"        | :anywhere
  local          | "Local"       | :anywhere
  localtime      | "LocalTime"   | :anywhere
  morning        | "AM"          | :after_the_time
  evening        | "pm"          | :after_the_time
  dotted_morning | "a.m."        | :after_the_time
  dotted_evening | "P.M."        | :after_the_time
  behind         | "UTC-4"       | :after_the_time
  ahead          | "gmt+01:00"   | :after_the_time
  spaced         | "UTC -4"      | :after_the_time
  underscored    | "GMT_-0400"   | :after_the_time
  universal      | "UTC"         | :nowhere
  unsigned       | "UTC_4"       | :nowhere
  longer_word    | "autc-4"      | :nowhere
  west           | "WEST"        | :nowhere
  coast          | "coast"       | :nowhere
  locality       | "locality"    | :nowhere
  recorder       | "AMAR"        | :nowhere
  camera         | "cam.m."      | :nowhere
  accented       | "Sud-Estérel" | :nowhere
  channel        | "ch1"         | :nowhere
}

table Gap    | text: Str {
  underscore | "_"
  space      | " "
  dash       | "-"
  dot        | "."
  bracket    | ") ("
  digit      | "_7"
  not_ascii  | "–"
}

type Pieces = List<(Piece, Gap)> where it.size <= 2

test "a name has its start unless it says that it's local, and has no Z" (
  leading: Pieces,
  trailing: Pieces,
) {
  (fraction, z) = (each("", ".900", ",900", "_900"), each("", "Z"))
  name = leading.map(((piece, gap)) => "{gap.text}{piece.text}").join("")
    + "_20260314T101500{fraction}{z}"
    + trailing.map(((piece, gap)) => "{gap.text}{piece.text}").join("")
    + ".wav"
  is_local = leading.any(((piece, _)) => piece.tells is :anywhere)
    or trailing.any(((piece, _)) => piece.tells is not :nowhere)
  start = at("2026-03-14T10:15:00Z") + if "{fraction}{z}" == ".900Z" { 900ms } else { 0s }
  expect start_time(name) == if is_local and z == "" { none } else { start }
}

// So many half days from the same moment, give or take a second.
data Offset { half_days: HalfDays, seconds: Nudge }
type HalfDays = Int where -2 <= it <= 2
type Nudge = Int where -1 <= it <= 1
type Offsets = List<Offset> where 1 <= it.size <= 3

test "the first of a name's times is its start, unless any two are more than a day apart" (
  offsets: Offsets,
) {
  times = offsets.map(one => at("2026-03-01T00:00:00Z") + 12h * one.half_days + 1s * one.seconds)
  (z, joint) = (each("", "Z"), each("_", "_to_", " (dep"))
  stamps = times.map(moment => "{moment}".replace("-", "").replace(":", "").replace(".000Z", z))
  name = stamps.join(joint) + ".wav"
  is_spread = times.any(one => times.any(other => one - other > 24h))
  expect start_time(name) == if is_spread { none } else { times[0] }
}

// Old ledgers have these starts, so none of them may change.
test "the apparent start overlooks all but the oldest marks, straight after the time" {
  name = each(
    "AST_20260314T101500.wav",
    "20260314T101500_ch1_AST.wav",
    "20260314T101500(UTC-4).wav",
    "20260314T101500_UTC -4.wav",
    "20260314T101500_localtime.wav",
    "20260314T101500 p.m..wav",
    "20260314T101500_AM2.wav",
    "20260314T101500_25_AST.wav",
    "20260314T101500_20270101T000000Z.wav",
  )
  expect apparent_start(name) == at("2026-03-14T10:15:00Z") and start_time(name) is none
}

test "those marks count after an end time, a fraction or separators, even inside a longer word" {
  between = each("", "_", ",", ".", ",25", "_250", " T", "-20260314T102000.5_")
  mark = each("-04", "+0330", "AST", "local", "pm", "GMT+1", "Estérel")
  name = "20260314T101500{between}{mark}.wav"
  expect apparent_start(name) is none and start_time(name) is none
}
