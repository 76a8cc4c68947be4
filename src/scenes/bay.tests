// What the scenes share: an archive named bay on a simulated machine, and ways to change it, to run
// the real main on it and to read what that wrote.
import codec
import csv
import file_details
import io
import server/scenarios {
  CommandResult, main_host, read_file, read_file_bytes, run_command, write_file,
}
import ../main
import ../samples { sea_wav, wav }

pub const inputs = "--tides tides.csv --events events.csv"

// Every recording is made on the first day of a month.
pub fn stamp(hour: Int, month: Int = 1) -> Text {
  "2026{month.zero_pad(2)}01T{hour.zero_pad(2)}0000Z"
}

// The path in the archive of an hour's recording.
pub fn hourly(hour: Int, folder: Str = "a", ending: Str = "wav", month: Int = 1) -> Text {
  "{folder}/h_{stamp(hour, month)}.{ending}"
}

pub fn hours_in(first: Int, end: Int) -> List<Int> { List.filled_by(end - first, at => first + at) }

// Starts with this many hourly recordings in one folder, a weak flood for 12 hours, and no events.
pub fn with_bay(hours: Int = 0, scene: fn()) {
  scenarios.run(main.main, autostart: false, () => {
    write_tides(12, _ => "1.0,flood")
    write_file("events.csv", "start,end\n")
    for hour in 0..hours { write_file("bay/{hourly(hour)}", sea_wav(hour)) }
    scene()
  })
}

// Replaces the tide readings with one for each of a month's first hours. `tide` gives an hour's
// speed and direction.
pub fn write_tides(hours: Int, month: Int = 1, tide: fn(Int) -> Text) {
  var readings = "time,speed,direction\n"
  for hour in 0..hours {
    readings.add("2026-{month.zero_pad(2)}-01T{hour.zero_pad(2)}:00:00Z,{tide(hour)}\n")
  }

  write_file("tides.csv", readings)
}

// Records six silent hours, of which the last two have a strong flood, and replaces the readings.
pub fn record_month(month: Int, folder: Str = "a") {
  for hour in 0..6 {
    write_file("bay/{hourly(hour, folder, month: month)}", wav(56))
  }

  write_tides(6, month, hour => if hour < 4 { "0.2,ebb" } else { "3,flood" })
}

// January has an event close to its second recording.
pub fn record_january() {
  record_month(1)
  write_file("events.csv", "start,end\n2026-01-01T01:10:00Z,\n")
}

// Each folder's name and hour give a sound of their own.
pub fn record_at(folder: Str, hours: [Int]) {
  for hour in hours {
    write_file(
      "bay/{hourly(hour, folder)}",
      sea_wav(folder.bytes.sum(byte => Int(byte)) * 24 + hour),
    )
  }
}

pub fn write_event(hour: Int, station: Str) {
  write_file("events.csv", "start,end, Station\n{samples.hour(hour).start},, {station}\n")
}

pub fn write_ledger(base64: Str) {
  write_file("bay/fairsample.ledger", codec.from_base64(base64) else panic("it's mistyped"))
}

// This keeps the file's modification time, as mv does.
pub fn rename(from: Str, to: Str) {
  bay: Path = "bay"
  main_host().run_function(() => {
    io.Folder.open_to_edit(bay).rename(from, to) catch _ { panic("a rename failed") }
  })
}

pub fn copy_file(from: Str, to: Str) {
  write_file("bay/{to}", read_file_bytes("bay/{from}") else panic("there's no {from}"))
}

pub fn set_mode(folder: Path, mode: Int) {
  main_host().run_function(() => file_details.chmod(folder, mode) catch _ { panic("chmod failed") })
}

// A channel that gives the same few bytes over and over.
pub fn stuck_wav(frame: [u8]) -> List<u8> {
  concat([wav(200)[..44], List.filled_by(200, at => frame[at % frame.size])])
}

pub fn all_files() -> Map<Text, List<u8>> { main_host().edit_disk(disk => copy disk.files) }

pub fn is_in_bay(file: Str) -> Bool { read_file_bytes("bay/{file}") is not none }

pub fn hours_left(folder: Str = "a", month: Int = 1) -> List<Int> {
  hours_in(0, 12).filter(hour => is_in_bay(hourly(hour, folder, month: month)))
}

pub fn thin_to(budget: Str, options: Str = "", archive: Str = "bay") -> CommandResult {
  run_command("thin {archive} {inputs} --budget {budget} {options}")
}

pub fn plan_for(budget: Str, options: Str = "", archive: Str = "bay") -> CommandResult {
  run_command("plan {archive} {inputs} --budget {budget} {options}")
}

// Plans and then thins, checks that they agree and count nothing new, and returns the warnings.
pub fn recount(budget: Str, options: Str = "") -> Text {
  planned = plan_for(budget, options)
  expect planned.exit_code == 0 and planned.stdout.ends_with("\n0 new, 0 to remove (0 B)\n")
  expect thin_to(budget, options)
    == CommandResult { ..planned, stdout: "{planned.stdout}0 removed\n" }
  planned.stderr
}

// Checks that a plan and a run both stop, print nothing and change nothing, and returns why.
pub fn refusal(budget: Str, options: Str = "", archive: Str = "bay", exit_code: Int) -> Text {
  before = all_files()
  result = thin_to(budget, options, archive)
  expect result.exit_code == exit_code and result.stdout == "" and all_files() == before
  expect plan_for(budget, options, archive) == result
  result.stderr
}

// Thins 12 recordings to 3, and returns each survivor's hour and weight.
pub fn three_survivors() -> List<(Int, Int)> {
  expect thin_to("300B").exit_code == 0 and rows().size == 3 and total_weight() == 12
  var survivors = List<(Int, Int)>()
  for hour in 0..12 {
    row = rows().first_where(row => row.path == hourly(hour)) else continue
    survivors.push((hour, row.weight))
  }

  survivors
}

// A row of weights.csv, which has a station only if the archive does.
pub data Row { path: Text, weight: Int, protected: Bool = false, station: Text = "" }
pub Row is csv.Csv

pub fn weights_text(archive: Str = "bay") -> Text {
  read_file("{archive}/weights.csv") else panic("there are no weights")
}

pub fn rows(archive: Str = "bay") -> List<Row> {
  csv.decode<Row>(weights_text(archive), ',', csv.RecordOptions { allow_missing: ["station"] })
}

// Checks that weights.csv lists exactly the recordings on the disk, and returns their total weight.
pub fn total_weight() -> Int {
  expect rows().map(row => "bay/" + row.path).sorted()
    == all_files().keys().filter(name => name.ends_with(".wav")).sorted()
  rows().sum(row => row.weight)
}

// What each station's weights add up to in weights.csv, as in "a 2, b 3".
pub fn station_weights() -> Text {
  rows()
    .group_by(row => copy row.station)
    .map((station, group) => "{station} {group.sum(row => row.weight)}")
    .sorted()
    .join(", ")
}

pub fn protected_count() -> Int { rows().count(row => row.protected) }

pub fn protected_stations() -> List<Text> {
  rows().filter(row => row.protected).map(row => copy row.station).sorted()
}
