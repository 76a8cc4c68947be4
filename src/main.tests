// These tests run the real main on a simulated machine.
import system
import server/scenarios { CommandResult, remove_file, run_command, write_file }
import ./names
import ./samples { sea_wav, wav }
import ./scenes/bay {
  all_files, copy_file, hourly, hours_in, hours_left, inputs, is_in_bay, plan_for, protected_count,
  protected_stations, record_at, record_january, record_month, recount, refusal, rename, rows,
  stamp, station_weights, thin_to, total_weight, weights_text, with_bay, write_event, write_tides,
}
import ./scenes/expected { left_alone, over_cap, weak_flood }

const january_table = """
  season  direction  strength  recorded  kept  protected  weight   size
  winter  flood      strong           2     1          0       2  100 B
  winter  ebb        slack            4     2          1       4  200 B
  total                               6     3          1       6  300 B
  """

test "a plan shows what would be kept, and changes nothing" with scenarios {
  with_bay(() => {
    record_january()
    before = all_files()
    expect plan_for("300B")
      == CommandResult { stdout: "{january_table}\n6 new, 3 to remove (300 B)\n" }
    expect all_files() == before and hours_left().size == 6
  })
}

test "a budget that can't be met is reported" with scenarios {
  with_bay(() => {
    record_january()
    expect plan_for("50B") == CommandResult {
      exit_code: 3,
      stdout: "{january_table}\n6 new, 3 to remove (300 B)\n",
      stderr: "fairsample: what has to be kept is 250 B over the budget\n",
    }
  })
}

test "a wrong option or input is refused" with scenarios {
  with_bay(() => {
    record_january()
    for wrong in [
      "",
      "--budget 300",
      "--budget 1GB --margin=-5m",
      "--budget 1GB --flood-bearing 400",
      "--budget 1GB --stations --station-budget 300",
      "--budget 1GB --stations --station-budget=-1GB",
      "--stations --station-budget 1GB",
    ] {
      expect run_command("plan bay {inputs} {wrong}").exit_code == 2
    }

    expect refusal("1GB", archive: "nowhere", exit_code: 1)
      == "fairsample: nowhere: no such file or folder\n"
    write_file("events.csv", "when\n")
    expect refusal("1GB", exit_code: 2)
      == "fairsample: events.csv: line 1: there's no column named start\n"
  })
}

test "a run removes what its plan listed, and a second run changes nothing" with scenarios {
  with_bay(() => {
    record_january()
    planned = plan_for("300B", "--list").stdout
    expect thin_to("300B", "--list") == CommandResult { stdout: "{planned}3 removed\n" }
    for hour in 0..6 {
      expect planned.contains("remove {hourly(hour)}\n") != hours_left().has(hour)
    }

    expect total_weight() == 6 and hours_left().has(1)
    expect run_command("status bay") == CommandResult { stdout: "{january_table}\n" }
    before = all_files()
    expect thin_to("300B").stdout.ends_with("0 new, 0 to remove (0 B)\n0 removed\n")
    expect all_files() == before
  })
}

test "a later run needs only the new month's readings and events" with scenarios {
  with_bay(() => {
    record_january()
    expect thin_to("400B").exit_code == 0
    record_month(2, "february")
    write_file("events.csv", "start,end\n")
    expect thin_to("400B").exit_code == 0 and total_weight() == 12
    record_month(7, "july")
    expect thin_to("0B").exit_code == 3 and total_weight() == 18
    expect hours_left().has(1)
    expect hours_left().size + hours_left("february", 2).size == 3
      and hours_left("july", 7).size == 2
  })
}

test "a month is kept whole until its readings arrive" with scenarios {
  with_bay(() => {
    record_january()
    for hour in 0..6 { write_file("bay/{hourly(hour, "july", month: 7)}", wav(56)) }
    result = thin_to("600B")
    expect result.exit_code == 3 and result.stderr.contains("no tide reading for 6 recordings")
    expect hours_left().size == 6 and hours_left("july", 7).size == 6 and total_weight() == 12
    record_month(7, "july")
    expect thin_to("600B").exit_code == 0 and total_weight() == 12
  })
}

test "--max-gap, --flood-bearing and --margin each reach their own rule" with scenarios {
  with_bay(() => {
    record_january()
    write_file("tides.csv", "time,speed,direction\n2026-01-01T00:00:00Z,3,80\n")
    expect refusal("1kB", exit_code: 2)
      == "fairsample: tides.csv: line 2: a direction in degrees needs --flood-bearing\n"

    expect thin_to("1kB", "--max-gap 210m --flood-bearing 60 --margin 1h").stdout == """
      season   direction  strength  recorded  kept  protected  weight   size
      winter   flood      strong           4     4          2       4  400 B
      unknown  unknown    unknown          2     2          0       2  200 B
      total                                6     6          2       6  600 B
      6 new, 0 to remove (0 B)
      0 removed

      """
  })
}

test "a mistyped event protects until it's forgotten" with scenarios {
  with_bay(() => {
    record_january()
    write_file("events.csv", "start,end\n2026-01-01T00:00:00Z,2062-01-01T00:10:00Z\n")
    expect thin_to("300B").exit_code == 3 and hours_left().size == 6
    write_file("events.csv", "start,end\n2026-01-01T00:00:00Z,2026-01-01T00:10:00Z\n")
    expect thin_to("300B").exit_code == 3 and hours_left().size == 6
    expect thin_to("300B", "--forget-events").exit_code == 0
    expect hours_left().size == 3 and hours_left().has(0)
  })
}

test "a late event is warned of, and protects what's restored from a backup" with scenarios {
  with_bay(() => {
    record_january()
    expect thin_to("300B").exit_code == 0
    write_file("events.csv", "start,end\n2026-01-01T00:00:00Z,2026-01-02T00:00:00Z\n")
    expect thin_to("300B").stderr
      == "fairsample: new events come too late for 3 recordings that an earlier run removed\n"
    record_month(1)
    expect thin_to("300B").exit_code == 3 and hours_left().size == 6 and total_weight() == 6
  })
}

// Each site has the same schedule, names and tides, and only its sound is its own.
test "over many sites, each hour's weight averages one, after a first run and a second"
    with scenarios {
  set_time_limit(120s)
  with_bay(() => {
    sites = 200
    for hours in [3, 5] {
      var totals = List.filled(hours, 0)
      for site in 0..sites {
        for hour in (if hours == 3 { 0 } else { 3 })..hours {
          write_file("site{site}/{hourly(hour)}", sea_wav(site * 5 + hour))
        }

        expect thin_to("200B", archive: "site{site}").exit_code == 0
        for row in rows("site{site}") {
          for hour in 0..hours {
            if row.path == hourly(hour) { totals[hour] += row.weight }
          }
        }
      }

      // That's about four standard errors.
      expect totals.filter(total => (total - sites).abs() >= sites * 4 / 10) == []
    }
  })
}

// The next tests are of stations.

test "an archive has stations once a thin has saved with them, and its past is pooled"
    with scenarios {
  with_bay(() => {
    record_at("turbine", [0, 1])
    expect plan_for("1kB", "--stations").exit_code == 0
    expect thin_to("100B").exit_code == 0
    before = weights_text().lines().map(line => copy line)
    expect thin_to("1kB", "--stations").exit_code == 0
    expect weights_text() == "{before[0]},station\n{before[1]},(pooled)\n"

    record_at("turbine/2026/01", [2])
    expect thin_to("1kB").exit_code == 0 and station_weights() == "(pooled) 2, turbine 1"
  })
}

test "a recording keeps its station wherever it's moved or copied" with scenarios {
  with_bay(() => {
    record_at("turbine", [0, 1])
    record_at("reference", [2])
    write_file("bay/(pooled)/notes.txt", "")
    expect thin_to("1kB", "--stations").exit_code == 0
    (from, to) = (hourly(0, "turbine"), "{each("", "reference/", "(pooled)/")}h_{stamp(0)}.wav")
    if each(true, false) { rename(from, to) } else { copy_file(from, to) }
    _ = recount("1kB")
    expect station_weights() == "reference 1, turbine 2"
  })
}

test "a renamed folder is a new station for new recordings only" with scenarios {
  with_bay(() => {
    record_at("turbine", [0, 1])
    expect thin_to("1kB", "--stations").exit_code == 0
    rename("turbine", "berth")
    record_at("berth", [2])
    expect thin_to("1kB").exit_code == 0 and station_weights() == "berth 1, turbine 2"
  })
}

test "a new recording stops the run unless all of its files are in one station's folder"
    with scenarios {
  with_bay(() => {
    record_at("turbine", [1])
    folders: List<Text> = each([""], ["(pooled)/a/"], ["", "turbine/"], ["a/", "b/c/", "b/"])
    files = folders.map(folder => "{folder}h_{stamp(0)}.wav")
    for file in files { write_file("bay/{file}", sea_wav(0)) }
    expect refusal("0B", "--stations", exit_code: 1) == """
      fairsample: new, but not in one station's folder: {files.join(" and ")}
      fairsample: each new recording needs a station: keep all of its files in one folder at the top of the archive, other than (pooled)

      """
  })
}

test "a new recording may have several files at its station" with scenarios {
  with_bay(() => {
    record_at("turbine", [0])
    copy_file(hourly(0, "turbine"), hourly(0, "turbine/backup"))
    expect thin_to("1kB", "--stations").exit_code == 0 and station_weights() == "turbine 1"
  })
}

test "the table has each station's rows and sums, in order of their names' bytes" with scenarios {
  with_bay(() => {
    for folder in ["é", "a-b", "a", "Z", system.decode_file_name([0x80, '\n'])] {
      record_at(folder, [0])
    }

    record_at("a", [20])
    expect thin_to("1kB", "--stations").exit_code == 0
    expect run_command("status bay").stdout == """
      station  season   direction  strength  recorded  kept  protected  weight   size
      Z        winter   flood      weak             1     1          0       1  100 B
      Z        total                                1     1          0       1  100 B
      a        winter   flood      weak             1     1          0       1  100 B
      a        unknown  unknown    unknown          1     1          0       1  100 B
      a        total                                2     2          0       2  200 B
      a-b      winter   flood      weak             1     1          0       1  100 B
      a-b      total                                1     1          0       1  100 B
      ��       winter   flood      weak             1     1          0       1  100 B
      ��       total                                1     1          0       1  100 B
      é        winter   flood      weak             1     1          0       1  100 B
      é        total                                1     1          0       1  100 B
      total                                         6     6          0       6  600 B

      """
  })
}

test "an empty archive's table has only its total" with scenarios {
  with_bay(() => {
    write_file("bay/turbine/notes.txt", "")
    expect run_command("status bay").stdout.lines() == [
      "season  direction  strength  recorded  kept  protected  weight  size",
      "total                               0     0          0       0   0 B",
    ]
    expect thin_to("1kB", "--stations").exit_code == 0
    expect run_command("status bay").stdout.lines() == [
      "station  season  direction  strength  recorded  kept  protected  weight  size",
      "total                                        0     0          0       0   0 B",
    ]
  })
}

test "an event protects its station and the pooled past, until it's forgotten" with scenarios {
  with_bay(hours: 1, () => {
    expect thin_to("1kB").exit_code == 0
    for folder in ["turbine", "reference"] { record_at(folder, [0]) }
    (named, protected) = each(
      ("turbine", "(pooled) turbine"),
      ("", "(pooled) reference turbine"),
      ("(pooled)", "(pooled)"),
    )
    write_event(0, named)
    expect thin_to("1kB", "--stations").exit_code == 0
      and protected_stations().join(" ") == protected

    write_file("events.csv", "start,end\n")
    rename("turbine", "reference/old")
    expect recount("1kB") == "" and protected_stations().join(" ") == protected
    expect recount("1kB", "--forget-events") == "" and protected_stations() == []
  })
}

test "a period from before the archive had stations protects them all, whatever it named"
    with scenarios {
  with_bay(() => {
    record_at("turbine", [1])
    write_event(0, each("turbine", "nowhere"))
    expect thin_to("1kB").exit_code == 0
    record_at("reference", [0])
    write_event(0, "turbine")
    expect thin_to("1kB", "--stations").exit_code == 0 and protected_stations() == ["reference"]
  })
}

test "a name has to be a station's folder, or a station with recordings" with scenarios {
  with_bay(() => {
    record_at("turbine/deep", [0])
    expect thin_to("1kB", "--stations").exit_code == 0
    rename("turbine", "berth")
    for file in ["notes", ".old/notes", "(pooled)/notes", "empty/notes"] {
      write_file("bay/{file}", "")
    }

    remove_file("bay/empty/notes")
    for name in ["Turbine", "deep", "berth/", "notes", ".old", "(pooled)"] {
      write_event(0, name)
      expect refusal("1kB", exit_code: 2)
        == "fairsample: events.csv: line 2: there's no station named \"{name}\"\n"
    }

    for name in ["empty", "berth", "turbine"] {
      write_event(0, name)
      expect recount("1kB") == "" and protected_stations().has("turbine") == (name == "turbine")
    }
  })
}

test "a late event is warned of, and keeps what's restored, only at its station" with scenarios {
  with_bay(() => {
    record_at("turbine", [0, 1, 2])
    record_at("reference", [0, 1, 2, 3])
    expect thin_to("200B", "--stations").exit_code == 0
    write_event(0, "turbine")
    expect recount("200B", "--margin 5h")
      == "fairsample: new events come too late for 2 recordings that an earlier run removed\n"
    record_at("turbine", [0, 1, 2])
    record_at("reference", [0, 1, 2, 3])
    expect recount("1kB").count("left alone: reference/") == 3
    expect rows().size == 4 and protected_stations() == ["turbine", "turbine", "turbine"]

    write_event(0, "")
    expect recount("1kB", "--margin 5h") == "" and protected_stations().size == 7
  })
}

test "two stations are thinned together, and again with an event at one" with scenarios {
  with_bay(() => {
    record_at("turbine/2026/01", [0, 1])
    record_at("turbine", [2, 3])
    record_at("reference", [0, 1])
    first = thin_to("100B", "--stations")
    expect first.exit_code == 3 and first.stderr.contains("budget")
    expect first.stdout == """
      station    season  direction  strength  recorded  kept  protected  weight   size
      reference  winter  flood      weak             2     1          0       2  100 B
      reference  total                               2     1          0       2  100 B
      turbine    winter  flood      weak             4     1          0       4  100 B
      turbine    total                               4     1          0       4  100 B
      total                                          6     2          0       6  200 B
      6 new, 4 to remove (400 B)
      4 removed

      """

    record_at("turbine", [4, 5, 6])
    record_at("reference", [4])
    write_event(4, "turbine")
    summary = """
      station    season  direction  strength  recorded  kept  protected  weight   size
      reference  winter  flood      weak             3     1          0       3  100 B
      reference  total                               3     1          0       3  100 B
      turbine    winter  flood      weak             7     2          1       7  200 B
      turbine    total                               7     2          1       7  200 B
      total                                         10     3          1      10  300 B

      """
    expect thin_to("300B")
      == CommandResult { stdout: "{summary}4 new, 3 to remove (300 B)\n3 removed\n" }
    expect run_command("status bay") == CommandResult { stdout: summary }
  })
}

test "each station takes its own readings, or else the shared ones" with scenarios {
  with_bay(() => {
    for folder in ["turbine", "reference"] { record_at(folder, [0, 1, 2]) }
    write_event(1, "")
    readings = """
      time,speed,direction,station
      2026-01-01T00:00:00Z,3.0,flood,
      2026-01-01T00:20:00Z,0.2,ebb,reference
      2026-01-01T01:00:00Z,1.0,flood,
      2026-01-01T01:00:00Z,3.0,flood,turbine
      2026-01-01T02:00:00Z,2.0,ebb,turbine
      """
    write_file("tides.csv", readings)
    result = plan_for("1kB", "--stations")
    expect result.exit_code == 0 and result.stderr.contains("no tide reading for 1 recording")
    expect result.stdout == """
      station    season   direction  strength  recorded  kept  protected  weight   size
      reference  winter   flood      weak             1     1          1       1  100 B
      reference  winter   ebb        slack            1     1          0       1  100 B
      reference  unknown  unknown    unknown          1     1          0       1  100 B
      reference  total                                3     3          1       3  300 B
      turbine    winter   flood      strong           2     2          1       2  200 B
      turbine    winter   ebb        moderate         1     1          0       1  100 B
      turbine    total                                3     3          1       3  300 B
      total                                           6     6          2       6  600 B
      6 new, 0 to remove (0 B)

      """

    write_file("tides.csv", readings.replace("reference", "ref"))
    expect refusal("1kB", "--stations", exit_code: 2)
      == "fairsample: tides.csv: line 3: there's no station named \"ref\"\n"
  })
}

test "a pooled past is thinned beside the stations that follow it" with scenarios {
  with_bay(() => {
    for folder in ["turbine", "reference"] { record_at(folder, [0, 1, 2]) }
    write_event(0, "turbine")
    before = """
      season  direction  strength  recorded  kept  protected  weight   size
      winter  flood      weak             6     6          2       6  600 B
      total                               6     6          2       6  600 B
      6 new, 0 to remove (0 B)
      0 removed

      """
    expect thin_to("1kB") == CommandResult { stdout: before }

    for folder in ["turbine", "reference"] { record_at(folder, [3, 4]) }
    write_event(1, "reference")
    after = """
      station    season  direction  strength  recorded  kept  protected  weight   size
      (pooled)   winter  flood      weak             6     5          4       6  500 B
      (pooled)   total                               6     5          4       6  500 B
      reference  winter  flood      weak             2     1          0       2  100 B
      reference  total                               2     1          0       2  100 B
      turbine    winter  flood      weak             2     1          0       2  100 B
      turbine    total                               2     1          0       2  100 B
      total                                         10     7          4      10  700 B
      4 new, 3 to remove (300 B)
      3 removed

      """
    expect thin_to("700B", "--stations") == CommandResult { stdout: after }
  })
}

// What happens between two runs. A number picks a survivor.
type Happening =
  | recorded(Site)
  | event(Site?, EarlyHour)
  | moved(u8, Site)
  | lost(u8)
  | stations_started

type Site = north | south
type EarlyHour = Int where 0 <= it <= 3
type History = List<(Happening, Bool)> where it.size <= 8  // with whether the run's budget is tight

// What a recording truly is, and where its file was last put.
data Truth { station: Text, hour: Int, path: Text }

fn Truth.is_on_disk(self) -> Bool { is_in_bay(@path) }

// The slow model of an archive. Even hours have one tide, and odd ones another.
data Model { has_stations: Bool, recordings: List<Truth> = [], events: List<(Site?, Int)> = [] }

fn Model.protects(self, recording: Truth) -> Bool {
  @events.any(((site, hour)) => {
    hour == recording.hour
      and (site is none or site?.name == recording.station or recording.station == "(pooled)")
  })
}

fn Model.apply(edit self, happening: Happening) {
  on_disk = List.filled_by(@recordings.size, at => at).filter(at => @recordings[at].is_on_disk())
  match happening {
    :recorded(site) => for hour in 0..4 {
      path = "{site.name}/n{@recordings.size}x_{stamp(hour)}.wav"
      write_file("bay/{path}", sea_wav(@recordings.size))
      @recordings.push(Truth {
        station: if @has_stations { site.name } else { "(pooled)" },
        hour,
        path,
      })
    }
    :event(site, hour) => {
      write_event(hour, site?.name else "")
      @events.push((if @has_stations { site } else { none }, hour))
    }
    :moved(pick, site) => {
      edit recording = @recordings[on_disk[Int(pick) % on_disk.size]]
      path = "{site.name}/{names.file_name(recording.path)}"
      rename(recording.path, path)
      recording.path = path
    }
    :lost(pick) => remove_file("bay/{@recordings[on_disk[Int(pick) % on_disk.size]].path}")
    :stations_started => @has_stations = true
  }
}

// Returns false if a station is wholly lost, so that no run can go on.
fn Model.check_run(self, budget: Str) -> Bool {
  options = "--write-off-missing{if @has_stations { " --stations" } else { "" }}"
  before = @recordings.filter(recording => recording.is_on_disk())
  if @recordings.any(recording => before.all(other => other.station != recording.station)) {
    expect refusal(budget, options, exit_code: 1).contains("no recording is left")
    return false
  }

  expect thin_to(budget, options).exit_code == if budget == "0B" { 3 } else { 0 }
  after = before.filter(recording => recording.is_on_disk())
  for recording in before {
    expect after.has(recording) or not @protects(recording)
    expect after.any(
      other => other.station == recording.station and other.hour % 2 == recording.hour % 2
    )
  }

  if budget == "0B" {
    sampled = after.filter(recording => not @protects(recording))
    expect Set.of(sampled.map(one => (copy one.station, one.hour % 2))).size == sampled.size
  }

  if not @has_stations { return true }
  listed = rows()
  expect listed.map(row => (copy row.path, copy row.station, row.protected)).sorted()
    == after.map(one => (copy one.path, copy one.station, @protects(one))).sorted()
  for station, group in @recordings.group_by(recording => copy recording.station) {
    expect listed.filter(row => row.station == station).sum(row => row.weight) == group.size
  }

  true
}

test "after any runs, moves and write-offs, each station has its weight, conditions and events" (
  has_stations: Bool,
  history: History,
) with scenarios {
  set_time_limit(120s)
  with_bay(() => {
    write_tides(4, hour => "{hour % 2},ebb")
    var model = Model { has_stations }
    for site in Site.all { model.apply(:recorded(site)) }
    expect model.check_run("1MB")
    for (happening, is_tight) in history {
      write_file("events.csv", "start,end\n")
      model.apply(happening)
      if not model.check_run(if is_tight { "0B" } else { "1MB" }) { return }
    }
  })
}

// The next tests are of the cap on each station's size.

// The tide is a weak flood from hour 0, a strong one from 8, and a weak ebb from 12 to 15.
fn write_three_tides() {
  write_tides(16, hour => match hour {
    0..=7 => "1.0,flood"
    8..=11 => "3.0,flood"
    else => "1.0,ebb"
  })
}

test "a station is thinned to the cap, for that run only" with scenarios {
  with_bay(() => {
    write_three_tides()
    record_at("turbine", hours_in(0, 6))
    record_at("reference", [0, 1])
    first = """
      station    season  direction  strength  recorded  kept  protected  weight   size
      reference  winter  flood      weak             2     2          0       2  200 B
      reference  total                               2     2          0       2  200 B
      turbine    winter  flood      weak             6     3          0       6  300 B
      turbine    total                               6     3          0       6  300 B
      total                                          8     5          0       8  500 B
      8 new, 3 to remove (300 B)
      3 removed

      """
    expect thin_to("10kB", "--stations --station-budget 350B") == CommandResult { stdout: first }
    expect recount("10kB", "--station-budget 350B") == ""

    record_at("turbine", [6, 7])
    second = """
      station    season  direction  strength  recorded  kept  protected  weight   size
      reference  winter  flood      weak             2     2          0       2  200 B
      reference  total                               2     2          0       2  200 B
      turbine    winter  flood      weak             8     5          0       8  500 B
      turbine    total                               8     5          0       8  500 B
      total                                         10     7          0      10  700 B
      2 new, 0 to remove (0 B)

      """
    expect plan_for("10kB") == CommandResult { stdout: second }
  })
}

test "a station that's exactly at the cap is within it" with scenarios {
  with_bay(() => {
    write_three_tides()
    record_at("turbine", hours_in(0, 6) + [12, 13])
    record_at("reference", hours_in(0, 4))
    planned = """
      station    season  direction  strength  recorded  kept  protected  weight   size
      reference  winter  flood      weak             4     4          0       4  400 B
      reference  total                               4     4          0       4  400 B
      turbine    winter  flood      weak             6     2          0       6  200 B
      turbine    winter  ebb        weak             2     2          0       2  200 B
      turbine    total                               8     4          0       8  400 B
      total                                         12     8          0      12  800 B
      12 new, 4 to remove (400 B)

      """
    expect plan_for("10kB", "--stations --station-budget 400B") == CommandResult { stdout: planned }
  })
}

test "the caps come before the budget, and a run removes what its plan listed" with scenarios {
  with_bay(() => {
    write_three_tides()
    record_at("turbine", hours_in(4, 16))
    record_at("reference", hours_in(0, 6))
    summary = """
      station    season  direction  strength  recorded  kept  protected  weight    size
      reference  winter  flood      weak             6     4          0       6   400 B
      reference  total                               6     4          0       6   400 B
      turbine    winter  flood      weak             4     2          0       4   200 B
      turbine    winter  flood      strong           4     2          0       4   200 B
      turbine    winter  ebb        weak             4     2          0       4   200 B
      turbine    total                              12     6          0      12   600 B
      total                                         18    10          0      18  1.0 kB
      18 new, 8 to remove (800 B)

      """
    options = "--stations --station-budget 600B --list"
    planned = plan_for("1kB", options).stdout
    before = all_files().keys()
    expect thin_to("1kB", options) == CommandResult { stdout: "{planned}8 removed\n" }
    gone = before.filter(name => not all_files().has(name))
    expect planned
      == gone.map(name => "remove {name.trim_prefix("bay/")}\n").sorted().join("") + summary
    expect total_weight() == 18
  })
}

test "the cap needs stations, and the pooled past has none" with scenarios {
  with_bay(() => {
    write_three_tides()
    for folder in ["turbine", "reference"] { record_at(folder, [0, 1]) }
    message = "fairsample: --station-budget needs --stations, since this archive has none\n"
    expect refusal("10kB", "--station-budget 200B", exit_code: 2) == message
    expect thin_to("10kB")
      == CommandResult { stdout: "{weak_flood(4, 4, 400)}4 new, 0 to remove (0 B)\n0 removed\n" }
    expect refusal("10kB", "--station-budget 200B", exit_code: 2) == message

    record_at("turbine", [2, 3, 4])
    after = """
      station   season  direction  strength  recorded  kept  protected  weight   size
      (pooled)  winter  flood      weak             4     4          0       4  400 B
      (pooled)  total                               4     4          0       4  400 B
      turbine   winter  flood      weak             3     2          0       3  200 B
      turbine   total                               3     2          0       3  200 B
      total                                         7     6          0       7  600 B
      3 new, 1 to remove (100 B)
      1 removed

      """
    expect thin_to("10kB", "--stations --station-budget 200B") == CommandResult { stdout: after }
  })
}

test "a forgotten --stations is reported before the readings that only clash without it"
    with scenarios {
  with_bay(hours: 1, () => {
    write_file(
      "tides.csv",
      "time,speed,direction,station\n2026-01-01T00:00:00Z,1,ebb,a\n2026-01-01T00:00:00Z,3,ebb,\n",
    )
    expect refusal("1kB", "--station-budget 1kB", exit_code: 2).contains("needs --stations")
  })
}

test "the help has the cap" with scenarios {
  with_bay(() => {
    expect run_command("{each("plan", "thin")} --help").stdout.contains("--station-budget SIZE")
  })
}

test "recordings with no tide reading don't squeeze their station, but can put it over the cap"
    with scenarios {
  with_bay(() => {
    write_three_tides()
    record_at("turbine", [0, 1, 2, 3, 20, 21])
    record_at("reference", [0, 1])
    stdout = """
      station    season   direction  strength  recorded  kept  protected  weight   size
      reference  winter   flood      weak             2     2          0       2  200 B
      reference  total                                2     2          0       2  200 B
      turbine    winter   flood      weak             4     3          0       4  300 B
      turbine    unknown  unknown    unknown          2     2          0       2  200 B
      turbine    total                                6     5          0       6  500 B
      total                                           8     7          0       8  700 B
      8 new, 1 to remove (100 B)

      """
    waiting = "fairsample: no tide reading for 2 recordings, which can't be thinned yet\n"
    planned = CommandResult { exit_code: 3, stdout, stderr: waiting + over_cap("turbine", "200 B") }
    options = "--stations --station-budget 300B"
    expect plan_for("10kB", options) == planned
    expect thin_to("10kB", options) == CommandResult { ..planned, stdout: "{stdout}1 removed\n" }
    expect total_weight() == 8
  })
}

test "each station that can't meet the cap is named, and keeps its events and conditions"
    with scenarios {
  with_bay(() => {
    write_three_tides()
    record_at("a-b", [0, 1, 2, 8, 9])
    record_at("a", [0, 1, 8, 9])
    record_at("c", [0, 1])
    write_event(0, "a-b")
    (budget, warning) =
      each(("600B", ""), ("590B", "fairsample: what has to be kept is 10 B over the budget\n"))
    result = thin_to(budget, "--stations --station-budget 199B")
    expect result.exit_code == 3 and result.stdout.ends_with("\n5 removed\n")
    expect result.stderr == over_cap("a", "1 B") + over_cap("a-b", "101 B") + warning
    expect protected_stations() == ["a-b"] and station_weights() == "a 4, a-b 5, c 2"
  })
}

test "the cap goes by a recording's station and not its folder, and leaves out second copies"
    with scenarios {
  with_bay(() => {
    for folder in ["turbine", "reference"] { record_at(folder, [0, 1]) }
    expect thin_to("1kB", "--stations").exit_code == 0
    rename("turbine", "reference/old")
    copy_file(hourly(0, "reference"), hourly(0, "reference/backup"))
    expect recount("1kB", "--station-budget 200B")
      == left_alone(hourly(0, "reference/backup"), hourly(0, "reference"))
  })
}

test "a station's name can't put control characters in the warning" with scenarios {
  with_bay(() => {
    record_at(system.decode_file_name([0x80, '\n']), [0])
    expect thin_to("1kB", "--stations --station-budget 0B").stderr
      == over_cap(`\x{80}\x0a`, "100 B")
  })
}

// Goes by the files on the disk, which all have 100 bytes.
fn Model.size_at(self, station: Str) -> Int {
  100 * @recordings.count(one => one.station == station and one.is_on_disk())
}

// What's protected, and one more of each tide.
fn Model.least_at(self, station: Str) -> Int {
  own = @recordings.filter(one => one.station == station and one.is_on_disk())
  sampled = own.filter(one => not @protects(one))
  100 * (own.size - sampled.size + Set.of(sampled.map(one => one.hour % 2)).size)
}

// The budget is loose, so only the cap takes anything.
fn Model.check_capped_run(self, cap: Int) {
  var sizes: List<(Text, Int)> = [("(pooled)", @size_at("(pooled)"))], warnings = ""
  for site in Site.all {
    size = min(@size_at(site.name), max(cap, @least_at(site.name)))
    sizes.push((site.name, size))
    if size > cap { warnings.add(over_cap(site.name, size_text(size - cap))) }
  }

  protected = @recordings.filter(one => one.is_on_disk() and @protects(one))
  result = thin_to("1MB", "--stations --write-off-missing --station-budget {cap}B")
  expect result.exit_code == if warnings.is_empty() { 0 } else { 3 }
  expect result.stderr.ends_with(warnings) and result.stderr.count("budget") == warnings.count("\n")
  expect protected.all(one => one.is_on_disk())
  for (station, size) in sizes {
    expect @size_at(station) == size
    expect rows().filter(row => row.station == station).sum(row => row.weight)
      == @recordings.count(one => one.station == station)
  }
}

type Hundreds = Int where 0 <= it <= 8
type CappedHistory = List<(Happening, Hundreds)> where it.size <= 6  // with the run's cap

test "after any runs, moves and write-offs, a station has all that its cap allows" (
  history: CappedHistory,
) with scenarios {
  set_time_limit(120s)
  with_bay(() => {
    write_tides(4, hour => "{hour % 2},ebb")
    var model = Model { has_stations: false }
    model.apply(:recorded(:north))
    expect model.check_run("1MB")
    model.apply(:stations_started)
    for site in Site.all { model.apply(:recorded(site)) }
    model.check_capped_run(400)
    for (happening, hundreds) in history {
      write_file("events.csv", "start,end\n")
      model.apply(happening)
      if model.recordings.any(one => model.size_at(one.station) == 0) {
        expect refusal("1MB", "--write-off-missing --station-budget 0B", exit_code: 1)
          .contains("no recording is left")
        return
      }

      model.check_capped_run(100 * hundreds)
    }
  })
}

// The next tests are of inputs that could be misread, so that the wrong recordings are protected.

test "both of two events files count" with scenarios {
  with_bay(hours: 6, () => {
    write_file("events.csv", "start,end\n2026-01-01T01:00:01Z,\n")
    write_file("more.csv", "note,end,start\nseal,,2026-01-01T03:00:01Z\n")
    stdout = """
      season  direction  strength  recorded  kept  protected  weight   size
      winter  flood      weak             6     3          2       6  300 B
      total                               6     3          2       6  300 B
      6 new, 3 to remove (300 B)
      3 removed

      """
    expect thin_to("300B", "--events more.csv") == CommandResult { stdout }
    expect hours_left().has(1) and hours_left().has(3)
  })
}

test "a second budget is refused" with scenarios {
  with_bay(hours: 3, () => {
    expect refusal("1kB", "--budget 100B", exit_code: 2).contains("--budget was given twice")
  })
}

test "the help says that there may be several events files" with scenarios {
  with_bay(() => {
    help = run_command("{each("plan", "thin")} --help").stdout
    expect help.contains("every file counts (required) (can be repeated)")
  })
}

// Each observer has a file, with the hours of some events.
type Sightings = List<EarlyHour> where it.size <= 3
type Observers = List<Sightings> where 1 <= it.size <= 3

test "every event in every file protects its recording, or the run changes nothing" (
  observers: Observers,
  spoiled: u8?,
) with scenarios {
  with_bay(hours: 6, () => {
    files = ["events.csv", "1.csv", "2.csv"][..observers.size]
    for number, hours in observers {
      lines = hours.map(hour => "{samples.hour(hour).start},\n")
      write_file(files[number], "start,end\n{lines.join("")}")
    }

    // Every run is given events.csv first.
    options = files[1..].map(file => "--events {file}").join(" ")
    if spoiled is some(pick) {
      file = files[Int(pick) % files.size]
      write_file(file, "when\n")
      expect refusal("0B", options, exit_code: 2)
        == "fairsample: {file}: line 1: there's no column named start\n"
    } else {
      sighted = Set.of(observers.flat_map(hours => copy hours))
      expect thin_to("0B", options).exit_code == 3
      expect sighted.all(hour => hours_left().has(hour)) and protected_count() == sighted.size
    }
  })
}

// It goes by the help, so it covers the options that are added later.
test "an option may be given twice only if it's --events or takes no value" with scenarios {
  with_bay(hours: 3, () => {
    values =
      Map.of_pairs([("FILE", "events.csv"), ("SIZE", "1kB"), ("TIME", "5m"), ("DEGREES", "9")])
    lines = run_command("thin --help").stdout.lines().map(line => copy line.trim())
    usages = lines.filter(line => line.starts_with("--")).map(line => copy line.cut_text("  ").0)
    expect usages.has("--budget SIZE") and usages.has("--list")
    for usage in usages {
      (name, placeholder) = usage.cut(' ')
      option: Text = if placeholder is some(word) { "{name} {values[word]}" } else { name }
      if placeholder is none or name == "--events" {
        expect thin_to("1kB", "{option} {option}").exit_code == 0
      } else {
        expect refusal("1kB", "{option} {option}", exit_code: 2).contains("{name} was given twice")
      }
    }
  })
}

test "ditto marks stop the run, and other notes over several lines don't" with scenarios {
  with_bay(hours: 6, () => {
    dittos = """
      start,end,note
      2026-01-01T01:00:01Z,,porpoise
      2026-01-01T03:00:01Z,,"
      2026-01-01T05:00:01Z,,"

      """
    write_file("events.csv", dittos)
    expect refusal("400B", exit_code: 2).starts_with("fairsample: events.csv: line 4: ")

    notes = dittos
      .replace("\"", "\"\"\"\"")
      .replace("porpoise", "\"porpoise,\nlast heard at 2026-01-01T02:00:01Z, faintly\"")
    write_file("events.csv", notes)
    stdout = """
      season  direction  strength  recorded  kept  protected  weight   size
      winter  flood      weak             6     4          3       6  400 B
      total                               6     4          3       6  400 B
      6 new, 2 to remove (200 B)
      2 removed

      """
    expect thin_to("400B") == CommandResult { stdout }
  })
}

test "ditto marks in the tides stop the run too" with scenarios {
  with_bay(hours: 2, () => {
    readings = [0, 1].map(hour => "\",{samples.hour(hour).start},1,ebb\n")
    write_file("tides.csv", "note,time,speed,direction\n{readings.join("")}")
    expect refusal("1kB", exit_code: 2).starts_with("fairsample: tides.csv: line 3: ")
  })
}
