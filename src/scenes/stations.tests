// Which station a recording belongs to, and each station's readings, events and rows.
import system
import server/scenarios { CommandResult, remove_file, run_command, write_file }
import ../samples { sea_wav }
import ./bay {
  copy_file, hourly, plan_for, protected_stations, record_at, recount, refusal, rename, rows, stamp,
  station_weights, thin_to, weights_text, with_bay, write_event,
}

test "an archive has stations once a thin has saved with them, and its past is pooled"
    with scenarios {
  with_bay(() => {
    record_at("turbine", [0, 1])
    expect plan_for("1kB", "--stations").exit_code == 0
    expect thin_to("100B").exit_code == 0
    before = weights_text().lines().map(line => copy line)
    expect thin_to("1kB", "--stations").exit_code == 0
    expect weights_text() == "{before[0]},station\n{before[1]},(pooled)\n"

    record_at("turbine/2026/01", [2])
    expect thin_to("1kB").exit_code == 0 and station_weights() == "(pooled) 2, turbine 1"
  })
}

test "a recording keeps its station wherever it's moved or copied" with scenarios {
  with_bay(() => {
    record_at("turbine", [0, 1])
    record_at("reference", [2])
    write_file("bay/(pooled)/notes.txt", "")
    expect thin_to("1kB", "--stations").exit_code == 0
    (from, to) = (hourly(0, "turbine"), "{each("", "reference/", "(pooled)/")}h_{stamp(0)}.wav")
    if each(true, false) { rename(from, to) } else { copy_file(from, to) }
    _ = recount("1kB")
    expect station_weights() == "reference 1, turbine 2"
  })
}

test "a renamed folder is a new station for new recordings only" with scenarios {
  with_bay(() => {
    record_at("turbine", [0, 1])
    expect thin_to("1kB", "--stations").exit_code == 0
    rename("turbine", "berth")
    record_at("berth", [2])
    expect thin_to("1kB").exit_code == 0 and station_weights() == "berth 1, turbine 2"
  })
}

test "a new recording stops the run unless all of its files are in one station's folder"
    with scenarios {
  with_bay(() => {
    record_at("turbine", [1])
    folders: List<Text> = each([""], ["(pooled)/a/"], ["", "turbine/"], ["a/", "b/c/", "b/"])
    files = folders.map(folder => "{folder}h_{stamp(0)}.wav")
    for file in files { write_file("bay/{file}", sea_wav(0)) }
    expect refusal("0B", "--stations", exit_code: 1) == """
      fairsample: new, but not in one station's folder: {files.join(" and ")}
      fairsample: each new recording needs a station: keep all of its files in one folder at the top of the archive, other than (pooled)

      """
  })
}

test "a new recording may have several files at its station" with scenarios {
  with_bay(() => {
    record_at("turbine", [0])
    copy_file(hourly(0, "turbine"), hourly(0, "turbine/backup"))
    expect thin_to("1kB", "--stations").exit_code == 0 and station_weights() == "turbine 1"
  })
}

test "the table has each station's rows and sums, in order of their names' bytes" with scenarios {
  with_bay(() => {
    for folder in ["é", "a-b", "a", "Z", system.decode_file_name([0x80, '\n'])] {
      record_at(folder, [0])
    }

    record_at("a", [20])
    expect thin_to("1kB", "--stations").exit_code == 0
    expect run_command("status bay").stdout == """
      station  season   direction  strength  recorded  kept  protected  weight   size
      Z        winter   flood      weak             1     1          0       1  100 B
      Z        total                                1     1          0       1  100 B
      a        winter   flood      weak             1     1          0       1  100 B
      a        unknown  unknown    unknown          1     1          0       1  100 B
      a        total                                2     2          0       2  200 B
      a-b      winter   flood      weak             1     1          0       1  100 B
      a-b      total                                1     1          0       1  100 B
      ��       winter   flood      weak             1     1          0       1  100 B
      ��       total                                1     1          0       1  100 B
      é        winter   flood      weak             1     1          0       1  100 B
      é        total                                1     1          0       1  100 B
      total                                         6     6          0       6  600 B

      """
  })
}

test "two stations are thinned together, and again with an event at one" with scenarios {
  with_bay(() => {
    record_at("turbine/2026/01", [0, 1])
    record_at("turbine", [2, 3])
    record_at("reference", [0, 1])
    first = thin_to("100B", "--stations")
    expect first.exit_code == 3 and first.stderr.contains("budget")
    expect first.stdout == """
      station    season  direction  strength  recorded  kept  protected  weight   size
      reference  winter  flood      weak             2     1          0       2  100 B
      reference  total                               2     1          0       2  100 B
      turbine    winter  flood      weak             4     1          0       4  100 B
      turbine    total                               4     1          0       4  100 B
      total                                          6     2          0       6  200 B
      6 new, 4 to remove (400 B)
      4 removed

      """

    record_at("turbine", [4, 5, 6])
    record_at("reference", [4])
    write_event(4, "turbine")
    summary = """
      station    season  direction  strength  recorded  kept  protected  weight   size
      reference  winter  flood      weak             3     1          0       3  100 B
      reference  total                               3     1          0       3  100 B
      turbine    winter  flood      weak             7     2          1       7  200 B
      turbine    total                               7     2          1       7  200 B
      total                                         10     3          1      10  300 B

      """
    expect thin_to("300B")
      == CommandResult { stdout: "{summary}4 new, 3 to remove (300 B)\n3 removed\n" }
    expect run_command("status bay") == CommandResult { stdout: summary }
  })
}

test "a pooled past is thinned beside the stations that follow it" with scenarios {
  with_bay(() => {
    for folder in ["turbine", "reference"] { record_at(folder, [0, 1, 2]) }
    write_event(0, "turbine")
    before = """
      season  direction  strength  recorded  kept  protected  weight   size
      winter  flood      weak             6     6          2       6  600 B
      total                               6     6          2       6  600 B
      6 new, 0 to remove (0 B)
      0 removed

      """
    expect thin_to("1kB") == CommandResult { stdout: before }

    for folder in ["turbine", "reference"] { record_at(folder, [3, 4]) }
    write_event(1, "reference")
    after = """
      station    season  direction  strength  recorded  kept  protected  weight   size
      (pooled)   winter  flood      weak             6     5          4       6  500 B
      (pooled)   total                               6     5          4       6  500 B
      reference  winter  flood      weak             2     1          0       2  100 B
      reference  total                               2     1          0       2  100 B
      turbine    winter  flood      weak             2     1          0       2  100 B
      turbine    total                               2     1          0       2  100 B
      total                                         10     7          4      10  700 B
      4 new, 3 to remove (300 B)
      3 removed

      """
    expect thin_to("700B", "--stations") == CommandResult { stdout: after }
  })
}

test "each station takes its own readings, or else the shared ones" with scenarios {
  with_bay(() => {
    for folder in ["turbine", "reference"] { record_at(folder, [0, 1, 2]) }
    write_event(1, "")
    readings = """
      time,speed,direction,station
      2026-01-01T00:00:00Z,3.0,flood,
      2026-01-01T00:20:00Z,0.2,ebb,reference
      2026-01-01T01:00:00Z,1.0,flood,
      2026-01-01T01:00:00Z,3.0,flood,turbine
      2026-01-01T02:00:00Z,2.0,ebb,turbine
      """
    write_file("tides.csv", readings)
    result = plan_for("1kB", "--stations")
    expect result.exit_code == 0 and result.stderr.contains("no tide reading for 1 recording")
    expect result.stdout == """
      station    season   direction  strength  recorded  kept  protected  weight   size
      reference  winter   flood      weak             1     1          1       1  100 B
      reference  winter   ebb        slack            1     1          0       1  100 B
      reference  unknown  unknown    unknown          1     1          0       1  100 B
      reference  total                                3     3          1       3  300 B
      turbine    winter   flood      strong           2     2          1       2  200 B
      turbine    winter   ebb        moderate         1     1          0       1  100 B
      turbine    total                                3     3          1       3  300 B
      total                                           6     6          2       6  600 B
      6 new, 0 to remove (0 B)

      """

    write_file("tides.csv", readings.replace("reference", "ref"))
    expect refusal("1kB", "--stations", exit_code: 2)
      == "fairsample: tides.csv: line 3: there's no station named \"ref\"\n"
  })
}

test "an event protects its station and the pooled past, until it's forgotten" with scenarios {
  with_bay(hours: 1, () => {
    expect thin_to("1kB").exit_code == 0
    for folder in ["turbine", "reference"] { record_at(folder, [0]) }
    (named, protected) = each(
      ("turbine", "(pooled) turbine"),
      ("", "(pooled) reference turbine"),
      ("(pooled)", "(pooled)"),
    )
    write_event(0, named)
    expect thin_to("1kB", "--stations").exit_code == 0
      and protected_stations().join(" ") == protected

    write_file("events.csv", "start,end\n")
    rename("turbine", "reference/old")
    expect recount("1kB") == "" and protected_stations().join(" ") == protected
    expect recount("1kB", "--forget-events") == "" and protected_stations() == []
  })
}

test "a period from before the archive had stations protects them all, whatever it named"
    with scenarios {
  with_bay(() => {
    record_at("turbine", [1])
    write_event(0, each("turbine", "nowhere"))
    expect thin_to("1kB").exit_code == 0
    record_at("reference", [0])
    write_event(0, "turbine")
    expect thin_to("1kB", "--stations").exit_code == 0 and protected_stations() == ["reference"]
  })
}

test "a name has to be a station's folder, or a station with recordings" with scenarios {
  with_bay(() => {
    record_at("turbine/deep", [0])
    expect thin_to("1kB", "--stations").exit_code == 0
    rename("turbine", "berth")
    for file in ["notes", ".old/notes", "(pooled)/notes", "empty/notes"] {
      write_file("bay/{file}", "")
    }

    remove_file("bay/empty/notes")
    for name in ["Turbine", "deep", "berth/", "notes", ".old", "(pooled)"] {
      write_event(0, name)
      expect refusal("1kB", exit_code: 2)
        == "fairsample: events.csv: line 2: there's no station named \"{name}\"\n"
    }

    for name in ["empty", "berth", "turbine"] {
      write_event(0, name)
      expect recount("1kB") == "" and protected_stations().has("turbine") == (name == "turbine")
    }
  })
}

test "a late event is warned of, and keeps what's restored, only at its station" with scenarios {
  with_bay(() => {
    record_at("turbine", [0, 1, 2])
    record_at("reference", [0, 1, 2, 3])
    expect thin_to("200B", "--stations").exit_code == 0
    write_event(0, "turbine")
    expect recount("200B", "--margin 5h")
      == "fairsample: new events come too late for 2 recordings that an earlier run removed\n"
    record_at("turbine", [0, 1, 2])
    record_at("reference", [0, 1, 2, 3])
    expect recount("1kB").count("left alone: reference/") == 3
    expect rows().size == 4 and protected_stations() == ["turbine", "turbine", "turbine"]

    write_event(0, "")
    expect recount("1kB", "--margin 5h") == "" and protected_stations().size == 7
  })
}
