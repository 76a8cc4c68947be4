// The options, the tide readings and the events.
import server/scenarios { CommandResult, run_command, write_file }
import ../samples { brief_wav, wav }
import ./bay {
  hourly, hours_left, inputs, plan_for, protected_count, record_january, record_month, refusal,
  thin_to, total_weight, with_bay,
}

test "a wrong option or input is refused" with scenarios {
  with_bay(() => {
    record_january()
    for wrong in [
      "",
      "--budget 300",
      "--budget 1GB --margin=-5m",
      "--budget 1GB --flood-bearing 400",
      "--budget 1GB --stations --station-budget 300",
      "--budget 1GB --stations --station-budget=-1GB",
      "--stations --station-budget 1GB",
    ] {
      expect run_command("plan bay {inputs} {wrong}").exit_code == 2
    }

    expect refusal("1GB", archive: "nowhere", exit_code: 1)
      == "fairsample: nowhere: no such file or folder\n"
    write_file("events.csv", "when\n")
    expect refusal("1GB", exit_code: 2)
      == "fairsample: events.csv: line 1: there's no column named start\n"
  })
}

test "a second budget is refused" with scenarios {
  with_bay(hours: 3, () => {
    expect refusal("1kB", "--budget 100B", exit_code: 2).contains("--budget was given twice")
  })
}

// It goes by the help, so it covers the options that are added later.
test "an option may be given twice only if it's --events or takes no value" with scenarios {
  with_bay(hours: 3, () => {
    values =
      Map.of_pairs([("FILE", "events.csv"), ("SIZE", "1kB"), ("TIME", "5m"), ("DEGREES", "9")])
    lines = run_command("thin --help").stdout.lines().map(line => copy line.trim())
    usages = lines.filter(line => line.starts_with("--")).map(line => copy line.cut_text("  ").0)
    expect usages.has("--budget SIZE") and usages.has("--list")
    for usage in usages {
      (name, placeholder) = usage.cut(' ')
      option: Text = if placeholder is some(word) { "{name} {values[word]}" } else { name }
      if placeholder is none or name == "--events" {
        expect thin_to("1kB", "{option} {option}").exit_code == 0
      } else {
        expect refusal("1kB", "{option} {option}", exit_code: 2).contains("{name} was given twice")
      }
    }
  })
}

test "the help has the cap" with scenarios {
  with_bay(() => {
    expect run_command("{each("plan", "thin")} --help").stdout.contains("--station-budget SIZE")
  })
}

test "the help says that there may be several events files" with scenarios {
  with_bay(() => {
    help = run_command("{each("plan", "thin")} --help").stdout
    expect help.contains("every file counts (required) (can be repeated)")
  })
}

test "--max-gap, --flood-bearing and --margin each reach their own rule" with scenarios {
  with_bay(() => {
    record_january()
    write_file("tides.csv", "time,speed,direction\n2026-01-01T00:00:00Z,3,80\n")
    expect refusal("1kB", exit_code: 2)
      == "fairsample: tides.csv: line 2: a direction in degrees needs --flood-bearing\n"

    expect thin_to("1kB", "--max-gap 210m --flood-bearing 60 --margin 1h").stdout == """
      season   direction  strength  recorded  kept  protected  weight   size
      winter   flood      strong           4     4          2       4  400 B
      unknown  unknown    unknown          2     2          0       2  200 B
      total                                6     6          2       6  600 B
      6 new, 0 to remove (0 B)
      0 removed

      """
  })
}

test "readings at the edge of a season, a direction, a strength or --max-gap" with scenarios {
  with_bay(() => {
    for seed, start in ["0228T23", "0301T01", "0601T00", "0901T00"] {
      write_file("bay/h_2026{start}0000Z.wav", brief_wav("{seed}".repeat(56)))
    }

    readings = """
      time,speed,direction
      2026-02-28T23:00:00Z,0.5,170
      2026-03-01T01:00:00Z,3.5,171
      2026-06-01T00:10:00Z,0.49,350
      2026-09-01T00:11:00Z,2.0,80

      """
    write_file("tides.csv", readings)
    stdout = """
      season   direction  strength  recorded  kept  protected  weight   size
      winter   flood      weak             1     1          0       1  100 B
      spring   ebb        extreme          1     1          0       1  100 B
      summer   flood      slack            1     1          0       1  100 B
      unknown  unknown    unknown          1     1          0       1  100 B
      total                                4     4          0       4  400 B
      4 new, 0 to remove (0 B)

      """
    expect plan_for("1kB", "--flood-bearing 80 --max-gap 10m") == CommandResult {
      stdout,
      stderr: "fairsample: no tide reading for 1 recording, which can't be thinned yet\n",
    }
  })
}

test "a month is kept whole until its readings arrive" with scenarios {
  with_bay(() => {
    record_january()
    for hour in 0..6 { write_file("bay/{hourly(hour, "july", month: 7)}", wav(56)) }
    result = thin_to("600B")
    expect result.exit_code == 3 and result.stderr.contains("no tide reading for 6 recordings")
    expect hours_left().size == 6 and hours_left("july", 7).size == 6 and total_weight() == 12
    record_month(7, "july")
    expect thin_to("600B").exit_code == 0 and total_weight() == 12
  })
}

test "a mistyped event protects until it's forgotten" with scenarios {
  with_bay(() => {
    record_january()
    write_file("events.csv", "start,end\n2026-01-01T00:00:00Z,2062-01-01T00:10:00Z\n")
    expect thin_to("300B").exit_code == 3 and hours_left().size == 6
    write_file("events.csv", "start,end\n2026-01-01T00:00:00Z,2026-01-01T00:10:00Z\n")
    expect thin_to("300B").exit_code == 3 and hours_left().size == 6
    expect thin_to("300B", "--forget-events").exit_code == 0
    expect hours_left().size == 3 and hours_left().has(0)
  })
}

test "a late event is warned of, and protects what's restored from a backup" with scenarios {
  with_bay(() => {
    record_january()
    expect thin_to("300B").exit_code == 0
    write_file("events.csv", "start,end\n2026-01-01T00:00:00Z,2026-01-02T00:00:00Z\n")
    expect thin_to("300B").stderr
      == "fairsample: new events come too late for 3 recordings that an earlier run removed\n"
    record_month(1)
    expect thin_to("300B").exit_code == 3 and hours_left().size == 6 and total_weight() == 6
  })
}

test "both of two events files count" with scenarios {
  with_bay(hours: 6, () => {
    write_file("events.csv", "start,end\n2026-01-01T01:00:01Z,\n")
    write_file("more.csv", "note,end,start\nseal,,2026-01-01T03:00:01Z\n")
    stdout = """
      season  direction  strength  recorded  kept  protected  weight   size
      winter  flood      weak             6     3          2       6  300 B
      total                               6     3          2       6  300 B
      6 new, 3 to remove (300 B)
      3 removed

      """
    expect thin_to("300B", "--events more.csv") == CommandResult { stdout }
    expect hours_left().has(1) and hours_left().has(3)
  })
}

// Each observer has a file, with the hours of some events.
type Sightings = List<SightedHour> where it.size <= 3
type SightedHour = Int where 0 <= it <= 3
type Observers = List<Sightings> where 1 <= it.size <= 3

test "every event in every file protects its recording, or the run changes nothing" (
  observers: Observers,
  spoiled: u8?,
) with scenarios {
  with_bay(hours: 6, () => {
    files = ["events.csv", "1.csv", "2.csv"][..observers.size]
    for number, hours in observers {
      lines = hours.map(hour => "{samples.hour(hour).start},\n")
      write_file(files[number], "start,end\n{lines.join("")}")
    }

    // Every run is given events.csv first.
    options = files[1..].map(file => "--events {file}").join(" ")
    if spoiled is some(pick) {
      file = files[Int(pick) % files.size]
      write_file(file, "when\n")
      expect refusal("0B", options, exit_code: 2)
        == "fairsample: {file}: line 1: there's no column named start\n"
    } else {
      sighted = Set.of(observers.flat_map(hours => copy hours))
      expect thin_to("0B", options).exit_code == 3
      expect sighted.all(hour => hours_left().has(hour)) and protected_count() == sighted.size
    }
  })
}

test "ditto marks stop the run, and other notes over several lines don't" with scenarios {
  with_bay(hours: 6, () => {
    dittos = """
      start,end,note
      2026-01-01T01:00:01Z,,porpoise
      2026-01-01T03:00:01Z,,"
      2026-01-01T05:00:01Z,,"

      """
    write_file("events.csv", dittos)
    expect refusal("400B", exit_code: 2).starts_with("fairsample: events.csv: line 4: ")

    notes = dittos
      .replace("\"", "\"\"\"\"")
      .replace("porpoise", "\"porpoise,\nlast heard at 2026-01-01T02:00:01Z, faintly\"")
    write_file("events.csv", notes)
    stdout = """
      season  direction  strength  recorded  kept  protected  weight   size
      winter  flood      weak             6     4          3       6  400 B
      total                               6     4          3       6  400 B
      6 new, 2 to remove (200 B)
      2 removed

      """
    expect thin_to("400B") == CommandResult { stdout }
  })
}

test "ditto marks in the tides stop the run too" with scenarios {
  with_bay(hours: 2, () => {
    readings = [0, 1].map(hour => "\",{samples.hour(hour).start},1,ebb\n")
    write_file("tides.csv", "note,time,speed,direction\n{readings.join("")}")
    expect refusal("1kB", exit_code: 2).starts_with("fairsample: tides.csv: line 3: ")

    write_file(
      "tides.csv",
      "time,speed,direction,note\n2026-01-01T00:00:00Z,1.0,flood,\"\n2026-01-01T01:00:00Z,3.0,ebb,\"\n",
    )
    expect refusal("100B", exit_code: 2).starts_with("fairsample: tides.csv: line 3: ")
  })
}
