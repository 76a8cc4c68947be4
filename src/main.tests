// These tests run the real main on a simulated machine.
import server/scenarios { CommandResult, main_host, read_file_bytes, run_command, write_file }
import ./samples { wav }

const inputs = "--tides tides.csv --events events.csv"

// Each recording is 100 bytes, and is made on the first day of a month.
fn path(month: Int, hour: Int) -> Text {
  "bay/{month}/2026{month.zero_pad(2)}01T{hour.zero_pad(2)}0000Z.wav"
}

// Records six hours, of which the last two have a strong flood, and replaces the tide readings.
fn record_month(month: Int) {
  var readings = "time,speed,direction\n"
  for hour in 0..6 {
    write_file(path(month, hour), wav(56))
    readings.add("2026-{month.zero_pad(2)}-01T0{hour}:00:00Z,")
    readings.add(if hour < 4 { "0.2,ebb\n" } else { "3,flood\n" })
  }

  write_file("tides.csv", readings)
}

// Starts with January, which has an event close to its second recording.
fn with_bay(scene: fn()) {
  scenarios.run(main, autostart: false, () => {
    record_month(1)
    write_file("events.csv", "start,end\n2026-01-01T01:10:00Z,\n")
    scene()
  })
}

fn hours_left(month: Int) -> List<Int> {
  [0, 1, 2, 3, 4, 5].filter(hour => read_file_bytes(path(month, hour)) is not none)
}

fn all_files() -> Map<Text, List<u8>> { main_host().edit_disk(disk => copy disk.files) }

const january_table = """
  season  direction  strength  recorded  kept  protected  weight   size
  winter  flood      strong           2     1          0       2  100 B
  winter  ebb        slack            4     2          1       4  200 B
  total                               6     3          1       6  300 B
  """

test "a plan shows what would be kept, and changes nothing" with scenarios {
  with_bay(() => {
    before = all_files()
    expect run_command("plan bay {inputs} --budget 300B")
      == CommandResult { stdout: "{january_table}\n6 new, 3 to remove (300 B)\n" }
    expect all_files() == before and hours_left(1).size == 6
  })
}

test "a budget that can't be met is reported" with scenarios {
  with_bay(() => {
    expect run_command("plan bay {inputs} --budget 50B") == CommandResult {
      exit_code: 3,
      stdout: "{january_table}\n6 new, 3 to remove (300 B)\n",
      stderr: "fairsample: what has to be kept is 250 B over the budget\n",
    }
  })
}

test "a wrong option or input is refused" with scenarios {
  with_bay(() => {
    for wrong in [
      "",
      "--budget 300",
      "--budget 1GB --margin=-5m",
      "--budget 1GB --flood-bearing 400",
    ] {
      expect run_command("plan bay {inputs} {wrong}").exit_code == 2
    }

    expect run_command("plan nowhere {inputs} --budget 1GB")
      == CommandResult { exit_code: 1, stderr: "fairsample: nowhere: no such file or folder\n" }
    write_file("events.csv", "when\n")
    expect run_command("plan bay {inputs} --budget 1GB") == CommandResult {
      exit_code: 2,
      stderr: "fairsample: events.csv: line 1: there's no column named start\n",
    }
  })
}
