// The cap on each station's size.
import system
import server/scenarios { CommandResult, write_file }
import ./bay {
  all_files, copy_file, hourly, hours_in, plan_for, protected_stations, record_at, recount, refusal,
  rename, station_weights, thin_to, total_weight, with_bay, write_event, write_tides,
}
import ./expected { left_alone, over_cap, weak_flood }

// The tide is a weak flood from hour 0, a strong one from 8, and a weak ebb from 12 to 15.
fn write_three_tides() {
  write_tides(16, hour => match hour {
    0..=7 => "1.0,flood"
    8..=11 => "3.0,flood"
    else => "1.0,ebb"
  })
}

test "a station is thinned to the cap, for that run only" with scenarios {
  with_bay(() => {
    write_three_tides()
    record_at("turbine", hours_in(0, 6))
    record_at("reference", [0, 1])
    first = """
      station    season  direction  strength  recorded  kept  protected  weight   size
      reference  winter  flood      weak             2     2          0       2  200 B
      reference  total                               2     2          0       2  200 B
      turbine    winter  flood      weak             6     3          0       6  300 B
      turbine    total                               6     3          0       6  300 B
      total                                          8     5          0       8  500 B
      8 new, 3 to remove (300 B)
      3 removed

      """
    expect thin_to("10kB", "--stations --station-budget 350B") == CommandResult { stdout: first }
    expect recount("10kB", "--station-budget 350B") == ""

    record_at("turbine", [6, 7])
    second = """
      station    season  direction  strength  recorded  kept  protected  weight   size
      reference  winter  flood      weak             2     2          0       2  200 B
      reference  total                               2     2          0       2  200 B
      turbine    winter  flood      weak             8     5          0       8  500 B
      turbine    total                               8     5          0       8  500 B
      total                                         10     7          0      10  700 B
      2 new, 0 to remove (0 B)

      """
    expect plan_for("10kB") == CommandResult { stdout: second }
  })
}

test "a station that's exactly at the cap is within it" with scenarios {
  with_bay(() => {
    write_three_tides()
    record_at("turbine", hours_in(0, 6) + [12, 13])
    record_at("reference", hours_in(0, 4))
    planned = """
      station    season  direction  strength  recorded  kept  protected  weight   size
      reference  winter  flood      weak             4     4          0       4  400 B
      reference  total                               4     4          0       4  400 B
      turbine    winter  flood      weak             6     2          0       6  200 B
      turbine    winter  ebb        weak             2     2          0       2  200 B
      turbine    total                               8     4          0       8  400 B
      total                                         12     8          0      12  800 B
      12 new, 4 to remove (400 B)

      """
    expect plan_for("10kB", "--stations --station-budget 400B") == CommandResult { stdout: planned }
  })
}

test "the caps come before the budget, and a run removes what its plan listed" with scenarios {
  with_bay(() => {
    write_three_tides()
    record_at("turbine", hours_in(4, 16))
    record_at("reference", hours_in(0, 6))
    summary = """
      station    season  direction  strength  recorded  kept  protected  weight    size
      reference  winter  flood      weak             6     4          0       6   400 B
      reference  total                               6     4          0       6   400 B
      turbine    winter  flood      weak             4     2          0       4   200 B
      turbine    winter  flood      strong           4     2          0       4   200 B
      turbine    winter  ebb        weak             4     2          0       4   200 B
      turbine    total                              12     6          0      12   600 B
      total                                         18    10          0      18  1.0 kB
      18 new, 8 to remove (800 B)

      """
    options = "--stations --station-budget 600B --list"
    planned = plan_for("1kB", options).stdout
    before = all_files().keys()
    expect thin_to("1kB", options) == CommandResult { stdout: "{planned}8 removed\n" }
    gone = before.filter(name => not all_files().has(name))
    expect planned
      == gone.map(name => "remove {name.trim_prefix("bay/")}\n").sorted().join("") + summary
    expect total_weight() == 18
  })
}

test "the cap needs stations, and the pooled past has none" with scenarios {
  with_bay(() => {
    write_three_tides()
    for folder in ["turbine", "reference"] { record_at(folder, [0, 1]) }
    message = "fairsample: --station-budget needs --stations, since this archive has none\n"
    expect refusal("10kB", "--station-budget 200B", exit_code: 2) == message
    expect thin_to("10kB")
      == CommandResult { stdout: "{weak_flood(4, 4, 400)}4 new, 0 to remove (0 B)\n0 removed\n" }
    expect refusal("10kB", "--station-budget 200B", exit_code: 2) == message

    record_at("turbine", [2, 3, 4])
    after = """
      station   season  direction  strength  recorded  kept  protected  weight   size
      (pooled)  winter  flood      weak             4     4          0       4  400 B
      (pooled)  total                               4     4          0       4  400 B
      turbine   winter  flood      weak             3     2          0       3  200 B
      turbine   total                               3     2          0       3  200 B
      total                                         7     6          0       7  600 B
      3 new, 1 to remove (100 B)
      1 removed

      """
    expect thin_to("10kB", "--stations --station-budget 200B") == CommandResult { stdout: after }
  })
}

test "a forgotten --stations is reported before the readings that only clash without it"
    with scenarios {
  with_bay(hours: 1, () => {
    write_file(
      "tides.csv",
      "time,speed,direction,station\n2026-01-01T00:00:00Z,1,ebb,a\n2026-01-01T00:00:00Z,3,ebb,\n",
    )
    expect refusal("1kB", "--station-budget 1kB", exit_code: 2).contains("needs --stations")
  })
}

test "recordings with no tide reading don't squeeze their station, but can put it over the cap"
    with scenarios {
  with_bay(() => {
    write_three_tides()
    record_at("turbine", [0, 1, 2, 3, 20, 21])
    record_at("reference", [0, 1])
    stdout = """
      station    season   direction  strength  recorded  kept  protected  weight   size
      reference  winter   flood      weak             2     2          0       2  200 B
      reference  total                                2     2          0       2  200 B
      turbine    winter   flood      weak             4     3          0       4  300 B
      turbine    unknown  unknown    unknown          2     2          0       2  200 B
      turbine    total                                6     5          0       6  500 B
      total                                           8     7          0       8  700 B
      8 new, 1 to remove (100 B)

      """
    waiting = "fairsample: no tide reading for 2 recordings, which can't be thinned yet\n"
    planned = CommandResult { exit_code: 3, stdout, stderr: waiting + over_cap("turbine", "200 B") }
    options = "--stations --station-budget 300B"
    expect plan_for("10kB", options) == planned
    expect thin_to("10kB", options) == CommandResult { ..planned, stdout: "{stdout}1 removed\n" }
    expect total_weight() == 8
  })
}

test "each station that can't meet the cap is named, and keeps its events and conditions"
    with scenarios {
  with_bay(() => {
    write_three_tides()
    record_at("a-b", [0, 1, 2, 8, 9])
    record_at("a", [0, 1, 8, 9])
    record_at("c", [0, 1])
    write_event(0, "a-b")
    (budget, warning) =
      each(("600B", ""), ("590B", "fairsample: what has to be kept is 10 B over the budget\n"))
    result = thin_to(budget, "--stations --station-budget 199B")
    expect result.exit_code == 3 and result.stdout.ends_with("\n5 removed\n")
    expect result.stderr == over_cap("a", "1 B") + over_cap("a-b", "101 B") + warning
    expect protected_stations() == ["a-b"] and station_weights() == "a 4, a-b 5, c 2"
  })
}

test "the cap goes by a recording's station and not its folder, and leaves out second copies"
    with scenarios {
  with_bay(() => {
    for folder in ["turbine", "reference"] { record_at(folder, [0, 1]) }
    expect thin_to("1kB", "--stations").exit_code == 0
    rename("turbine", "reference/old")
    copy_file(hourly(0, "reference"), hourly(0, "reference/backup"))
    expect recount("1kB", "--station-budget 200B")
      == left_alone(hourly(0, "reference/backup"), hourly(0, "reference"))
  })
}

test "a station's name can't put control characters in the warning" with scenarios {
  with_bay(() => {
    record_at(system.decode_file_name([0x80, '\n']), [0])
    expect thin_to("1kB", "--stations --station-budget 0B").stderr
      == over_cap(`\x{80}\x0a`, "100 B")
  })
}
