// These tests run the real main on a simulated machine. They're of its main job, and each other
// subject has a file in scenes/.
import server/scenarios { CommandResult, run_command, write_file }
import ./samples { brief_wav, sea_wav }
import ./scenes/bay {
  all_files, hourly, hours_left, plan_for, record_january, record_month, refusal, rows, thin_to,
  total_weight, with_bay,
}

const january_table = """
  season  direction  strength  recorded  kept  protected  weight   size
  winter  flood      strong           2     1          0       2  100 B
  winter  ebb        slack            4     2          1       4  200 B
  total                               6     3          1       6  300 B
  """

test "a plan shows what would be kept, and changes nothing" with scenarios {
  with_bay(() => {
    record_january()
    before = all_files()
    expect plan_for("300B")
      == CommandResult { stdout: "{january_table}\n6 new, 3 to remove (300 B)\n" }
    expect all_files() == before and hours_left().size == 6
  })
}

test "a budget that can't be met is reported" with scenarios {
  with_bay(() => {
    record_january()
    expect plan_for("50B") == CommandResult {
      exit_code: 3,
      stdout: "{january_table}\n6 new, 3 to remove (300 B)\n",
      stderr: "fairsample: what has to be kept is 250 B over the budget\n",
    }
  })
}

test "a run removes what its plan listed, and a second run changes nothing" with scenarios {
  with_bay(() => {
    record_january()
    planned = plan_for("300B", "--list").stdout
    expect thin_to("300B", "--list") == CommandResult { stdout: "{planned}3 removed\n" }
    for hour in 0..6 {
      expect planned.contains("remove {hourly(hour)}\n") != hours_left().has(hour)
    }

    expect total_weight() == 6 and hours_left().has(1)
    expect run_command("status bay") == CommandResult { stdout: "{january_table}\n" }
    before = all_files()
    expect thin_to("300B").stdout.ends_with("0 new, 0 to remove (0 B)\n0 removed\n")
    expect all_files() == before
  })
}

test "a later run needs only the new month's readings and events" with scenarios {
  with_bay(() => {
    record_january()
    expect thin_to("400B").exit_code == 0
    record_month(2, "february")
    write_file("events.csv", "start,end\n")
    expect thin_to("400B").exit_code == 0 and total_weight() == 12
    record_month(7, "july")
    expect thin_to("0B").exit_code == 3 and total_weight() == 18
    expect hours_left().has(1)
    expect hours_left().size + hours_left("february", 2).size == 3
      and hours_left("july", 7).size == 2
  })
}

// Each site has the same schedule, names and tides, and only its sound is its own.
test "over many sites, each hour's weight averages one, after a first run and a second"
    with scenarios {
  set_time_limit(120s)
  with_bay(() => {
    sites = 200
    for hours in [3, 5] {
      var totals = List.filled(hours, 0)
      for site in 0..sites {
        for hour in (if hours == 3 { 0 } else { 3 })..hours {
          write_file("site{site}/{hourly(hour)}", sea_wav(site * 5 + hour))
        }

        expect thin_to("200B", archive: "site{site}").exit_code == 0
        for row in rows("site{site}") {
          for hour in 0..hours {
            if row.path == hourly(hour) { totals[hour] += row.weight }
          }
        }
      }

      // That's about four standard errors.
      expect totals.filter(total => (total - sites).abs() >= sites * 4 / 10) == []
    }
  })
}

test "an empty archive's table has only its total" with scenarios {
  with_bay(() => {
    write_file("bay/turbine/notes.txt", "")
    expect run_command("status bay").stdout.lines() == [
      "season  direction  strength  recorded  kept  protected  weight  size",
      "total                               0     0          0       0   0 B",
    ]
    expect thin_to("1kB", "--stations").exit_code == 0
    expect run_command("status bay").stdout.lines() == [
      "station  season  direction  strength  recorded  kept  protected  weight  size",
      "total                                        0     0          0       0   0 B",
    ]
  })
}

// The draw goes by the files' bytes, so this fails if it ever picks other recordings.
test "an archive keeps the same recordings as ever, through a mistyped event and a late one"
    with scenarios {
  with_bay(() => {
    sounds = [
      "MYNBIQPMZJPLSGQEJEYDTZIRWZTEJDXCVKPRDLNKTUGRPOQIBZRACXMW",
      "ESZYCIDPYOPUMZGDPAMNTYYAWOIXZHSDKAAAURAMVGNXAQHYOPRHLHVH",
      "BCCLFXZVJITGTBSVFNUMZXQLROQIBALOKMNQFRFHHAFKFEQQLQVRFOZN",
      "HSRELTPUSCTAPIRHGWPRRPMUEHUEQMXAVYCFYSBJYAIPTXMWZNMXZSOE",
      "HJDXMPECCAMRJZYBHQRLIYFDIGAUZIZIGFJJUXLCTKVMQHFHPICRJAJS",
    ]
    for hour, sound in sounds { write_file("bay/{hourly(hour)}", brief_wav(sound)) }
    write_file("events.csv", "start,end\n2026-01-01T00:00:00Z,2062-01-01T00:10:00Z\n")
    mistyped = """
      season  direction  strength  recorded  kept  protected  weight   size
      winter  flood      weak             5     5          5       5  500 B
      total                               5     5          5       5  500 B
      5 new, 0 to remove (0 B)
      0 removed

      """
    expect thin_to("200B") == CommandResult {
      exit_code: 3,
      stdout: mistyped,
      stderr: "fairsample: what has to be kept is 300 B over the budget\n",
    }

    write_file("events.csv", "start,end\n2026-01-01T00:00:00Z,2026-01-01T00:10:00Z\n")
    corrected = """
      remove a/h_20260101T010000Z.wav
      remove a/h_20260101T020000Z.wav
      remove a/h_20260101T030000Z.wav
      season  direction  strength  recorded  kept  protected  weight   size
      winter  flood      weak             5     2          1       5  200 B
      total                               5     2          1       5  200 B
      0 new, 3 to remove (300 B)
      3 removed

      """
    expect thin_to("200B", "--forget-events --list") == CommandResult { stdout: corrected }

    write_file("events.csv", "start,end\n2026-01-01T01:00:00Z,2026-01-01T04:00:00Z\n")
    late = """
      season  direction  strength  recorded  kept  protected  weight   size
      winter  flood      weak             5     2          2       5  200 B
      total                               5     2          2       5  200 B
      0 new, 0 to remove (0 B)
      0 removed

      """
    expect thin_to("200B") == CommandResult {
      stdout: late,
      stderr: "fairsample: new events come too late for 3 recordings that an earlier run removed\n",
    }

    write_file("bay/{hourly(0)}", "")
    expect refusal("200B", "--write-off-missing", exit_code: 1).contains("missing: {hourly(0)}")
    write_file("bay/fairsample.ledger", "not a ledger\n")
    expect run_command("status bay") == CommandResult {
      exit_code: 1,
      stderr: "fairsample: fairsample.ledger is damaged or is from a newer version: restore it from a backup\n",
    }
  })
}
