// Ledgers that are damaged, out of date, or from an earlier version.
import server/scenarios { CommandResult, read_file_bytes, remove_file, run_command, write_file }
import ../samples { sea_flac, sea_wav, wav }
import ./bay {
  Row, all_files, hourly, hours_left, protected_count, record_at, record_january, record_month,
  recount, refusal, rows, stamp, station_weights, stuck_wav, thin_to, total_weight, weights_text,
  with_bay, write_event, write_ledger,
}

test "a run fails, and changes nothing, if the ledger is unusable or nothing survives"
    with scenarios {
  with_bay(() => {
    record_january()
    expect thin_to("500B").exit_code == 0
    message = each("is damaged", "but no fairsample.ledger", "no recording is left")
    match message {
      "is damaged" => write_file("bay/fairsample.ledger", "")
      "but no fairsample.ledger" => remove_file("bay/fairsample.ledger")
      else => for hour in hours_left() { remove_file("bay/{hourly(hour)}") }
    }

    expect refusal("0B", "--write-off-missing", exit_code: 1).contains(message)
  })
}

test "a wrong input is reported before a damaged ledger, and a station's name isn't one"
    with scenarios {
  with_bay(hours: 1, () => {
    write_file("bay/fairsample.ledger", "")
    write_file(
      "tides.csv",
      "time,speed,direction,station\n2026-01-01T00:00:00Z,1,ebb,a\n2026-01-01T00:00:00Z,3,ebb,b\n",
    )
    expect refusal("1kB", exit_code: 1).contains("is damaged")
    write_file("events.csv", "when\n")
    expect refusal("1kB", exit_code: 2).contains("no column named start")
  })
}

fn back_up_ledger() -> List<u8> {
  read_file_bytes("bay/fairsample.ledger") else panic("there's no ledger")
}

test "an old ledger doesn't take a month that was thinned since for a complete one" with scenarios {
  with_bay(() => {
    record_january()
    expect thin_to("300B").exit_code == 0
    backup = back_up_ledger()
    record_month(7, "july")
    expect thin_to("500B").exit_code == 0 and total_weight() == 12
    write_file("bay/fairsample.ledger", backup)
    stderr = "fairsample: fairsample.ledger has fewer recordings than weights.csv stands for: restore the latest ledger\n"
    expect refusal("1kB", exit_code: 1) == stderr
    before = all_files()
    expect run_command("status bay") == CommandResult { exit_code: 1, stderr }
    expect all_files() == before
  })
}

test "the events that an old ledger lacks have to be given again or forgotten" with scenarios {
  with_bay(hours: 3, () => {
    expect thin_to("1kB").exit_code == 0
    backup = back_up_ledger()
    events = "start,end\n2026-01-01T01:30:56Z,\n"
    write_file("events.csv", events)
    expect thin_to("1kB").exit_code == 0
    write_file("bay/fairsample.ledger", backup)
    write_file("events.csv", "start,end\n")
    expect refusal("200B", exit_code: 1).contains("give those events again")
    if each(true, false) {
      write_file("events.csv", events)
      expect thin_to("200B").exit_code == 3 and protected_count() == 2 and total_weight() == 3
    } else {
      expect thin_to("100B", "--forget-events").exit_code == 0 and total_weight() == 3
    }
  })
}

test "an old ledger that lacks a station's event is refused, though another station has one then"
    with scenarios {
  with_bay(() => {
    for folder in ["turbine", "reference"] { record_at(folder, [0]) }
    write_event(0, "reference")
    expect thin_to("1kB", "--stations").exit_code == 0
    backup = back_up_ledger()
    write_event(0, "turbine")
    expect recount("1kB") == ""
    write_file("bay/fairsample.ledger", backup)
    write_event(0, "reference")
    expect refusal("1kB", exit_code: 1).contains("give those events again")
    write_event(0, "turbine")
    expect recount("1kB") == ""
  })
}

test "a ledger from before the archive had stations doesn't take them away" with scenarios {
  with_bay(hours: 1, () => {
    expect thin_to("1kB").exit_code == 0
    backup = back_up_ledger()
    expect recount("1kB", "--stations") == ""
    write_file("bay/fairsample.ledger", backup)
    record_at("turbine", [1])
    expect refusal("1kB", exit_code: 1).contains("or pass --stations")
    expect thin_to("1kB", "--stations").exit_code == 0
      and station_weights() == "(pooled) 1, turbine 1"
  })
}

// A run, and what's new for it.
data Visit { new_hours: NewHours, has_event: Bool, is_tight: Bool }
type NewHours = Int where 0 <= it <= 3
type Visits = List<Visit> where 1 <= it.size <= 3

test "with either file from any earlier run, a run is refused or loses no count and no protection" (
  visits: Visits,
  pick: u8,
  restores_ledger: Bool,
) with scenarios {
  set_time_limit(120s)
  with_bay(hours: 3, () => {
    file = if restores_ledger { "bay/fairsample.ledger" } else { "bay/weights.csv" }
    expect thin_to("1kB").exit_code == 0
    var backups = List<List<u8>>(), hours = 3
    for visit in visits {
      backups.push(read_file_bytes(file) else panic("a run wrote it"))
      for hour in hours..hours + visit.new_hours { write_file("bay/{hourly(hour)}", sea_wav(hour)) }

      hours += visit.new_hours
      event: Text = if visit.has_event { "{samples.hour(hours - 1).start},\n" } else { "" }
      write_file("events.csv", "start,end\n{event}")
      expect thin_to(if visit.is_tight { "400B" } else { "2kB" }).exit_code == 0
    }

    protected = protected_count()
    write_file(file, backups[Int(pick) % backups.size])
    write_file("events.csv", "start,end\n")
    before = all_files()
    if thin_to("0B").exit_code == 1 {
      expect restores_ledger and all_files() == before
    } else {
      expect total_weight() == hours and protected_count() == protected
    }
  })
}

test "a weights.csv that has been spoiled is written again" with scenarios {
  with_bay(hours: 3, () => {
    expect thin_to("1kB").exit_code == 0
    write_file(
      "bay/weights.csv",
      each("", "path;weight\n", "weight,protected,start,seconds\nx,true,,\n"),
    )
    expect recount("1kB") == "" and total_weight() == 3
  })
}

test "without stations, a station column that's added to weights.csv is ignored" with scenarios {
  with_bay(hours: 1, () => {
    write_event(0, "")
    expect thin_to("1kB").exit_code == 0
    saved = weights_text()
    write_file("bay/weights.csv", "{saved.lines()[0]},station\n{saved.lines()[1]},turbine\n")
    expect recount("1kB") == "" and weights_text() == saved
  })
}

// The first version wrote this when it thinned three hours down to hour 2.
const first_ledger = """
  bzUDkxZMlAWSEa71U5itNvf99RvoFe/UM7+0+N61AzaCjg6r7WCjBPwddUlXUBnOhcCrscl33vz69/6CJB/0YR4A
  vnZJSEcGHgBAIEZIRwZYGGEvaF8yMDI2MDEwMVQwMDAwMDBaLndhdmIbtVJAaxtWv9MCGGQfalbl6pHiQXbALMCD
  Bxg6Rcr4wDzZwLemwHXDAIXAq7HJd978+vf+giQf9GEeAGIKIElHBh4A5LMcSUcGWBhhL2hfMjAyNjAxMDFUMDEw
  MDAwWi53YXZiG7VSQGsb21bUAhhkH9amnvxXG1kewCzAgwcYOkXK+MA82cC3psB1wwCFwKuxyXfe/Pr3/oIkH/Rh
  HgAGnvZJRwYeAIhH80lHBlgYYS9oXzIwMjYwMTAxVDAyMDAwMFoud2F2Yhu1UkBrG3qp1AIYZB8Aql/D8Txud8A4
  r4MHGDpFyvjAPNnAt6bAdcMD
  """

test "a survivor in the first version's ledger is still known" with scenarios {
  with_bay(() => {
    write_ledger(first_ledger)
    original = concat([wav(56)[..44], "hour 2 ".repeat(8)])
    path = each(hourly(2), hourly(2, "b"), hourly(2, ending: "flac"), "b/site1_{stamp(2)}.wav")
    write_file("bay/{path}", if path.ends_with(".wav") { original } else { sea_flac(2) })
    expect recount("1kB") == "" and rows() == [Row { path, weight: 3 }]
  })
}

// A version that took a steady level for sound wrote this, of one such file at hour 0.
const stuck_ledger = """
  tHTi4uST0nKlWy2Dv/cOVt8jKANaGAddUhBQtXZB/ZCCjg6r7WChBvwddUlXUCRw38IZzoXAq7HJd978+vf+giQf
  9GEeAAIMUkhHBh4AQCBGSEcGWBhhL2hfMjAyNjAxMDFUMDAwMDAwWi53YXZiGxV8QGsb/qjxIRj0H2SEEBdY37KA
  wDivgwcYOkXK+MA82cC3psB1w2BgAQ==
  """

test "a stuck channel in an older ledger is still known" with scenarios {
  with_bay(() => {
    write_ledger(stuck_ledger)
    path = each(hourly(0), hourly(0, "b"), "b/site1_{stamp(0)}.wav")
    write_file("bay/{path}", stuck_wav([0xff, 0x7f]))
    expect recount("1kB") == "" and rows() == [Row { path, weight: 1 }]
  })
}

// The last version without stations wrote this, of one file at hour 0 and events at hours 0 and 2.
const ledger_with_events = """
  kZU3y+Ejk5Rm2s+IH25RKSDJCYwwB3WohXRXteQTaNGCjg6r7aICJB/0YR4AEmqxSEcGHgBu1tpHRwYeAFqRXkpH
  Bh4Atv2HSUcGoQb8HXVJV1AkcN/CGc6FwKuxyXfe/Pr3/oIkH/RhHgC+dklIRwYeAEAgRkhHBlgYYS9oXzIwMjYw
  MTAxVDAwMDAwMFoud2F2YhuLvEBrGw4uYRcYZB8KEnFIoYVnF8A4r4MHGDpFyvjAPNnAt6bAdcNgYAE=
  """

test "an earlier version's recordings are pooled, and its periods protect every station"
    with scenarios {
  with_bay(hours: 1, () => {
    write_ledger(ledger_with_events)
    record_at("turbine", [1, 2])
    expect thin_to("1kB", "--stations").exit_code == 0
      and station_weights() == "(pooled) 1, turbine 2"
    expect rows().map(row => row.protected) == [true, false, true]
  })
}
