// Survivors that go missing, and when they may be written off.
import server/scenarios { remove_file, write_file }
import ../samples { sea_flac, sea_wav, wav }
import ./bay {
  Row, hourly, hours_left, record_at, record_january, record_month, recount, refusal, rename, rows,
  set_mode, stamp, station_weights, thin_to, three_survivors, total_weight, weights_text, with_bay,
}
import ./expected { not_counted }

test "a missing survivor stops the run until it's written off" with scenarios {
  with_bay(() => {
    record_january()
    expect thin_to("500B").exit_code == 0
    remove_file("bay/{hourly(1)}")
    expect refusal("300B", exit_code: 1).contains("missing: {hourly(1)}")
    expect thin_to("300B", "--write-off-missing").exit_code == 0 and total_weight() == 6
    expect thin_to("300B").stderr == ""
  })
}

test "a written-off survivor that returns isn't called a copy of itself" with scenarios {
  with_bay(hours: 2, () => {
    expect thin_to("1kB").exit_code == 0
    remove_file("bay/{hourly(0)}")
    expect thin_to("1kB", "--write-off-missing").exit_code == 0
    write_file("bay/{hourly(0)}", sea_wav(0))
    expect recount("1kB") == not_counted(hourly(0), "written off")
    expect rows() == [Row { path: hourly(1), weight: 2 }]
  })
}

test "a combination's last recording stays when its event is forgotten, though it has no weight"
    with scenarios {
  with_bay(() => {
    record_january()
    write_file("events.csv", "start,end\n2026-01-01T05:00:00Z,\n")
    expect thin_to("1kB").exit_code == 0
    for hour in [4, 5] { remove_file("bay/{hourly(hour)}") }
    expect thin_to("1kB", "--write-off-missing").exit_code == 0
    write_file("bay/{hourly(5)}", wav(56))
    expect thin_to("1kB").exit_code == 0 and rows().last()?.weight == 0

    write_file("events.csv", "start,end\n")
    expect thin_to("1kB", "--forget-events").exit_code == 0
    expect hours_left() == [0, 1, 2, 3, 5] and total_weight() == 6
    expect weights_text().contains("T050000Z.wav,0,false,")
  })
}

// Thins 12 recordings to 3, compresses one of those into the folder b, and returns its hour.
fn compress_elsewhere() -> Int {
  (hour, _) = three_survivors()[each(0..3)]
  write_file("bay/{hourly(hour, "b", "flac")}", sea_flac(hour))
  remove_file("bay/{hourly(hour)}")
  hour
}

test "a survivor isn't written off while a new file has its start" with scenarios {
  with_bay(hours: 12, () => {
    hour = compress_elsewhere()
    _ = refusal("300B", exit_code: 1)
    expect refusal("300B", "--write-off-missing", exit_code: 1) == """
      fairsample: missing: {hourly(hour)}
      fairsample: {hourly(hour, "b", "flac")} is new, but has the same start as the missing {hourly(hour)}
      fairsample: nothing was written off: give the new file the survivor's folder and name, apart from its ending, or, if it's a different recording, keep it out of the tree for this one run

      """

    rename(hourly(hour, "b", "flac"), hourly(hour, ending: "flac"))
    expect recount("300B", "--write-off-missing") == "" and rows().sum(row => row.weight) == 12
  })
}

test "a different recording that's kept out for the write-off is counted afterward" with scenarios {
  with_bay(hours: 12, () => {
    name = "h_{stamp(compress_elsewhere())}.flac"
    rename("b/{name}", ".{name}")
    write_file("bay/{hourly(12)}", sea_wav(12))  // Another start is no obstacle.
    expect thin_to("1kB", "--write-off-missing").exit_code == 0 and total_weight() == 13
    rename(".{name}", "b/{name}")
    expect thin_to("1kB").exit_code == 0 and rows().sum(row => row.weight) == 14
  })
}

test "a survivor isn't written off while its FLAC is unfinished" with scenarios {
  with_bay(hours: 12, () => {
    (hour, weight) = three_survivors()[0]
    flac = each(hourly(hour, ending: "flac"), hourly(hour, "b", "flac"))
    write_file("bay/{flac}", "")
    remove_file("bay/{hourly(hour)}")
    expect refusal("300B", "--write-off-missing", exit_code: 1) == """
      fairsample: left alone: {flac}: its header doesn't give a length
      fairsample: missing: {hourly(hour)}
      fairsample: the missing {hourly(hour)} may be among what was left alone
      fairsample: nothing was written off: run again when what was left alone is finished and readable, or, if it's of no use, keep it out of the tree for this one run

      """

    remove_file("bay/{flac}")
    write_file("bay/{hourly(hour, ending: "flac")}", sea_flac(hour))
    expect recount("300B") == "" and rows()[0].weight == weight
  })
}

test "survivors in a folder that can't be read aren't written off" with scenarios {
  with_bay(() => {
    record_january()
    record_month(7, "july")
    expect thin_to("2kB").exit_code == 0
    set_mode("bay/july", 0)
    warnings = refusal("2kB", "--write-off-missing", exit_code: 1)
    expect warnings.count("may be among what was left alone") == 6

    // Another recording's unfinished file is no obstacle.
    set_mode("bay/july", 0o755)
    write_file("bay/{hourly(6, "july", month: 7)}", "")
    remove_file("bay/{hourly(0, "july", month: 7)}")
    expect thin_to("2kB", "--write-off-missing").exit_code == 0 and rows().size == 11
  })
}

test "a write-off that would leave stations with no survivor stops, and names them" with scenarios {
  with_bay(hours: 1, () => {
    expect thin_to("1kB").exit_code == 0
    for folder in ["turbine", "reference"] { record_at(folder, [1]) }
    expect thin_to("1kB", "--stations").exit_code == 0
    remove_file("bay/{hourly(1, "turbine")}")
    message = "fairsample: no recording is left to take the missing weights at"
    expect refusal("1kB", "--write-off-missing", exit_code: 1).ends_with("{message} turbine\n")
    remove_file("bay/{hourly(0)}")
    expect refusal("1kB", "--write-off-missing", exit_code: 1)
      .ends_with("{message} (pooled), turbine\n")

    // One that's restored will do, and so will a new one.
    write_file("bay/{hourly(0)}", sea_wav(0))
    record_at("turbine", [2])
    expect thin_to("1kB", "--write-off-missing").exit_code == 0
    expect station_weights() == "(pooled) 1, reference 1, turbine 2"
  })
}
