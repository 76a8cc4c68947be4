// A recording's WAV and FLAC forms are one recording, whatever their endings.
import server/scenarios { CommandResult, remove_file, write_file }
import ../samples { sea_flac, sea_wav }
import ./bay {
  Row, all_files, hourly, plan_for, recount, rows, stamp, thin_to, three_survivors, with_bay,
}
import ./expected { left_alone, weak_flood }

test "a FLAC beside its WAV is a second copy" with scenarios {
  with_bay(hours: 3, () => {
    expect thin_to("1kB")
      == CommandResult { stdout: "{weak_flood(3, 3, 300)}3 new, 0 to remove (0 B)\n0 removed\n" }
    write_file("bay/{hourly(0, ending: "flac")}", sea_flac(0))
    write_file("bay/{hourly(1, ending: "FLAC")}", sea_flac(1))
    expect thin_to("1kB") == CommandResult {
      stdout: "{weak_flood(3, 3, 300)}0 new, 0 to remove (0 B)\n0 removed\n",
      stderr: left_alone(hourly(0, ending: "flac"), hourly(0))
        + left_alone(hourly(1, ending: "FLAC"), hourly(1)),
    }
  })
}

test "the FLAC of a removed recording is left alone" with scenarios {
  with_bay(hours: 3, () => {
    expect thin_to("100B")
      == CommandResult { stdout: "{weak_flood(3, 1, 100)}3 new, 2 to remove (200 B)\n2 removed\n" }
    for hour in 0..3 {
      write_file("bay/{hourly(hour, ending: "flac")}", sea_flac(hour))
    }

    before = all_files().keys()
    result = thin_to("100B")
    expect result.stdout == "{weak_flood(3, 1, 100)}0 new, 0 to remove (0 B)\n0 removed\n"
    expect result.exit_code == 0 and result.stderr.count("left alone") == 3
    expect all_files().keys().sorted() == before.sorted()
  })
}

test "a FLAC that keeps its WAV's ending is a second copy" with scenarios {
  with_bay(hours: 5, () => {
    expect thin_to("200B")
      == CommandResult { stdout: "{weak_flood(5, 2, 200)}5 new, 3 to remove (300 B)\n3 removed\n" }
    for hour, ending in ["wav.flac", "wav.flac", "wav.flac", "WAV.flac", "wav.FLAC"] {
      write_file("bay/{hourly(hour, ending: ending)}", sea_flac(hour))
    }

    result = thin_to("200B")
    expect result.stdout == "{weak_flood(5, 2, 200)}0 new, 0 to remove (0 B)\n0 removed\n"
    expect result.exit_code == 0 and result.stderr.count("left alone") == 5
    expect result.stderr.count("thinned out") == 3 and result.stderr.count("already counted") == 2
  })
}

test "if both forms are new, the FLAC is counted" with scenarios {
  with_bay(() => {
    write_file("bay/{hourly(0, ending: "WAV")}", sea_wav(0))
    write_file("bay/{hourly(0, ending: "flac")}", sea_flac(0))
    write_file("bay/{hourly(1)}", sea_wav(1))
    expect plan_for("1kB") == CommandResult {
      stdout: "{weak_flood(2, 2, 160)}2 new, 0 to remove (0 B)\n",
      stderr: left_alone(hourly(0, ending: "WAV"), hourly(0, ending: "flac")),
    }
  })
}

test "of new files with stacked endings, the one that ends in .flac is counted" with scenarios {
  with_bay(hours: 1, () => {
    (flac, decoded) = (hourly(0, ending: "wav.flac"), hourly(0, ending: "flac.wav"))
    write_file("bay/{flac}", sea_flac(0))
    write_file("bay/{decoded}", sea_wav(0))
    result = thin_to("1kB")
    expect result.stderr == left_alone(decoded, flac) + left_alone(hourly(0), flac)
    expect result.exit_code == 0 and rows() == [Row { path: flac, weight: 1 }]
  })
}

test "two hydrophones' recordings with one start count as two" with scenarios {
  with_bay(() => {
    write_file("bay/north/{stamp(0)}.wav", sea_wav(0))
    write_file("bay/south/{stamp(0)}.flac", sea_flac(1))
    write_file("bay/a/ch1_{stamp(1)}.wav", sea_wav(2))
    write_file("bay/a/ch2_{stamp(1)}.flac", sea_flac(3))
    expect thin_to("1kB")
      == CommandResult { stdout: "{weak_flood(4, 4, 320)}4 new, 0 to remove (0 B)\n0 removed\n" }
  })
}

test "a survivor's other form takes its place, and the budget goes by its size" with scenarios {
  with_bay(hours: 12, () => {
    survivors = three_survivors()
    for (hour, _) in survivors {
      write_file("bay/{hourly(hour, ending: "flac")}", sea_flac(hour))
      remove_file("bay/{hourly(hour)}")
    }

    expect recount("180B") == ""
    expect rows()
      == survivors.map(((hour, weight)) => Row { path: hourly(hour, ending: "flac"), weight })
    for (hour, _) in survivors {
      write_file("bay/{hourly(hour)}", sea_wav(hour))
      remove_file("bay/{hourly(hour, ending: "flac")}")
    }

    expect recount("300B") == ""
    expect rows() == survivors.map(((hour, weight)) => Row { path: hourly(hour), weight })
  })
}

table Ending | text: Str | is_flac: Bool {
  wav        | ".wav"    | false
  loud_wav   | ".WAV"    | false
  flac       | ".flac"   | true
  mixed_flac | ".Flac"   | true
}

// A conversion gives the new file these endings, and may delete the last one.
data Conversion { endings: Endings, deletes: Bool }
type Endings = List<Ending> where 1 <= it.size <= 3
type Conversions = List<Conversion> where it.size <= 3

test "converting recordings in their folder changes no count, whatever endings they get" (
  conversions: Conversions,
) with scenarios {
  set_time_limit(120s)
  with_bay(hours: 2, () => {
    expect thin_to("100B").exit_code == 0
    var last = ".wav"
    for conversion in conversions {
      ending = conversion.endings.map(one => one.text).join("")
      is_flac = conversion.endings.last()?.is_flac == true
      for hour in 0..2 {
        stem = "bay/a/h_{stamp(hour)}"
        if conversion.deletes and all_files().has("{stem}{last}") { remove_file("{stem}{last}") }
        write_file("{stem}{ending}", if is_flac { sea_flac(hour) } else { sea_wav(hour) })
      }

      last = ending
      _ = recount("1kB")
      [survivor] = rows() else panic("one recording was kept")
      expect survivor.weight == 2 and all_files().has("bay/{survivor.path}")
    }
  })
}
