// A recording is protected for all of its length, whatever happens to its header or its file.
import server/scenarios { CommandResult, remove_file, write_file }
import ../samples { sea_flac, sea_wav, wav }
import ./bay { hourly, recount, rows, thin_to, weights_text, with_bay }

test "a recording is protected to the end of its sound, though its header stops short"
    with scenarios {
  with_bay(hours: 1, () => {
    // Only the size of the whole is right, as when a tag editor has saved a file that was cut off.
    write_file("bay/{hourly(1)}", concat([wav(56)[..40], u32(2).le_bytes(), wav(56)[44..]]))
    write_file("events.csv", "start,end\n2026-01-01T01:30:50Z,\n")
    expect thin_to("0B").exit_code == 3 and rows().size == 2
  })
}

test "a new recording is protected by an event that only its WAV reaches" with scenarios {
  with_bay(hours: 2, () => {
    write_file("events.csv", "start,end\n2026-01-01T01:30:55Z,\n")
    write_file("bay/{hourly(1, ending: "flac")}", sea_flac(1, seconds: 50))
    expect thin_to("0B").exit_code == 3
    expect rows().map(row => row.path) == [hourly(0), hourly(1, ending: "flac")]
  })
}

test "a survivor stays protected even if its other form ends sooner" with scenarios {
  with_bay(hours: 3, () => {
    write_file("events.csv", "start,end\n2026-01-01T00:30:55Z,\n")
    expect thin_to("1kB").exit_code == 0
    write_file("bay/{hourly(0, ending: "flac")}", sea_flac(0, seconds: 50))
    remove_file("bay/{hourly(0)}")
    for _ in 0..2 {
      expect recount("1kB") == ""
      expect weights_text().contains("{hourly(0, ending: "flac")},1,true,")
    }
  })
}

test "a protected survivor stays after it's cut short, and the budget goes by its new size"
    with scenarios {
  with_bay(hours: 3, () => {
    write_file("events.csv", "start,end\n2026-01-01T01:00:50Z,\n")
    expect thin_to("1kB", "--margin 0s").exit_code == 0
    write_file("bay/{hourly(1)}", sea_wav(1)[..60])
    expect thin_to("160B", "--margin 0s") == CommandResult {
      stdout: """
        season  direction  strength  recorded  kept  protected  weight   size
        winter  flood      weak             3     2          1       3  160 B
        total                               3     2          1       3  160 B
        0 new, 1 to remove (100 B)
        1 removed

        """,
    }

    expect weights_text().contains("{hourly(1)},1,true,2026-01-01T01:00:00.000Z,56,60,")
  })
}

// A survivor's file is replaced by one of another length, in either form.
data Rewrite { seconds: Seconds, is_flac: Bool }
type Seconds = Int where 20 <= it <= 90
type Rewrites = List<Rewrite> where it.size <= 4

test "weights.csv has a survivor's longest length and its present size, however it's rewritten" (
  rewrites: Rewrites,
) with scenarios {
  set_time_limit(120s)
  with_bay(hours: 2, () => {
    write_file("events.csv", "start,end\n2026-01-01T01:00:50Z,\n")
    expect thin_to("1kB", "--margin 0s").exit_code == 0
    var longest = 56, file = hourly(1)
    for rewrite in rewrites {
      remove_file("bay/{file}")
      file = hourly(1, ending: if rewrite.is_flac { "flac" } else { "wav" })
      contents = if rewrite.is_flac {
        sea_flac(1, u64(rewrite.seconds))
      } else {
        wav(u16(rewrite.seconds))
      }

      write_file("bay/{file}", contents)
      longest = max(longest, rewrite.seconds)
      expect thin_to("0B", "--margin 0s").exit_code == 3
      expect weights_text()
        .contains("{file},1,true,2026-01-01T01:00:00.000Z,{longest},{contents.size},")
    }
  })
}
