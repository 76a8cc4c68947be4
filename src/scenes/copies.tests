// A recording is counted once, however its files are renamed, copied or rewritten between runs.
import server/scenarios { read_file_bytes, remove_file, write_file }
import ../samples { sea_flac, sea_wav }
import ./bay {
  Row, hourly, recount, rename, rows, stamp, thin_to, three_survivors, total_weight, with_bay,
}
import ./expected { left_alone, no_longer_kept, not_counted }

test "a renamed survivor keeps its weight, even if it's moved as well" with scenarios {
  with_bay(hours: 12, () => {
    survivors = three_survivors()
    prefix = each("a/site1_", "site1_h_")
    for (hour, _) in survivors { rename(hourly(hour), "{prefix}{stamp(hour)}.wav") }
    expect recount("300B") == ""
    expect rows()
      == survivors.map(((hour, weight)) => Row { path: "{prefix}{stamp(hour)}.wav", weight })
  })
}

test "a backup is still a copy after its original is rewritten in place" with scenarios {
  with_bay(hours: 1, () => {
    expect thin_to("1kB").exit_code == 0
    write_file("bay/{hourly(0, "b")}", sea_wav(0))
    write_file("bay/{hourly(0)}", sea_wav(100))
    for _ in 0..2 {
      expect recount("1kB") == left_alone(hourly(0, "b"), hourly(0))
    }
  })
}

test "a second copy is still one after it's rewritten or compressed where it is" with scenarios {
  with_bay(hours: 1, () => {
    write_file("bay/{hourly(0, "b")}", sea_wav(0))
    expect thin_to("1kB").exit_code == 0
    remove_file("bay/{hourly(0, "b")}")
    (ending, sound) = each(("wav", sea_wav(100)), ("flac", sea_flac(0)))
    backup = hourly(0, "b", ending)
    write_file("bay/{backup}", sound)
    expect recount("1kB") == left_alone(backup, hourly(0))
  })
}

test "a file isn't counted again because a run came while it was being rewritten" with scenarios {
  with_bay(hours: 1, () => {
    paths = ["bay/{hourly(0)}", "bay/{hourly(0, "b")}"]
    write_file(paths[1], sea_wav(0))
    expect thin_to("1kB").exit_code == 0
    path = paths[each(0, 1)]
    write_file(path, "")
    _ = recount("1kB")
    write_file(path, sea_wav(100))
    expect recount("1kB").contains("already counted") and rows().size == 1
  })
}

test "a file that's left alone at a removed one's path is still a copy when it's moved"
    with scenarios {
  with_bay(hours: 2, () => {
    expect thin_to("100B").exit_code == 0
    removed = if rows()[0].path == hourly(0) { 1 } else { 0 }
    (first_path, next_path) = (hourly(removed), "h_{stamp(removed)}.wav")
    write_file("bay/{first_path}", sea_wav(100))
    expect recount("1kB") == not_counted(first_path, "thinned out and removed earlier")
    rename(first_path, next_path)
    expect recount("1kB") == no_longer_kept(next_path, first_path, "thinned out")
  })
}

test "a warning says what's true of a file, whatever became of its recording and wherever it is"
    with scenarios {
  with_bay(hours: 2, () => {
    fate = each("kept", "thinned out", "written off")
    expect thin_to(if fate == "thinned out" { "100B" } else { "1kB" }).exit_code == 0
    hour = if rows()[0].path == hourly(0) { 1 } else { 0 }
    counted = hourly(hour)
    if fate == "written off" {
      remove_file("bay/{counted}")
      expect thin_to("1kB", "--write-off-missing").exit_code == 0
    }

    (file, contents) = each(
      (counted, sea_wav(100)),
      (hourly(hour, ending: "flac"), sea_flac(hour)),
      (hourly(hour, "b"), sea_wav(hour)),
    )
    write_file("bay/{file}", contents)
    expect recount("1kB") == match (file == counted, fate) {
      (true, "kept") => ""
      (false, "kept") => left_alone(file, counted)
      (true, "thinned out") => not_counted(file, "thinned out and removed earlier")
      (true, _) => not_counted(file, fate)
      (false, _) => no_longer_kept(file, counted, fate)
    }

    expect read_file_bytes("bay/{file}") == contents
  })
}

test "another hydrophone may use a path once a run has seen that it's free" with scenarios {
  with_bay(hours: 1, () => {
    (original, backup) = (hourly(0), hourly(0, "b"))
    write_file("bay/{backup}", sea_wav(0))
    expect thin_to("1kB").exit_code == 0
    remove_file("bay/{backup}")
    rename(original, "a/site1_{stamp(0)}.wav")
    expect recount("1kB") == ""
    write_file("bay/{each(original, backup)}", sea_wav(100))
    expect thin_to("1kB").stderr == "" and total_weight() == 2
  })
}
