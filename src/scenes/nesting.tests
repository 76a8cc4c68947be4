// Archives inside one another, and the weights.csv files that show where a ledger was lost.
import file_details
import io
import system
import server/scenarios { CommandResult, main_host, read_file_bytes, remove_file, write_file }
import ../samples { sea_flac, sea_wav }
import ./bay {
  hourly, plan_for, record_january, refusal, rename, rows, set_mode, stamp, thin_to, total_weight,
  with_bay,
}
import ./expected { weak_flood }

test "a folder inside a thinned archive or above it isn't taken for a new archive" with scenarios {
  with_bay(() => {
    record_january()
    expect thin_to("500B").exit_code == 0
    (folder, other) = each(("bay/a", "bay/a/.."), (".", "bay"))
    expect refusal("0B", archive: folder, exit_code: 1)
      == "fairsample: one archive can't be inside another: see {other}/fairsample.ledger\n"
  })
}

test "a first run doesn't have to be able to list the folders above it" with scenarios {
  with_bay(() => {
    record_january()
    set_mode("bay", 0o111)
    expect thin_to("300B", archive: "bay/a").exit_code == 0
  })
}

fn listed_elsewhere(sheet: Str, file: Str) -> Text {
  "fairsample: {sheet} lists {file}, which this run would count as new: restore the ledger beside that weights.csv and thin its folder as its own archive, or rename that weights.csv if each file should count as one\n"
}

test "a thinned folder isn't taken for all that was recorded once its ledger has gone"
    with scenarios {
  with_bay(hours: 12, () => {
    (thinned, top) = each(("bay/a", "bay"), ("bay", "bay/a"))
    expect thin_to("200B", archive: thinned).exit_code == 0
    remove_file("{thinned}/fairsample.ledger")
    first = "{thinned}/{rows(thinned)[0].path}"
    sheet = if top == "bay" { "bay/a/weights.csv" } else { "bay/a/../weights.csv" }
    expect refusal("1kB", archive: top, exit_code: 1) == listed_elsewhere(sheet, first)

    rename("{thinned}/weights.csv".trim_prefix("bay/"), "old weights.csv")
    expect thin_to("1kB", archive: top)
      == CommandResult { stdout: "{weak_flood(2, 2, 200)}2 new, 0 to remove (0 B)\n0 removed\n" }
  })
}

const nested_folders = ["bay", "bay/1", "bay/1/2", "bay/1/2/3"]
type Depth = Int where 0 <= it <= 3

// Ways to begin a file's name that a reader of weights.csv could get wrong.
table NameStart | bytes: [u8] {
  plain         | "h_"
  space         | " "
  comma         | "a,b"
  quote         | "\"a\""
  line_break    | "a\r\nb"
  not_utf8      | ['c', 'a', 'f', 0xe9]
}

// What has become of a thinned folder's survivors.
type Afterward = untouched | compressed | in_both_forms | backed_up

fn empty_ledger() -> List<u8> {
  write_file("empty/notes.txt", "")
  expect thin_to("1kB", archive: "empty").exit_code == 0
  read_file_bytes("empty/fairsample.ledger") else panic("a run wrote it")
}

test "wherever a run starts, it never counts what a thinned folder's weights still stand for" (
  thinned: Depth,
  top: Depth,
  start: NameStart,
  afterward: Afterward,
  top_has_ledger: Bool,
) with scenarios {
  set_time_limit(120s)
  with_bay(() => {
    name = "{system.decode_file_name(start.bytes)}{stamp(0)}"
    stem = "bay/1/2/3/{name}"
    write_file("{stem}.wav", sea_wav(0))
    expect thin_to("1kB", archive: nested_folders[thinned]).exit_code == 0
    remove_file("{nested_folders[thinned]}/fairsample.ledger")
    if top < thinned and top_has_ledger {
      write_file("{nested_folders[top]}/fairsample.ledger", empty_ledger())
    }

    if afterward is :compressed | :in_both_forms { write_file("{stem}.FLAC", sea_flac(0)) }
    if afterward is :compressed { remove_file("{stem}.wav") }
    if afterward is :backed_up { write_file("{nested_folders[top]}/0/{name}.wav", sea_wav(0)) }

    expect refusal("1kB", archive: nested_folders[top], exit_code: 1).contains("weights.csv")

    remove_file("{nested_folders[thinned]}/weights.csv")
    expect plan_for("1kB", archive: nested_folders[top]).stdout.contains("\n1 new")
  })
}

const listing_hour_0 = "path,weight\nbay/a/h_20260101T000000Z.wav,10\nh_20260101T000000Z.wav,2\n"

test "a weights.csv that's copied elsewhere, or is about something else, stops nothing"
    with scenarios {
  with_bay(hours: 3, () => {
    write_file("bay/reports/weights.csv", "path,weight\n{hourly(0)},1\n")
    write_file("bay/a/weights.csv", "mooring,kg\nnorth,340\n")
    write_file("bay/.old/weights.csv", "path,weight\n../{hourly(0)},1\n")
    expect thin_to("1kB")
      == CommandResult { stdout: "{weak_flood(3, 3, 300)}3 new, 0 to remove (0 B)\n0 removed\n" }
  })
}

test "a weights.csv that isn't a regular file, or may not be read, stops nothing" with scenarios {
  with_bay(hours: 1, () => {
    sheet: Path = if each(true, false) { "weights.csv" } else { "bay/a/weights.csv" }
    write_file("{sheet}", listing_hour_0)
    expect thin_to("1kB").exit_code == 1
    match each("private", "folder", "link") {
      "private" => set_mode(sheet, 0)
      "folder" => {
        remove_file("{sheet}")
        write_file("{sheet}/weights.txt", listing_hour_0)
      }
      else => main_host().run_function(() => {
        io.rename(sheet, "{sheet}.old") catch _ { panic("a rename failed") }
        file_details.make_symlink("weights.csv.old", sheet) catch _ { panic("a link failed") }
      })
    }

    expect thin_to("1kB").exit_code == 0 and total_weight() == 1
  })
}

test "a later run is stopped by a listed file that's new, and not by one that's counted"
    with scenarios {
  with_bay(hours: 3, () => {
    expect thin_to("1kB").exit_code == 0
    write_file("bay/a/weights.csv", listing_hour_0)
    write_file("bay/{hourly(3)}", sea_wav(3))
    expect thin_to("1kB").exit_code == 0 and total_weight() == 4

    write_file("bay/old/{hourly(4, "b", "flac")}", sea_flac(4))
    write_file("bay/old/weights.csv", "path,weight\nb/h_{stamp(4)}.wav,7\n")
    expect refusal("1kB", exit_code: 1)
      == listed_elsewhere("bay/old/weights.csv", "bay/old/{hourly(4, "b", "flac")}")
  })
}
