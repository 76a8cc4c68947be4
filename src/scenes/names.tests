// Which names give a clear start, and what becomes of the survivors that an earlier version
// misread.
import server/scenarios { CommandResult, read_file_bytes, write_file }
import ../samples { brief_wav, sea_wav, wav }
import ./bay {
  Row, hourly, plan_for, recount, refusal, rename, rows, thin_to, with_bay, write_ledger,
}
import ./expected { no_clear_time, weak_flood }

test "a recording that's named in local time isn't taken for one of another hour" with scenarios {
  with_bay(() => {
    local = [1, 2].map(hour => "bay/20260101T0{hour}0000-04.wav")
    for seed, path in local { write_file(path, sea_wav(seed)) }
    write_file("events.csv", "start,end\n2026-01-01T01:00:00-04:00,2026-01-01T02:00:00-04:00\n")
    result = thin_to("0B")
    expect local.all(path => read_file_bytes(path) is not none)
    expect result.exit_code == 0 and result.stderr.count("no clear UTC time") == 2
  })
}

// Plans with a recording under each name, and checks that just the doubtful ones are left alone.
fn check_names(clear: [Str], doubtful: [Str]) {
  for seed, name in clear { write_file("bay/a/{name}", sea_wav(seed)) }
  for seed, name in doubtful { write_file("bay/a/{name}", sea_wav(100 + seed)) }
  count = clear.size
  expect plan_for("10kB") == CommandResult {
    stdout: "{weak_flood(count, count, 100 * count)}{count} new, 0 to remove (0 B)\n",
    stderr: doubtful.map(name => no_clear_time("a/{name}")).sorted().join(""),
  }
}

test "a name is left alone wherever it says that it's in local time" with scenarios {
  with_bay(() => {
    check_names(
      clear: [
        "h_20260101T000000Z_AST.wav",
        "west_20260101_010000_ch1.wav",
        "h_20260101_020000_UTC.wav",
        "AM_20260101_030000_coast.wav",
      ],
      doubtful: [
        "h_20260101_040000(UTC-4).wav",
        "h_20260101_050000 (AST).wav",
        "h_20260101_060000_ch1_adt.wav",
        "h_20260101_070000_localtime.wav",
        "2026-01-01 08.00.00 p.m..wav",
        "ADT_20260101_090000.wav",
        "h_20260101_100000 UTC -4.wav",
        "h_20260101_110000_GMT_-0400.wav",
      ],
    )
  })
}

test "a name with two times more than a day apart is left alone" with scenarios {
  with_bay(() => {
    check_names(
      clear: [
        "h_20260101T000000Z_20260101T000004Z.wav",
        "h_20260101T010000Z_20260102T010000Z.wav",
        "20251201_h_20260101T020000Z.wav",
      ],
      doubtful: [
        "dep20251201T000000Z_20260101T040000Z.wav",
        "20251201_101234_20260101T050000Z.wav",
        "h_20260101T060000Z_20260102T060001Z.wav",
        "h_20260101T070000Z_dep20251201T000000Z.wav",
      ],
    )
  })
}

test "only a fraction after a point reaches an event, and only a Z makes -01 a counter"
    with scenarios {
  with_bay(() => {
    clear: List<Text> = [
      "a/h_20260101T010000.900Z.wav", "b/h_20260101T010000_900Z.wav", "c/h_20260101T030000Z-01.wav",
    ]
    doubtful: List<Text> = ["c/h_20260101T020000-01.wav", "c/h_20260101T040000_AM2.wav"]
    for file in clear + doubtful { write_file("bay/{file}", brief_wav(file.pad_end(56))) }
    write_file("events.csv", "start,end\n2026-01-01T01:00:04Z,\n")
    stdout = """
      season  direction  strength  recorded  kept  protected  weight   size
      winter  flood      weak             3     3          1       3  300 B
      total                               3     3          1       3  300 B
      3 new, 0 to remove (0 B)

      """
    expect plan_for("1kB", "--margin 0s")
      == CommandResult { stdout, stderr: doubtful.map(file => no_clear_time(file)).join("") }
  })
}

// The last version to read such names wrote this. It thinned hours 1 and 2, named with (UTC-4),
// down to hour 1, and took the date of a deployment for the start of hour 4.
const misread_ledger = """
  cQHj+idiiblu5/FHdSCU8ML9wHyz7nbUsp5iIIMzw/mD4QCODqvtAGCjB/wddUlXUCRwxILfwhnOhcCrscl33vz6
  9/6CJB/0YR4AHmKs2EQGHgCgC6nYRAZYKmEvZGVwMjAyNTEyMDFUMDAwMDAwWl8yMDI2MDEwMVQwNDAwMDBaLndh
  dmIbcgRBaxu6ZQEqGGQfPLduJLM0d3/AOK+DBxg6Rcr4wPwWwLemwHXDYEgocG9vbGVkKWABhcCrscl33vz69/6C
  JB/0YR4AYgogSUcGHgDksxxJRwZYHmEvaF8yMDI2MDEwMV8wMTAwMDAoVVRDLTQpLndhdmIbcgRBaxuQgv8pGGQf
  2Ubm3mEOsi7AOK+DBxg6Rcr4wDzZwLemwHXDYEgocG9vbGVkKWAChcCrscl33vz69/6CJB/0YR4ABp72SUcGHgCI
  R/NJRwZYHmEvaF8yMDI2MDEwMV8wMjAwMDAoVVRDLTQpLndhdmIbcgRBaxux6wAqGGQft2vLJe7vK4rALMCDBxg6
  Rcr4wDzZwLemwHXDYEgocG9vbGVkKWAA
  """

const misread_survivors = [
  "dep20251201T000000Z_20260101T040000Z.wav", "h_20260101_010000(UTC-4).wav",
]

fn with_misread_survivors(scene: fn()) {
  with_bay(() => {
    write_ledger(misread_ledger)
    for at, hour in [4, 1] {
      sound = List.filled_by(56, second => u8(hour + second))
      write_file("bay/a/{misread_survivors[at]}", concat([wav(56)[..44], sound]))
    }

    scene()
  })
}

test "a survivor whose name is now left alone is missing until it's renamed as README.md says"
    with scenarios {
  with_misread_survivors(() => {
    warnings = refusal("1kB", exit_code: 1)
    renamed = ["a/dep20251201T000000Z_20260101_04h00m00.wav", "a/h_20260101_010000Z(UTC-4).wav"]
    for at, name in misread_survivors {
      expect warnings.contains(no_clear_time("a/{name}")) and warnings.contains("missing: a/{name}")
      rename("a/{name}", renamed[at])
    }

    expect recount("1kB") == ""
    expect rows() == [Row { path: renamed[0], weight: 1 }, Row { path: renamed[1], weight: 2 }]
  })
}

test "a survivor whose name is now left alone isn't written off, even if it's been moved"
    with scenarios {
  with_misread_survivors(() => {
    write_file("bay/{hourly(6)}", sea_wav(6))
    if each(false, true) { rename("a", "b") }
    expect refusal("1kB", "--write-off-missing", exit_code: 1).count("may be among what was left")
      == 2
  })
}
