// Two runs at once, kills, power cuts and failing disks.
import server/scenarios { check_all_or_nothing, check_concurrent, write_file }
import ../samples { sea_wav }
import ./bay { hourly, inputs, record_at, record_january, record_month, thin_to, with_bay }

table Concurrent | arguments: Str {
  tight          | "thin bay --tides tides.csv --events events.csv --budget 300B"
  loose          | "thin bay --tides tides.csv --events events.csv --budget 500B"
  stations       | "thin bay --tides tides.csv --events events.csv --budget 400B --stations"
  capped         | "thin bay --tides tides.csv --events events.csv --budget 1kB --stations --station-budget 300B"
  plan           | "plan bay --tides tides.csv --events events.csv --budget 400B"
  status         | "status bay"
}

test "two commands at once act as if one ran after the other" (
  first: Concurrent,
  second: Concurrent,
) with scenarios {
  with_bay(() => {
    record_january()
    check_concurrent(first.arguments, second.arguments, busy: ["it's busy"])
  })
}

test "first runs at once, on a tree and on its folders, act as if one ran after the other"
    with scenarios {
  set_time_limit(120s)
  with_bay(() => {
    for hour in 0..4 { write_file("bay/{hour / 2}/{hourly(hour)}", sea_wav(hour)) }

    (first, second) = each(("bay", "bay/0/a"), ("bay/0/a", "bay"), ("bay/0", "bay/1"))
    check_concurrent(
      "thin {first} {inputs} --budget 100B",
      "thin {second} {inputs} --budget 100B",
      busy: if second == "bay/1" { [] } else { ["it's busy"] },
    )
  })
}

test "whatever fails, the ledger is the old one or the new one, and a rerun finishes"
    with scenarios {
  set_time_limit(120s)
  with_bay(() => {
    record_january()
    if each(false, true) {
      expect thin_to("400B").exit_code == 0
      record_month(2, "february")
    }

    check_all_or_nothing("thin bay {inputs} --budget 400B", reads: ["status bay"])
  })
}

test "whatever fails as an archive gets stations, it has them or not, and a rerun finishes"
    with scenarios {
  set_time_limit(120s)
  with_bay(() => {
    record_january()
    expect thin_to("400B").exit_code == 0
    record_month(2, "february")
    check_all_or_nothing("thin bay {inputs} --budget 500B --stations", reads: ["status bay"])
  })
}

test "whatever fails under a cap, the ledger is the old one or the new one, and a rerun finishes"
    with scenarios {
  set_time_limit(120s)
  with_bay(() => {
    record_at("turbine", [0, 1, 2, 3])
    record_at("reference", [0, 1])
    check_all_or_nothing("thin bay {inputs} --budget 1kB --stations --station-budget 200B", reads: [
      "status bay",
    ])
  })
}
