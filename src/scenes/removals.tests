// Removals that can't be made, and what a run says of them.
import file_details
import sim
import server/scenarios { main_host, remove_file }
import ../names
import ./bay {
  all_files, copy_file, hourly, hours_left, record_january, recount, rename, rows, set_mode,
  thin_to, total_weight, with_bay, write_event,
}
import ./expected { left_alone, no_longer_kept }

test "nothing is removed if there's no room for the ledger" with scenarios {
  with_bay(() => {
    record_january()
    main_host().edit_disk(disk => disk.free_bytes = 0)
    expect thin_to("300B").exit_code == 1 and hours_left().size == 6
  })
}

test "a removal that's denied fails the run, and the next run finishes it" with scenarios {
  with_bay(() => {
    record_january()
    set_mode("bay/a", 0o555)
    result = thin_to("300B")
    expect result.exit_code == 1 and result.stderr.count("not removed") == 3
    set_mode("bay/a", 0o755)
    expect thin_to("300B").stdout.ends_with("0 new, 3 to remove (300 B)\n3 removed\n")
    expect total_weight() == 6
  })
}

test "a file that was moved before it could be removed is said to have been thinned out"
    with scenarios {
  with_bay(hours: 2, () => {
    set_mode("bay/a", 0o555)
    expect thin_to("100B").exit_code == 1
    set_mode("bay/a", 0o755)
    hour = if rows()[0].path == hourly(0) { 1 } else { 0 }
    rename("a", "b")
    expect recount("100B") == no_longer_kept(hourly(hour, "b"), hourly(hour), "thinned out")

    rename("b", "a")
    expect thin_to("100B").stdout.ends_with("\n1 removed\n") and total_weight() == 2
  })
}

test "a copy of one whose removal is being finished is called thinned out, unless it's protected"
    with scenarios {
  with_bay(hours: 2, () => {
    set_mode("bay/a", 0o555)
    expect thin_to("100B").exit_code == 1
    set_mode("bay/a", 0o755)
    hour = if rows()[0].path == hourly(0) { 1 } else { 0 }
    (original, backup) = (hourly(hour), hourly(hour, "b"))
    copy_file(original, backup)
    if each(false, true) {
      write_event(hour, "")
      expect thin_to("1kB").stderr == left_alone(backup, original)
    } else {
      expect thin_to("1kB").stderr == no_longer_kept(backup, original, "thinned out")
    }
  })
}

// Someone else does this while a run is going on.
type Meddling = moves_folder | leaves_link | moves_files | deletes_files

// Returns how many recordings it deleted.
fn Meddling.apply(self) -> Int {
  files = hours_left().map(hour => hourly(hour))
  match self {
    :moves_folder => rename("a", "b")
    :leaves_link => {
      rename("a", "b")
      main_host().run_function(() => file_details.make_symlink("b", "bay/a") catch _ {
        panic("a link failed")
      })
    }
    :moves_files => for file in files { rename(file, names.file_name(file)) }
    :deletes_files => for file in files { remove_file("bay/{file}") }
  }

  if self is :deletes_files { files.size } else { 0 }
}

test "whenever files are taken from under a run, it reports as removed just those that it removed"
    with scenarios {
  set_time_limit(120s)
  with_bay(hours: 3, () => {
    (meddling, operation) = (each(Meddling.all), each(1..=150))
    (result, deleted) = sim.pause_at_file_operation(
      operation,
      1m,
      () => thin_to("100B", "--list"),
      _ => meddling.apply(),
    )

    if operation == 150 { expect deleted is none }  // So no operation was left out.
    removed = 3 - (deleted else 0) - all_files().count((name, _) => name.ends_with(".wav"))
    if not result.stdout.ends_with(" removed\n") {
      // It stopped before the removals, or couldn't sync their folder, and so gives no count.
      is_unsynced = meddling is :leaves_link
        and ["it's a symbolic link, which isn't followed", "access is denied"].any(
          why => result.stderr.ends_with("fairsample: bay/a: {why}\n")
        )
      expect result.exit_code == 1 and (removed == 0 or is_unsynced)
      return
    }

    listed = result.stdout.lines().filter_map(line => line.strip_prefix("remove "))
    named = listed.count(path => result.stderr.contains("not removed: bay/{path}: "))
    expect result.stdout.ends_with("\n{removed} removed\n") and named == listed.size - removed
    expect result.exit_code == if named > 0 { 1 } else { 0 }
  })
}
