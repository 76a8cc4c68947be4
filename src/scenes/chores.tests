// Does any series of chores to the files, and checks the weights against what each file truly is.
import server/scenarios { remove_file, write_file }
import ../samples { sea_flac, sea_wav }
import ./bay { is_in_bay, recount, rows, stamp, thin_to, with_bay }

// Three hydrophones, told apart by folder or by name, each recorded two hours.
const hydrophones = ["north/", "south/", "north/deep_"]
const truly_recorded = 6

// A file, and which of the recordings it truly is.
data Held {
  recording: Int,
  shelf: Int = 0,
  site: Text = "",
  is_flac: Bool = false,
  edition: Int = 0,
}

fn Held.path(self) -> Text {
  ending = if @is_flac { "flac" } else { "wav" }
  "{@shelf}/{hydrophones[@recording % 3]}{@site}{stamp(@recording / 3)}.{ending}"
}

fn Held.write(self) {
  sound = @edition * truly_recorded + @recording
  write_file("bay/{@path()}", if @is_flac { sea_flac(sound) } else { sea_wav(sound) })
}

type Chore =
  | convert             // to the other form, beside the first
  | convert_and_delete  // the same, and the first is then deleted
  | copy_elsewhere
  | move
  | rename
  | rename_and_move
  | copy_under_new_name
  | restore  // as it first was, from a backup
  | rewrite  // in place, as a tag editor does
  | delete_spare
  | thin_harder

// Each chore comes with a number that picks its file, and says whether a run comes while it's still
// writing. They all work on two of the recordings, so that one often follows another on the same
// files.
type Chores = List<(Chore, u8, Bool)> where it.size <= 12

// Returns the file that the chore adds, and whether it deletes the one that it starts from.
fn Chore.effect(self, file: Held, files: [Held], unused: Int) -> (Held?, Bool) {
  converted = Held { ..file, is_flac: not file.is_flac }
  elsewhere = Held { ..file, shelf: unused }
  renamed = Held { ..file, site: "site{unused}_" }
  match self {
    :convert => (converted, false)
    :convert_and_delete => (converted, true)
    :copy_elsewhere => (elsewhere, false)
    :move => (elsewhere, true)
    :rename => (renamed, true)
    :rename_and_move => (Held { ..renamed, shelf: unused }, true)
    :copy_under_new_name => (renamed, false)
    :restore => (Held { recording: file.recording }, false)
    :rewrite => (Held { ..file, edition: unused }, false)
    :delete_spare => (none, files.count(other => other.recording == file.recording) > 1)
    :thin_harder => (none, false)
  }
}

// What weights.csv gives each recording. It may list only files that exist, and one for each.
fn weights_by_recording(files: [Held]) -> Map<Int, Int> {
  var weights = Map<Int, Int>()
  for row in rows() {
    file = files.first_where(file => file.path() == row.path) else panic("no file is {row.path}")
    expect not weights.has(file.recording)
    weights[file.recording] = row.weight
  }

  weights
}

// The run stops if that's a survivor's only file.
fn thin_while_writing(unfinished: Held, files: [Held], weights: Map<Int, Int>) {
  write_file("bay/{unfinished.path()}", "")
  is_missing = weights.has(unfinished.recording)
    and files.all(
      file => file.recording != unfinished.recording or file.path() == unfinished.path()
    )
  expect thin_to("1kB").exit_code == if is_missing { 1 } else { 0 }
}

fn do_chores(chores: Chores) {
  var files = List.filled_by(truly_recorded, recording => Held { recording })
  for file in files { file.write() }
  expect thin_to("500B").exit_code == 0
  for step, (chore, pick, is_slow) in chores {
    files.retain(file => is_in_bay(file.path()))
    before = weights_by_recording(files)
    in_reach = files.filter(file => file.recording < 2)
    if in_reach.is_empty() { return }
    file = in_reach[Int(pick) % in_reach.size]
    (added, deletes) = chore.effect(file, files, unused: step + 1)
    if added is some(new) {
      if is_slow { thin_while_writing(new, files, before) }
      new.write()
      files.retain(other => other.path() != new.path())
      files.push(new)
    }

    if deletes {
      remove_file("bay/{file.path()}")
      files.retain(other => other != file)
    }

    if chore is :thin_harder {
      expect thin_to("{max(before.size - 1, 1)}00B").exit_code == 0
    } else {
      _ = recount("1kB")
      expect weights_by_recording(files) == before
    }

    expect weights_by_recording(files).values().sum() == truly_recorded
  }
}

test "no chore changes a weight or the number recorded" (chores: Chores) with scenarios {
  set_time_limit(120s)
  with_bay(() => do_chores(chores))
}
