// Checks the stations and the cap against a slow model, after any series of runs, moves and losses.
import server/scenarios { remove_file, write_file }
import ../names
import ../report { size_text }
import ../samples { sea_wav }
import ./bay {
  is_in_bay, refusal, rename, rows, stamp, thin_to, with_bay, write_event, write_tides,
}
import ./expected { over_cap }

// What happens between two runs. A number picks a survivor.
type Happening =
  | recorded(Site)
  | event(Site?, EarlyHour)
  | moved(u8, Site)
  | lost(u8)
  | stations_started

type Site = north | south
type EarlyHour = Int where 0 <= it <= 3
type History = List<(Happening, Bool)> where it.size <= 8  // with whether the run's budget is tight

// What a recording truly is, and where its file was last put.
data Truth { station: Text, hour: Int, path: Text }

fn Truth.is_on_disk(self) -> Bool { is_in_bay(@path) }

// The slow model of an archive. Even hours have one tide, and odd ones another.
data Model { has_stations: Bool, recordings: List<Truth> = [], events: List<(Site?, Int)> = [] }

fn Model.protects(self, recording: Truth) -> Bool {
  @events.any(((site, hour)) => {
    hour == recording.hour
      and (site is none or site?.name == recording.station or recording.station == "(pooled)")
  })
}

fn Model.apply(edit self, happening: Happening) {
  on_disk = List.filled_by(@recordings.size, at => at).filter(at => @recordings[at].is_on_disk())
  match happening {
    :recorded(site) => for hour in 0..4 {
      path = "{site.name}/n{@recordings.size}x_{stamp(hour)}.wav"
      write_file("bay/{path}", sea_wav(@recordings.size))
      @recordings.push(Truth {
        station: if @has_stations { site.name } else { "(pooled)" },
        hour,
        path,
      })
    }
    :event(site, hour) => {
      write_event(hour, site?.name else "")
      @events.push((if @has_stations { site } else { none }, hour))
    }
    :moved(pick, site) => {
      edit recording = @recordings[on_disk[Int(pick) % on_disk.size]]
      path = "{site.name}/{names.file_name(recording.path)}"
      rename(recording.path, path)
      recording.path = path
    }
    :lost(pick) => remove_file("bay/{@recordings[on_disk[Int(pick) % on_disk.size]].path}")
    :stations_started => @has_stations = true
  }
}

// Returns false if a station is wholly lost, so that no run can go on.
fn Model.check_run(self, budget: Str) -> Bool {
  options = "--write-off-missing{if @has_stations { " --stations" } else { "" }}"
  before = @recordings.filter(recording => recording.is_on_disk())
  if @recordings.any(recording => before.all(other => other.station != recording.station)) {
    expect refusal(budget, options, exit_code: 1).contains("no recording is left")
    return false
  }

  expect thin_to(budget, options).exit_code == if budget == "0B" { 3 } else { 0 }
  after = before.filter(recording => recording.is_on_disk())
  for recording in before {
    expect after.has(recording) or not @protects(recording)
    expect after.any(
      other => other.station == recording.station and other.hour % 2 == recording.hour % 2
    )
  }

  if budget == "0B" {
    sampled = after.filter(recording => not @protects(recording))
    expect Set.of(sampled.map(one => (copy one.station, one.hour % 2))).size == sampled.size
  }

  if not @has_stations { return true }
  listed = rows()
  expect listed.map(row => (copy row.path, copy row.station, row.protected)).sorted()
    == after.map(one => (copy one.path, copy one.station, @protects(one))).sorted()
  for station, group in @recordings.group_by(recording => copy recording.station) {
    expect listed.filter(row => row.station == station).sum(row => row.weight) == group.size
  }

  true
}

test "after any runs, moves and write-offs, each station has its weight, conditions and events" (
  has_stations: Bool,
  history: History,
) with scenarios {
  set_time_limit(120s)
  with_bay(() => {
    write_tides(4, hour => "{hour % 2},ebb")
    var model = Model { has_stations }
    for site in Site.all { model.apply(:recorded(site)) }
    expect model.check_run("1MB")
    for (happening, is_tight) in history {
      write_file("events.csv", "start,end\n")
      model.apply(happening)
      if not model.check_run(if is_tight { "0B" } else { "1MB" }) { return }
    }
  })
}

// Goes by the files on the disk, which all have 100 bytes.
fn Model.size_at(self, station: Str) -> Int {
  100 * @recordings.count(one => one.station == station and one.is_on_disk())
}

// What's protected, and one more of each tide.
fn Model.least_at(self, station: Str) -> Int {
  own = @recordings.filter(one => one.station == station and one.is_on_disk())
  sampled = own.filter(one => not @protects(one))
  100 * (own.size - sampled.size + Set.of(sampled.map(one => one.hour % 2)).size)
}

// The budget is loose, so only the cap takes anything.
fn Model.check_capped_run(self, cap: Int) {
  var sizes: List<(Text, Int)> = [("(pooled)", @size_at("(pooled)"))], warnings = ""
  for site in Site.all {
    size = min(@size_at(site.name), max(cap, @least_at(site.name)))
    sizes.push((site.name, size))
    if size > cap { warnings.add(over_cap(site.name, size_text(size - cap))) }
  }

  protected = @recordings.filter(one => one.is_on_disk() and @protects(one))
  result = thin_to("1MB", "--stations --write-off-missing --station-budget {cap}B")
  expect result.exit_code == if warnings.is_empty() { 0 } else { 3 }
  expect result.stderr.ends_with(warnings) and result.stderr.count("budget") == warnings.count("\n")
  expect protected.all(one => one.is_on_disk())
  for (station, size) in sizes {
    expect @size_at(station) == size
    expect rows().filter(row => row.station == station).sum(row => row.weight)
      == @recordings.count(one => one.station == station)
  }
}

type Hundreds = Int where 0 <= it <= 8
type CappedHistory = List<(Happening, Hundreds)> where it.size <= 6  // with the run's cap

test "after any runs, moves and write-offs, a station has all that its cap allows" (
  history: CappedHistory,
) with scenarios {
  set_time_limit(120s)
  with_bay(() => {
    write_tides(4, hour => "{hour % 2},ebb")
    var model = Model { has_stations: false }
    model.apply(:recorded(:north))
    expect model.check_run("1MB")
    model.apply(:stations_started)
    for site in Site.all { model.apply(:recorded(site)) }
    model.check_capped_run(400)
    for (happening, hundreds) in history {
      write_file("events.csv", "start,end\n")
      model.apply(happening)
      if model.recordings.any(one => model.size_at(one.station) == 0) {
        expect refusal("1MB", "--write-off-missing --station-budget 0B", exit_code: 1)
          .contains("no recording is left")
        return
      }

      model.check_capped_run(100 * hundreds)
    }
  })
}
