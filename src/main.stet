// fairsample thins a tree of underwater recordings to a budget. README.md says how to use it.
import cli
import io
import ./ledger { Ledger }
import ./options { Command, Options }
import ./planning { BadInput, warn }
import ./report { size_text }

table Exit    | code: u8 {
  done        | 0
  failed      | 1
  bad_input   | 2
  over_budget | 3
}

fn plan(path: Path, given: Options) -> Exit {
  archive = io.Folder.open_to_read(path)
  planned = planning.prepare(archive, given)
  io.write_stdout(planned.describe(given.list))
  verdict(planned.book, given.budget.bytes)
}

// Warns of whatever needs the operator's attention.
fn verdict(book: Ledger, budget: Int) -> Exit {
  waiting = book.entries.count(entry => entry.fate is :kept and entry.conditions is none)
  if waiting > 0 {
    warn(
      "no tide reading for {waiting.with_noun("recording", "recordings")}, which can't be thinned yet"
    )
  }

  excess = book.kept_bytes() - budget
  if excess <= 0 { return :done }
  warn("what has to be kept is {size_text(excess)} over the budget")
  :over_budget
}

fn run(command: Command) -> Exit {
  match command {
    :plan(archive, given) => plan(archive.path(), given)
  }
}

fn stop(exit: Exit, message: Str) -> Exit {
  warn(message)
  exit
}

fn main() -> u8 {
  command = cli.read<Command>("fairsample") catch e { return cli.report(e) }
  exit = run(command) catch e {
    match e {
      BadInput(bad) => stop(:bad_input, bad.message)
      io.Error(cause) => stop(:failed, cause.unquoted())
    }
  }

  exit.code
}
