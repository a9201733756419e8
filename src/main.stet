import cli
import error
import io
import system
import ./history { History }
import ./samples { BadLine, Parser }
import ./store
import ./usage { Outcome }

// Advises how much memory and processor time to reserve for each service.
data Options {
  state: cli.File?,  // the folder that keeps the history (default: steady-state)
  command: Command,
}

Options is cli.Cli { state as "--state DIR", command as "COMMAND" }

type Command =
  | fold(files: Files)  // add CSV files of samples to the history, or - for standard input

type Files = List<cli.FileOrDash> where it.size > 0

data Tally { counted: Int = 0, repeated: Int = 0, too_late: Int = 0 }

fn Tally.add(edit self, outcome: Outcome) {
  match outcome {
    :counted => @counted += 1
    :repeated => @repeated += 1
    :too_late => @too_late += 1
  }
}

fn Tally.summary(self) -> Text {
  var text = "Counted {@counted.with_noun("sample", "samples")}.\n"
  if @repeated > 0 {
    text += "Skipped {@repeated} that had been counted already.\n"
  }

  if @too_late > 0 {
    text += "Skipped {@too_late} from days that were folded in and closed.\n"
  }

  text
}

fn fold_file(file: cli.FileOrDash, edit history: History, edit tally: Tally) {
  var parser = Parser(Clock.now())
  {
    io.reader_or_stdin(file.path()).each_line(line => {
      parser.add_line(line, sample => tally.add(history.add(sample)))
    })

    parser.finish()
  } catch BadLine(bad) {
    fail error.other(system.unquoted_line("{file.text()}, line {bad.line}: {bad.reason}"))
  }
}

// Saves once, after the last file, so a bad row anywhere leaves the history as it was.
fn fold(folder: Path, files: Files) -> Text {
  io.make_folders(folder)
  _lock = store.lock(folder)
  var history = store.load(folder) else History(), tally = Tally {}
  for file in files { fold_file(file, edit history, edit tally) }
  history.compact()
  store.save(folder, history)
  tally.summary()
}

fn run(options: Options) {
  folder: Path = options.state?.path() else "steady-state"
  output = match options.command {
    :fold(files) => fold(folder, files)
  }

  io.with_stdout(print => print(output))
}

fn main() -> u8 {
  options = cli.read<Options>("steady") catch e { return cli.report(e) }
  run(options) catch e { return io.report(1, "steady: {system.unquoted_line("{e}")}") }
  0
}
