import cli
import error
import io
import system
import ./command_line { Files, Listing, Options }
import ./explanation { explain }
import ./history { History }
import ./plan { make_plan }
import ./policies { Policy }
import ./report
import ./samples { BadLine, Parser }
import ./service { Service }
import ./settings { Setting }
import ./store
import ./usage { Outcome }

// The history is only written by `store.save`, and with its folder locked since before it was read.
claim never uses files except [files.read, io.make_folders, store.lock, store.save]
claim before store.save(saved_in, _) { store.lock(saved_in) returned _ }
claim before store.lock(_) { store.load never called }

// What's saved has forgotten nothing that was in the history when it was read.
claim before store.save(saved_in, now) {
  last store.load(saved_in) returned loaded
    and (loaded is none or (loaded is some(was) and now.remembers(was)))
}

data Tally { counted: Int = 0, repeated: Int = 0, too_late: Int = 0 }

fn Tally.add(edit self, outcome: Outcome) {
  match outcome {
    :counted => @counted += 1
    :repeated => @repeated += 1
    :too_late => @too_late += 1
  }
}

fn Tally.summary(self) -> Text {
  var text = "Counted {@counted.with_noun("sample", "samples")}.\n"
  if @repeated > 0 {
    text += "Skipped {@repeated.with_commas()} that had been counted already.\n"
  }

  if @too_late > 0 {
    text += "Skipped {@too_late.with_commas()} from days that were folded in and closed.\n"
  }

  text
}

fn fold_file(file: cli.FileOrDash, edit history: History, edit tally: Tally) {
  claim history.remembers(old history) and history.has_settings_of(old history)

  var parser = Parser(Clock.now())
  {
    io.reader_or_stdin(file.path()).each_line(line => {
      invariant history.remembers(old history) and history.has_settings_of(old history)

      parser.add_line(line, sample => {
        // The proof can do without this, but then takes a long search.
        invariant history.remembers(old history) and history.has_settings_of(old history)

        tally.add(history.add(sample))
      })
    })

    parser.finish()
  } catch BadLine(bad) {
    fail error.other(system.unquoted_line("{file.text()}, line {bad.line}: {bad.reason}"))
  }
}

// Saves once, after the last file, so a bad row anywhere leaves the history as it was.
fn fold(folder: Path, files: Files) -> Text {
  claim before store.save(_, _) { fold_file never failed }
  claim before store.save(_, now) {
    last store.load(_) returned loaded
      and (loaded is none or (loaded is some(was) and now.has_settings_of(was)))
  }

  io.make_folders(folder)
  _lock = store.lock(folder)
  var history = store.load(folder) else History(), tally = Tally {}
  spec loaded = history
  for file in files {
    invariant history.remembers(loaded) and history.has_settings_of(loaded)

    fold_file(file, edit history, edit tally)
  }

  history.compact()
  store.save(folder, history)
  tally.summary()
}

// Saves before anything is printed, so that nobody follows advice that isn't being watched.
fn advise(folder: Path, options: Listing, policy: Policy) -> Text {
  claim if options.dry_run { store.save never called }
  claim before store.save(_, now) {
    last store.load(_) returned loaded and loaded is some(was) and now.has_settings_of(was)
  }

  _lock = store.lock(folder)
  var history = store.load_existing(folder)
  plan = make_plan(history, policy, options.top)
  text = report.advice(history, plan, policy, options.top)
  if options.dry_run { return text }

  spec loaded = history
  for change in plan.changes {
    invariant history.remembers(loaded) and history.has_settings_of(loaded)

    history.remember_advice(change.service, change.resource, change.from, change.to)
  }

  store.save(folder, history)
  text
}

fn find_service(history: History, name: Str) -> read Service {
  history.services.get(name) else fail error.other("there's no service named {name}")
}

fn show(folder: Path, name: Str, policy: Policy) -> Text {
  history = store.load_existing(folder)
  explain(name, find_service(history, name), policy)
}

fn set(folder: Path, name: Str, changes: [Setting]) -> Text {
  _lock = store.lock(folder)
  var history = store.load_existing(folder)
  settings = find_service(history, name).settings.changed_by(changes)
  if settings.is_contradictory() {
    fail cli.invalid("steady", "that would leave min-memory above max-memory")
  }

  history.configure(name, settings)
  store.save(folder, history)
  report.settings_line(name, settings)
}

fn run(options: Options) {
  claim store.save.calls.size <= 1
  claim if succeeds { store.save never failed }

  folder: Path = options.state?.path() else "steady-state"
  output = match options.command {
    :fold(files) => fold(folder, files)
    :advise(listing, sizing) => advise(folder, listing, sizing.policy())
    :show(name, sizing) => show(folder, name, sizing.policy())
    :set(name, choices) => set(folder, name, choices.changes())
    :settings => report.all_settings(store.load_existing(folder))
  }

  io.with_stdout(print => print(output))
}

fn main() -> u8 {
  run(cli.read<Options>("steady")) catch e {
    if e is cli.Error(misuse) { return cli.report(misuse) }
    return io.report(1, "steady: {system.unquoted_line("{e}")}")
  }

  0
}
