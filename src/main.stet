import cli
import error
import io
import system
import time
import ./explanation { explain }
import ./history { History }
import ./plan { make_plan }
import ./policies { Policy }
import ./quantities { Resource }
import ./report
import ./samples { BadLine, Parser }
import ./service { Service }
import ./settings { CycleDays, DaysOff, Setting }
import ./store
import ./usage { Outcome }

// The history is only written by `store.save`, and with its folder locked since before it was read.
claim never uses files except [files.read, io.make_folders, store.lock, store.save]
claim before store.save(saved_in, _) { store.lock(saved_in) returned _ }
claim before store.lock(_) { store.load never called }

// What's saved has forgotten nothing that was in the history when it was read.
claim before store.save(saved_in, now) {
  last store.load(saved_in) returned loaded
    and (loaded is none or (loaded is some(was) and now.remembers(was)))
}

// Advises how much memory and processor time to reserve for each service.
data Options {
  state: cli.File?,  // the folder that keeps the history (default: steady-state)
  command: Command,
}

Options is cli.Cli { state as "--state DIR", command as "COMMAND" }

type Command =
  | fold(files: Files)           // add CSV files of samples to the history, or - for standard input
  | advise(Listing, Sizing)      // print a few worthwhile changes, and remember them
  | show(service: Text, Sizing)  // explain one service's advice
  | set(service: Text, Choices)  // save one service's own settings, or remove one with none
  | settings                     // list the services that have settings

type Files = List<cli.FileOrDash> where it.size > 0

data Listing {
  top: Top = 5,   // list at most this many raises, reductions and earlier results
  dry_run: Bool,  // don't remember this advice
}

type Top = Int where it >= 1

data Sizing {
  cycle: CycleDays = 31,       // the days in a business cycle
  memory_step: Text = "64Mi",  // advise only multiples of this much memory
  cpu_step: Text = "50m",      // advise only multiples of this much processor time
}

Sizing is cli.Cli {
  cycle as "--cycle DAYS", memory_step as "--memory-step SIZE", cpu_step as "--cpu-step CORES"
}

fn Sizing.policy(self) -> Policy {
  Policy {
    cycle_days: @cycle,
    memory_step: Resource.memory.parse_positive(@memory_step)
      else fail cli.invalid("steady", "--memory-step must be whole bytes above 0, such as 64Mi"),
    cpu_step: Resource.cpu.parse_positive(@cpu_step)
      else fail cli.invalid("steady", "--cpu-step must be whole millicores above 0, such as 50m"),
  }
}

data Choices {
  min_memory: Text?,    // advise at least this much memory
  min_cpu: Text?,       // advise at least this much processor time
  max_memory: Text?,    // advise at most this much memory
  cycle: Text?,         // the days in this service's business cycle
  days_off: Text?,      // how many dates in a row may have no samples
  freeze_until: Text?,  // offer no reduction until there's a sample from after this date
}

Choices is cli.Cli {
  min_memory as "--min-memory SIZE",
  min_cpu as "--min-cpu CORES",
  max_memory as "--max-memory SIZE",
  cycle as "--cycle DAYS",
  days_off as "--days-off DAYS",
  freeze_until as "--freeze-until DATE"
}

fn Choices.changes(self) -> List<Setting> {
  var changes = List<Setting>()
  if @min_memory is some(text) {
    rule: LogLine = "--min-memory must be whole bytes above 0, such as 1Gi"
    changes.push(:min_memory(or_removal(text, Resource.memory.parse_positive(text), rule)))
  }

  if @min_cpu is some(text) {
    rule: LogLine = "--min-cpu must be whole millicores above 0, such as 500m"
    changes.push(:min_cpu(or_removal(text, Resource.cpu.parse_positive(text), rule)))
  }

  if @max_memory is some(text) {
    rule: LogLine = "--max-memory must be whole bytes above 0, such as 4Gi"
    changes.push(:max_memory(or_removal(text, Resource.memory.parse_positive(text), rule)))
  }

  if @cycle is some(text) {
    days = if text.to_int() is some(number) { CycleDays.of(number) } else { none }
    changes.push(:cycle_days(or_removal(text, days, "--cycle must be from 1 to 366")))
  }

  if @days_off is some(text) {
    days = if text.to_int() is some(number) { DaysOff.of(number) } else { none }
    changes.push(:days_off(or_removal(text, days, "--days-off must be from 1 to 31")))
  }

  if @freeze_until is some(text) {
    rule: LogLine = "--freeze-until must be a date, such as 2026-02-28"
    changes.push(:freeze_until(or_removal(text, time.Date.parse(text), rule)))
  }

  if changes.is_empty() {
    fail cli.invalid("steady", "set needs an option, such as --min-memory")
  }

  changes
}

// `value` is what was read from `text`. Only the word "none" may be read as nothing.
fn or_removal<T: Copy>(text: Str, value: T?, rule: LogLine) -> T? {
  if value is none and text != "none" { fail cli.invalid("steady", "{rule}, or none") }
  value
}

data Tally { counted: Int = 0, repeated: Int = 0, too_late: Int = 0 }

fn Tally.add(edit self, outcome: Outcome) {
  match outcome {
    :counted => @counted += 1
    :repeated => @repeated += 1
    :too_late => @too_late += 1
  }
}

fn Tally.summary(self) -> Text {
  var text = "Counted {@counted.with_noun("sample", "samples")}.\n"
  if @repeated > 0 {
    text += "Skipped {@repeated.with_commas()} that had been counted already.\n"
  }

  if @too_late > 0 {
    text += "Skipped {@too_late.with_commas()} from days that were folded in and closed.\n"
  }

  text
}

fn fold_file(file: cli.FileOrDash, edit history: History, edit tally: Tally) {
  claim history.remembers(old history) and history.has_settings_of(old history)

  var parser = Parser(Clock.now())
  {
    io.reader_or_stdin(file.path()).each_line(line => {
      invariant history.remembers(old history) and history.has_settings_of(old history)

      parser.add_line(line, sample => {
        // The proof can do without this, but then takes a long search.
        invariant history.remembers(old history) and history.has_settings_of(old history)

        tally.add(history.add(sample))
      })
    })

    parser.finish()
  } catch BadLine(bad) {
    fail error.other(system.unquoted_line("{file.text()}, line {bad.line}: {bad.reason}"))
  }
}

// Saves once, after the last file, so a bad row anywhere leaves the history as it was.
fn fold(folder: Path, files: Files) -> Text {
  claim before store.save(_, _) { fold_file never failed }
  claim before store.save(_, now) {
    last store.load(_) returned loaded
      and (loaded is none or (loaded is some(was) and now.has_settings_of(was)))
  }

  io.make_folders(folder)
  _lock = store.lock(folder)
  var history = store.load(folder) else History(), tally = Tally {}
  spec loaded = history
  for file in files {
    invariant history.remembers(loaded) and history.has_settings_of(loaded)

    fold_file(file, edit history, edit tally)
  }

  history.compact()
  store.save(folder, history)
  tally.summary()
}

// Saves before anything is printed, so that nobody follows advice that isn't being watched.
fn advise(folder: Path, options: Listing, policy: Policy) -> Text {
  claim if options.dry_run { store.save never called }
  claim before store.save(_, now) {
    last store.load(_) returned loaded and loaded is some(was) and now.has_settings_of(was)
  }

  _lock = store.lock(folder)
  var history = store.load_existing(folder)
  plan = make_plan(history, policy, options.top)
  text = report.advice(history, plan, policy, options.top)
  if options.dry_run { return text }

  spec loaded = history
  for change in plan.changes {
    invariant history.remembers(loaded) and history.has_settings_of(loaded)

    history.remember_advice(change.service, change.resource, change.from, change.to)
  }

  store.save(folder, history)
  text
}

fn find_service(history: History, name: Str) -> read Service {
  history.services.get(name) else fail error.other("there's no service named {name}")
}

fn show(folder: Path, name: Str, policy: Policy) -> Text {
  history = store.load_existing(folder)
  explain(name, find_service(history, name), policy)
}

fn set(folder: Path, name: Str, changes: [Setting]) -> Text {
  _lock = store.lock(folder)
  var history = store.load_existing(folder)
  settings = find_service(history, name).settings.changed_by(changes)
  if settings.is_contradictory() {
    fail cli.invalid("steady", "that would leave min-memory above max-memory")
  }

  history.configure(name, settings)
  store.save(folder, history)
  report.settings_line(name, settings)
}

fn run(options: Options) {
  claim store.save.calls.size <= 1
  claim if succeeds { store.save never failed }

  folder: Path = options.state?.path() else "steady-state"
  output = match options.command {
    :fold(files) => fold(folder, files)
    :advise(listing, sizing) => advise(folder, listing, sizing.policy())
    :show(name, sizing) => show(folder, name, sizing.policy())
    :set(name, choices) => set(folder, name, choices.changes())
    :settings => report.all_settings(store.load_existing(folder))
  }

  io.with_stdout(print => print(output))
}

fn main() -> u8 {
  run(cli.read<Options>("steady")) catch e {
    if e is cli.Error(misuse) { return cli.report(misuse) }
    return io.report(1, "steady: {system.unquoted_line("{e}")}")
  }

  0
}
