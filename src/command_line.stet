// Reads the command line. The comments on Options, its commands and their fields make up --help.
import cli
import time
import ./policies { Policy }
import ./quantities { Resource }
import ./settings { CycleDays, DaysOff, Setting }

// Advises how much memory and processor time to reserve for each service.
pub data Options {
  state: cli.File?,  // the folder that keeps the history (default: steady-state)
  command: Command,
}

pub Options is cli.Cli { state as "--state DIR", command as "COMMAND" }

pub type Command =
  | fold(files: Files)           // add CSV files of samples to the history, or - for standard input
  | advise(Listing, Sizing)      // print a few worthwhile changes, and remember them
  | show(service: Text, Sizing)  // explain one service's advice
  | set(service: Text, Choices)  // save one service's own settings, or remove one with none
  | settings                     // list the services that have settings

pub type Files = List<cli.FileOrDash> where it.size > 0

pub data Listing {
  top: Top = 5,   // list at most this many raises, reductions and earlier results
  dry_run: Bool,  // don't remember this advice
}

pub type Top = Int where it >= 1

pub data Sizing {
  cycle: CycleDays = 31,       // the days in a business cycle
  memory_step: Text = "64Mi",  // advise only multiples of this much memory
  cpu_step: Text = "50m",      // advise only multiples of this much processor time
}

pub Sizing is cli.Cli {
  cycle as "--cycle DAYS", memory_step as "--memory-step SIZE", cpu_step as "--cpu-step CORES"
}

pub fn Sizing.policy(self) -> Policy {
  Policy {
    cycle_days: @cycle,
    memory_step: Resource.memory.parse_positive(@memory_step)
      else fail cli.invalid("steady", "--memory-step must be whole bytes above 0, such as 64Mi"),
    cpu_step: Resource.cpu.parse_positive(@cpu_step)
      else fail cli.invalid("steady", "--cpu-step must be whole millicores above 0, such as 50m"),
  }
}

pub data Choices {
  min_memory: Text?,    // advise at least this much memory
  min_cpu: Text?,       // advise at least this much processor time
  max_memory: Text?,    // advise at most this much memory
  cycle: Text?,         // the days in this service's business cycle
  days_off: Text?,      // how many dates in a row may have no samples
  freeze_until: Text?,  // offer no reduction until there's a sample from after this date
}

pub Choices is cli.Cli {
  min_memory as "--min-memory SIZE",
  min_cpu as "--min-cpu CORES",
  max_memory as "--max-memory SIZE",
  cycle as "--cycle DAYS",
  days_off as "--days-off DAYS",
  freeze_until as "--freeze-until DATE"
}

// The fields of Choices, in the order in which they're checked.
table SetOption | rule: LogLine {
  min_memory    | "--min-memory must be whole bytes above 0, such as 1Gi"
  min_cpu       | "--min-cpu must be whole millicores above 0, such as 500m"
  max_memory    | "--max-memory must be whole bytes above 0, such as 4Gi"
  cycle         | "--cycle must be from 1 to 366"
  days_off      | "--days-off must be from 1 to 31"
  freeze_until  | "--freeze-until must be a date, such as 2026-02-28"
}

pub fn Choices.changes(self) -> List<Setting> {
  changes = SetOption.all.filter_map(option => option.read(try @text_of(option)))
  if changes.is_empty() {
    fail cli.invalid("steady", "set needs an option, such as --min-memory")
  }

  changes
}

fn Choices.text_of(self, option: SetOption) -> Text? {
  match option {
    :min_memory => @min_memory
    :min_cpu => @min_cpu
    :max_memory => @max_memory
    :cycle => @cycle
    :days_off => @days_off
    :freeze_until => @freeze_until
  }
}

fn SetOption.read(self, text: Str) -> Setting {
  match self {
    :min_memory => :min_memory(@or_removal(text, Resource.memory.parse_positive(text)))
    :min_cpu => :min_cpu(@or_removal(text, Resource.cpu.parse_positive(text)))
    :max_memory => :max_memory(@or_removal(text, Resource.memory.parse_positive(text)))
    :cycle => :cycle_days(@or_removal(text, parse_cycle(text)))
    :days_off => :days_off(@or_removal(text, parse_days_off(text)))
    :freeze_until => :freeze_until(@or_removal(text, time.Date.parse(text)))
  }
}

// `value` is what was read from `text`. Only the word "none" may be read as nothing.
fn SetOption.or_removal<T: Copy>(self, text: Str, value: T?) -> T? {
  if value is none and text != "none" { fail cli.invalid("steady", "{@rule}, or none") }
  value
}

fn parse_cycle(text: Str) -> CycleDays? { CycleDays.of(try text.to_int()) }

fn parse_days_off(text: Str) -> DaysOff? { DaysOff.of(try text.to_int()) }
