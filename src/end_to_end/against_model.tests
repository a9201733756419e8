// Drawn samples and settings go through the commands and through the slow model, which must agree.
import time
import server/scenarios { run_command }
import ../helpers { day, hour }
import ../model { Model, Own, Row, Use, Verdict }
import ../quantities { Resource }
import ./tool { advised, fold_rows, header, lines_of, new_year, set_options, with_tool }

table Used | amount: Int {
  low      | 96
  middle   | 256
  high     | 512
}

table Reserved | amount: Int {
  small        | 256
  medium       | 512
  large        | 2048
}

table Start | day: Int {
  first     | 0
  second    | 20
  third     | 33
  fourth    | 52
  last      | 137
}

table Length | days: Int {
  one        | 1
  week       | 8
  short      | 31
  long       | 32
}

table Grain | step: Int {
  fine      | 7
  coarse    | 64
}

// Some days on which one instance behaved in the same way. A kill is on the first of them.
data Period {
  start: Start,
  length: Length,
  is_second_instance: Bool,
  is_second_release: Bool,
  used: Used,
  reserved: Reserved,
  has_kill: Bool,
}

type Run = List<Period> where 1 <= it.size <= 3
type Runs = List<Run> where 1 <= it.size <= 4

fn Period.rows(self) -> List<Row> {
  List.filled_by(@length.days, offset => Row {
    time: new_year + (@start.day + offset) * day + 12 * hour,
    instance: if @is_second_instance { "b" } else { "a" },
    release: if @is_second_release { "v2" } else { "v1" },
    memory: Use { used: @used.amount, reserved: @reserved.amount },
    cpu: Use { used: @used.amount, reserved: @reserved.amount },
    was_killed: @has_kill and offset == 0,
  })
}

fn as_csv(row: Row, service: Str = "api") -> Text {
  "{row.time},{service},{row.instance},{row.release},{row.memory.used},{row.memory.reserved},"
    + "{row.cpu.used}m,{row.cpu.reserved}m,{row.was_killed}\n"
}

test "overlapping and unordered files give the model's counts and advice" (
  runs: Runs,
  cycle: Length,
  grain: Grain,
) with scenarios {
  set_time_limit(120s)
  with_tool(() => {
    var model = Model()
    for run in runs {
      given = run.flat_map(period => period.rows())
      counted_before = model.counted.size
      model.fold(given)
      expect run_command("fold -", input: header + given.map(row => as_csv(row)).join("")).stdout
        .starts_with("Counted {model.counted.size - counted_before} sample")

      output = run_command(
        "advise --dry-run --cycle {cycle.days} --memory-step {grain.step} --cpu-step {grain.step}m"
      ).stdout
      for resource in Resource.all {
        expect advised(output, resource)
          == model.verdict(resource is :memory, cycle.days, grain.step).to
      }
    }
  })
}

// The quickest has 108 samples a day, so that a day's 99th percentile isn't its highest sample.
table Pace | seconds: Int {
  daily    | day
  hours    | 6 * hour
  minutes  | 800
}

// How many samples use all of the reserved processor time, on a stint's first day.
table Spikes | count: Int {
  quiet      | 0
  one        | 1
  two        | 2
  many       | 7
}

// What an instance reserves. Until there's advice, it has the original size.
type Choice = original | advised | hedged | halved

fn Choice.size(self, advised: Int?) -> Int {
  match self {
    :original => 2048
    :advised => advised else 2048
    :hedged => (advised else 2048) + 100
    :halved => (advised else 2048) / 2
  }
}

// What one instance did during a shift.
data Stint {
  is_second_service: Bool,
  is_second_instance: Bool,
  is_second_release: Bool,
  pace: Pace,
  stops_at_noon: Bool,
  memory_used: Used,
  cpu_used: Used,
  memory_size: Choice,
  cpu_size: Choice,
  spikes: Spikes,
  has_kill: Bool,
}

// Where a shift starts, in days after the newest date so far.
table Offset | days: Int {
  next       | 1
  overlap    | 0
  gap        | 3
  late       | -20
}

// The samples of one fold, and the advice that's asked for after it.
data Shift { offset: Offset, length: Length, stints: Stints, is_dry_run: Bool }
type Stints = List<Stint> where 1 <= it.size <= 3
type Shifts = List<Shift> where 1 <= it.size <= 8

fn Stint.service(self) -> Text {
  if @is_second_service { "web" } else { "api" }
}

// Only the first and last days keep the stint's pace, which keeps the model quick.
fn Stint.rows(self, first_day: Int, days: Int, advised: Map<(Text, Resource), Int>) -> List<Row> {
  memory = Use {
    used: @memory_used.amount + 3,
    reserved: @memory_size.size(advised.get((@service(), :memory))),
  }

  cpu = Use {
    used: @cpu_used.amount - 5,
    reserved: @cpu_size.size(advised.get((@service(), :cpu))),
  }

  var found = List<Row>()
  for offset in 0..days {
    is_last = offset == days - 1
    seconds = if offset == 0 or is_last { @pace.seconds } else { day }
    for second in 0..(if is_last and @stops_at_noon { day / 2 } else { day }) by seconds {
      is_spike = offset == 0 and found.size < @spikes.count
      found.push(Row {
        time: new_year
          + (first_day + offset) * day
          + second
          + if @is_second_instance { 7 } else { 0 },
        instance: if @is_second_instance { "b" } else { "a" },
        release: if @is_second_release { "v2" } else { "v1" },
        memory,
        cpu: if is_spike { Use { ..cpu, used: cpu.reserved } } else { cpu },
        was_killed: @has_kill and found.is_empty(),
      })
    }
  }

  found
}

fn Verdict.shown(self, resource: Resource) -> Text {
  words = if @to is some(to) {
    "{if to < @from { "reduce" } else { "raise" }} to {resource.exact(to)}"
  } else if @needs is some(size) {
    "needs {resource.exact(size)}, over its maximum"
  } else {
    "keep: {@hold else "no change is worth making"}"
  }

  levels = "{resource.rounded(@usual)} {resource.rounded(@peak)}"
  "{resource.name} {resource.exact(@from)} {levels} {words}"
}

// One change that the model expects to be listed.
data Listed { resource: Resource, is_reduction: Bool, columns: Text, why: Text?, freed: Int }

// The model doesn't tell the two kinds of failure apart.
fn Verdict.why(self, resource: Resource) -> Text? {
  if @has_failed { return none }
  if @is_only_for_minimum { return "below its minimum" }
  minimum = if @enlarged_by is some(size) { ", minimum {resource.exact(size)}" } else { "" }
  maximum = if @lowered_by is some(size) { ", maximum {resource.exact(size)}" } else { "" }
  "usually {resource.rounded(@usual)}, peak {resource.rounded(@peak)}{minimum}{maximum}"
}

fn Verdict.listed(self, service: Str, resource: Resource, to: Int) -> Listed {
  sizes = "{resource.exact(@from)} {resource.exact(to)} {@reservations.size}"
  Listed {
    resource,
    is_reduction: to < @from,
    columns: "{if to < @from { "reduce" } else { "raise" }} {service} {resource.name} {sizes}",
    why: @why(resource),
    freed: @reservations.sum() - to * @reservations.size,
  }
}

fn expect_listed(output: Str, expected: [Listed]) {
  changes = lines_of(output, ["raise", "reduce"])
  expect changes.map(line => line.words().list()[..6].join(" ")).sorted()
    == expected.map(change => copy change.columns).sorted()
  for change in expected {
    if change.why is some(why) { expect changes.has("{change.columns} {why}") }
  }

  var totals = List<Text>()
  for (is_reduction, words, sign) in [(true, "reductions free", 1), (false, "raises take", -1)] {
    parts = Resource.all.filter_map(resource => {
      own = expected.filter(each => each.resource == resource and each.is_reduction == is_reduction)
      if own.is_empty() { return none }
      "{resource.rounded(sign * own.sum(change => change.freed))} {resource.after_amount}"
    })

    if not parts.is_empty() { totals.push("The {words} {parts.join(" and ")}.") }
  }

  expect lines_of(output, ["The"]) == totals
}

// `settings` has what both services are set to after each shift, for as long as it lasts.
fn compare_with_model(shifts: [Shift], settings: [[Picks; 2]], cycle: Length, grain: Grain) {
  options = "--cycle {cycle.days} --memory-step {grain.step} --cpu-step {grain.step + 1}m"
  with_tool(() => {
    var models = Map<Text, Model>(), advised = Map<(Text, Resource), Int>(), today = 0
    for at, shift in shifts {
      first_day = today + shift.offset.days
      today = max(today, first_day + shift.length.days - 1)
      var input = "", given = Map<Text, List<Row>>()
      for stint in shift.stints {
        for row in stint.rows(first_day, shift.length.days, advised) {
          input += as_csv(row, stint.service())
          given.get_or_insert(stint.service(), []).push(row)
        }
      }

      fold_rows(input)
      for name, own in given { models.get_or_insert(name, Model()).fold(own) }

      newest = models.map((_, model) => model.newest()).max() else 0
      var expected = List<Listed>(), shortfalls = List<Text>()
      for name, edit model in models {
        if settings.get(at) is some(both) {
          model.own = both[if name == "api" { 0 } else { 1 }].own(model.newest() / day)
          set_options("{name} {model.own.options()}")
        }

        shown = run_command("show {name} {options}").stdout
        for resource in Resource.all {
          verdict = model.verdict(resource is :memory, cycle.days, grain.step + Int(resource))
          expect lines_of(shown, [resource.name]) == [verdict.shown(resource)]
          if newest - model.newest() > (7 + model.own.days_off) * day { continue }
          if verdict.needs is some(size) {
            shortfalls.push(
              "{name} needs {resource.exact(size)} of memory, "
                + "over its maximum of {resource.exact(model.own.max_memory)}."
            )
          }

          to = verdict.to else continue
          expected.push(verdict.listed(name, resource, to))
          advised[(name, resource)] = to
          if not shift.is_dry_run { model.remember(resource is :memory, verdict.from, to) }
        }
      }

      dry_run = if shift.is_dry_run { " --dry-run" } else { "" }
      output = run_command("advise {options}{dry_run}").stdout
      expect_listed(output, expected)
      expect lines_of(output, ["api", "web"]) == shortfalls.sorted()
    }
  })
}

test "instances that follow advice in their own ways give the model's levels, holds and totals" (
  shifts: Shifts,
  cycle: Length,
  grain: Grain,
) with scenarios {
  set_time_limit(120s)
  compare_with_model(shifts, [], cycle, grain)
}

// The first is no minimum, and the others are around the sizes that instances have.
table Minimum | amount: Int {
  unset       | 0
  low         | 300
  middle      | 700
  original    | 2048
  high        | 2049
}

// These are at a peak, within its headroom or a kill's, or around a minimum or the original size.
table Maximum | amount: Int {
  unset       | 0
  low_peak    | 99
  middle      | 300
  high_peak   | 515
  high        | 600
  no_step     | 703
  under       | 1900
  original    | 2048
  quarter     | 2200
  killed      | 2700
}

// Shifts leave gaps of two dates, and leave a service behind by their lengths.
table Leave | days: Int {
  unset     | 0
  one       | 1
  two       | 2
  month     | 24
}

// The last frozen date, in days after the service's newest.
table Freeze | days: Int {
  over       | -1
  ending     | 0
  week       | 8
}

data Picks {
  memory: Minimum,
  cpu: Minimum,
  maximum: Maximum,
  cycle: Length?,
  leave: Leave,
  freeze: Freeze?,
}

fn Picks.own(self, today: Int) -> Own {
  Own {
    min_memory: @memory.amount,
    min_cpu: @cpu.amount,
    // `set` refuses a maximum that's below the minimum.
    max_memory: if @maximum is :unset { 0 } else { max(@maximum.amount, @memory.amount) },
    cycle: @cycle?.days else 0,
    days_off: @leave.days,
    frozen_until: if @freeze is some(freeze) { today + freeze.days } else { 0 },
  }
}

fn Own.options(self) -> Text {
  [
    option("min-memory", @min_memory, "{@min_memory}"),
    option("min-cpu", @min_cpu, "{@min_cpu}m"),
    option("max-memory", @max_memory, "{@max_memory}"),
    option("cycle", @cycle, "{@cycle}"),
    option("days-off", @days_off, "{@days_off}"),
    option("freeze-until", @frozen_until, "{time.Date.from_day_number(@frozen_until)}"),
  ].join(" ")
}

fn option(name: Str, number: Int, text: Str) -> Text {
  if number == 0 { "--{name} none" } else { "--{name} {text}" }
}

type Settled = List<[Picks; 2]> where 1 <= it.size <= 8

test "services whose settings come and go give the model's advice, and its reasons" (
  shifts: Shifts,
  settings: Settled,
  cycle: Length,
  grain: Grain,
) with scenarios {
  set_time_limit(120s)
  compare_with_model(shifts, settings, cycle, grain)
}

// Other settings often hide what a maximum does, so here it's the only one, and the cycle is short.
test "services with only a maximum give the model's advice, and its reasons" (
  shifts: Shifts,
  maximums: [Maximum; 8],
  grain: Grain,
) with scenarios {
  set_time_limit(120s)
  settings = maximums.map(maximum => {
    picks = Picks { memory: :unset, cpu: :unset, maximum, cycle: none, leave: :unset, freeze: none }
    [picks, picks]
  })

  compare_with_model(shifts, settings, :one, grain)
}
