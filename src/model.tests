// A slow model of one service under README.md's rules. It keeps every sample, and calls none of the
// program's code. It covers a history with no earlier advice.
import time

const day = 86_400

// In bytes, or in thousandths of a core.
pub data Use { used: Int, reserved: Int }

pub data Row { time: Int, instance: Text, release: Text, memory: Use, cpu: Use, was_killed: Bool }

fn Row.date(self) -> Int { @time / day }

fn Row.of(self, is_memory: Bool) -> Use {
  if is_memory { @memory } else { @cpu }
}

fn Row.held(self) -> Int { max(@memory.used, @memory.reserved) }

fn Row.needed(self, is_memory: Bool) -> Int {
  if is_memory and @was_killed { (@held() * 5 + 3) / 4 } else { @of(is_memory).used }
}

pub type Model {
  rows: List<Row> = [],
  pub readonly counted: List<Row> = [],
  closed_dates: Set<Int> = Set(),
  // The rows of each instance that hasn't been forgotten.
  by_instance: Map<Text, List<Row>> = Map(),
}

pub fn Model.new() -> Model { Model {} }

pub fn Model.newest(self) -> Int { @rows.map(row => row.time).max() else 0 }

pub fn Model.fold(edit self, rows: [Row]) {
  var seen = Set.of(@counted.map(row => (row.time, copy row.instance)))
  for row in rows {
    @rows.push(row)
    @by_instance.get_or_insert(row.instance, []).push(row)
    is_new = not @closed_dates.has(row.date()) and not seen.has((row.time, row.instance))
    _ = seen.add((row.time, row.instance))
    if is_new { @counted.push(row) }
  }

  newest = @newest()
  for row in @counted {
    if row.date() <= newest / day - 14 { @closed_dates.add(row.date()) }
  }

  @by_instance.retain((_, own) => own.any(row => row.time >= newest - day))
}

// Rounds up to six significant bits.
fn bucket(level: Int) -> Int {
  var unit = 1
  while level >= 64 * unit { unit *= 2 }
  (level + unit - 1) / unit * unit
}

fn Model.usual(self, is_memory: Bool) -> Int {
  today = @newest() / day
  weighted =
    @counted.map(row => (bucket(row.needed(is_memory)), 2.0.pow(F64(row.date() - today) / 7.0)))
  total = weighted.sum(((_, weight)) => weight)
  levels = Set.of(weighted.map(((level, _)) => level)).keys()
  enough = levels.filter(limit => {
    weighted.sum(((level, weight)) => if level <= limit { weight } else { 0.0 }) >= 0.95 * total
  })

  enough.min() else 0
}

fn month(date: Int) -> Int {
  parts = time.Date.from_day_number(date)
  parts.year * 12 + parts.month
}

fn Model.peak(self, is_memory: Bool, cycle: Int) -> Int {
  first_month = month(@newest() / day - cycle - 62)
  var peak = 0
  for date, rows in (if is_memory { @rows } else { @counted }).group_by(row => row.date()) {
    levels = rows.map(row => row.needed(is_memory)).sorted()
    highest = levels.size - 1
    level = if is_memory { levels[highest] } else { bucket(levels[highest - levels.size / 100]) }
    if month(date) >= first_month { peak = max(peak, level) }
  }

  peak
}

// The longest time between two recent samples with no date missing between them.
fn Model.observed(self, cycle: Int) -> Int {
  since = @newest() / day - cycle - 62
  times = Set.of(@counted.filter(row => row.date() >= since).map(row => row.time)).keys().sorted()
  var longest = 0, start = 0
  for at, time in times {
    if at == 0 or time / day > times[at - 1] / day + 1 { start = time }
    longest = max(longest, time - start)
  }

  longest
}

// An instance is running until its next sample is five minutes overdue.
fn Model.reservations(self, is_memory: Bool) -> List<Int> {
  newest = @newest()
  @by_instance.filter_map((_, own) => {
    last = own.min_by(row => -row.time) else panic("it has a row")
    previous = own.map(row => row.time).filter(time => time < last.time).max() else last.time
    if newest <= 2 * last.time - previous + 300 { last.of(is_memory).reserved } else { none }
  })
}

// The largest size that killed a release which has been seen in the last day.
fn Model.fatal_size(self) -> Int? {
  newest = @newest()
  recent = Set.of(@rows.filter(row => row.time >= newest - day).map(row => copy row.release))
  @rows.filter(row => row.was_killed and recent.has(row.release)).map(row => row.held()).max()
}

// Says why no reduction is offered, in the words that `show` uses.
fn Model.hold(self, is_memory: Bool, cycle: Int) -> Text? {
  observed = @observed(cycle) / day
  if observed < cycle { return "observed for {observed} of {cycle} days" }
  cycle_start = @newest() - cycle * day
  if is_memory and @rows.any(row => row.was_killed and row.time > cycle_start) {
    return "killed less than a cycle ago"
  }

  none
}

pub data Verdict {
  reservations: List<Int>,
  from: Int,
  to: Int?,
  usual: Int,
  peak: Int,
  hold: Text?,
}

pub fn Model.verdict(self, is_memory: Bool, cycle: Int, step: Int) -> Verdict {
  reservations = @reservations(is_memory)
  smallest = reservations.min() else panic("some instance is running")
  largest = reservations.max() else panic("some instance is running")
  failed = if is_memory { @fatal_size() else -1 } else { -1 }
  peak = @peak(is_memory, cycle)
  usual = min(@usual(is_memory), peak)
  hold = @hold(is_memory, cycle)
  keep = Verdict { reservations, from: largest, to: none, usual, peak, hold }

  var size = step
  while size * 100 < max(max(usual, failed) * 125, peak * 110) { size += step }

  if smallest <= failed or peak * 100 > smallest * 95 {
    while size < largest { size += step }
    return Verdict { ..keep, from: smallest, to: size }
  }

  if hold is none and size * 10 <= largest * 9 { Verdict { ..keep, to: size } } else { keep }
}
