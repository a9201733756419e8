// A slow model of README.md's rules, which keeps every sample and calls none of the program's code.
// It covers a history with no earlier advice. Each instance has one sample a day, at noon.
import time

// Memory is in bytes, and processor time in thousandths of a core.
pub data Row { day: Int, instance: Text, release: Text, used: Int, reserved: Int, was_killed: Bool }

pub type Model {
  rows: List<Row> = [],
  pub readonly counted: List<Row> = [],
  closed_days: Set<Int> = Set(),
}

pub fn Model.new() -> Model { Model {} }

fn Model.today(self) -> Int { @rows.map(row => row.day).max() else 0 }

pub fn Model.fold(edit self, rows: [Row]) {
  for row in rows {
    @rows.push(row)
    is_repeat = @counted.any(other => other.day == row.day and other.instance == row.instance)
    if not is_repeat and not @closed_days.has(row.day) { @counted.push(row) }
  }

  today = @today()
  for row in @counted {
    if row.day <= today - 14 { @closed_days.add(row.day) }
  }
}

fn held(row: Row) -> Int { max(row.used, row.reserved) }

fn needed(row: Row, is_memory: Bool) -> Int {
  if is_memory and row.was_killed { held(row) * 5 / 4 } else { row.used }
}

fn Model.usual(self, is_memory: Bool) -> Int {
  today = @today()
  weighted = @counted.map(row => (needed(row, is_memory), 2.0.pow(F64(row.day - today) / 7.0)))
  total = weighted.sum(((_, weight)) => weight)
  levels = Set.of(weighted.map(((level, _)) => level)).keys()
  enough = levels.filter(limit => {
    weighted.sum(((level, weight)) => if level <= limit { weight } else { 0.0 }) >= 0.95 * total
  })

  enough.min() else 0
}

fn month(day: Int) -> Int {
  date = time.Date.from_day_number(day)
  date.year * 12 + date.month
}

fn Model.peak(self, is_memory: Bool, cycle: Int) -> Int {
  first_month = month(@today() - cycle - 62)
  rows = if is_memory { @rows } else { @counted }
  rows.filter(row => month(row.day) >= first_month).map(row => needed(row, is_memory)).max() else 0
}

fn Model.has_seen(self, cycle: Int) -> Bool {
  days = Set.of(@counted.map(row => row.day))
  today = @today()
  any start in today - cycle - 62..today {
    every day in start..=start + cycle { days.has(day) }
  }
}

// Returns the size to change to, if there is one.
pub fn Model.advice(self, is_memory: Bool, cycle: Int, step: Int) -> Int? {
  today = @today()
  smallest = @reservations().min() else panic("some instance is running")
  largest = @reservations().max() else panic("some instance is running")
  kills = @rows.filter(row => is_memory and row.was_killed)
  fatal = kills
      .filter(kill => @rows.any(row => row.release == kill.release and row.day >= today - 1))
      .map(kill => held(kill))
      .max()
    else 0
  peak = @peak(is_memory, cycle)
  usual = min(@usual(is_memory), peak)

  var size = step
  while size * 100 < max(max(usual, fatal) * 125, peak * 110) { size += step }

  if smallest <= fatal or max(usual, peak) * 100 > smallest * 95 {
    while size < largest { size += step }
    return size
  }

  may_reduce = @has_seen(cycle) and kills.all(kill => today - kill.day >= cycle)
  if may_reduce and size * 10 <= largest * 9 { size } else { none }
}

// An instance is running if its next sample isn't overdue, and it has been seen in the last day.
fn Model.reservations(self) -> List<Int> {
  today = @today()
  var sizes = List<Int>()
  for name in Set.of(@rows.map(row => row.instance)) {
    own = @rows.filter(row => row.instance == name)
    newest = own.min_by(row => -row.day) else panic("it has a row")
    has_pace = own.any(row => row.day < newest.day)
    if newest.day == today or (newest.day == today - 1 and has_pace) { sizes.push(newest.reserved) }
  }

  sizes
}
