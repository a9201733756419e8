// A slow model of one service under README.md's rules. It keeps every sample, and calls none of the
// program's code. It never forgets advice, so it covers up to a year of that.
import time

const day = 86_400

// In bytes, or in thousandths of a core.
pub data Use { used: Int, reserved: Int }

pub data Row { time: Int, instance: Text, release: Text, memory: Use, cpu: Use, was_killed: Bool }

fn Row.date(self) -> Int { @time / day }

fn Row.of(self, is_memory: Bool) -> Use {
  if is_memory { @memory } else { @cpu }
}

fn Row.held(self) -> Int { max(@memory.used, @memory.reserved) }

fn Row.needed(self, is_memory: Bool) -> Int {
  if is_memory and @was_killed { (@held() * 5 + 3) / 4 } else { @of(is_memory).used }
}

// A service's settings. Each is 0 if it isn't set.
pub data Own {
  min_memory: Int = 0,
  min_cpu: Int = 0,
  max_memory: Int = 0,
  cycle: Int = 0,
  days_off: Int = 0,
  frozen_until: Int = 0,
}

pub type Model {
  pub own: Own = Own {},
  rows: List<Row> = [],
  pub readonly counted: List<Row> = [],
  // Each is a date and an instance that it's closed to.
  closed_to: Set<(Int, Text)> = Set(),
  closed_to_all: Set<Int> = Set(),
  // For each time that a date was closed, the date and the processor peak of its new rows.
  closed_peaks: List<(Int, Int)> = [],
  open: List<Row> = [],
  advice: List<Advice> = [],  // oldest first
  turns: Int = 0,             // how many times advice has become the newest
}

pub fn Model.new() -> Model { Model {} }

pub fn Model.newest(self) -> Int { @rows.map(row => row.time).max() else 0 }

pub fn Model.fold(edit self, rows: [Row]) {
  var seen = Set.of(@counted.map(row => (row.time, copy row.instance)))
  for row in rows {
    @rows.push(row)
    is_closed = @closed_to_all.has(row.date()) or @closed_to.has((row.date(), row.instance))
    is_new = not is_closed and not seen.has((row.time, row.instance))
    _ = seen.add((row.time, row.instance))
    if is_new {
      @counted.push(row)
      @open.push(row)
    }

    for is_memory in [true, false] {
      @note_size(is_memory, row)
      for at in reverse @oldest_first(row.time) {
        edit advice = @advice[at]
        if advice.is_memory != is_memory or row.time <= advice.given { continue }
        if not advice.has_new_size(row) { continue }
        advice.at_new_size.push(row)
        if is_new { advice.counted.push(row) }
        if advice.is_followed_by(row) {
          advice.rows.push(row)
          break
        }
      }
    }
  }

  newest = @newest()
  for row in @counted {
    if row.date() <= newest / day - 14 { @closed_to.add((row.date(), row.instance)) }
    if row.date() < newest / day - 460 { @closed_to_all.add(row.date()) }
  }

  for date, own in @open.group_by(row => row.date()) {
    if date <= newest / day - 14 { @closed_peaks.push((date, cpu_peak(own))) }
  }

  @open.retain(row => row.date() > newest / day - 14)
}

// The positions of all advice, in the order that it had at this time.
fn Model.oldest_first(self, time: Int) -> List<Int> {
  List.filled_by(@advice.size, at => at).sorted_by(at => {
    advice = @advice[at]
    if advice.again is some((when, turn)) and when < time { turn } else { advice.turn }
  })
}

fn Model.note_size(edit self, is_memory: Bool, row: Row) {
  followed = @oldest_first(row.time)
    .filter(at => @advice[at].is_memory == is_memory and @advice[at].is_followed_by(row))
  owner = followed.last() else return
  for at in followed {
    is_newer = at != owner and @advice[owner].is_reduction()
    if not @advice[at].is_reduction() { continue }
    @advice[at].sizes.push(Placed { since: row.time, size: row.of(is_memory).reserved, is_newer })
  }
}

// Rounds up to six significant bits.
fn bucket(level: Int) -> Int {
  var unit = 1
  while level >= 64 * unit { unit *= 2 }
  (level + unit - 1) / unit * unit
}

fn Model.usual(self, is_memory: Bool) -> Int {
  today = @newest() / day
  weighted =
    @counted.map(row => (bucket(row.needed(is_memory)), 2.0.pow(F64(row.date() - today) / 7.0)))
  total = weighted.sum(((_, weight)) => weight)
  levels = Set.of(weighted.map(((level, _)) => level)).keys()
  enough = levels.filter(limit => {
    weighted.sum(((level, weight)) => if level <= limit { weight } else { 0.0 }) >= 0.95 * total
  })

  enough.min() else 0
}

fn month(date: Int) -> Int {
  parts = time.Date.from_day_number(date)
  parts.year * 12 + parts.month
}

fn cpu_percentile(rows: [Row], percent: Int) -> Int {
  levels = rows.map(row => row.cpu.used).sorted()
  bucket(levels[levels.size - 1 - levels.size * (100 - percent) / 100])
}

// The rows are of one date.
fn cpu_peak(rows: [Row]) -> Int {
  var peak = cpu_percentile(rows, 99)
  for _, own in rows.group_by(row => copy row.instance) {
    times = own.map(row => row.time).sorted()
    if times[times.size - 1] - times[0] >= day / 2 { peak = max(peak, cpu_percentile(own, 95)) }
  }

  peak
}

fn Model.peak(self, is_memory: Bool, cycle: Int) -> Int {
  first_month = month(@newest() / day - cycle - 62)
  peaks = if is_memory {
    @rows.map(row => (row.date(), row.needed(is_memory)))
  } else {
    @closed_peaks + @open.group_by(row => row.date()).map((date, rows) => (date, cpu_peak(rows)))
  }

  peaks.filter(((date, _)) => month(date) >= first_month).map(((_, level)) => level).max() else 0
}

// Every row of the recent months fits in this much memory, and the killed ones had less.
fn Model.fits(self, size: Int, cycle: Int) -> Bool {
  first_month = month(@newest() / day - cycle - 62)
  @rows
    .filter(row => month(row.date()) >= first_month)
    .all(row => if row.was_killed { size > row.held() } else { size >= row.memory.used })
}

// The longest time between two recent samples with no more dates missing in a row than the days
// off.
fn Model.observed(self, cycle: Int) -> Int {
  since = @newest() / day - cycle - 62
  times = Set.of(@counted.filter(row => row.date() >= since).map(row => row.time)).keys().sorted()
  var longest = 0, start = 0
  for at, time in times {
    if at == 0 or time / day > times[at - 1] / day + 1 + @own.days_off { start = time }
    longest = max(longest, time - start)
  }

  longest
}

// An instance is running until its next sample is five minutes overdue, or it has been silent for a
// day.
fn Model.last_rows_of_running(self) -> List<Row> {
  newest = @newest()
  known = @rows.filter(row => row.date() >= newest / day - 460)
  known.group_by(row => copy row.instance).filter_map((_, own) => {
    last = own.min_by(row => -row.time) else panic("it has a row")
    previous = own.map(row => row.time).filter(time => time < last.time).max() else last.time
    if newest <= min(2 * last.time - previous + 300, last.time + day) { last } else { none }
  })
}

fn Model.reservations(self, is_memory: Bool) -> List<Int> {
  @last_rows_of_running().map(row => row.of(is_memory).reserved)
}

// The largest size that killed a release which has been seen in the last day.
fn Model.fatal_size(self) -> Int? {
  newest = @newest()
  recent = Set.of(@rows.filter(row => row.time >= newest - day).map(row => copy row.release))
  @rows.filter(row => row.was_killed and recent.has(row.release)).map(row => row.held()).max()
}

data Advice {
  is_memory: Bool,
  given: Int,
  from: Int,
  to: Int,
  smallest: Int,
  // Each running instance's last row, when the advice was given.
  before: List<Row>,
  // The rows that follow this advice and no newer one.
  rows: List<Row> = [],
  // Those, and the rows of instances that had such a size already.
  at_new_size: List<Row> = [],
  counted: List<Row> = [],
  sizes: List<Placed> = [],
  turn: Int = 0,
  // The time and the turn at which it was last given again, after other advice.
  again: (Int, Int)? = none,
}

// A reduced size that was in place, and whether that was for a newer reduction.
data Placed { since: Int, size: Int, is_newer: Bool }

fn Advice.is_reduction(self) -> Bool { @to < @from }

fn Advice.has_new_size(self, row: Row) -> Bool {
  size = row.of(@is_memory).reserved
  if @is_reduction() { size <= @to or size < @smallest } else { size > @from }
}

fn Advice.is_move(self, row: Row) -> Bool {
  size = row.of(@is_memory).reserved
  @has_new_size(row)
    and not @before.any(was => was.instance == row.instance and was.of(@is_memory).reserved == size)
}

// The instance had such a size before the advice, and still has it.
fn Advice.is_bystander(self, row: Row) -> Bool { @has_new_size(row) and not @is_move(row) }

fn Advice.is_followed_by(self, row: Row) -> Bool { row.time > @given and @is_move(row) }

pub fn Model.remember(edit self, is_memory: Bool, from: Int, to: Int) {
  smallest = @reservations(is_memory).min() else panic("some instance is running")
  @turns += 1
  before = @last_rows_of_running()
  new = Advice { is_memory, given: @newest(), from, to, smallest, before, turn: @turns }
  last = @oldest_first(Int.max_value()).filter(at => @advice[at].is_memory == is_memory).last()
  if to > from and last is some(at) and (@advice[at].from, @advice[at].to) == (from, to) { return }
  waiting = @advice.find_where(
    advice => advice.is_memory == is_memory
      and advice.is_reduction() == new.is_reduction()
      and advice.rows.is_empty()
      and @setback(advice) is none
  )
  if waiting is some(at) {
    if Advice { ..@advice[at], given: new.given, before, turn: new.turn, again: none } == new {
      if last != at { @advice[at].again = (new.given, new.turn) }
      return
    }

    _ = @advice.remove(at)
  }

  @advice.push(new)
}

// The rows that were killed, or that were tight on a starved day.
fn Advice.troubled_rows(self) -> List<Row> {
  if @is_memory { return @at_new_size.filter(row => row.was_killed) }
  start = @rows.map(row => row.time).min()
  var found = List<Row>()
  for _, rows in @counted.group_by(row => row.date()) {
    tight = rows.filter(row => row.cpu.used * 100 > row.cpu.reserved * 95)
    is_start_up = start is some(first) and tight.all(row => 0 <= row.time - first < 3600)
    if tight.size * 20 > rows.size and not is_start_up { found.append(tight) }
  }

  found
}

// Each reduced size, from the first time that it was in place.
fn Advice.placed(self) -> List<Placed> {
  @sizes
    .group_by(placed => (placed.size, placed.is_newer))
    .filter_map((_, same) => same.min_by(placed => placed.since))
}

// The row is neither back at the old size, nor a quarter above this one.
fn Advice.keeps(self, placed: Placed, row: Row) -> Bool {
  size = row.of(@is_memory).reserved
  @is_move(row) and (placed.is_newer or size == placed.size or size * 100 < placed.size * 125)
}

// The times of the rows that kept the size, in order.
fn Model.kept(self, advice: Advice, placed: Placed) -> List<Int> {
  @rows
    .filter(row => row.time >= placed.since and advice.keeps(placed, row))
    .map(row => row.time)
    .sorted()
}

fn Advice.is_early(self, time: Int) -> Bool { @sizes.all(placed => time - placed.since < 31 * day) }

// The size was in place at some time from `from` to `to`.
fn Advice.was_placed(self, placed: Placed, from: Int, to: Int) -> Bool {
  @sizes.any(each => Placed { ..each, since: placed.since } == placed and from <= each.since <= to)
}

// Returns the last time that the size was kept before each take-back, and the last since then.
fn Model.take_backs(self, advice: Advice, placed: Placed) -> (List<Int>, Int?) {
  kept = @kept(advice, placed)
  var found = List<Int>(), standing: Int? = none, start = 0
  for at, time in kept {
    next_date = (kept.get(at + 1) else Int.max_value()) / day
    if next_date <= time / day + 1 { continue }
    standing = none
    if not advice.is_early(time) or not advice.was_placed(placed, start, time) { continue }
    away = @rows.filter(row => row.time > time + day and row.date() < next_date)
    if away.any(row => not advice.is_bystander(row)) {
      found.push(time)
      start = time + 1
    } else {
      standing = time
    }
  }

  (found, standing)
}

data Setback { time: Int, size: Int }

fn Model.setback(self, advice: Advice) -> Setback? {
  var bad = advice.troubled_rows().map(row => (row.time, row.of(advice.is_memory).reserved))
  troubled_size = bad.map(((_, size)) => size).max() else -1
  for placed in advice.placed() {
    if placed.size <= troubled_size { continue }
    for time in @take_backs(advice, placed).0 { bad.push((time, placed.size)) }
  }

  Setback {
    time: try bad.map(((time, _)) => time).max(),
    size: try bad.map(((_, size)) => size).max(),
  }
}

fn Model.is_being_taken_back(self, advice: Advice) -> Bool {
  running = @last_rows_of_running()
  if running.all(row => advice.is_bystander(row)) { return false }
  advice.placed().any(
    placed => @take_backs(advice, placed).1 is some(last)
      and last >= @newest() - day
      and not running.any(row => advice.keeps(placed, row))
  )
}

// Says why no reduction is offered, in the words that `show` uses.
fn Model.hold(self, is_memory: Bool, cycle: Int) -> Text? {
  if @newest() / day <= @own.frozen_until {
    return "frozen until {time.Date.from_day_number(@own.frozen_until)}"
  }

  observed = @observed(cycle) / day
  if observed < cycle { return "observed for {observed} of {cycle} days" }
  cycle_start = @newest() - cycle * day
  own = @advice.filter(advice => advice.is_memory == is_memory)
  if own.any(advice => @setback(advice) is some(setback) and setback.time > cycle_start) {
    return "a change went badly less than a cycle ago"
  }

  if is_memory and @rows.any(row => row.was_killed and row.time > cycle_start) {
    return "killed less than a cycle ago"
  }

  for advice in own {
    is_fresh = advice.rows.map(row => row.time).min() is some(first) and first > cycle_start
    if is_fresh or @is_being_taken_back(advice) { return "changed less than a cycle ago" }
  }

  none
}

pub data Verdict {
  reservations: List<Int>,
  from: Int,
  to: Int?,
  usual: Int,
  peak: Int,
  hold: Text?,
  // The minimum, if it made the size larger.
  enlarged_by: Int? = none,
  // The maximum, if it made the size smaller.
  lowered_by: Int? = none,
  // The size that it would get with no maximum, if that leaves no change to make.
  needs: Int? = none,
  has_failed: Bool = false,
  is_only_for_minimum: Bool = false,
}

pub fn Model.cycle(self, run_cycle: Int) -> Int {
  if @own.cycle > 0 { @own.cycle } else { run_cycle }
}

pub fn Model.verdict(self, is_memory: Bool, run_cycle: Int, step: Int) -> Verdict {
  cycle = @cycle(run_cycle)
  reservations = @reservations(is_memory)
  smallest = reservations.min() else panic("some instance is running")
  largest = reservations.max() else panic("some instance is running")
  var failed = if is_memory { @fatal_size() else -1 } else { -1 }, size_before = 0
  for advice in @advice {
    if advice.is_memory != is_memory or not advice.is_reduction() { continue }
    setback = @setback(advice) else continue
    failed = max(failed, setback.size)
    if smallest <= setback.size and @newest() - setback.time < cycle * day {
      size_before = max(size_before, advice.from)
    }
  }

  peak = @peak(is_memory, cycle)
  usual = min(@usual(is_memory), peak)
  hold = @hold(is_memory, cycle)
  keep = Verdict { reservations, from: largest, to: none, usual, peak, hold }

  var size = step
  while size * 100 < max(max(usual, failed) * 125, peak * 110) { size += step }

  minimum = if is_memory { @own.min_memory } else { @own.min_cpu }
  is_short = smallest <= failed or peak * 100 > smallest * 95
  is_raise = is_short or smallest < minimum
  while is_raise and size < max(largest, size_before) { size += step }
  enlarged_by = if size < minimum { minimum } else { none }
  while size < minimum { size += step }

  maximum = if is_memory and @own.max_memory > 0 { @own.max_memory } else { Int.max_value() }
  var allowed = size
  while allowed > maximum { allowed -= step }
  lowered_by = if allowed < size { maximum } else { none }

  // The rules that must always hold outrank the maximum. A raise can do without a kill's quarter.
  fits = if is_raise and is_memory { @fits(allowed, cycle) } else { allowed >= peak }
  is_harmless = allowed > 0 and allowed > failed and fits and allowed >= minimum
  if is_raise {
    if not is_harmless or allowed == smallest or allowed < largest {
      return Verdict { ..keep, from: smallest, needs: size }
    }

    return Verdict {
      ..keep,
      from: smallest,
      to: allowed,
      enlarged_by,
      lowered_by,
      has_failed: smallest <= failed,
      is_only_for_minimum: not is_short,
    }
  }

  if hold is not none { return keep }
  if is_harmless and is_worthwhile(reservations, allowed) {
    return Verdict { ..keep, to: allowed, enlarged_by, lowered_by }
  }

  if is_worthwhile(reservations, size) { Verdict { ..keep, needs: size } } else { keep }
}

fn is_worthwhile(reservations: [Int], size: Int) -> Bool {
  size * reservations.size * 10 <= reservations.sum() * 9
}
