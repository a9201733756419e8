// An operator who hedges, rolls changes out slowly, takes them back and makes some of their own.
// They keep their own list of what went badly, and are never told to do any of it again.
import ./helpers { day, hour, sample }
import ./history { History }
import ./plan { Change, make_plan }
import ./policies { Policy }
import ./quantities { Resource }

table Need | amount: Int {
  low      | 100
  middle   | 300
  high     | 900
}

table Length | days: Int {
  brief      | 3
  cycle      | 9
  month      | 31
  quarter    | 110
  year       | 355
}

// What the operator does unprompted, as a season starts.
type Move = nothing | take_back | trim

// What the operator does about advice. One who never asks still sees it, as in a dry run.
type Habit = follows | hedges | ignores | never_asks

// The service needs `burst` on the first day, and `need` on the others.
data Season {
  length: Length,
  need: Need,
  burst: Need,
  move: Move,
  habit: Habit,
  is_new_release: Bool,
}

type Seasons = List<Season> where it.size <= 6

// The last advised reduction that the operator made.
data Reduction { from: Int, size: Int, first_day: Int, last_day: Int, is_adjusted: Bool = false }

type Cluster {
  resource: Resource,
  policy: Policy,
  // The second instance gets each new size a day after the first.
  is_slow: Bool,
  history: History = History.new(),
  today: Int = 0,
  release: Int = 0,
  size: Int = 2000,
  size_yesterday: Int = 2000,
  resized_on: Int = 0,
  reduction: Reduction? = none,
  // Each is a day and a size.
  failures: List<(Int, Int)> = [],
  peaks: List<(Int, Int)> = [],
}

fn Cluster.sizes(self) -> [Int; 2] {
  [@size, if @is_slow { @size_yesterday } else { @size }]
}

fn Cluster.resize(edit self, size: Int) {
  @size = size
  @resized_on = @today
  if edit @reduction is some(reduction) { reduction.is_adjusted = true }
}

// Runs both instances for a day, and returns whether either of them suffered.
fn Cluster.run_day(edit self, need: Int) -> Bool {
  var has_trouble = false
  for instance, size in @sizes() {
    used = min(need, size)
    is_memory = @resource is :memory
    suffers = if is_memory { need > size } else { used * 100 > size * 95 }
    for time in [hour, 13 * hour] {
      _ = @history.add(
        sample(
          @today * day + time + instance,
          "i{instance}",
          "v{@release}",
          memory: if is_memory { (used, size) } else { (800, 1000) },
          cpu: if is_memory { (800, 1000) } else { (used, size) },
          was_killed: is_memory and suffers,
        )
      )
    }

    @peaks.push((@today, used))
    if suffers { @note_trouble(size) }
    has_trouble = has_trouble or suffers
  }

  @note_take_back()
  @history.compact()
  has_trouble
}

fn Cluster.note_trouble(edit self, size: Int) {
  reduction = @reduction else return
  if size == reduction.size and not reduction.is_adjusted and @today - reduction.first_day < 365 {
    @failures.push((@today, size))
  }
}

fn Cluster.note_take_back(edit self) {
  var reduction = @reduction else return
  smallest = @sizes().min() else panic("there are two instances")
  if smallest < reduction.from {
    @reduction = Reduction { ..reduction, last_day: @today, size: min(reduction.size, smallest) }
    return
  }

  if reduction.last_day - reduction.first_day < 31 {
    @failures.push((reduction.last_day, reduction.size))
  }

  @reduction = none
}

fn Cluster.make(edit self, move: Move) {
  match move {
    :nothing => {}
    :take_back => if @reduction is some(reduction) and reduction.first_day < @today {
      @resize(reduction.from)
    }
    :trim => if @today - @resized_on >= 4 { @resize(@size * 9 / 10) }
  }
}

fn Cluster.answer(edit self, change: Change, habit: Habit, is_mixed: Bool) {
  if habit is :never_asks { return }
  @history.remember_advice("api", change.resource, change.from, change.to)
  if habit is :ignores or (change.is_reduction() and is_mixed) { return }
  if not change.is_reduction() { return @resize(change.to) }

  @resize(if habit is :hedges { (change.from + 3 * change.to) / 4 } else { change.to })
  @reduction = Reduction { from: change.from, size: @size, first_day: @today, last_day: @today }
}

fn live(resource: Resource, is_slow: Bool, seasons: [Season]) -> Cluster {
  policy = Policy { cycle_days: 7, memory_step: 10, cpu_step: 10 }
  var cluster = Cluster { resource, policy, is_slow }
  for season in seasons {
    cluster.make(season.move)
    if season.is_new_release { cluster.release += 1 }
    for offset in 0..season.length.days {
      need = if offset == 0 { season.burst } else { season.need }
      has_trouble = cluster.run_day(need.amount)
      sizes = cluster.sizes()
      cluster.size_yesterday = cluster.size
      cluster.today += 1

      advice = make_plan(cluster.history, policy, 5).changes.first()
      if has_trouble {
        expect advice is some(change) and sizes.any(size => change.to > size)
      }

      change = advice else continue
      today = cluster.today
      expect change.resource == resource and sizes.has(change.from)
      expect cluster.failures.all(((when, size)) => today - when > 365 or change.to > size)
      expect cluster.peaks.last_items(2 * (7 + 62)).all(((_, used)) => change.to > used)
      cluster.answer(change, season.habit, is_mixed: sizes[0] != sizes[1])
    }

    expect History.decode(cluster.history.encode()) == cluster.history
  }

  cluster
}

// Long enough for the first reduction to be advised and made.
fn opening(habit: Habit) -> Season {
  Season { length: :cycle, need: :low, burst: :low, move: :nothing, habit, is_new_release: false }
}

// Long enough for every peak to pass, so that only the memory of a setback holds a size up.
const closing = Season { ..opening(:follows), length: :quarter, is_new_release: true }

test "an operator is never told to repeat what went badly" (
  resource: Resource,
  is_slow: Bool,
  habit: Habit,
  seasons: Seasons,
) {
  set_time_limit(120s)
  _ = live(resource, is_slow, [opening(habit)] + seasons + [closing])
}

test "each kind of setback happens to that operator, who is still offered a smaller reduction" {
  trouble = each(
    Season { ..opening(:follows), burst: :high },
    Season { ..opening(:follows), move: :take_back },
  )
  resource = each(Resource.all)
  cluster = live(resource, each(false, true), [opening(:follows), trouble, closing])
  expect cluster.failures.any(((_, size)) => size == 130)

  // A kill's peak leads to 180 first, and 170 wouldn't free a tenth of that.
  expect cluster.size == if resource is :memory and trouble.burst is :high { 180 } else { 170 }
}
