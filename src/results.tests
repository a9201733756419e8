// What's said of earlier advice is checked against what the operator really did.
import ./helpers { day, hour, sample }
import ./plan { Change, make_plan }
import ./quantities { Resource }

const policy = Policy { cycle_days: 7, memory_step: 10, cpu_step: 10 }

// Every instance needs 200, so the advised size is 250 unless one of them is short.
table Reserved | amount: Int {
  short        | 150
  snug         | 220
  advised      | 250
  roomy        | 995
  ample        | 2000
}

type Fleet = List<Reserved> where 1 <= it.size <= 4

type Cluster { resource: Resource, history: History = History.new(), today: Int = 0 }

// Each instance has one of these sizes, and a sample each day. One with a size of 0 is stopped.
fn Cluster.run(edit self, sizes: [Int], days: Int) {
  is_memory = @resource is :memory
  for _ in 0..days {
    for instance, size in sizes {
      if size == 0 { continue }
      _ = @history.add(
        sample(
          @today * day + hour,
          "i{instance}",
          memory: if is_memory { (min(200, size), size) } else { (800, 1000) },
          cpu: if is_memory { (800, 1000) } else { (min(200, size), size) },
          was_killed: is_memory and size < 200,
        )
      )
    }

    @history.compact()
    @today += 1
  }
}

fn Cluster.advise(edit self) -> Change? {
  change = try make_plan(@history, policy, 5).changes.first()
  @history.remember_advice("api", change.resource, change.from, change.to)
  change
}

fn Cluster.statuses(self) -> List<Status> {
  of_service("api", @history.services["api"], policy).map(result => result.status)
}

test "advice stands, and isn't called applied, while no instance changes" (
  resource: Resource,
  fleet: Fleet,
) {
  sizes = fleet.map(reserved => reserved.amount)
  var cluster = Cluster { resource }
  cluster.run(sizes, 9)
  change = cluster.advise() else return
  for _ in 0..9 {
    cluster.run(sizes, 1)
    expect cluster.advise() == change
    expect cluster.statuses() == [Status.waiting]
  }
}

test "a reduction has gone badly once every instance is back at its own old size" (
  resource: Resource,
  fleet: Fleet,
) {
  sizes = fleet.map(reserved => reserved.amount)
  var cluster = Cluster { resource }
  cluster.run(sizes, 9)
  change = cluster.advise() else return
  if not change.is_reduction() { return }

  cluster.run(sizes.map(_ => change.to), 2)
  cluster.run(sizes, 9)
  expect cluster.statuses()[0] is :went_badly(_)
  if cluster.advise() is some(next) { expect next.to > change.to }
}

type Wait = Int where 1 <= it <= 365
type Waits = List<Wait> where 1 <= it.size <= 4

test "a reduction is watched for a year from each time that it's advised" (
  resource: Resource,
  waits: Waits,
) {
  set_time_limit(120s)
  var cluster = Cluster { resource }
  cluster.run([2000], 9)
  for days in waits {
    expect cluster.advise()?.to == 250
    cluster.run([2000], days)
  }

  cluster.run([250], 2)
  cluster.run([2000], 9)
  expect cluster.advise() is some(next) and next.to > 250
}

// Some days on which this many of two instances have the advised size.
data Spell { days: Days, changed: Changed }
type Days = Int where 1 <= it <= 9
type Changed = Int where 0 <= it <= 2
type Spells = List<Spell> where it.size <= 5

test "advice has only been fine for as long as every instance has had it" (
  resource: Resource,
  is_raise: Bool,
  spells: Spells,
) {
  old_size = if is_raise { 205 } else { 2000 }
  var cluster = Cluster { resource }, unbroken_days = 0
  cluster.run([old_size, old_size], 9)
  expect cluster.advise()?.to == 250
  for spell in spells {
    cluster.run(
      List.filled_by(2, at => if at < spell.changed { 250 } else { old_size }),
      spell.days,
    )
    unbroken_days = if spell.changed == 2 { unbroken_days + spell.days } else { 0 }
    match cluster.statuses()[0] {
      :held => expect unbroken_days >= 7
      :on_trial(days) => expect 1 <= unbroken_days <= 7 and 0 <= unbroken_days - days <= 1
      :went_badly(_) => expect not is_raise
      else => expect unbroken_days == 0
    }
  }
}

table Scaled | amount: Int {
  stopped    | 0
  advised    | 250
  original   | 2000
}

// Some days on which the first instance has this size. The second had a small size before the
// advice and keeps it, and it runs whenever the first doesn't.
data Scaling { days: Days, first: Scaled, has_second: Bool }
type Scalings = List<Scaling> where it.size <= 6

test "an instance that was small already neither takes a reduction back nor hides that" (
  resource: Resource,
  is_smaller: Bool,
  scalings: Scalings,
) {
  small = if is_smaller { 220 } else { 250 }
  var cluster = Cluster { resource }, without = Cluster { resource }
  cluster.run([2000, small], 9)
  without.run([2000], 9)
  expect cluster.advise()?.to == 250 and without.advise()?.to == 250
  cluster.run([250, small], 1)
  without.run([250], 1)

  var has_gone_up = false, days_since = 0
  for scaling in scalings {
    first = scaling.first.amount
    for _ in 0..scaling.days {
      cluster.run([first, if scaling.has_second or first == 0 { small } else { 0 }], 1)
      without.run([first], 1)
      has_gone_up = has_gone_up or first == 2000
      days_since += 1

      status = cluster.statuses()[0]
      if not has_gone_up {
        expect status == if days_since >= 7 { Status.held } else { Status.on_trial(days_since) }
      } else if status is :went_badly(_) or without.statuses()[0] is :went_badly(_) {
        expect status == without.statuses()[0]
      }
    }
  }
}

// There are few of these, so that an instance often keeps its size.
table AnySize | amount: Int {
  stopped     | 0
  advised     | 250
  eased       | 400
  original    | 2000
}

type AnyFleet = [AnySize; 3]
type AnyFleets = List<AnyFleet> where it.size <= 12

test "a size is only called undone if some instance was then seen at a larger one" (
  resource: Resource,
  before: [AnySize; 2],
  fleets: AnyFleets,
) {
  var cluster = Cluster { resource }, seen = List<(Int, Int)>()  // dates and sizes
  cluster.run([2000, before[0].amount, before[1].amount], 9)
  for fleet in fleets {
    _ = cluster.advise()
    sizes = fleet.map(size => size.amount)
    for _ in 0..2 {
      for size in sizes {
        if size > 0 { seen.push((cluster.today, size)) }
      }

      cluster.run(sizes, 1)
    }

    left = seen.filter(was => seen.any(later => later.0 > was.0 and later.1 > was.1))
    for status in cluster.statuses() {
      :went_badly(setback) = status else continue

      // After several take-backs, the size is the largest one's and the time is the latest one's.
      expect left.any(((_, size)) => size == setback.size)
      expect left.any(((date, _)) => date == setback.time / day)
    }
  }
}

test "an instance that was small already doesn't bring back advice that was changed again" (
  resource: Resource,
) {
  var cluster = Cluster { resource }
  cluster.run([2000, 250], 9)
  expect cluster.advise()?.to == 250
  cluster.run([250, 250], 33)
  cluster.run([2000, 250], 3)
  expect cluster.statuses() == [Status.changed_again]
  expect cluster.advise()?.to == 250
  cluster.run([250, 250], 3)
  expect cluster.statuses() == [Status.changed_again, Status.on_trial(2)]
}

// What an operator may choose after being told to go from 2000 to 250. Some are just under a
// quarter above another, and some are just a quarter.
table Choice | amount: Int {
  advised    | 250
  nudged     | 312
  eased      | 313
  loose      | 390
  halfway    | 1000
  nearly     | 1900
  original   | 2000
}

data Stay { days: StayDays, sizes: [Choice; 2], is_mixed: Bool }
type StayDays = Int where 1 <= it <= 16
type Stays = List<Stay> where it.size <= 6

fn is_away_from(size: Int, sizes: [Int]) -> Bool {
  sizes.all(other => other == 2000 or other * 100 >= size * 125)
}

// `diary` has each day's sizes. Returns the reduced ones that were then left for this many days, in
// the 31 days after the first of them.
fn abandoned(diary: [List<Int>], days: Int) -> List<(Int, Int)> {
  first = diary.find_where(sizes => sizes.any(size => size < 2000)) else return []
  var found = List<(Int, Int)>()
  for size in Set.of(diary.flat_map(sizes => sizes.filter(size => size < 2000))) {
    var is_in_place = false
    for last in first..min(first + 31, diary.size) {
      if diary[last].has(size) { is_in_place = true }
      later = diary[last + 1..]
      days_away = later.find_where(sizes => not is_away_from(size, sizes)) else later.size
      if is_in_place and days_away >= days and not is_away_from(size, diary[last]) {
        found.push((last, size))
      }

      // Once it has been taken back, it has to be in place again to be taken back again.
      if days_away >= 2 { is_in_place = false }
    }
  }

  found
}

test "a size that every instance has left by a quarter is named, and is never offered again" (
  resource: Resource,
  stays: Stays,
) {
  var cluster = Cluster { resource }, diary = List<List<Int>>()
  cluster.run([2000, 2000], 9)
  expect cluster.advise()?.to == 250
  for stay in stays {
    sizes = [stay.sizes[0], stay.sizes[if stay.is_mixed { 1 } else { 0 }]].map(each => each.amount)
    for _ in 0..stay.days {
      cluster.run(sizes, 1)
      diary.push(sizes)

      // With a sample each day, it takes two to be gone for over a day.
      largest = abandoned(diary, 2).map(((_, size)) => size).max()
      named = if cluster.statuses()[0] is :went_badly(setback) { setback.size } else { none }
      expect named == largest

      change = make_plan(cluster.history, policy, 5).changes.first() else continue
      expect change.to * 4 >= (largest else 0) * 5
      is_under_way = abandoned(diary, 1).any(((last, _)) => last == diary.size - 2)
      expect not (is_under_way and change.is_reduction())
    }
  }
}

test "taking back a second reduction leaves the first one standing" (resource: Resource) {
  var cluster = Cluster { resource }
  cluster.run([2000], 9)
  expect cluster.advise()?.to == 250
  cluster.run([1000], 9)
  expect cluster.advise()?.to == 250
  cluster.run([250], 2)
  cluster.run([1000], 3)
  expect cluster.statuses() is [:held, :went_badly(setback)] and setback.size == 250
}

test "a size that was taken back isn't taken back again unless it's in place again" (
  resource: Resource,
) {
  var cluster = Cluster { resource }
  cluster.run([2000], 9)
  expect cluster.advise()?.to == 250
  cluster.run([250], 1)
  cluster.run([2000], 2)
  cluster.run([312], 4)
  before = cluster.statuses()
  cluster.run([313], 3)
  expect before is [:went_badly(_)] and cluster.statuses() == before
}
