// A backlog that's folded one node at a time is checked against the same files folded together.
import ./assessment { assess }
import ./helpers { day, hour, sample }
import ./history { History }
import ./plan { make_plan }
import ./policies { Policy }

// The longest cycle looks furthest back.
const policy = Policy { cycle_days: 366, memory_step: 10, cpu_step: 10 }

// A file's instance has a sample every half hour on each of its dates. Some use all that it has.
data Shift { date: Date, busy: Busy }
type Date = Int where 1 <= it <= 461
type Busy = Int where 0 <= it <= 6
type File = List<Shift> where it.size <= 5
type Files = List<File> where 1 <= it.size <= 4

// Does what one run of `fold` does with these nodes' files, and returns how many samples it
// counted.
fn History.fold(edit self, files: [File], nodes: [Int]) -> Int {
  var counted = 0
  for node in nodes {
    for shift in files[node] {
      for tick in 0..48 {
        cpu = (if tick >= 48 - shift.busy { 500 } else { 100 }, 500)
        outcome = @add(sample(shift.date * day + tick * hour / 2, "i{node}", cpu: cpu))
        if outcome is :counted { counted += 1 }
      }
    }
  }

  @compact()
  self = History.decode(@encode()) else panic("a history reads back")
  counted
}

// The files come after a reduction to 500m was advised.
fn advised_history() -> History {
  var history = History()
  _ = history.add(sample(0))
  history.remember_advice("api", :cpu, 1000, 500)
  history
}

test "folding one node at a time counts each sample once, and loses no peak" (files: Files) {
  nodes = List.filled_by(files.size, node => node)
  var together = advised_history(), apart = advised_history(), counted = 0
  for node in nodes { counted += apart.fold(files, [node, node]) }
  expect counted == together.fold(files, nodes)

  found = assess(apart.services["api"], :cpu, policy).demand
  expected = assess(together.services["api"], :cpu, policy).demand
  expect found.peak >= expected.peak

  plan = make_plan(apart, policy, 5)
  expect apart.fold(files, nodes) == 0
  expect make_plan(apart, policy, 5) == plan
}

type Few = Int where 1 <= it <= 3

test "a closed date is starved by all of its samples, and not by one node's" (
  busy: [Busy; 3],
  count: Few,
) {
  files = List.filled_by(count, node => File([
    Shift { date: 1, busy: busy[node] },
    Shift { date: 300, busy: 0 },
  ]))
  var history = advised_history()
  for node in 0..count { _ = history.fold(files, [node]) }
  is_starved = busy[..count].sum() * 20 > count * 48
  expect (history.services["api"].trials[0].setback() is not none) == is_starved
}
