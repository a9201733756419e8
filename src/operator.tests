// An operator who takes all advice, for a service whose true needs the program can't see. The rules
// are checked against what happened to the operator, and not against what the program saved.
import ./helpers { day, hour, sample }
import ./history { History }
import ./plan { make_plan }
import ./policies { Policy }
import ./sizing { Step }

type Need = Int where 1 <= it <= 4000
type Days = Int where 1 <= it <= 120
type SmallStep = Step where it <= 300

// On the first day the service needs `burst`, too briefly for a sample to show it.
data Season { days: Days, release: Release, need: Need, burst: Need, is_unobserved: Bool }
type Release = v1 | v2
type Seasons = List<Season> where it.size <= 6

test "an operator who takes all advice is never led into harm" (seasons: Seasons, step: SmallStep) {
  set_time_limit(120s)
  policy = Policy { cycle_days: 7, memory_step: step, cpu_step: step }
  var history = History(), today = 0, reserved = 4000, unbroken_days = 0, has_seen_cycle = false
  var kills = List<(Release, Int)>(), failed_reductions = List<(Int, Int)>(), was_reduced = false
  for season in seasons {
    if season.is_unobserved {
      today += season.days
      unbroken_days = 0
      continue
    }

    for offset in 0..season.days {
      was_killed = season.need > reserved or (offset == 0 and season.burst > reserved)
      memory = (min(season.need, reserved), reserved)
      _ = history.add(
        sample(today * day + hour, "a", season.release.name, memory, was_killed: was_killed)
      )
      history.compact()
      history = History.decode(history.encode()) else panic("a history reads back")
      if was_killed { kills.push((season.release, reserved)) }
      if was_killed and was_reduced { failed_reductions.push((today, reserved)) }
      unbroken_days += 1
      if unbroken_days > 7 { has_seen_cycle = true }

      advice =
        make_plan(history, policy, 5).changes.first_where(change => change.resource is :memory)
      if was_killed { expect advice is some(change) and change.to > reserved }
      if advice is some(change) {
        expect change.from == reserved and change.to % step == 0
        expect change.to > reserved or has_seen_cycle
        expect kills.all(((release, size)) => release != season.release or change.to > size)
        expect failed_reductions.all(((when, size)) => today - when > 365 or change.to > size)
        history.remember_advice("api", :memory, change.from, change.to)
        was_reduced = change.to < reserved
        reserved = change.to
      }

      today += 1
    }
  }
}
