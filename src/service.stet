// All that's remembered about one service.
part old_layouts/service

import bytes { Bytes }
import ./attribution
import ./calendar { Day, Second, day_of, seconds_per_day }
import ./instances { Instances }
import ./quantities { Amount, Resource }
import ./releases { Releases }
import ./samples { Sample }
import ./settings { Settings }
import ./trial { Trial }
import ./usage { Outcome, Usage, first_countable_day }

// How long advice is remembered after it was last given, was applied or last went badly.
const trial_memory_seconds = 365 * seconds_per_day

pub type Service {
  pub readonly newest: Second = 0,  // The time of its newest sample.
  pub readonly usage: Usage = Usage.new(),
  pub readonly releases: Releases = Releases.new(),
  instances: Instances = Instances.new(),
  pub readonly trials: List<Trial> = [],  // the newest advice last
  pub readonly settings: Settings = Settings {},
}
  claim every method { @remembers(old self) }
  // A bad reduction is remembered for a year. Only another sample can show that it wasn't bad.
  claim every method except [add] { @keeps_failures_of(old self) }

pub fn Service.new() -> Service { Service {} }

pub spec fn Service.remembers(self, before: Service) -> Bool {
  (every release: Text {
    every size: Int {
      if before.releases.is_fatal(release, size) { @releases.is_fatal(release, size) }
    }
  })
    and (every instance: Text {
      every time: Second {
        if before.usage.bars(instance, time) { @usage.bars(instance, time) }
      }
    })
    and (every day: Day {
      every level: Int {
        if before.usage.reaches(:memory, day, level) { @usage.reaches(:memory, day, level) }
      }
    })
    and (every day: Day {
      every level: Int {
        if before.usage.sure_peak_reaches(day, level) { @usage.sure_peak_reaches(day, level) }
      }
    })
    and every release: Text {
      every time: Second {
        if before.accounts_for(release, time) { @accounts_for(release, time) }
      }
    }
}

pub spec fn Service.differs_only_in_settings(self, other: Service) -> Bool {
  identical(self, Service { ..other, settings: @settings })
}

// A sample of this release at this time is over a day old, or else the release is a recent one.
pub spec fn Service.accounts_for(self, release: Str, time: Second) -> Bool {
  time <= @newest
    and (time < @newest - 86_400
      or (@releases.last_seen.get(release) is some(seen) and seen >= time))
}

// The sample can't be counted again, its memory is in its month's peak, and if it was a kill, its
// sizes are known to be fatal.
pub spec fn Service.knows(self, sample: Sample) -> Bool {
  @usage.bars(sample.instance, sample.time)
    and @usage.reaches(:memory, day_of(sample.time), sample.memory_needed())
    and @usage.sure_peak_reaches(day_of(sample.time), sample.sure_peak())
    and @accounts_for(sample.release, sample.time)
    and (not sample.was_killed
      or (@releases.is_fatal(sample.release, sample.memory.reserved)
        and @releases.is_fatal(sample.release, sample.memory.used)))
}

// A reduction to this size or a larger one went badly, at this time or later.
pub spec fn Service.has_failed(self, resource: Resource, size: Int, time: Int) -> Bool {
  any trial in @trials {
    trial.resource == resource and trial.to < trial.from and trial.has_failed(size, time)
  }
}

pub spec fn Service.keeps_failures_of(self, before: Service) -> Bool {
  every resource: Resource {
    every size: Int {
      every time: Int {
        if time >= @newest - 365 * 86_400 and before.has_failed(resource, size, time) {
          @has_failed(resource, size, time)
        }
      }
    }
  }
}

pub fn Service.add(edit self, sample: Sample) -> Outcome {
  @newest = max(@newest, sample.time)
  @releases.note(sample)
  @instances.note(sample)
  outcome = @usage.add(sample)
  attribution.note_sample(edit @trials, sample, is_new: outcome is :counted)
  outcome
}

// How advice that's being given stands to the trial at some position.
type Succession =
  | repeats_newest(at: Size)
  | repeats_older(at: Size)  // Other advice for the resource has been given since.
  | replaces(at: Size)
  | unrelated

// Advice replaces any in the same direction that hasn't been applied. It only repeats that if it's
// the same change, and is judged against the same smallest size.
fn succession(trials: [Trial], new: Trial) -> Succession {
  newest = trials.find_last_where(trial => trial.resource == new.resource) else return :unrelated

  // A raise counts as applied once one instance has it, and is advised until they all do.
  if new.to > new.from and trials[newest].is_same_change_as(new) { return :repeats_newest(newest) }

  at = trials.find_where(
    trial => trial.resource == new.resource
      and trial.is_pending()
      and trial.is_reduction() == new.is_reduction()
  ) else return :unrelated
  is_repeat = trials[at].is_same_change_as(new) and trials[at].smallest == new.smallest
  if not is_repeat { return :replaces(at) }
  if at == newest { :repeats_newest(at) } else { :repeats_older(at) }
}

// Whatever was given last is the newest, but advice that's repeated keeps its date.
pub fn Service.remember_advice(edit self, resource: Resource, from: Amount, to: Int) {
  new = Trial(resource, @newest, from, to, @running(resource))
  match succession(@trials, new) {
    :repeats_newest(at) => @trials[at].note_repeat(@newest)
    :repeats_older(at) => {
      var repeated = @trials.remove(at)
      repeated.note_repeat(@newest)
      repeated.note_overtaking(@newest)
      @trials.push(repeated)
    }
    :replaces(at) => {
      _ = @trials.remove(at)
      @trials.push(new)
    }
    :unrelated => @trials.push(new)
  }
}

pub fn Service.configure(edit self, settings: Settings) { @settings = settings }

// Returns what each running instance reserves, by its name.
pub fn Service.running(self, resource: Resource) -> Map<Text, Amount> {
  @instances.running(resource, @usage, @newest)
}

pub fn Service.reservations(self, resource: Resource) -> List<Amount> {
  @running(resource).values()
}

// A release that has been seen since this time may still be running, as a canary for example.
pub fn Service.recently(self) -> Int { @newest - seconds_per_day }

// `now` is the time of the newest sample of any service.
pub fn Service.is_gone(self, now: Second) -> Bool {
  now - @newest > (7 + (@settings.days_off else 0)) * seconds_per_day
}

// Forgets the detail that's no longer needed, which keeps the saved history small.
pub fn Service.compact(edit self) {
  @usage.close_old_days(day_of(@newest))
  @releases.forget_before(@recently())
  @instances.forget_silent(@newest)
  oldest = @newest - trial_memory_seconds
  @trials.retain(trial => max(trial.last_news(), trial.last_repeated else 0) >= oldest)
  for edit trial in @trials { trial.compact(first_countable_day(day_of(@newest))) }
}
