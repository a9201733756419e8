// Counts each of a service's samples once.
//
// A day is open at first: it has histograms of its own, and remembers which samples are in them.
// Two weeks later it's closed, which folds it into the fading histograms and forgets its samples.
// A closed day only remembers its instances. It can't tell their new samples from repeated ones, so
// it counts neither, but another instance's samples open it again until the end of that run.
import bytes { Bytes }
import ./calendar { Day, Second, day_of, month_end, seconds_per_day }
import ./coverage { Coverage }
import ./histogram { Counts, Histogram, Level }
import ./peaks { Peaks }
import ./profile { Profile }
import ./quantities { Resource }
import ./roster { Roster }
import ./samples { Sample }
import ./seconds { SecondOfDay, SecondSet }

const open_days = 14

// A closed day remembers its instances for this long. No cycle looks further back for a peak.
const roster_days = 460

const usual_percentile = 95

// A brief burst only slows a service down, so a processor peak is a day's 99th percentile. Memory
// has to fit at every instant, so its peak is the highest sample.
const cpu_peak_percentile = 99

// One busy instance can be lost among the others, so the peak also covers each one's own
// percentile. That takes half a day of samples, or a short-lived instance's start-up would set the
// size.
const own_percentile = 95
const own_span_seconds = 12 * 3600

pub type Outcome = counted | repeated | too_late

pub data Demand {
  usual: Level,
  peak: Level,
  // The peak without the quarter that's added to a kill, which is a guess.
  sure_peak: Level,
}

// One instance's processor samples on one day.
data OwnUse { first: Second, last: Second, cpu: Counts = Counts.new() }

data OpenDay {
  seen: Map<Text, SecondSet> = Map(),  // by instance
  memory: Histogram = Histogram.new(),
  cpu: Histogram = Histogram.new(),
  // By instance. It lacks the samples from the second layout and before, so it can't take its
  // span from `seen`.
  own: Map<Text, OwnUse> = Map(),
}

fn OpenDay.note_own(edit self, sample: Sample) {
  time = sample.time
  edit own = @own.get_or_insert_by(sample.instance, () => OwnUse { first: time, last: time })
  own.first = min(own.first, time)
  own.last = max(own.last, time)
  own.cpu.add(sample.cpu.used)
}

// The day's 99th percentile is at least this level, or else a lasting instance's 95th is.
spec fn OpenDay.reaches(self, level: Int) -> Bool {
  level <= @cpu.percentile(99) or any _, own in @own {
    own.last - own.first >= 43_200 and level <= own.cpu.percentile(95)
  }
}

spec fn OpenDay.fits_in(self, profile: Profile, day: Day) -> Bool {
  every level: Int {
    if @reaches(level) { profile.reaches(day, level) }
  }
}

fn OpenDay.cpu_peak(self) -> Level {
  claim every level: Int {
    if @reaches(level) { level <= result }
  }

  var peak = @cpu.percentile(cpu_peak_percentile)
  for _, own in @own {
    if own.last - own.first >= own_span_seconds {
      peak = max(peak, own.cpu.percentile(own_percentile))
    }
  }

  peak
}

// What killed instances are guessed to have needed. A Usage's `memory` has only the sure peaks,
// except for those that were saved in the fifth layout or before.
data Guesses { peaks: Peaks = Map() }

// The sixth layout saved this as a Profile, whose histogram was always empty.
pub Guesses is Bytes { removed = ["faded", "newest_day"] }

pub type Usage {
  pub readonly coverage: Coverage = Coverage.new(),
  open: Map<Day, OpenDay> = Map(),
  memory: Profile = Profile.new(),
  cpu: Profile = Profile.new(),
  closed: Roster = Roster.new(),
  guessed: Guesses = Guesses {},
}
  claim every day, _ in @open { @coverage.days.has(day) }
  // Once a sample is barred, it stays barred.
  claim every method {
    every instance: Text {
      every time: Second {
        if (old self).bars(instance, time) { @bars(instance, time) }
      }
    }
  }

  // No memory peak is ever lost.
  claim every method {
    every day: Day {
      every level: Int {
        if (old self).reaches(:memory, day, level) { @reaches(:memory, day, level) }
      }
    }
  }

  claim every method {
    every day: Day {
      every level: Int {
        if (old self).sure_peak_reaches(day, level) { @sure_peak_reaches(day, level) }
      }
    }
  }

pub Usage is Bytes

pub fn Usage.new() -> Usage { Usage {} }

fn second_of_day(time: Second) -> SecondOfDay { SecondOfDay(time % seconds_per_day) }

// A closed day whose instances aren't known may have had any of them. It's either too old for the
// roster, or was closed in the second layout or before.
fn Usage.is_closed_to(self, instance: Str, day: Day) -> Bool {
  if not @coverage.days.has(day) { return false }
  if @closed.covers(day) { @closed.has(instance, day) } else { not @open.has(day) }
}

// A sample from this instance at this time would not be counted.
pub spec fn Usage.bars(self, instance: Str, time: Second) -> Bool {
  @is_closed_to(instance, day_of(time))
    or (@open.get(day_of(time)) is some(day)
      and day.seen.get(instance) is some(seconds)
      and seconds.has(second_of_day(time)))
}

// The peak of this day's month is at least this level.
pub spec fn Usage.reaches(self, resource: Resource, day: Day, level: Int) -> Bool {
  match resource {
    :memory => @memory.reaches(day, level) or peaks.reaches(@guessed.peaks, day, level)
    :cpu => @cpu.reaches(day, level) or (@open.get(day) is some(open) and open.reaches(level))
  }
}

// The memory peak of this day's month is at least this level, even without a kill's quarter.
pub spec fn Usage.sure_peak_reaches(self, day: Day, level: Int) -> Bool {
  @memory.reaches(day, level)
}

pub fn Usage.add(edit self, sample: Sample) -> Outcome {
  claim (result == :counted) == not (old self).bars(sample.instance, sample.time)
  claim @bars(sample.instance, sample.time)
  claim @reaches(:memory, day_of(sample.time), sample.memory_needed())
  claim @sure_peak_reaches(day_of(sample.time), sample.sure_peak())

  // A sample can move its own day's peak, and no other's.
  claim every day: Day {
    every level: Int {
      if day != day_of(sample.time) and (old self).reaches(:cpu, day, level) {
        @reaches(:cpu, day, level)
      }
    }
  }

  // A sample that isn't counted changes no histogram.
  claim if result != :counted {
    identical(@open, old @open)
      and identical(@cpu, old @cpu)
      and identical(@memory.faded, old @memory.faded)
  }

  day = day_of(sample.time)

  // A peak is the same however often it's noted, so it's taken even from a row that isn't counted.
  @memory.note_peak(day, sample.sure_peak())
  if sample.was_killed { peaks.note(edit @guessed.peaks, day, sample.memory_needed()) }
  if @is_closed_to(sample.instance, day) { return :too_late }

  edit open = @open.get_or_insert_by(day, () => OpenDay {})
  edit seen = open.seen.get_or_insert_by(sample.instance, () => SecondSet())
  if not seen.add(second_of_day(sample.time)) { return :repeated }
  open.memory.add(sample.memory_needed())
  open.cpu.add(sample.cpu.used)
  open.note_own(sample)
  @coverage.note(sample.time)
  :counted
}

// Returns when the instance's last counted sample before this time was. A closed day has forgotten
// its samples' times, so its start stands for them.
pub fn Usage.previous_time(self, instance: Str, time: Second) -> Second? {
  var found: Second? =
    @closed.last_day_before(instance, day_of(time)).map(day => day * seconds_per_day)
  for day, open in @open {
    start = day * seconds_per_day
    if open.seen.get(instance) is some(seen) and seen.last_before(time - start) is some(second) {
      found = max(start + second, found else 0)
    }
  }

  found
}

// Earlier days that have been closed count no more samples.
pub fn first_countable_day(newest: Day) -> Day { max(newest - roster_days, 0) }

// Call this after the last file, so that the files of one run may come in any order.
pub fn Usage.close_old_days(edit self, newest: Day) {
  claim every day: Day {
    every level: Int {
      if (old self).reaches(:cpu, day, level) { @reaches(:cpu, day, level) }
    }
  }

  last_to_close = newest - open_days
  @memory = @profile(:memory, last_to_close)
  @cpu = @profile(:cpu, last_to_close)
  @closed = @roster(last_to_close)
  @open.retain((day, _) => day > last_to_close)
  @closed.forget_before(first_countable_day(newest))
}

// Returns the roster with the open days up to `last` added.
fn Usage.roster(self, last: Int) -> Roster {
  claim result.extends(@closed)
  claim every day: Day {
    if result.covers(day) { @closed.covers(day) or @open.has(day) }
  }

  claim every day, open in @open {
    if day <= last { result.has_all(open.seen.keys(), day) }
  }

  var roster = copy @closed
  days = @open.keys().sorted()
  for at, day in days {
    invariant roster.extends(@closed)
    invariant every other: Day {
      if roster.covers(other) { @closed.covers(other) or @open.has(other) }
    }

    invariant every done in days[..at] { roster.has_all(@open[done].seen.keys(), done) }

    if day > last { break }
    roster.add(@open[day].seen.keys(), day)
  }

  roster
}

// Returns the profile with the open days up to `last` folded in.
fn Usage.profile(self, resource: Resource, last: Int) -> Profile {
  claim result.keeps_peaks_of(if resource is :memory { @memory } else { @cpu })
  claim every day, open in @open {
    if resource is :cpu and day <= last { open.fits_in(result, day) }
  }

  var profile = match resource {
    :memory => copy @memory
    :cpu => copy @cpu
  }

  days = @open.keys().sorted()
  for at, day in days {
    invariant profile.keeps_peaks_of(if resource is :memory { @memory } else { @cpu })
    invariant resource is :memory or every done in days[..at] { @open[done].fits_in(profile, done) }

    if day > last { break }
    open = @open[day]
    match resource {
      :memory => profile.fold(day, open.memory)
      :cpu => {
        profile.fold(day, open.cpu)
        profile.note_peak(day, open.cpu_peak())
      }
    }
  }

  profile
}

// Returns the profile with every open day folded in, and the guesses about kills too.
fn Usage.whole_profile(self, resource: Resource) -> Profile {
  claim every day: Day {
    every level: Int {
      if @reaches(resource, day, level) { result.reaches(day, level) }
    }
  }

  var profile = @profile(resource, Int.max_value())
  if resource is :memory { profile.note_peaks(@guessed.peaks) }
  profile
}

pub fn Usage.monthly_peaks(self, resource: Resource) -> Peaks { @whole_profile(resource).peaks }

// The peaks are of the month that `since` is in, and of all later ones.
pub fn Usage.demand(self, resource: Resource, since: Day) -> Demand {
  claim every day: Day {
    every level: Int {
      if month_end(day) >= since and @reaches(resource, day, level) { level <= result.peak }
    }
  }

  claim every day: Day {
    every level: Int {
      if resource is :memory and month_end(day) >= since and @sure_peak_reaches(day, level) {
        level <= result.sure_peak
      }
    }
  }

  profile = @whole_profile(resource)
  peak = profile.peak_since(since)
  sure_peak = if resource is :memory { @memory.peak_since(since) } else { peak }

  // Buckets round up, which could otherwise put the usual level above the peak.
  Demand { usual: min(profile.faded.percentile(usual_percentile), peak), peak, sure_peak }
}
