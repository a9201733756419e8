// Follows one piece of advice through the samples that come after it.
part old_layouts/trial

import bytes { Bytes }
import ./calendar { Day, Second, day_of, seconds_per_day }
import ./fleet { Fleet }
import ./quantities { Amount, Resource }
import ./rollout { Rollout }
import ./samples { Sample }
import ./sizing { is_tight }

// A day is starved if more than this percentage of its processor samples are tight.
const starved_percent = 5

// But it isn't if they all come within this long of the advice being applied.
const start_up_seconds = 3600

// The first and last samples at a changed size, and the size at the last.
pub data Applied { first: Second, last: Second, size: Amount }

pub type Trouble = killed | starved | undone

// The latest time at which there was trouble, and the largest size that had any.
pub data Setback { trouble: Trouble, time: Second, size: Amount }

// One day's processor samples at the changed size.
data Strain {
  samples: Size = 0,
  tight: Size = 0,
  setback: Setback? = none,
  first_tight: Second = 0,  // It stays 0 for a day that was tight in the second layout or before.
}

// What an instance has done about the advice.
pub type Response =
  | unmoved  // It isn't at the new size.
  | ahead    // It had the new size before the advice, and still has just what it had.
  | moved    // It has gone to the new size, so it follows the advice.

// How much of a sample counts for this advice. attribution.stet decides that.
pub type Share =
  | whole                    // Its size and its trouble both count.
  | size_only                // Other advice owns it, but its size may still take a reduction back.
  | size_of_newer_reduction  // The same, but going back up from this size only undoes that one.

pub type Trial {
  pub readonly resource: Resource,
  // The advice's date. Only later samples count for it. This and the other two times that it was
  // given are those of the service's newest sample then.
  pub readonly first_given: Second,
  pub readonly from: Amount,
  pub readonly to: Int,
  // The smallest size that was in place then. An instance that stays at it has changed nothing.
  pub readonly smallest: Amount,
  pub readonly applied: Applied? = none,
  rollout: Rollout = Rollout.new(),
  kill: Setback? = none,
  strain: Map<Day, Strain> = Map(),
  // The instances that had the new size already, and what each reserved.
  ahead: Map<Text, Amount> = Map(),
  // Repeating the advice keeps it from being forgotten.
  pub readonly last_repeated: Second? = none,
  // The last sample that was still, or again, at a size from before the advice.
  pub readonly last_unmoved: Second? = none,
  // The last sample of an instance that was ahead of a reduction, and had kept its size.
  pub readonly last_ahead: Second? = none,
  // The last repeat that came after other advice, and so made this the newest again.
  last_overtook: Second? = none,
}

// `running` is what each running instance reserves, by its name.
pub fn Trial.new(
  resource: Resource,
  first_given: Second,
  from: Amount,
  to: Int,
  running: Map<Text, Amount>,
) -> Trial {
  smallest = Fleet(running.values()).smallest
  var trial = Trial { resource, first_given, from, to, smallest }
  for instance, reserved in running {
    if trial.is_new_size(reserved) { trial.ahead[instance] = reserved }
  }

  trial
}

pub fn Trial.is_same_change_as(self, other: Trial) -> Bool {
  @from == other.from and @to == other.to
}

pub fn Trial.note_repeat(edit self, time: Second) { @last_repeated = time }

pub fn Trial.note_overtaking(edit self, time: Second) { @last_overtook = time }

// The advice had yet to overtake other advice at this time.
pub fn Trial.overtook_after(self, time: Second) -> Bool {
  @last_overtook is some(overtook) and time <= overtook
}

// When the advice had last become the newest, as of this time.
pub fn Trial.newest_since(self, time: Second) -> Second {
  if @last_overtook is some(overtook) and overtook < time { overtook } else { @first_given }
}

pub fn Trial.is_reduction(self) -> Bool { @to < @from }

// Operators round and hedge, so any step in the advised direction counts as the new size.
pub fn Trial.is_new_size(self, reserved: Amount) -> Bool {
  if @is_reduction() { reserved <= @to or reserved < @smallest } else { reserved > @from }
}

fn Trial.response(self, instance: Str, reserved: Amount) -> Response {
  if not @is_new_size(reserved) { return :unmoved }
  if @ahead.get(instance) == reserved { :ahead } else { :moved }
}

// Returns none for a sample that isn't from after the advice.
pub fn Trial.response_in(self, sample: Sample) -> Response? {
  if sample.time <= @first_given { return none }
  @response(sample.instance, sample.reading(@resource).reserved)
}

// Advice can go badly without counting as applied: on an instance that was ahead of it, or by a
// take-back whose samples belong to newer advice.
pub fn Trial.is_pending(self) -> Bool { @applied is none and @setback() is none }

// Every running instance has left a reduced size, but it takes a day to call that a take-back.
pub fn Trial.is_being_taken_back(self, running: Map<Text, Amount>, now: Second) -> Bool {
  if running.all((instance, reserved) => @response(instance, reserved) is :ahead) { return false }
  moved = running.filter_map((instance, reserved) => {
    if @response(instance, reserved) is :moved { reserved } else { none }
  })

  @rollout.is_being_left(now - seconds_per_day, moved.min())
}

// There was trouble or a take-back at this size or a larger one, at this time or later.
pub spec fn Trial.has_failed(self, size: Int, time: Int) -> Bool {
  covers(@kill, size, time)
    or (any _, strain in @strain { @is_starved(strain) and covers(strain.setback, size, time) })
    or any last in @rollout.take_backs() { last.size >= size and last.time >= time }
}

spec fn covers(setback: Setback?, size: Int, time: Int) -> Bool {
  setback is some(known) and known.size >= size and known.time >= time
}

// Samples may come in any order. `is_new` is false for one that may have been noted before.
pub fn Trial.note(edit self, sample: Sample, is_new: Bool, share: Share = :whole) {
  claim if share is :whole
      and @resource is :memory
      and sample.was_killed
      and sample.time > @first_given
      and @is_new_size(sample.memory.reserved) {
    @has_failed(sample.memory.reserved, sample.time)
  }

  response = @response_in(sample) else return
  @note_size(sample, is_new, response, share)
  if share is not :whole { return }
  @note_progress(sample, response)

  // Trouble tells against the size, even on an instance that had it already.
  if response is not :unmoved { @note_trouble(sample, is_new) }
}

// Keeps what's needed to tell whether a reduction is taken back.
fn Trial.note_size(edit self, sample: Sample, is_new: Bool, response: Response, share: Share) {
  if not @is_reduction() or (not is_new and @rollout.ignores_repeated_samples()) { return }
  reserved = sample.reading(@resource).reserved
  match response {
    :unmoved => @rollout.note_unchanged(sample.time)
    :ahead => {}  // That's no sign of a take-back, and doesn't hide one either.
    :moved => @rollout.note_reduced(sample.time, reserved, share is :size_of_newer_reduction)
  }
}

// Keeps what's needed to tell how long the advice has been in place.
fn Trial.note_progress(edit self, sample: Sample, response: Response) {
  time = sample.time
  match response {
    :unmoved => @last_unmoved = max(time, @last_unmoved else 0)
    :ahead => if @is_reduction() { @last_ahead = max(time, @last_ahead else 0) }
    :moved => {
      size = sample.reading(@resource).reserved
      var applied = @applied else Applied { first: time, last: time, size }
      applied.first = min(applied.first, time)
      if time > applied.last { applied = Applied { ..applied, last: time, size } }
      @applied = applied
    }
  }
}

fn Trial.note_trouble(edit self, sample: Sample, is_new: Bool) {
  time = sample.time
  reading = sample.reading(@resource)
  match @resource {
    :memory => if sample.was_killed {
      @kill = merge(@kill, Setback { trouble: :killed, time, size: reading.reserved })
    }
    :cpu => if is_new {
      edit strain = @strain.get_or_insert(day_of(time), Strain {})
      strain.samples += 1
      if is_tight(reading.used, reading.reserved) {
        strain.first_tight = if strain.tight == 0 { time } else { min(strain.first_tight, time) }
        strain.tight += 1
        strain.setback =
          merge(strain.setback, Setback { trouble: :starved, time, size: reading.reserved })
      }
    }
  }
}

fn merge(known: Setback?, found: Setback) -> Setback {
  earlier = known else return found
  Setback { ..found, time: max(earlier.time, found.time), size: max(earlier.size, found.size) }
}

fn Strain.is_often_tight(self) -> Bool { @tight * 100 > @samples * starved_percent }

fn Trial.is_starved(self, strain: Strain) -> Bool {
  strain.is_often_tight() and not @is_start_up(strain)
}

// Only an instance that was ahead can be tight before the advice is applied, which isn't start-up.
fn Trial.is_start_up(self, strain: Strain) -> Bool {
  @applied is some(applied)
    and strain.setback is some(last_tight)
    and last_tight.time < applied.first + start_up_seconds
    and (@ahead.is_empty() or strain.first_tight >= applied.first)
}

// Forgets the days that went well, once they can get no more samples.
pub fn Trial.compact(edit self, first_countable_day: Day) {
  claim every size: Int {
    every time: Int {
      if (old self).has_failed(size, time) { @has_failed(size, time) }
    }
  }

  @strain.retain((day, strain) => day >= first_countable_day or strain.is_often_tight())
}

// When the advice last went badly or was taken back, or else when it was applied or given.
pub fn Trial.last_news(self) -> Second {
  claim every size: Int {
    every time: Int {
      if @has_failed(size, time) { result >= time }
    }
  }

  setback = @setback() else return @applied?.first else @first_given
  max(setback.time, @rollout.take_backs().map(last => last.time).max() else 0)
}

// Returns what went badly at the changed size, if anything did.
pub fn Trial.setback(self) -> Setback? {
  claim every last in @rollout.take_backs() { covers(result, last.size, 0) }
  claim if @kill is some(kill) { covers(result, kill.size, kill.time) }
  claim every _, strain in @strain {
    if @is_starved(strain) and strain.setback is some(starved) {
      covers(result, starved.size, starved.time)
    }
  }

  var found = @kill
  for _, strain in @strain {
    if @is_starved(strain) and strain.setback is some(starved) { found = merge(found, starved) }
  }

  // Taking back a size that was killed or starved is the answer to that trouble, and not more of
  // it.
  troubled_size = found?.size else -1
  take_backs = @rollout.take_backs()
  for last in take_backs {
    invariant troubled_size < 0 or covers(found, troubled_size, 0)

    if last.size > troubled_size {
      found = merge(found, Setback { trouble: :undone, time: last.time, size: last.size })
    }
  }

  found
}
