// All that's remembered about one service.
import bytes { Bytes }
import ./calendar { Second, day_of, seconds_per_day }
import ./instances { Instances }
import ./releases { Releases }
import ./samples { Sample }
import ./usage { Outcome, Usage }

pub type Service {
  pub readonly newest: Second = 0,  // The time of its newest sample.
  pub readonly usage: Usage = Usage.new(),
  pub readonly releases: Releases = Releases.new(),
  pub readonly instances: Instances = Instances.new(),
}

pub Service is Bytes

pub fn Service.new() -> Service { Service {} }

pub fn Service.add(edit self, sample: Sample) -> Outcome {
  @newest = max(@newest, sample.time)
  @releases.note(sample)
  @instances.note(sample)
  @usage.add(sample)
}

// A release that has been seen since this time may still be running, as a canary for example.
pub fn Service.recently(self) -> Int { @newest - seconds_per_day }

// Forgets the detail that's no longer needed, which keeps the saved history small.
pub fn Service.compact(edit self) {
  @usage.close_old_days(day_of(@newest))
  @releases.forget_before(@recently())
  @instances.forget_before(@recently())
}
