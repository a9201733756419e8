// All that's remembered about one service.
import bytes { Bytes }
import ./calendar { Second, day_of }
import ./samples { Sample }
import ./usage { Outcome, Usage }

pub type Service {
  pub readonly newest: Second = 0,  // The time of its newest sample.
  pub readonly usage: Usage = Usage.new(),
}

pub Service is Bytes

pub fn Service.new() -> Service { Service {} }

pub fn Service.add(edit self, sample: Sample) -> Outcome {
  @newest = max(@newest, sample.time)
  @usage.add(sample)
}

// Forgets the detail that's no longer needed, which keeps the saved history small.
pub fn Service.compact(edit self) { @usage.close_old_days(day_of(@newest)) }
