// What the operator has chosen for one service. Only advice looks at it, and folding never does, so
// a setting applies at once and can be removed without a trace.
import bytes { Bytes }
import time
import ./quantities { Amount, PositiveAmount, Resource }

pub type CycleDays = Int where 1 <= it <= 366
pub type DaysOff = Int where 1 <= it <= 31

pub data Settings {
  min_memory: PositiveAmount? = none,
  min_cpu: PositiveAmount? = none,
  cycle_days: CycleDays? = none,
  days_off: DaysOff? = none,
  freeze_until: time.Date? = none,
  max_memory: PositiveAmount? = none,
}

pub Settings is Bytes

// A new value for one setting, or none to remove it.
pub type Setting =
  | min_memory(PositiveAmount?)
  | min_cpu(PositiveAmount?)
  | max_memory(PositiveAmount?)
  | cycle_days(CycleDays?)
  | days_off(DaysOff?)
  | freeze_until(time.Date?)

pub fn Settings.changed_by(self, changes: [Setting]) -> Settings {
  var changed = self
  for change in changes {
    match change {
      :min_memory(size) => changed.min_memory = size
      :min_cpu(size) => changed.min_cpu = size
      :max_memory(size) => changed.max_memory = size
      :cycle_days(days) => changed.cycle_days = days
      :days_off(days) => changed.days_off = days
      :freeze_until(date) => changed.freeze_until = date
    }
  }

  changed
}

pub fn Settings.minimum(self, resource: Resource) -> Amount {
  match resource {
    :memory => @min_memory else 0
    :cpu => @min_cpu else 0
  }
}

pub fn Settings.maximum(self, resource: Resource) -> PositiveAmount? {
  match resource {
    :memory => @max_memory
    :cpu => none
  }
}

pub fn Settings.is_contradictory(self) -> Bool {
  @max_memory is some(maximum) and @minimum(:memory) > maximum
}

pub fn Settings.is_empty(self) -> Bool { self == Settings {} }

pub fn Settings.words(self) -> Text {
  var parts = List<Text>()
  if @min_memory is some(size) { parts.push("min-memory {Resource.memory.exact(size)}") }
  if @min_cpu is some(size) { parts.push("min-cpu {Resource.cpu.exact(size)}") }
  if @max_memory is some(size) { parts.push("max-memory {Resource.memory.exact(size)}") }
  if @cycle_days is some(days) { parts.push("cycle {days}") }
  if @days_off is some(days) { parts.push("days-off {days}") }
  if @freeze_until is some(date) { parts.push("freeze-until {date}") }
  if parts.is_empty() { "no settings" } else { parts.join(", ") }
}
