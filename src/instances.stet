// Which instances of a service are running, and what each of them reserves.
import bytes { Bytes }
import ./calendar { Second, seconds_per_day }
import ./quantities { Amount, Resource }
import ./samples { Sample }
import ./usage { Usage }

// How late an instance's next sample may be before it's taken to have stopped.
const grace_seconds = 5 * 60

// The time of an instance's last sample, and what it reserved then.
data Instance { last: Second, memory: Amount, cpu: Amount }

// Up to the fifth layout, the time of the sample before the last was saved too.
pub Instance is Bytes { removed = ["previous"] }

pub type Instances { by_name: Map<Text, Instance> = Map() }

pub Instances is Bytes

pub fn Instances.new() -> Instances { Instances {} }

// Samples may come in any order, and more than once.
pub fn Instances.note(edit self, sample: Sample) {
  reported = Instance {
    last: sample.time,
    memory: sample.memory.reserved,
    cpu: sample.cpu.reserved,
  }

  edit known = @by_name.get_or_insert(sample.instance, reported)
  if sample.time > known.last { known = reported }
}

pub fn Instances.forget_silent(edit self, now: Second) {
  @by_name.retain((_, instance) => not instance.is_silent(now))
}

fn Instance.is_silent(self, now: Second) -> Bool { now - @last > seconds_per_day }

// Going by the instance's own pace suits both samples a minute apart and samples hours apart. That
// comes from `usage`, which remembers an instance long after it's forgotten here.
fn Instance.is_running(self, name: Str, usage: Usage, now: Second) -> Bool {
  if @is_silent(now) { return false }
  overdue = now - @last - grace_seconds
  overdue <= 0
    or (usage.previous_time(name, @last) is some(previous) and overdue <= @last - previous)
}

// Returns what each running instance reserves, by its name.
pub fn Instances.running(self, resource: Resource, usage: Usage, now: Second) -> Map<Text, Amount> {
  var sizes = Map<Text, Amount>()
  for name, instance in @by_name {
    if not instance.is_running(name, usage, now) { continue }
    sizes[name] = match resource {
      :memory => instance.memory
      :cpu => instance.cpu
    }
  }

  sizes
}
