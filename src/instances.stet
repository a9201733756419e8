// Which instances of a service are running, and what each of them reserves.
import bytes { Bytes }
import ./calendar { Second }
import ./quantities { Amount, Resource }
import ./samples { Sample }

// How late an instance's next sample may be before it's taken to have stopped.
const grace_seconds = 5 * 60

// The times of an instance's last two samples, and what it reserved at the last.
data Instance { previous: Second?, last: Second, memory: Amount, cpu: Amount }

pub type Instances { by_name: Map<Text, Instance> = Map() }

pub Instances is Bytes

pub fn Instances.new() -> Instances { Instances {} }

// Samples may come in any order, and more than once.
pub fn Instances.note(edit self, sample: Sample) {
  reported = Instance {
    previous: none,
    last: sample.time,
    memory: sample.memory.reserved,
    cpu: sample.cpu.reserved,
  }

  edit known = @by_name.get_or_insert(sample.instance, reported)
  if sample.time > known.last {
    known = Instance { ..reported, previous: known.last }
  } else if sample.time < known.last {
    known.previous = max(sample.time, known.previous else 0)
  }
}

pub fn Instances.forget_before(edit self, time: Int) {
  @by_name.retain((_, instance) => instance.last >= time)
}

// Going by the instance's own pace suits both samples a minute apart and samples hours apart.
fn Instance.is_running(self, now: Second) -> Bool {
  interval = @last - (@previous else @last)
  now <= @last + interval + grace_seconds
}

// Returns what each running instance reserves, by its name.
pub fn Instances.running(self, resource: Resource, now: Second) -> Map<Text, Amount> {
  var sizes = Map<Text, Amount>()
  for name, instance in @by_name {
    if not instance.is_running(now) { continue }
    sizes[name] = match resource {
      :memory => instance.memory
      :cpu => instance.cpu
    }
  }

  sizes
}
