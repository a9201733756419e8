// Builds samples for the other modules' tests.
import ./quantities { Amount }
import ./samples { Reading, Sample }

pub const hour = 3600
pub const day = 24 * hour

// A sample of a service that uses a tenth of what it reserves, unless the caller says otherwise.
pub fn sample(
  time: Int,
  instance: Str = "a",
  release: Str = "v1",
  memory: (Amount, Amount) = (100, 1000),
  cpu: (Amount, Amount) = (100, 1000),
  was_killed: Bool = false,
) -> Sample {
  Sample {
    time,
    service: "api",
    instance,
    release,
    memory: Reading { used: memory.0, reserved: memory.1 },
    cpu: Reading { used: cpu.0, reserved: cpu.1 },
    was_killed,
  }
}
