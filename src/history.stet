// The saved state: every service's record, as one value.
import bytes { Bytes }
import crc
import ./calendar { Day, Second, day_of }
import ./quantities { Amount, Resource }
import ./samples { Sample }
import ./service { Service }
import ./settings { Settings }
import ./usage { Outcome }

pub type History { pub readonly services: Map<Text, Service> = Map() }
  // Nothing that's done to a history forgets a kill, a memory peak or a recent release, or lets a
  // sample be counted again.
  claim every method { @remembers(old self) }

  // Only a sample can add to the times that have been seen.
  claim every method except [add] {
    every name: Text {
      every day: Day {
        every time: Second {
          if @cites(name, day, time) { (old self).cites(name, day, time) }
        }
      }
    }
  }

  // Settings last until they're changed.
  claim every method except [configure] { @has_settings_of(old self) }

History is Bytes { is_saved = true }

pub fn History.new() -> History { History {} }

pub spec fn History.remembers(self, earlier: History) -> Bool {
  every name, before in earlier.services {
    @services.get(name) is some(after) and after.remembers(before)
  }
}

pub spec fn History.settings_of(self, name: Str) -> Settings {
  @services.get(name)?.settings else Settings {}
}

pub spec fn History.has_settings_of(self, other: History) -> Bool {
  every name: Text { @settings_of(name) == other.settings_of(name) }
}

pub spec fn History.knows(self, sample: Sample) -> Bool {
  @services.get(sample.service) is some(service) and service.knows(sample)
}

// The history says that this service has a sample on this day, at this time.
pub spec fn History.cites(self, name: Str, day: Day, time: Second) -> Bool {
  @services.get(name) is some(service)
    and (service.usage.coverage.cites(day, time)
      or (time == service.newest and day == day_of(time)))
}

pub fn History.add(edit self, sample: Sample) -> Outcome {
  claim @knows(sample)
  claim every name: Text {
    every day: Day {
      every time: Second {
        if @cites(name, day, time) and not (old self).cites(name, day, time) {
          name == sample.service and time == sample.time and day == day_of(time)
        }
      }
    }
  }

  claim (result == :counted)
    == not ((old @services).get(sample.service) is some(before)
      and before.usage.bars(sample.instance, sample.time))

  @services.get_or_insert_by(sample.service, () => Service()).add(sample)
}

pub fn History.remember_advice(edit self, name: Str, resource: Resource, from: Amount, to: Int) {
  edit service = @services.get(name) else panic("advice is for a known service")
  service.remember_advice(resource, from, to)
}

pub fn History.configure(edit self, name: Str, settings: Settings) {
  claim every other: Text {
    @settings_of(other) == if other == name { settings } else { (old self).settings_of(other) }
  }

  edit service = @services.get(name) else panic("settings are for a known service")
  service.configure(settings)
}

// The time of the newest sample of any service.
pub fn History.newest(self) -> Second { @services.map((_, service) => service.newest).max() else 0 }

pub fn History.compact(edit self) {
  for _, edit service in @services { service.compact() }
}

// A checksum comes first, because one flipped bit could lower a size that's known to kill.
pub fn History.encode(self) -> List<u8> {
  body = bytes.encode(self)
  concat([crc.crc32c(0, body).be_bytes(), body])
}

pub fn History.decode(saved: [u8]) -> History? {
  checksum = try saved.be32(0)
  if checksum != crc.crc32c(0, saved[4..]) { return none }
  bytes.try_decode<History>(saved[4..])
}
