// Which releases of a service have run, and the most memory that each has been killed with.
import bytes { Bytes }
import ./calendar { Second }
import ./quantities { Amount }
import ./samples { Sample }

pub type Releases {
  pub readonly last_seen: Map<Text, Second> = Map(),
  // These are kept for good, since any release may be rolled back to.
  pub readonly killed_at: Map<Text, Amount> = Map(),
  pub readonly last_kill: Second? = none,
}
  // No kill is ever forgotten.
  claim every method {
    every release: Text {
      every size: Int {
        if (old self).is_fatal(release, size) { @is_fatal(release, size) }
      }
    }
  }

pub Releases is Bytes

pub fn Releases.new() -> Releases { Releases {} }

// This size is at or below one that killed this release.
pub spec fn Releases.is_fatal(self, release: Str, size: Int) -> Bool {
  @killed_at.get(release) is some(killed_at) and size <= killed_at
}

// Noting a sample again changes nothing, so this is given the skipped ones too.
pub fn Releases.note(edit self, sample: Sample) {
  claim @last_seen.get(sample.release) is some(time) and time >= sample.time
  claim if sample.was_killed { @is_fatal(sample.release, sample.memory.reserved) }
  claim if sample.was_killed { @is_fatal(sample.release, sample.memory.used) }

  edit last_seen = @last_seen.get_or_insert(sample.release, 0)
  last_seen = max(last_seen, sample.time)
  if sample.was_killed {
    edit killed_at = @killed_at.get_or_insert(sample.release, 0)
    killed_at = max(killed_at, sample.memory_held())
    @last_kill = max(sample.time, @last_kill else 0)
  }
}

pub fn Releases.forget_before(edit self, time: Int) {
  claim every release, seen in old @last_seen {
    if seen >= time { @last_seen.get(release) == seen }
  }

  @last_seen.retain((_, seen) => seen >= time)
}

// Returns the largest size that has killed any release that was seen at this time or later.
pub fn Releases.fatal_size(self, since: Int) -> Amount? {
  claim every release, seen in @last_seen {
    if seen >= since and @killed_at.get(release) is some(size) {
      result is some(largest) and size <= largest
    }
  }

  var largest: Amount? = none
  for release, seen in @last_seen {
    if seen >= since and @killed_at.get(release) is some(size) {
      largest = max(size, largest else 0)
    }
  }

  largest
}
