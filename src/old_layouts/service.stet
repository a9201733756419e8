// Reads services from old histories. README.md in this folder lists the layouts.
part of service

pub Service is Bytes {
  version = 2

  fn upgrade(take old: ServiceV1) -> Service {
    ServiceV1 { newest, usage, releases, instances, trials, settings } = take old
    mended = without_false_take_backs(trials)
    Service { newest, usage, releases, instances, trials: mended, settings }
  }
}

// Up to the fifth layout, scaling down was taken for a take-back. The fields were the same.
data ServiceV1 {
  newest: Second = 0,
  usage: Usage = Usage.new(),
  releases: Releases = Releases.new(),
  instances: Instances = Instances.new(),
  trials: List<Trial> = [],
  settings: Settings = Settings {},
}

pub ServiceV1 is Bytes

fn without_false_take_backs(take trials: List<Trial>) -> List<Trial> {
  claim never panics

  for resource in Resource.all {
    var last_of_newer: Second = 0
    for edit trial in reverse trials {
      if trial.resource != resource { continue }
      trial.drop_false_take_backs(last_of_newer)
      last_of_newer = max(last_of_newer, trial.applied?.last else 0)
    }
  }

  trials
}
