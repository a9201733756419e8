// The options of one run, and the periods that they give each service.
import ./calendar { Day, Second, day_of, seconds_per_day }
import ./quantities { Resource }
import ./service { Service }
import ./settings { CycleDays }
import ./sizing { Step }

// Peaks count for this much longer than a cycle, so that even a short cycle sees two month ends.
const extra_lookback_days = 62

pub data Policy { cycle_days: CycleDays, memory_step: Step, cpu_step: Step }

pub fn Policy.step(self, resource: Resource) -> Step {
  match resource {
    :memory => @memory_step
    :cpu => @cpu_step
  }
}

pub fn Policy.cycle_days_for(self, service: Service) -> CycleDays {
  service.settings.cycle_days else @cycle_days
}

pub fn Policy.cycle_seconds_for(self, service: Service) -> Int {
  @cycle_days_for(service) * seconds_per_day
}

// The observed cycle and the peaks come from the same days, so a reduction allows for every peak of
// the cycle that justified it.
pub fn Policy.lookback_start(self, service: Service) -> Day {
  max(day_of(service.newest) - @cycle_days_for(service) - extra_lookback_days, 0)
}

pub fn Policy.is_within_cycle(self, service: Service, time: Second) -> Bool {
  service.newest - time < @cycle_seconds_for(service)
}
