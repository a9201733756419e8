// What a service has used of one resource: a histogram that fades, and monthly peaks that don't.
import bytes { Bytes }
import ./calendar { Day }
import ./histogram { Histogram, Level }
import ./peaks { Peaks }

const half_life_days = 7.0

pub type Profile {
  pub readonly faded: Histogram = Histogram.new(),
  // The day whose samples have a weight of 1 in `faded`.
  newest_day: Day = 0,
  pub readonly peaks: Peaks = Map(),
}
  // No peak ever falls.
  claim every method { @keeps_peaks_of(old self) }

pub Profile is Bytes

pub fn Profile.new() -> Profile { Profile {} }

pub spec fn Profile.reaches(self, day: Day, level: Int) -> Bool {
  peaks.reaches(@peaks, day, level)
}

pub spec fn Profile.keeps_peaks_of(self, before: Profile) -> Bool {
  every end, peak in before.peaks { @peaks.get(end) is some(now) and peak <= now }
}

fn weight_at_age(days: Int) -> F64 { 0.5.pow(F64(days) / half_life_days) }

// Days may come in any order.
pub fn Profile.fold(edit self, day: Day, samples: Histogram) {
  newest_day = max(@newest_day, day)
  var faded = Histogram()
  faded.add_scaled(@faded, weight_at_age(newest_day - @newest_day))
  faded.add_scaled(samples, weight_at_age(newest_day - day))
  faded.drop_negligible()
  @faded = faded
  @newest_day = newest_day
}

pub fn Profile.note_peak(edit self, day: Day, level: Level) {
  claim @reaches(day, level)

  peaks.note(edit @peaks, day, level)
}

pub fn Profile.note_peaks(edit self, others: Peaks) {
  claim every end, level in others { @peaks.get(end) is some(peak) and level <= peak }

  for end, level in others {
    edit peak = @peaks.get_or_insert(end, 0)
    peak = max(peak, level)
  }
}

// Returns the highest peak of the month that `day` is in, and of all later ones.
pub fn Profile.peak_since(self, day: Int) -> Level {
  claim every end, peak in @peaks {
    if end >= day { peak <= result }
  }

  var highest: Level = 0
  for end, peak in @peaks {
    if end >= day { highest = max(highest, peak) }
  }

  highest
}
