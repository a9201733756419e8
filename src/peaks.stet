// The highest level of each calendar month.
import ./calendar { Day, month_end }
import ./histogram { Level }

// Each key is the last day of a month.
pub type Peaks = Map<Day, Level>

// The peak of this day's month is at least this level.
pub spec fn reaches(peaks: Peaks, day: Day, level: Int) -> Bool {
  peaks.get(month_end(day)) is some(peak) and level <= peak
}

pub fn note(edit peaks: Peaks, day: Day, level: Level) {
  edit peak = peaks.get_or_insert(month_end(day), 0)
  peak = max(peak, level)
}
