// When a service has been observed.
import bytes { Bytes }
import ./calendar { Day, Second, day_of }

pub data Span { first: Second, last: Second }

// The first and last sample of each day that has any.
pub type Coverage { pub readonly days: Map<Day, Span> = Map() }

pub Coverage is Bytes

pub fn Coverage.new() -> Coverage { Coverage {} }

// This time is recorded as the day's first or last.
pub spec fn Coverage.cites(self, day: Day, time: Second) -> Bool {
  @days.get(day) is some(span) and (span.first == time or span.last == time)
}

pub fn Coverage.note(edit self, time: Second) {
  claim @days.get(day_of(time)) is some(span) and span.first <= time <= span.last

  // No time is made up, or put on another day.
  claim every day: Day {
    every cited: Second {
      if @cites(day, cited) {
        (old self).cites(day, cited) or (cited == time and day == day_of(time))
      }
    }
  }

  claim every day: Day {
    @days.has(day) == (day == day_of(time) or (old @days).has(day))
  }

  edit span = @days.get_or_insert(day_of(time), Span { first: time, last: time })
  span = Span { first: min(span.first, time), last: max(span.last, time) }
}

// Two samples from day `since` on are at least `seconds` apart, and at most `days_off` dates in a
// row are missing between them.
pub spec fn Coverage.spans(self, since: Int, seconds: Int, days_off: Int) -> Bool {
  any from: Day {
    any to: Day { since <= from and @is_stretch(from, to, seconds, days_off) }
  }
}

pub spec fn Coverage.is_stretch(self, from: Day, to: Day, seconds: Int, days_off: Int) -> Bool {
  from <= to
    and (every day: Day {
      if from <= day <= to { @has_day_between(day - days_off, day) }
    })
    and @days.get(from) is some(start)
    and @days.get(to) is some(end)
    and end.last - start.first >= seconds
}

pub spec fn Coverage.has_day_between(self, first: Int, last: Int) -> Bool {
  any day: Day { first <= day <= last and @days.has(day) }
}

// Returns the most seconds that were observed among these days, with at most `days_off` dates
// missing in a row.
pub fn Coverage.longest_stretch(self, since: Day, until: Day, days_off: Size) -> Int {
  claim result == 0 or @spans(since, result, days_off)

  var longest = 0, start: Day? = none, last_seen: Day = since
  for day in since..until + 1 {
    invariant if start is some(from) {
      since <= from <= last_seen < day and @days.has(last_seen) and every seen: Day {
        if from <= seen < day { @has_day_between(seen - days_off, seen) }
      }
    }

    span = @days.get(day) else {
      if day - last_seen > days_off { start = none }
      continue
    }

    first_day: Day = start else day
    start = first_day
    last_seen = day
    seconds = span.last - @days[first_day].first
    longest = max(longest, seconds)
  }

  longest
}
