// Says how earlier advice has turned out.
import unicode
import ./assessment { assess }
import ./calendar { Second, date_of, seconds_per_day }
import ./history { History }
import ./policies { Policy }
import ./service { Service }
import ./settings { CycleDays }
import ./trial { Applied, Setback, Trial }

type Status =
  | went_badly(Setback)
  | held
  | on_trial(days: Int)
  | partly_applied(moved: Size, running: Size)
  | changed_again
  | waiting
  | withdrawn

// In the order in which they're counted.
table Group     | words: Str {
  went_badly    | "went badly"
  held          | "held"
  on_trial      | "on trial"
  changed_again | "changed again"
  not_applied   | "not applied"
}

pub type Result { service: Text, trial: Trial, status: Status, cycle_days: CycleDays }

fn status_of(trial: Trial, service: Service, policy: Policy) -> Status {
  if trial.setback() is some(setback) { return :went_badly(setback) }
  applied = trial.applied else {
    // Old advice may have become unsafe, so it only stands if it would be given again now.
    return if assess(service, trial.resource, policy).new_size == trial.to {
      :waiting
    } else {
      :withdrawn
    }
  }

  sizes = service.reservations(trial.resource)
  moved = sizes.count(size => trial.is_new_size(size))
  if applied.last >= service.recently() and 0 < moved < sizes.size {
    return :partly_applied(moved, sizes.size)
  }

  // Only the time since every instance has had the change counts.
  last = if moved == sizes.size { last_in_place(trial, applied, service) } else { applied.last }
  lasted = last - max(applied.first, trial.last_unmoved else 0)
  if lasted >= policy.cycle_seconds_for(service) { return :held }
  is_recent = last >= service.recently()
  if is_recent and lasted >= 0 { :on_trial(lasted / seconds_per_day) } else { :changed_again }
}

// An instance that was ahead keeps a reduction in place when the others have stopped, but not when
// they've gone on to newer advice.
fn last_in_place(trial: Trial, applied: Applied, service: Service) -> Second {
  last = max(applied.last, trial.last_ahead else 0)
  is_replaced = service.trials.any(
    other => other.resource == trial.resource
      and other.applied is some(newer)
      and applied.last < newer.first <= last
  )
  if is_replaced { applied.last } else { last }
}

// Advice that no sample has followed yet has no result.
pub fn of_service(name: Str, service: Service, policy: Policy) -> List<Result> {
  cycle_days = policy.cycle_days_for(service)
  service.trials.filter(trial => trial.first_given < service.newest).map(trial => Result {
    service: name,
    trial,
    status: status_of(trial, service, policy),
    cycle_days,
  })
}

// Returns the tally of all remembered advice, and the `top` results that are most in need of
// reading.
pub fn summary(history: History, policy: Policy, top: Int) -> Text {
  newest = history.newest()
  var results = List<Result>()
  for name, service in history.services {
    if not service.is_gone(newest) { results.append(of_service(name, service, policy)) }
  }

  if results.is_empty() { return "" }

  results.sort_by(result => {
    cycle_start = newest - result.cycle_days * seconds_per_day
    is_fresh_setback = result.status is :went_badly(setback) and setback.time > cycle_start
    (
      not is_fresh_setback,
      result.trial.applied is none,
      -result.trial.last_news(),
      result.service[..],
    )
  })

  "Earlier advice: {tally(results)}\n\n{as_table(results.first_items(top))}"
}

fn Result.group(self) -> Group {
  match @status {
    :went_badly(_) => :went_badly
    :held => :held
    :on_trial(_) | :partly_applied(_, _) => :on_trial
    :changed_again => :changed_again
    :waiting | :withdrawn => :not_applied
  }
}

fn tally(results: [Result]) -> Text {
  Group.all
    .filter_map(group => {
      count = results.count(result => result.group() == group)
      if count > 0 { "{count} {group.words}" } else { none }
    })
    .join(", ")
}

pub fn as_table(results: [Result]) -> Text {
  var rows: List<List<Text>> = [["ADVISED", "SERVICE", "RESOURCE", "FROM", "TO", "RESULT"]]
  for result in results {
    trial = result.trial
    rows.push([
      "{date_of(trial.first_given)}",
      result.service,
      trial.resource.name,
      trial.resource.exact(trial.from),
      trial.resource.exact(trial.to),
      result.words(),
    ])
  }

  unicode.format_table(rows, [:left, :left, :left, :right, :right])
}

fn Result.words(self) -> Text {
  resource = @trial.resource
  at_other_size = if @trial.applied is some(applied) and applied.size != @trial.to {
    " at {resource.exact(applied.size)}"
  } else {
    ""
  }

  match @status {
    :went_badly(setback) => "went badly: {setback.trouble.name} at {resource.exact(setback.size)} on {date_of(setback.time)}"
    :held => "held for a full cycle{at_other_size}"
    :on_trial(days) => "fine for {days} of {@cycle_days} days{at_other_size}"
    :partly_applied(moved, running) => "in place on {moved} of {running} instances"
    :changed_again => "applied, and then changed again"
    :waiting => "not applied yet"
    :withdrawn => "not applied, and no longer advised"
  }
}
