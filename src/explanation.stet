// Shows what's known about one service, and why it gets the advice that it does.
import unicode
import ./assessment { Assessment, assess }
import ./calendar { date_of }
import ./policies { Policy }
import ./quantities { Resource }
import ./results
import ./service { Service }

const months_shown = 12

pub fn explain(name: Str, service: Service, policy: Policy) -> Text {
  instances = service.reservations(:memory).size.with_noun("instance", "instances")
  var heading = "{name}: {instances}, from samples up to {date_of(service.newest)}\n"
  if not service.settings.is_empty() { heading += "Settings: {service.settings.words()}\n" }

  var parts: List<Text> = [heading, sizes_table(service, policy), peaks_table(service)]
  if not service.releases.killed_at.is_empty() { parts.push(kills_table(service)) }
  earlier = results.of_service(name, service, policy)
  if not earlier.is_empty() { parts.push(results.as_table(earlier)) }
  parts.join("\n")
}

fn sizes_table(service: Service, policy: Policy) -> Text {
  var rows: List<List<Text>> = [["RESOURCE", "RESERVED", "USUALLY", "PEAK", "ADVICE"]]
  for resource in Resource.all {
    assessed = assess(service, resource, policy)
    rows.push([
      resource.name,
      resource.exact(assessed.current),
      resource.rounded(assessed.demand.usual),
      resource.rounded(assessed.demand.peak),
      verdict(resource, assessed, policy.cycle_days_for(service)),
    ])
  }

  unicode.format_table(rows, [:left, :right, :right, :right])
}

fn verdict(resource: Resource, assessed: Assessment, cycle_days: Int) -> Text {
  if assessed.new_size is some(size) {
    return "{if size < assessed.current { "reduce" } else { "raise" }} to {resource.exact(size)}"
  }

  if assessed.maximum_effect is :prevented(shortfall) {
    return "needs {resource.exact(shortfall.needed)}, over its maximum"
  }

  hold = assessed.hold else return "keep: no change is worth making"
  match hold {
    :frozen(until) => "keep: frozen until {until}"
    :observing(days) => "keep: observed for {days} of {cycle_days} days"
    :recent_kill => "keep: killed less than a cycle ago"
    :recent_setback => "keep: a change went badly less than a cycle ago"
    :on_trial => "keep: changed less than a cycle ago"
  }
}

fn peaks_table(service: Service) -> Text {
  memory = service.usage.monthly_peaks(:memory)
  cpu = service.usage.monthly_peaks(:cpu)
  var rows: List<List<Text>> = [["MONTH", "MEMORY PEAK", "CPU PEAK"]]
  for month_end in cpu.keys().sorted().last_items(months_shown) {
    rows.push([
      "{date_of(month_end * calendar.seconds_per_day).year_month()}",
      Resource.memory.rounded(memory[month_end]),
      Resource.cpu.rounded(cpu[month_end]),
    ])
  }

  unicode.format_table(rows, [:left, :right, :right])
}

fn kills_table(service: Service) -> Text {
  var rows: List<List<Text>> = [["RELEASE", "KILLED AT"]]
  for release in service.releases.killed_at.keys().sorted() {
    rows.push([release, Resource.memory.exact(service.releases.killed_at[release])])
  }

  unicode.format_table(rows, [:left, :right])
}
