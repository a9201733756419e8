// Words a plan, and the settings, for people.
import unicode
import ./calendar { date_of }
import ./history { History }
import ./plan { Change, Plan }
import ./policies { Policy }
import ./quantities { Resource }
import ./results
import ./settings { Settings }

pub fn advice(history: History, plan: Plan, policy: Policy, top: Int) -> Text {
  services = history.services.size.with_noun("service", "services")
  heading = "Advice for {services}, from samples up to {date_of(history.newest())}\n"
  notes = shortfall_lines(plan) + totals(plan)
  [heading, changes_table(plan.changes), notes, results.summary(history, policy, top)]
    .filter(part => not part.is_empty())
    .join("\n")
}

fn changes_table(changes: [Change]) -> Text {
  if changes.is_empty() { return "No change is worth making.\n" }
  var rows: List<List<Text>> = [["CHANGE", "SERVICE", "RESOURCE", "FROM", "TO", "INSTANCES", "WHY"]]
  for change in changes {
    rows.push([
      if change.is_reduction() { "reduce" } else { "raise" },
      change.service,
      change.resource.name,
      change.resource.exact(change.from),
      change.resource.exact(change.to),
      "{change.instances}",
      why(change),
    ])
  }

  unicode.format_table(rows, [:left, :left, :left, :right, :right, :right])
}

fn why(change: Change) -> Text {
  Change { resource, demand, .. } = change
  match change.reason {
    :killed => "killed for lack of memory"
    :setback => "an earlier reduction went badly"
    :below_minimum => "below its minimum"
    :tight | :oversized => {
      usage = "usually {resource.rounded(demand.usual)}, peak {resource.rounded(demand.peak)}"
      if change.maximum_effect is :lowered(maximum) {
        return "{usage}, maximum {resource.exact(maximum)}"
      }

      :enlarged(minimum) = change.minimum_effect else return usage
      "{usage}, minimum {resource.exact(minimum)}"
    }
  }
}

fn shortfall_lines(plan: Plan) -> Text {
  var text = ""
  for name in plan.shortfalls.keys().sorted() {
    shortfall = plan.shortfalls[name]
    text += "{name} needs {Resource.memory.exact(shortfall.needed)} of memory, "
      + "over its maximum of {Resource.memory.exact(shortfall.maximum)}.\n"
  }

  text
}

fn totals(plan: Plan) -> Text {
  var text = ""
  reductions = plan.changes.filter(change => change.is_reduction())
  if not reductions.is_empty() { text += "The reductions free {capacity(reductions, 1)}.\n" }
  raises = plan.changes.filter(change => not change.is_reduction())
  if not raises.is_empty() { text += "The raises take {capacity(raises, -1)}.\n" }

  more_reductions = plan.others.count(change => change.is_reduction())
  more_raises = plan.others.size - more_reductions
  if not plan.others.is_empty() {
    text += "Not shown: {more_raises.with_noun("raise", "raises")} and "
      + "{more_reductions.with_noun("reduction", "reductions")}. Use --top to see more.\n"
  }

  for days in plan.observing.keys().sorted() {
    text += "No reduction yet for {plan.observing[days].with_noun("service", "services")}, "
      + "until a full {days}-day cycle has been observed.\n"
  }

  if plan.frozen > 0 {
    text += "No reduction for {plan.frozen.with_noun("frozen service", "frozen services")}.\n"
  }

  if plan.absent > 0 {
    text += "No advice for {plan.absent.with_noun("service", "services")} "
      + "with no samples in the last week.\n"
  }

  text
}

// `sign` is 1 for what the changes free, and -1 for what they take.
fn capacity(changes: [Change], sign: Int) -> Text {
  var parts = List<Text>()
  for resource in Resource.all {
    own = changes.filter(change => change.resource == resource)
    if own.is_empty() { continue }
    parts.push("{resource.rounded(own.sum(change => change.freed) * sign)} {resource.after_amount}")
  }

  parts.join(" and ")
}

pub fn settings_line(name: Str, settings: Settings) -> Text { "{name}: {settings.words()}\n" }

pub fn all_settings(history: History) -> Text {
  var text = ""
  for name in history.services.keys().sorted() {
    settings = history.services[name].settings
    if not settings.is_empty() { text += settings_line(name, settings) }
  }

  if text.is_empty() { "No settings.\n" } else { text }
}
