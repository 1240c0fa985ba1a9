// How amounts, dates and lists are written, on the page and in the server's refusals.
import time
import ./calendar { Day, Span, date_of }
import ./model
import ./output { Schedule }
import ./plant { Stage }

pub const weekday_names: [Str; 7] = ["Mon", "Tue", "Wed", "Thu", "Fri", "Sat", "Sun"]

pub fn water(volume: Int) -> Text { "{volume.with_commas()} m³" }

// As in "1 Mar".
pub fn short_day_text(day: Day) -> Text {
  date = date_of(day)
  "{date.day} {time.month_names[date.month - 1].first_bytes(3)}"
}

// As in "Mon 1 Mar 2027".
pub fn day_text(day: Day) -> Text {
  date = date_of(day)
  "{weekday_names[date.weekday() - 1]} {short_day_text(day)} {date.year}"
}

// As in "1–3 Mar 2027". A month or a year that both ends share is only given once.
pub fn span_text(days: Span) -> Text {
  (first, last) = (date_of(days.first), date_of(days.last))
  end = "{short_day_text(days.last)} {last.year}"
  if first == last { return end }
  if first.year != last.year { return "{short_day_text(days.first)} {first.year} – {end}" }
  if first.month != last.month { return "{short_day_text(days.first)} – {end}" }
  "{first.day}–{end}"
}

// As in "A, B and C".
pub fn listed(names: [Text]) -> Text {
  last = names.last() else return ""
  if names.size == 1 { last } else { "{names[..names.size - 1].join(", ")} and {last}" }
}

pub fn stages_text(stages: [Stage]) -> Text { listed(stages.map(stage => Text(stage.label))) }

// Says why a schedule doesn't meet demand on these days, or is empty if it does.
pub fn demand_problem(schedule: Schedule, days: Span) -> Text {
  claim result.is_empty() == model.meets_demand(schedule, days, none)

  if days.days().first_where(day => schedule.shortfall(day) > 0) is some(day) {
    stages = stages_text(schedule.limiting_stages(day))
    (output, missing) = (water(schedule.output(day)), water(schedule.shortfall(day)))
    return "On {day_text(day)}, {stages} would hold output to {output}, which is {missing} below demand."
  }

  unknown = days.days().first_where(day => not schedule.demand.has(day)) else return ""
  "No demand has been entered for {day_text(unknown)}."
}

// Says why these days are at risk, or is empty if they aren't. They are if they meet demand, but
// wouldn't if the `overdue` units stayed down.
pub fn overdue_risk(schedule: Schedule, days: Span, overdue: [Text]) -> Text {
  claim result.is_empty()
    == (not model.meets_demand(schedule, days, none)
      or model.is_safe(schedule, days, none, overdue))

  if overdue.is_empty() or not schedule.meets_demand(days) { return "" }
  problem = demand_problem(schedule.with_down(overdue, days), days)
  if problem.is_empty() { return "" }

  names = schedule.units.filter(unit => overdue.has(unit.id)).map(unit => Text(unit.name))
  (are, they_stay) = if names.size == 1 { ("is", "it stays") } else { ("are", "they stay") }
  "{listed(names)} {are} overdue, and demand won't be met if {they_stay} down. {problem}"
}
