// How amounts, dates, lists and obstacles are written, on the page and in the server's refusals.
import time
import ./calendar { Day, Span, date_of }
import ./obstacle { Obstacle, ShortDay }
import ./plant { Stage }

pub const weekday_names: [Str; 7] = ["Mon", "Tue", "Wed", "Thu", "Fri", "Sat", "Sun"]

pub fn water(volume: Int) -> Text { "{volume.with_commas()} m³" }

// As in "1 Mar".
pub fn short_day_text(day: Day) -> Text {
  date = date_of(day)
  "{date.day} {time.month_names[date.month - 1].first_bytes(3)}"
}

// As in "Mon 1 Mar 2027".
pub fn day_text(day: Day) -> Text {
  date = date_of(day)
  "{weekday_names[date.weekday() - 1]} {short_day_text(day)} {date.year}"
}

// As in "1–3 Mar 2027". A month or a year that both ends share is only given once.
pub fn span_text(days: Span) -> Text {
  (first, last) = (date_of(days.first), date_of(days.last))
  end = "{short_day_text(days.last)} {last.year}"
  if first == last { return end }
  if first.year != last.year { return "{short_day_text(days.first)} {first.year} – {end}" }
  if first.month != last.month { return "{short_day_text(days.first)} – {end}" }
  "{first.day}–{end}"
}

// As in "A, B and C".
pub fn listed(names: [Text]) -> Text {
  last = names.last() else return ""
  if names.size == 1 { last } else { "{names[..names.size - 1].join(", ")} and {last}" }
}

pub fn stages_text(stages: [Stage]) -> Text { listed(stages.map(stage => Text(stage.label))) }

pub fn obstacle_text(found: Obstacle) -> Text {
  match found {
    :short(short) => shortage_text(short)
    :no_demand(day) => "No demand has been entered for {day_text(day)}."
    :at_risk(names, short) => {
      (are, they_stay) = if names.size == 1 { ("is", "it stays") } else { ("are", "they stay") }
      "{listed(names)} {are} overdue, and demand won't be met if {they_stay} down. {shortage_text(short)}"
    }
  }
}

fn shortage_text(short: ShortDay) -> Text {
  ShortDay { day, stages, output, missing } = short
  "On {day_text(day)}, {stages_text(stages)} would hold output to {water(output)}, which is {water(missing)} below demand."
}
