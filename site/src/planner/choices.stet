// The dates that an engineer can choose from: the best few, and a calendar of all the rest.
import time
import ../../../share/appraisal
import ../../../share/calendar { Day, Span, date_of }
import ../../../share/cost { Quote }
import ../../../share/output { Outage }
import ../../../share/plan { Plan }
import ../../../share/wording { listed, span_text, weekday_names }
import ../job_parts { cost_text }

pub view Suggestions(
  current: Plan,
  unit_id: Str,
  own_id: Text?,
  quotes: [Quote],
  start: Day?,
  on.pick: Day,
) {
  live best = cost.suggestions(quotes, 3)

  if @best.is_empty() {
    <p class="alert danger">
      "Output would fall below demand on all of these dates. Try a later deadline or a shorter job."
    </p>
  }
  <div class="suggestions">
    for offered in @best key offered.days.first {
      <button
        type="button"
        class="plain suggestion"
        aria-pressed={start == offered.days.first}
        on.click={on.pick(offered.days.first)}
      >
        <span class="dates">{span_text(offered.days)}</span>
        <strong class.success={offered.loss == 0}>{cost_text(offered)}</strong>
        <small>{reason(current, Outage { unit_id, days: offered.days }, own_id)}</small>
        if offered.verdict is :demand_unknown {
          <small class="warning">"Demand isn't entered yet"</small>
        }
      </button>
    }
  </div>
}

fn reason(current: Plan, outage: Outage, own_id: Text?) -> Text {
  found = appraisal.appraise(current, outage, own_id)
  if found.is_joint {
    has_breakdown = found.shelter.any(it => it is :breakdown(_))
    return "In the shadow of several {if has_breakdown { "stopped units" } else { "jobs" }} together"
  }

  units = Set.of(found.shelter.map(it => match it {
    :job(planned) => current.unit_name(planned.job.unit_id)
    :breakdown(broken) => "{current.broken_unit_name(broken)}'s {broken.kind().lower_ascii()}"
  })).keys()

  if not units.is_empty() { return "In the shadow of {listed(units)}" }
  titles = found.on_own_unit.map(it => Text(it.title()))
  if not titles.is_empty() { return "Already stopped for {listed(titles)}" }
  if found.quote.loss == 0 { "The stage has capacity to spare" } else { "No shadow on these days" }
}

// `usual` is what the job would cost by itself. There has to be at least one quote.
pub view CostCalendar(quotes: [Quote], usual: Int, chosen: Span?, on.pick: Day) {
  live first = quotes[0].days.first
  live last = quotes[quotes.size - 1].days.last

  <div class="months">
    for month in date_of(@first).year_month().through(date_of(@last).year_month()) key "{month}" {
      <div class="month-grid">
        <h3>"{time.month_names[month.month - 1]} {month.year}"</h3>
        for name in weekday_names key name { <small>{name}</small> }
        for date in month.first_day().through(month.last_day()) key date.day {
          day = date.day_number()
          <DayCell
            date={date}
            offered={quotes.get(day - @first)}
            usual={usual}
            class.chosen={chosen?.has(day) == true}
            on.click={on.pick(day)}
          />
        }
      </div>
    }
  </div>
  <ul class="legend">
    <li><i class="price no-cost"></i>"No water"</li>
    <li><i class="price reduced"></i>"Less than usual"</li>
    <li><i class="price full"></i>"Full cost"</li>
    <li><i class="price too-low"></i>"Demand would be missed"</li>
  </ul>
}

// The Tab key passes over these, since the Start field does the same job in one stop.
view DayCell(date: time.Date, offered: Quote?, usual: Int, ...button) {
  <button
    type="button"
    class="plain price {price_class(offered, usual)}"
    tabindex="-1"
    style.grid-column="{date.weekday()}"
    disabled={offered is none}
    aria-label={offered.map(quote => describe(quote))}
    data-tip={offered.map(quote => describe(quote))}
    ...
  >
    <span>"{date.day}"</span>
    if offered is some(quote) {
      <small>
        if quote.verdict is :short { "misses demand" } else { {rounded(quote.loss)} }
      </small>
    }
  </button>
}

fn price_class(offered: Quote?, usual: Int) -> Literal {
  quote = offered else return "outside"
  if quote.verdict is :short { return "too-low" }
  if quote.loss == 0 { "no-cost" } else if quote.loss < usual { "reduced" } else { "full" }
}

fn describe(quote: Quote) -> Text {
  match quote.verdict {
    :fits => "{span_text(quote.days)}: {cost_text(quote)}"
    :demand_unknown => "{span_text(quote.days)}: {cost_text(quote)}, but demand isn't entered yet"
    :short => "{span_text(quote.days)}: Below demand"
  }
}

// A volume that's short enough for a calendar's cell.
fn rounded(volume: Int) -> Text {
  if volume < 1_000 { return "{volume}" }
  if volume < 999_500 { "{(volume + 500) / 1_000}k" } else { "{(F64(volume) / 1e6).to_fixed(1)}M" }
}

expect [0, 999, 1_499, 1_500, 999_500].map(volume => rounded(volume))
  == ["0", "999", "1k", "2k", "1.0M"]
