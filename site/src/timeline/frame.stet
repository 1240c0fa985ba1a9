// The timeline is a stack of lanes that share one calendar.
import time
import ../../../share/calendar { Day, Span, date_of }
import ./scale

// `marked` is highlighted through all the lanes.
pub view Timeline(shown: Span, today: Day, marked: Span?, children: view()) {
  <div class="timeline">
    <div class="lanes">
      <Calendar shown={shown} today={today}/>
      children()
      <div class="overlay">
        if marked is some(days) and days.overlaps(shown) {
          <Stretch shown={shown} days={days} class="marked"/>
        }
      </div>
    </div>
  </div>
}

pub view Lane(label: Str, children: view(), ...div) {
  <div class="lane" ...>
    <div class="lane-label"><span>{label}</span></div>
    <div class="track">children()</div>
  </div>
}

// A box that lies over some of a track's days.
pub view Stretch(shown: Span, days: Span, children: view(), ...div) {
  <div
    class="stretch"
    style.left="{scale.left(shown, days)}%"
    style.width="{scale.width(shown, days)}%"
    ...
  >
    children()
  </div>
}

view Calendar(shown: Span, today: Day) {
  // A long stretch only has room for its Mondays.
  live numbered = shown.days().filter(day => shown.length() <= 45 or date_of(day).weekday() == 1)

  <Lane label="" class="calendar" aria-hidden="true">
    for month in months_in(shown) key month.first {
      date = date_of(month.first)
      <Stretch shown={shown} days={month} class="month">
        "{time.month_names[date.month - 1]} {date.year}"
      </Stretch>
    }
    for day in @numbered key day {
      <Stretch
        shown={shown}
        days={Span.starting(day, 1)}
        class="date"
        class.today={day == today}
        class.monday={date_of(day).weekday() == 1}
      >
        "{date_of(day).day}"
      </Stretch>
    }
  </Lane>
}

fn months_in(shown: Span) -> List<Span> {
  months = date_of(shown.first).year_month().through(date_of(shown.last).year_month())
  months.map(month => Span {
    first: month.first_day().day_number(),
    last: month.last_day().day_number(),
  })
}
