// A shadow is a run of days on which output is already held down, so stopping a unit costs less
// than it would by itself.
import ./calendar { Day, Span }
import ./output { Schedule }
import ./plant { Stage }

pub fn water_lost(schedule: Schedule, days: Span) -> Int {
  full = schedule.full_output()
  days.days().sum(day => full - schedule.output(day))
}

// How much more would be lost if each stage had its shutdowns on days of its own.
pub fn water_saved(schedule: Schedule, days: Span) -> Int {
  full = schedule.full_output()
  apart =
    days.days().sum(day => Stage.all.sum(stage => max(0, full - schedule.capacity(stage, day))))
  apart - water_lost(schedule, days)
}

pub fn short_days(schedule: Schedule, days: Span) -> List<Day> {
  days.days().filter(day => schedule.shortfall(day) > 0)
}
