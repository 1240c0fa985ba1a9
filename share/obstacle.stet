// Whether a job may be approved. The server and the page both decide it here, and it may be if
// there's no obstacle. Each function is given the job's days, and a schedule with the job in it.
import ./calendar { Day, Span }
import ./model
import ./output { Schedule }
import ./plant { Stage }

// A day that's below demand. `stages` hold it to `output`, which is `missing` too little.
pub data ShortDay { day: Day, stages: List<Stage>, output: Int, missing: Int }

// A job that's `at_risk` meets demand, but wouldn't if the overdue units stayed down. That keeps it
// out of a list, though the manager can still approve it by itself.
pub type Obstacle =
  | short(ShortDay)
  | no_demand(Day)
  | at_risk(overdue_names: List<Text>, short: ShortDay)

// What stops any approval.
pub fn unmet_demand(schedule: Schedule, days: Span) -> Obstacle? {
  // Nobody goes without water: every stage can pass all that's wanted, on every one of the days.
  claim (result is none) == every day in days.first..=days.last {
    schedule.demand.get(day) is some(wanted)
      and every stage: Stage { schedule.capacity(stage, day) >= wanted }
  }

  claim (result is none) == model.meets_demand(schedule, days, none)

  if first_short_day(schedule, days) is some(short) { return :short(short) }
  :no_demand(try days.days().first_where(day => not schedule.demand.has(day)))
}

// The same, or else the risk from the `overdue` units. A list approves only what has neither.
pub fn find(schedule: Schedule, days: Span, overdue: [Text]) -> Obstacle? {
  spec meets_demand = model.meets_demand(schedule, days, none)
  spec is_safe = model.is_safe(schedule, days, none, overdue)
  claim (result is none) == (meets_demand and is_safe)
  claim (result is some(:at_risk(_, _))) == (meets_demand and not is_safe)

  if unmet_demand(schedule, days) is some(unmet) { return unmet }
  if overdue.is_empty() { return none }
  short = try first_short_day(schedule.with_down(overdue, days), days)
  names = schedule.units.filter(unit => overdue.has(unit.id)).map(unit => Text(unit.name))
  :at_risk(names, short)
}

fn first_short_day(schedule: Schedule, days: Span) -> ShortDay? {
  claim (result is none)
    == every day in days.first..=days.last { not model.is_short(schedule, day, none) }

  day = try days.days().first_where(it => schedule.shortfall(it) > 0)
  ShortDay {
    day,
    stages: schedule.limiting_stages(day),
    output: schedule.output(day),
    missing: schedule.shortfall(day),
  }
}
