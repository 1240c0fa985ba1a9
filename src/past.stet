// The rules keep the past of each unit, demand, shutdown and breakdown, a row at a time. This
// proves that they're enough to keep a whole day as it was. None of it is ever run.
import ../share/calendar { Day }
import ../share/model
import ../share/output { Schedule }
import ../share/plant { Stage, Unit }
import ./rules/breakdown_rules
import ./rules/shutdown_rules
import ./rules/unit_rules
import ./state { State }

// `after` may be looked at on any later day, so this covers the time that passes between changes
// too.
pub spec fn is_unchanged(before: State, after: State, today: Day) -> Bool {
  every was: Schedule {
    every now: Schedule {
      every later: Day {
        every day: Day {
          if day < today <= later
              and before.is_scheduled_as(was, today)
              and after.is_scheduled_as(now, later) {
            model.is_same_day(was, now, day)
          }
        }
      }
    }
  }
}

spec fn keeps_units(before: State, after: State, today: Day) -> Bool {
  every id: Text {
    (was, now) = (before.units.row(id), after.units.row(id))
    was == now
      or (unit_rules.keeps_past_capacities(was, now, today)
        and (was is none or was?.stage == now?.stage))
  }
}

spec fn keeps_shutdowns(before: State, after: State, today: Day) -> Bool {
  every id: Text {
    shutdown_rules.past_outage(before.shutdowns.row(id), today)
      == shutdown_rules.past_outage(after.shutdowns.row(id), today)
  }
}

spec fn keeps_breakdowns(before: State, after: State, today: Day) -> Bool {
  every id: Text {
    (was, now) = (before.breakdowns.row(id), after.breakdowns.row(id))
    was == now
      or (now is some(saved) and breakdown_rules.has_fair_days(saved, today) and match was {
        some(earlier) => earlier.standing == :open and breakdown_rules.keeps_report(earlier, saved)
        none => breakdown_rules.is_fair_report(saved, before, today)
      })
  }
}

pub proof fn rules_keep_the_past(before: State, after: State, today: Day) {
  require keeps_units(before, after, today) and keeps_shutdowns(before, after, today)
  require keeps_breakdowns(before, after, today)
  require every day: Day {
    day >= today or before.demand.row(day) == after.demand.row(day)
  }

  claim is_unchanged(before, after, today)

  prove every was: Schedule {
    every now: Schedule {
      every later: Day {
        every day: Day {
          if day < today <= later
              and before.is_scheduled_as(was, today)
              and after.is_scheduled_as(now, later) {
            model.is_same_day(was, now, day)
          }
        }
      }
    }
  } by {
    same_units(before, after, today, was, now, day)
    same_units_down(before, after, today, later, was, now, day)
    model.same_units_same_day(was, now, day)
  }
}

proof fn same_units(
  before: State,
  after: State,
  today: Day,
  was: Schedule,
  now: Schedule,
  day: Day,
) {
  require keeps_units(before, after, today) and day < today
  require before.has_plant(was.units, was.demand) and after.has_plant(now.units, now.demand)
  claim model.has_same_units(was.units, now.units, day)

  prove every unit in was.units {
    after.units.row(unit.id) is some(saved)
      and now.units.has(saved.with_id(unit.id))
      and model.is_same_unit(unit, saved.with_id(unit.id), day)
  } by {
    prove before.units.row(unit.id) is some(earlier) and earlier.with_id(unit.id) == unit
    if after.units.row(unit.id) is some(saved) {
      same_unit(unit, saved.with_id(unit.id), today, day)
    }
  }
}

proof fn same_unit(was: Unit, now: Unit, today: Day, day: Day) {
  require (was.id, was.stage) == (now.id, now.stage) and day < today
  require was.capacities.before(today) == now.capacities.before(today)
  claim model.is_same_unit(was, now, day)
}

proof fn same_units_down(
  before: State,
  after: State,
  today: Day,
  later: Day,
  was: Schedule,
  now: Schedule,
  day: Day,
) {
  require keeps_shutdowns(before, after, today) and keeps_breakdowns(before, after, today)
  require day < today <= later
  require before.is_scheduled_as(was, today) and after.is_scheduled_as(now, later)
  claim every unit_id: Text {
    model.is_down(was, unit_id, day) == model.is_down(now, unit_id, day)
  }
}
