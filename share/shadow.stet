// A shadow is a run of days on which output is already held down, so stopping a unit costs less
// than it would by itself.
import ./calendar { Day, Span, horizon }
import ./cost
import ./model
import ./output { Outage, Schedule }
import ./plan { Plan }
import ./plant { Stage }

// `loss` is what each of the days would cost.
pub data Shadow { days: Span, loss: Int }

// What an outage would cost if nothing else were shut down.
pub fn loss_alone(schedule: Schedule, outage: Outage) -> Int {
  claim result == model.price(model.untouched(schedule), outage.unit_id, outage.days).loss

  outage.days.days().sum(day => schedule.usual_loss(outage.unit_id, day))
}

// Each day is taken by itself, so that a dear one doesn't hide another's shadow.
pub fn saving(schedule: Schedule, outage: Outage) -> Int {
  claim result == model.saving(schedule, outage.unit_id, outage.days)

  outage.days.days().sum(day => saving_on(schedule, outage.unit_id, day))
}

// How much less than usual it costs to stop a unit on a day, or 0 if it's no cheaper.
pub fn saving_on(schedule: Schedule, unit_id: Text, day: Day) -> Int {
  claim result == max(
    0,
    model.loss(model.untouched(schedule), day, unit_id) - model.loss(schedule, day, unit_id),
  )

  (output, left) = schedule.output_before_and_after(unit_id, day)
  max(0, schedule.usual_loss(unit_id, day) - (output - left))
}

// The shadows that a unit could use, so not those where it's down already or demand would be
// missed.
pub fn shadows_for(schedule: Schedule, unit_id: Str, days: Span) -> List<Shadow> {
  claim every day: Day {
    (any it in result { it.days.has(day) })
      == (days.has(day) and model.is_in_shadow(schedule, day, unit_id))
  }

  claim every it in result {
    every day in it.days.first..=it.days.last { it.loss == model.loss(schedule, day, unit_id) }
  }

  var found = List<Shadow>()
  for done, offered in cost.quotes_in(schedule, unit_id, 1, days) {
    invariant every day: Day {
      (any it in found { it.days.has(day) })
        == (days.first <= day < days.first + done and model.is_in_shadow(schedule, day, unit_id))
    }

    invariant every it in found {
      every day in it.days.first..=it.days.last { it.loss == model.loss(schedule, day, unit_id) }
    }

    day = offered.days.first
    usual = schedule.usual_loss(unit_id, day)
    prove offered.loss == model.loss(schedule, day, unit_id)
    prove (offered.verdict == :short) == model.is_short(schedule, day, some(unit_id))
    if offered.loss >= usual or offered.verdict == :short or schedule.is_down(unit_id, day) {
      continue
    }

    if found.last() is some(last) and last.days.last == day - 1 and last.loss == offered.loss {
      found[found.size - 1].days.last = day
    } else {
      found.push(Shadow { days: offered.days, loss: offered.loss })
    }
  }

  found
}

pub fn lost_to_breakdowns(schedule: Schedule, days: Span) -> Int {
  claim result
    == range_list(days.first, days.last + 1).sum(day => model.lost_to_breakdowns(schedule, day))

  broken = schedule.only_breakdowns()
  days.days().sum(day => schedule.full_output(day) - broken.output(day))
}

// What the shutdowns lose on top of the breakdowns.
pub fn lost_to_shutdowns(schedule: Schedule, days: Span) -> Int {
  claim result
    == range_list(days.first, days.last + 1).sum(day => model.lost_to_shutdowns(schedule, day))

  broken = schedule.only_breakdowns()
  days.days().sum(day => broken.output(day) - schedule.output(day))
}

// How much more would be lost if each stage had its outages on days of its own.
pub fn water_saved(schedule: Schedule, days: Span) -> Int {
  claim result
    == range_list(days.first, days.last + 1).sum(day => model.saved_by_sharing(schedule, day))

  days.days().sum(day => saved_on(schedule, day))
}

fn saved_on(schedule: Schedule, day: Day) -> Int {
  claim result == model.saved_by_sharing(schedule, day)

  full = schedule.full_output(day)
  apart = Stage.all.sum(stage => max(0, full - schedule.capacity(stage, day)))
  apart - (full - schedule.output(day))
}

pub fn short_days(schedule: Schedule, days: Span) -> List<Day> {
  claim every day: Day {
    result.has(day)
      == (days.has(day)
        and not model.is_blank(schedule, day)
        and model.is_short(schedule, day, none))
  }

  claim every i in 1..result.size { result[i - 1] < result[i] }

  days.days().filter(day => schedule.shortfall(day) > 0 and not schedule.is_blank(day))
}

// The days ahead on which the approved plan falls below demand. Demand can rise after an approval,
// a capacity can fall or a unit break down, and nothing but this then tells anyone.
pub fn shortages(current: Plan) -> List<Span> {
  claim every day: Day {
    (any run in result { run.first <= day <= run.last })
      == (current.today <= day <= current.today + horizon
        and not model.is_blank(current.whole(none), day)
        and model.is_short(current.whole(none), day, none))
  }

  ahead = Span { first: current.today, last: current.today + horizon }
  schedule = current.schedule(ahead)
  prove every day in ahead.first..=ahead.last {
    model.is_short(schedule, day, none) == model.is_short(current.whole(none), day, none)
  } by {
    model.same_output(schedule, current.whole(none), ahead, day, none)
  }

  calendar.runs_of(short_days(schedule, ahead))
}

// Which of an outage's days would be below demand, if it were added to the plan.
pub fn shortages_with(current: Plan, outage: Outage) -> List<Span> {
  claim every day: Day {
    (any run in result { run.first <= day <= run.last })
      == (outage.days.has(day)
        and not model.is_blank(current.whole(none), day)
        and model.is_short(current.whole(none), day, some(outage.unit_id)))
  }

  others = current.schedule(outage.days)
  schedule = others.with_outage(outage)
  prove every day in outage.days.first..=outage.days.last {
    model.is_short(schedule, day, none)
      == model.is_short(current.whole(none), day, some(outage.unit_id))
  } by {
    model.same_output(others, current.whole(none), outage.days, day, some(outage.unit_id))
  }

  calendar.runs_of(short_days(schedule, outage.days))
}
