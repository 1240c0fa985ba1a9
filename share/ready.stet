// The requests that the manager can approve in one go.
import ./appraisal { Appraisal }
import ./calendar { Day, Span }
import ./cost { Quote }
import ./model
import ./obstacle { Obstacle }
import ./output { Outage, Schedule }
import ./plan { Plan }
import ./shutdown { Shutdown }

// What a request's card says. The search for better dates is slow, so the card and the list of
// ready requests share one of these.
pub data Review { request: Shutdown, found: Appraisal, better: Quote? }

pub fn review(current: Plan, request: Shutdown) -> Review {
  spec price = appraisal.true_price(current, request.job.outage(), request.id)
  claim result.request == request and result.found.quote.price() == price

  // Nothing is ready that would leave a day short if the overdue units stayed down.
  spec is_safe = model.is_safe(
    current.whole(request.id),
    request.job.days(),
    some(request.job.unit_id),
    current.overdue_units(),
  )
  claim result.is_ready()
    == (price.verdict == :fits and is_safe and appraisal.better_dates(current, request) is none)

  Review {
    request,
    found: appraisal.appraise(current, request.job.outage(), request.id),
    better: appraisal.better_dates(current, request),
  }
}

pub fn Review.is_ready(self) -> Bool { @found.obstacle is none and @better is none }

// `loss` is the additional water that some outages lose together. `obstacle` is why they couldn't
// all be approved in one go. It's only a risk if none of them has a worse one.
pub data Together { loss: Int, obstacle: Obstacle? }

pub fn together(current: Plan, outages: [Outage]) -> Together {
  spec whole = current.whole(none)
  spec span = span_of(outages, current.today)
  claim every with_all: Schedule {
    if has_added(whole, outages, with_all) {
      result.loss == range_list(span.first, span.last + 1)
          .sum(day => model.output(whole, day, none) - model.output(with_all, day, none))
        and (result.obstacle is none) == every it in outages {
          model.meets_demand(with_all, it.days, none)
            and model.is_safe(with_all, it.days, none, current.overdue_units())
        }
    }
  }

  days = span_of(outages, current.today)
  before = current.schedule(days)
  after = Schedule { ..before, outages: before.outages + outages }
  prove every day in days.first..=days.last {
    model.output(before, day, none) == model.output(whole, day, none)
  } by {
    model.same_output(before, whole, days, day, none)
  }

  prove every with_all: Schedule {
    if has_added(whole, outages, with_all) {
      model.agree(after, with_all, days) and every day in days.first..=days.last {
        model.output(after, day, none) == model.output(with_all, day, none)
      }
    }
  } by {
    prove model.agree(after, with_all, days)
    prove every day in days.first..=days.last {
      model.output(after, day, none) == model.output(with_all, day, none)
    } by {
      model.same_output(after, with_all, days, day, none)
    }
  }

  overdue = current.overdue_units()
  prove every with_all: Schedule {
    every it in outages {
      if has_added(whole, outages, with_all) {
        model.is_safe(after, it.days, none, overdue)
          == model.is_safe(with_all, it.days, none, overdue)
      }
    }
  } by {
    model.same_safety(after, with_all, it.days, none, overdue)
  }

  obstacles = outages.filter_map(it => obstacle.find(after, it.days, overdue))
  prove obstacles.is_empty() == every it in outages {
    model.meets_demand(after, it.days, none) and model.is_safe(after, it.days, none, overdue)
  }

  Together {
    loss: days.days().sum(day => before.output(day) - after.output(day)),
    obstacle: obstacles.min_by(it => it is :at_risk(_, _)),
  }
}

// Whether `with_all` is the schedule with these outages added.
spec fn has_added(schedule: Schedule, outages: [Outage], with_all: Schedule) -> Bool {
  with_all.units == schedule.units
    and identical(with_all.demand, schedule.demand)
    and with_all.outages == schedule.outages + outages
}

// From the first of the outages' days to the last. Any day will do if there are none.
fn span_of(outages: [Outage], today: Day) -> Span {
  claim every it in outages {
    result.first <= it.days.first and it.days.last <= result.last
  }

  Span {
    first: outages.map(it => it.days.first).min() else today,
    last: outages.map(it => it.days.last).max() else today,
  }
}

// What the manager agrees to, for one request in the list. `revision` stands for the rest of the
// job, so that a long list doesn't have to carry every note.
pub data Listed { id: Text, revision: Int, outage: Outage, loss: Int }

pub fn Listed.of(request: Shutdown, loss: Int) -> Listed {
  Listed { id: request.id, revision: request.revision, outage: request.job.outage(), loss }
}

// What became of a request in the list.
pub type Outcome = approved | left(reason: Text)
