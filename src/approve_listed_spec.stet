// The specification of `approvals.approve_listed`, with its lemmas. None of this is ever run.
import server/backend { Tx }
import ../share/calendar { Day, Span }
import ../share/model
import ../share/output { Outage, Schedule }
import ../share/plant { Stage }
import ../share/ready { Listed, Outcome }
import ./rules/shutdown_rules
import ./state { State }

// Whether a request is waiting just as the list showed it, on the same unit and dates.
pub spec fn is_waiting_as(db: State, request: Listed, today: Day) -> Bool {
  db.shutdowns.row(request.id) is some(saved)
    and saved.status == :requested
    and saved.revision == request.revision
    and saved.job.outage() == request.outage
    and today <= request.outage.days.first
}

// Whether it's also no dearer than the list said.
pub spec fn stands(db: State, before: Schedule, request: Listed, today: Day) -> Bool {
  is_waiting_as(db, request, today)
    and model.price(before, request.outage.unit_id, request.outage.days).loss <= request.loss
}

// Whether an outage would meet demand, and not be at risk.
pub spec fn fits_safely(schedule: Schedule, outage: Outage, overdue: [Text]) -> Bool {
  model.meets_demand(schedule, outage.days, some(outage.unit_id))
    and model.is_safe(schedule, outage.days, some(outage.unit_id), overdue)
}

// Whether the shutdowns that have changed are just the listed ones that are said to be approved,
// and none is said to be twice.
pub spec fn is_true_reply(
  before: State,
  after: State,
  listed: [Listed],
  outcomes: [Outcome],
) -> Bool {
  outcomes.size <= listed.size
    and (every id: Text {
      identical(after.shutdowns.row(id), before.shutdowns.row(id))
        or any i in 0..outcomes.size { listed[i].id == id and outcomes[i] == :approved }
    })
    and every i in 0..outcomes.size {
      if outcomes[i] == :approved {
        after.shutdowns.row(listed[i].id)?.status == :approved
          and every j in 0..i { outcomes[j] != :approved or listed[j].id != listed[i].id }
      }
    }
}

// All that has changed is that some requests were approved as they stood, each with one true entry
// in its history.
pub spec fn only_approves(before: State, after: State, tx: Tx) -> Bool {
  has_only_approvals = every id: Text {
    (was, now) = (before.shutdowns.row(id), after.shutdowns.row(id))
    added = after.history.count_in(:under(id)) - before.history.count_in(:under(id))
    (identical(now, was) and added == 0)
      or (added == 1
        and was is some(asked)
        and now is some(saved)
        and (asked.status, saved.status) == (:requested, :approved)
        and (saved.stage, saved.job) == (asked.stage, asked.job)
        and saved.revision > asked.revision)
  }

  has_only_new_entries = every key: (Text, Text) {
    (was, now) = (before.history.row(key), after.history.row(key))
    identical(now, was)
      or (was is none
        and now is some(event)
        and (event.user_id, event.at, event.deed) == (tx.user_id, tx.now, :approved)
        and shutdown_rules.describes(
          event,
          before.shutdowns.row(key.0),
          after.shutdowns.row(key.0),
        ))
  }

  identical(after.units, before.units)
    and identical(after.demand, before.demand)
    and identical(after.breakdowns, before.breakdowns)
    and identical(after.breakdown_history, before.breakdown_history)
    and has_only_approvals
    and has_only_new_entries
}

// An outage that fits leaves every other day as it was, and never makes room for another.
pub proof fn keeps_verdicts(before: Schedule, added: Outage, after: Schedule) {
  require after.units == before.units and identical(after.demand, before.demand)
  require after.outages == before.outages + [added] and model.meets_demand(after, added.days, none)
  claim every days: Span {
    if model.meets_demand(before, days, none) { model.meets_demand(after, days, none) }
  }

  claim every other: Outage {
    if model.meets_demand(after, other.days, some(other.unit_id)) {
      model.meets_demand(before, other.days, some(other.unit_id))
    }
  }

  prove every day: Day {
    if not added.days.has(day) {
      model.output(after, day, none) == model.output(before, day, none)
    }
  } by {
    model.same_output(before, after, Span { first: day, last: day }, day, none)
  }

  prove every day: Day {
    every unit_id: Text {
      model.output(after, day, some(unit_id)) <= model.output(before, day, some(unit_id))
    }
  } by {
    prove every stage: Stage {
      model.capacity(after, stage, day, some(unit_id))
        <= model.capacity(before, stage, day, some(unit_id))
    }
  }
}

// The same goes for one that's safe, with the overdue units down.
pub proof fn keeps_safety(before: Schedule, added: Outage, after: Schedule, overdue: [Text]) {
  require after.units == before.units and identical(after.demand, before.demand)
  require after.outages == before.outages + [added]
    and model.is_safe(after, added.days, none, overdue)
  claim every days: Span {
    if model.is_safe(before, days, none, overdue) { model.is_safe(after, days, none, overdue) }
  }

  claim every other: Outage {
    if model.is_safe(after, other.days, some(other.unit_id), overdue) {
      model.is_safe(before, other.days, some(other.unit_id), overdue)
    }
  }
}

// So a schedule that's kept up along the way is as good as one that's built afterward.
pub proof fn any_schedule_will_do(db: State, kept: Schedule, today: Day, overdue: [Text]) {
  require db.is_scheduled_as(kept, today)
  claim every built: Schedule {
    every days: Span {
      every also_down: Text? {
        if db.is_scheduled_as(built, today) {
          model.meets_demand(built, days, also_down) == model.meets_demand(kept, days, also_down)
        }
      }
    }
  } by {
    prove every day in days.first..=days.last {
      model.is_short(built, day, also_down) == model.is_short(kept, day, also_down)
    } by {
      model.same_output(built, kept, days, day, also_down)
    }
  }

  claim every built: Schedule {
    every days: Span {
      every also_down: Text? {
        if db.is_scheduled_as(built, today) {
          model.is_safe(built, days, also_down, overdue)
            == model.is_safe(kept, days, also_down, overdue)
        }
      }
    }
  } by {
    model.same_safety(built, kept, days, also_down, overdue)
  }
}
