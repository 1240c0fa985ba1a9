// The manager's decisions.
import calls { Seen }
import server/backend { Tx }
import ../share/appraisal
import ../share/calendar { Day, Span }
import ../share/cost
import ../share/model
import ../share/obstacle
import ../share/output { Outage, Schedule }
import ../share/plan { Plan }
import ../share/plant { Stage }
import ../share/ready { Listed, Outcome }
import ../share/roles
import ../share/shutdown { Deed, Job, Reason, Shutdown }
import ../share/wording
import ./access
import ./approve_listed_spec as list_spec
import ./history
import ./overview
import ./shutdowns
import ./state { SavedShutdown, State }

const start_has_gone_by = "Its start date has gone by, so its engineer has to move it first."

// `loss` is the cost that the manager was shown. Another team's move can change that, even though
// this shutdown is as it was.
export mutation approve(edit db: State, edit tx: Tx, seen: Seen<Shutdown>, loss: Seen<Int>) {
  // It's accepted just when a screen that's up to date says that it fits, and at that screen's
  // cost.
  claim every shown: Plan {
    if overview.is_up_to_date(shown, old db, calendar.day_at(old tx.now)) {
      price = appraisal.true_price(shown, seen.value.job.outage(), seen.value.id)
      succeeds
        == (roles.with_rank(old tx.role) == :manager
          and shown.shutdowns.has(seen.value)
          and seen.value.phase(calendar.day_at(old tx.now)) == :waiting
          and price.verdict == :fits
          and price.loss == loss.value)
    }
  }

  claim if succeeds { db.has_saved(seen.value.id, seen.value.job, :approved) }
  claim db.shutdowns.differs_only_at(old db.shutdowns, seen.value.id)

  id = seen.value.id
  saved = access.shutdown_to_decide(db, tx, id)
  if saved.status != :requested {
    fail calls.invalid("This shutdown has already been {saved.status.name}.")
  }

  seen.check_unchanged(saved.with_id(id))
  today = calendar.day_at(tx.now)
  schedule = db.schedule(today)
  current_loss = cost.quote(schedule, saved.job.outage()).loss
  prove every shown: Plan {
    if overview.is_up_to_date(shown, db, today) {
      appraisal.true_price(shown, saved.job.outage(), id)
        == model.price(schedule, saved.job.unit_id, saved.job.days())
    }
  } by {
    overview.page_agrees_with_server(shown, db, schedule, id, saved.job)
  }

  grant(edit db, edit tx, id, saved)
  loss.check_unchanged(
    current_loss,
    "This would now cost {wording.water(current_loss)}. Look again.",
  )
}

// This judges the schedule with the shutdown already in it. A failure then undoes the edit.
pub fn grant(edit db: State, edit tx: Tx, id: Str, saved: SavedShutdown) {
  claim every before: Schedule {
    if (old db).is_scheduled_as(before, calendar.day_at(old tx.now))
        and (old db.shutdowns.row(id))?.status != :approved {
      succeeds
        == (saved.job.days().first >= calendar.day_at(old tx.now)
          and model.price(before, saved.job.unit_id, saved.job.days()).verdict == :fits)
    }
  }

  (days, today) = (saved.job.days(), calendar.day_at(tx.now))
  if days.first < today { fail calls.invalid(start_has_gone_by) }

  history.save_shutdown(
    edit db,
    edit tx,
    id,
    SavedShutdown { ..saved, status: :approved },
    :approved,
  )
  schedule = db.schedule(today)
  proof approval_adds_outage(old db, db, schedule, id, saved.job, today)
  if obstacle.unmet_demand(schedule, days) is some(found) {
    fail calls.invalid("This can't be approved. {wording.obstacle_text(found)}")
  }
}

// Approves the requests in the manager's list, in its order, and says what became of each.
export mutation approve_listed(edit db: State, edit tx: Tx, listed: List<Listed>) -> List<Outcome> {
  claim succeeds == (roles.with_rank(old tx.role) == :manager)
  claim if succeeds {
    result.size == listed.size and list_spec.is_true_reply(old db, db, listed, result)
  }

  claim list_spec.only_approves(old db, db, old tx)

  // Once the whole list is in, none that was approved would have a short day if the overdue units
  // stayed down.
  spec overdue_before = (old db).overdue_units(calendar.day_at(old tx.now))
  claim if succeeds {
    every after: Schedule {
      every i, request in listed {
        if db.is_scheduled_as(after, calendar.day_at(old tx.now)) and result[i] == :approved {
          model.is_safe(after, request.outage.days, none, overdue_before)
        }
      }
    }
  }

  // A request is approved only if it's as listed, and no dearer on a screen that was up to date
  // just before. Such a request is left only if it wouldn't meet demand beside those that weren't,
  // or would be at risk.
  claim if succeeds {
    every shown: Plan {
      if overview.is_up_to_date(shown, old db, calendar.day_at(old tx.now)) {
        every i, request in listed {
          stands = list_spec.is_waiting_as(old db, request, calendar.day_at(old tx.now))
            and appraisal.true_price(shown, request.outage, request.id).loss <= request.loss
          if result[i] == :approved {
            stands
          } else if stands and db.shutdowns.row(request.id)?.status != :approved {
            every after: Schedule {
              if db.is_scheduled_as(after, calendar.day_at(old tx.now)) {
                not list_spec.fits_safely(after, request.outage, overdue_before)
              }
            }
          }
        }
      }
    }
  }

  access.check_is_manager(tx, "approve or decline a shutdown")
  today = calendar.day_at(tx.now)
  (before, overdue) = (db.schedule(today), db.overdue_units(today))
  prove every shown: Plan {
    every request in listed {
      if overview.is_up_to_date(shown, db, today) and list_spec.is_waiting_as(db, request, today) {
        appraisal.true_price(shown, request.outage, request.id)
          == model.price(before, request.outage.unit_id, request.outage.days)
      }
    }
  } by {
    if db.shutdowns.row(request.id) is some(saved) {
      overview.page_agrees_with_server(shown, db, before, request.id, saved.job)
    }
  }

  var outcomes = List<Outcome>(), so_far = copy before
  for done, request in listed {
    invariant (tx.user_id, tx.role, tx.now) == (old tx.user_id, old tx.role, old tx.now)
    invariant outcomes.size == done and db.is_scheduled_as(so_far, today)
    invariant list_spec.only_approves(old db, db, old tx)
    invariant list_spec.is_true_reply(old db, db, listed, outcomes)
    invariant every i in 0..done {
      if outcomes[i] == :approved {
        list_spec.stands(old db, before, listed[i], today)
          and model.meets_demand(so_far, listed[i].outage.days, none)
          and model.is_safe(so_far, listed[i].outage.days, none, overdue)
      } else if list_spec.stands(db, before, listed[i], today) {
        not list_spec.fits_safely(so_far, listed[i].outage, overdue)
      }
    }

    outcomes.push(approve_or_leave(edit db, edit tx, before, edit so_far, overdue, request))
  }

  proof list_spec.any_schedule_will_do(db, so_far, today, overdue)
  outcomes
}

// The cost is compared on `before`, which has none of the list's approvals. Demand is judged on
// `so_far`, which has them, since requests that each fit may not fit together.
fn approve_or_leave(
  edit db: State,
  edit tx: Tx,
  before: Schedule,
  edit so_far: Schedule,
  overdue: [Text],
  request: Listed,
) -> Outcome {
  proved require db.is_scheduled_as(so_far, calendar.day_at(tx.now))
  claim db.is_scheduled_as(so_far, calendar.day_at(old tx.now))
  claim (tx.user_id, tx.role, tx.now) == (old tx.user_id, old tx.role, old tx.now)
  claim list_spec.only_approves(old db, db, old tx)
  claim db.shutdowns.differs_only_at(old db.shutdowns, request.id)
  claim (result == :approved)
    == (list_spec.stands(old db, before, request, calendar.day_at(old tx.now))
      and list_spec.fits_safely(old so_far, request.outage, overdue))
  claim if result == :approved {
    db.shutdowns.row(request.id)?.status == :approved
      and model.meets_demand(so_far, request.outage.days, none)
      and model.is_safe(so_far, request.outage.days, none, overdue)
  } else {
    identical(db, old db)
  }

  // What met demand still does, what was safe still is, and what didn't fit still doesn't.
  claim every days: Span {
    if model.meets_demand(old so_far, days, none) { model.meets_demand(so_far, days, none) }
  }

  claim every days: Span {
    if model.is_safe(old so_far, days, none, overdue) { model.is_safe(so_far, days, none, overdue) }
  }

  claim every other: Outage {
    if list_spec.fits_safely(so_far, other, overdue) {
      list_spec.fits_safely(old so_far, other, overdue)
    }
  }

  saved = db.shutdowns.get(request.id) else return :left("There's no such shutdown.")
  if saved.status != :requested { return :left("It has already been {saved.status.name}.") }

  outage = saved.job.outage()
  if saved.revision != request.revision or outage != request.outage {
    return :left("It has changed since the list was opened.")
  }

  if outage.days.first < calendar.day_at(tx.now) { return :left(start_has_gone_by) }

  stopped = so_far.with_outage(outage)
  proof model.same_safety_once_added(so_far, stopped, outage, overdue)
  if obstacle.find(stopped, outage.days, overdue) is some(found) {
    lead = if found is :at_risk(_, _) { "It's at risk." } else { "It no longer fits." }
    return :left("{lead} {wording.obstacle_text(found)}")
  }

  loss = cost.quote(before, outage).loss
  if loss > request.loss { return :left("It would now cost {wording.water(loss)}.") }

  approved = SavedShutdown { ..saved, status: :approved }
  history.save_shutdown(edit db, edit tx, request.id, approved, :approved)
  proof list_spec.keeps_verdicts(so_far, outage, stopped)
  proof list_spec.keeps_safety(so_far, outage, stopped, overdue)
  so_far = stopped
  :approved
}

// Declines a request, or withdraws an approval.
export mutation decline(edit db: State, edit tx: Tx, seen: Seen<Shutdown>, reason: Reason) {
  claim succeeds
    == (roles.with_rank(old tx.role) == :manager
      and (old db).is_saved_as(seen.value)
      and seen.value.status != :declined
      and seen.value.can_change(calendar.day_at(old tx.now)))
  claim if succeeds { db.has_saved(seen.value.id, seen.value.job, :declined) }
  claim db.shutdowns.differs_only_at(old db.shutdowns, seen.value.id)

  id = seen.value.id
  saved = access.shutdown_to_decide(db, tx, id)
  shutdowns.check_can_change(saved.with_id(id), calendar.day_at(tx.now))
  if saved.status == :declined {
    fail calls.invalid("This shutdown has already been declined.")
  }

  seen.check_unchanged(saved.with_id(id))
  deed: Deed = if saved.status == :approved { :withdrawn } else { :declined }
  history.save_shutdown(
    edit db,
    edit tx,
    id,
    SavedShutdown { ..saved, status: :declined },
    deed,
    reason,
  )
}

// So judging the schedule after an approval is the same as pricing the job before it.
proof fn approval_adds_outage(
  was: State,
  now: State,
  after: Schedule,
  id: Text,
  job: Job,
  today: Day,
) {
  require identical(now.units, was.units) and identical(now.demand, was.demand)
  require identical(now.breakdowns, was.breakdowns)
  require now.shutdowns.differs_only_at(was.shutdowns, id) and now.has_saved(id, job, :approved)
  require now.is_scheduled_as(after, today)

  spec days = job.days()
  claim every before: Schedule {
    if was.is_scheduled_as(before, today) and was.shutdowns.row(id)?.status != :approved {
      every day in days.first..=days.last {
        model.is_short(after, day, none) == model.is_short(before, day, some(job.unit_id))
      }
    }
  } by {
    prove every day in days.first..=days.last {
      model.is_short(after, day, none) == model.is_short(before, day, some(job.unit_id))
    } by {
      prove now.shutdowns.row(id) is some(saved) and saved.job.stops(job.unit_id, day)
      prove model.is_down(after, job.unit_id, day)
      prove every unit_id: Text {
        if model.is_down(before, unit_id, day) { model.is_down(after, unit_id, day) }
      }

      prove every unit_id: Text {
        if unit_id != job.unit_id and model.is_down(after, unit_id, day) {
          model.is_down(before, unit_id, day)
        }
      }

      prove after.units == before.units
      prove every stage: Stage {
        model.capacity(after, stage, day, none)
          == model.capacity(before, stage, day, some(job.unit_id))
      }
    }
  }
}
