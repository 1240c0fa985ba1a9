// The rules about how one shutdown, breakdown or unit may change. Each is given the row as it was,
// which is none for a new one, and as it is now. `State.rules` applies them to every change.
import ../share/calendar { Day, Span, horizon }
import ../share/output { Outage }
import ../share/plant { Capacities }
import ../share/roles { Role }
import ../share/shutdown { Job, Status }
import ./state { SavedBreakdown, SavedEvent, SavedShutdown, SavedStep, SavedUnit, State }

// The manager can approve or decline a job, but has to leave it as it is. Anyone else
// has to be an engineer of its stage.
pub fn may_change(was: SavedShutdown?, now: SavedShutdown?, role: Role) -> Bool {
  changed = now else return false  // A shutdown is canceled, and never removed.
  is_own = role.stage() == changed.stage
  earlier = was else return is_own
  is_decided =
    role == :manager and changed.job == earlier.job and changed.status is :approved | :declined
  changed.stage == earlier.stage and (is_own or is_decided)
}

// A new shutdown isn't covered, since the example's are requested and approved in one change.
pub table may_follow(was: Status, now: Status) -> Bool {
  :canceled | _                      => false
  :declined | :approved or :declined => false  // Its engineer has to ask again first.
  _         | _                      => true
}

// Whether this cuts a shutdown that's under way short, to end today, and does nothing else to it.
pub fn is_early_end(was: SavedShutdown, now: SavedShutdown, today: Day) -> Bool {
  was.status == :approved
    and now.status == :approved
    and now.job == Job { ..was.job, length: now.job.length }
    and now.job.days().last == today
    and today < was.job.days().last
}

// Whether the row is approved for a unit or for dates that it wasn't approved for before. Ending a
// shutdown early is the one change of dates that keeps its approval.
pub fn is_new_approval(was: SavedShutdown?, now: SavedShutdown, today: Day) -> Bool {
  // No unit is ever down on a day that the manager didn't agree to.
  claim if now.status == :approved and not result {
    was is some(agreed)
      and agreed.status == :approved
      and agreed.job.unit_id == now.job.unit_id
      and every day: Day {
        if now.job.days().has(day) { agreed.job.days().has(day) }
      }
  }

  // Nor does a shadow that others count on shrink while it's shown as approved, unless the work is
  // over today.
  claim if now.status == :approved and not result and was is some(agreed) {
    now.job.start == agreed.job.start
      and (now.job.length == agreed.job.length or now.job.days().last == today)
  }

  if now.status != :approved { return false }
  earlier = was else return true
  is_unmoved = earlier.status == :approved and earlier.job.outage() == now.job.outage()
  not is_unmoved and not is_early_end(earlier, now, today)
}

pub fn is_decision(was: SavedShutdown?, now: SavedShutdown, today: Day) -> Bool {
  is_new_approval(was, now, today) or (now.status == :declined and was?.status != :declined)
}

// Once an approved shutdown's first day has gone by, it can only be ended early.
pub fn respects_work_begun(was: SavedShutdown?, now: SavedShutdown?, today: Day) -> Bool {
  earlier = was else return true
  past_outage(was, today) is none or (now is some(saved) and is_early_end(earlier, saved, today))
}

pub fn is_inside_window(job: Job) -> Bool {
  job.earliest.day_number() <= job.days().first and job.days().last <= job.deadline.day_number()
}

// A job can't be put on days that have gone by, and its window can't reach past the horizon.
pub fn has_open_dates(was: SavedShutdown?, now: SavedShutdown, today: Day) -> Bool {
  keeps_days = was is some(earlier)
    and (earlier.job.outage() == now.job.outage() or is_early_end(earlier, now, today))
  (keeps_days or now.job.days().first >= today)
    and (was?.job.deadline == now.job.deadline or now.job.deadline.day_number() <= today + horizon)
}

// The part of an approved shutdown that has already happened.
pub fn past_outage(row: SavedShutdown?, today: Day) -> Outage? {
  saved = try row
  days = saved.job.days()
  if saved.status != :approved or days.first >= today { return none }
  Outage { unit_id: saved.job.unit_id, days: Span { ..days, last: min(days.last, today - 1) } }
}

// A unit's row is never deleted, and a new one has no capacity before today.
pub fn keeps_past_capacities(was: SavedUnit?, now: SavedUnit?, today: Day) -> Bool {
  saved = now else return false
  saved.capacities.before(today) == (was?.capacities else Capacities {}).before(today)
}

// Whether an entry in a shutdown's history says truly how its row changed.
pub fn describes(event: SavedEvent, was: SavedShutdown?, now: SavedShutdown?) -> Bool {
  saved = now else return false
  if event.days != saved.job.days() or event.unit_id != saved.job.unit_id { return false }

  earlier = was else {
    // The example's jobs are requested and approved in one change.
    return (event.deed, saved.status) is (:requested, :requested)
      | (:requested | :approved, :approved)
  }

  step = (earlier.status, saved.status)
  is_moved = saved.job.outage() != earlier.job.outage()
  match event.deed {
    :requested => false
    :moved => is_moved and saved.status == :requested
    :edited => not is_moved and saved.status == earlier.status and saved.job != earlier.job
    :asked_again => not is_moved and step is (:declined, :requested)
    :approved => step is (:requested, :approved)
    :declined => step is (:requested, :declined) and not event.reason.is_blank()
    :withdrawn => step is (:approved, :declined) and not event.reason.is_blank()
    :ended_early => step is (:approved, :approved) and saved.job.length < earlier.job.length
    :canceled =>
      step is (:requested | :approved | :declined, :canceled) and saved.job == earlier.job
  }
}

// A breakdown starts today, or else it's an overrun, and follows a job that's under way on its
// unit.
pub fn is_fair_report(reported: SavedBreakdown, before: State, today: Day) -> Bool {
  if reported.standing != :open { return false }
  job_id = reported.overrun_of else return reported.days.first == today
  before.shutdowns.get(job_id) is some(saved)
    and saved.status == :approved
    and saved.job.days().has(today)
    and saved.job.unit_id == reported.unit_id
    and reported.days.first == saved.job.days().last + 1
}

// Only its last day and its standing can change, and the revision has to go up.
pub fn keeps_report(was: SavedBreakdown, now: SavedBreakdown) -> Bool {
  now == SavedBreakdown { ..was, days: now.days, standing: now.standing, revision: now.revision }
    and now.days.first == was.days.first
    and now.revision > was.revision
}

// Whether a breakdown can be saved with these days today.
pub fn has_fair_days(now: SavedBreakdown, today: Day) -> Bool {
  match now.standing {
    :open => today <= now.days.last <= today + horizon
    :back_in_service => now.days.last == today
    :taken_back => today <= now.days.first
  }
}

// Whether an entry in a breakdown's history says truly how its row changed.
pub fn describes_step(entry: SavedStep, was: SavedBreakdown?, now: SavedBreakdown?) -> Bool {
  saved = now else return false
  if entry.days != saved.days { return false }
  earlier = was else return entry.step == :reported
  earlier.standing == :open and match entry.step {
    :reported => false
    :revised => saved.standing == :open and saved.days != earlier.days
    :back_in_service => saved.standing == :back_in_service
    :taken_back => saved.standing == :taken_back and saved.days == earlier.days
  }
}
