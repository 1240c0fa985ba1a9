// The rules on shutdowns and their history. `was` is a row as it was before the change, which is
// none for a new one, and `now` is the row after it.
import server/saved_state { Checks, Tx }
import ../../share/calendar { Day, Span, horizon }
import ../../share/obstacle
import ../../share/output { Outage }
import ../../share/roles { Role }
import ../../share/shutdown { Job, Status }
import ../state { SavedEvent, SavedShutdown, State }

pub fn check_change(before: State, after: State, edit tx: Tx) {
  check_who_acts(before, after, edit tx)
  check_status_and_dates(before, after, edit tx)
  check_history(before, after, edit tx)

  // No engineer stops another team's unit or frees it, whatever the job is filed under.
  if not tx.skips_proof {
    role = roles.with_rank(tx.role)
    proved require if before.is_valid() and role != :manager {
      every id: Text {
        (was, now) = (before.shutdowns.row(id), after.shutdowns.row(id))
        was == now or (is_on_own_unit(before, was, role) and is_on_own_unit(before, now, role))
      }
    }
  }
}

fn check_who_acts(before: State, after: State, edit tx: Tx) {
  (role, today) = (roles.with_rank(tx.role), calendar.day_at(tx.now))
  is_loading_example = role == :manager and before.is_empty()

  by_own_stage = tx.keeps_rule(
    "engineers change only their own stage's shutdowns",
    after.shutdowns.all_changes(before.shutdowns, (_, was, now) => {
      may_change(was, now, role) or (was is none and is_loading_example)
    }),
  )
  proved require by_own_stage

  manager_decides = tx.keeps_rule(
    "only the manager approves or declines",
    after.shutdowns.all_changes(before.shutdowns, (_, was, now) => {
      role == :manager or not (now is some(saved) and is_decision(was, saved, today))
    }),
  )
  proved require manager_decides
}

fn check_status_and_dates(before: State, after: State, edit tx: Tx) {
  today = calendar.day_at(tx.now)

  status_is_in_order = tx.keeps_rule(
    "a canceled job stays so, and a declined one asks again",
    after.shutdowns.all_changes(before.shutdowns, (_, was, now) => {
      earlier = was else return true
      now is some(saved) and may_follow(earlier.status, saved.status)
    }),
  )
  proved require status_is_in_order

  dates_are_open = tx.keeps_rule(
    "a job is planned between today and the horizon",
    after.shutdowns.all_changes(before.shutdowns, (_, was, now) => {
      saved = now else return true
      has_open_dates(was, saved, today)
    }),
  )
  proved require dates_are_open

  demand_is_met = tx.keeps_rule(
    "no approval leaves output below demand",
    after.shutdowns.all_changes(before.shutdowns, (_, was, now) => {
      saved = now else return true
      not is_new_approval(was, saved, today)
        or obstacle.unmet_demand(after.schedule(today), saved.job.days()) is none
    }),
  )
  proved require demand_is_met

  past_is_fixed = tx.keeps_rule(
    "days that have gone by keep their shutdowns",
    after.shutdowns.all_changes(before.shutdowns, (_, was, now) => {
      past_outage(was, today) == past_outage(now, today)
    }),
  )
  proved require past_is_fixed

  begun_work_stays = tx.keeps_rule(
    "a shutdown that has begun can only be ended early",
    after.shutdowns.all_changes(before.shutdowns, (_, was, now) => {
      respects_work_begun(was, now, today)
    }),
  )
  proved require begun_work_stays
}

fn check_history(before: State, after: State, edit tx: Tx) {
  history_is_fixed = tx.keeps_rule(
    "history is never edited or removed",
    after.history.all_old_rows(before.history, _ => false),
  )
  proved require history_is_fixed

  is_recorded = tx.keeps_rule(
    "each change to a shutdown is in its history",
    after.shutdowns.all_changes(before.shutdowns, (id, _, _) => {
      after.history.count_under(id) > before.history.count_under(id)
    }),
  )
  proved require is_recorded

  entries_are_true = tx.keeps_rule(
    "the history says who did what, and when",
    after.history.all_changes(before.history, ((id, _), _, now) => {
      now is some(event)
        and event.user_id == tx.user_id
        and event.at == tx.now
        and describes(event, before.shutdowns.get(id), after.shutdowns.get(id))
    }),
  )
  proved require entries_are_true

  // Otherwise a job that was moved away and back would look as it did on an old screen.
  revision_rises = tx.keeps_rule(
    "each change to a shutdown raises its revision",
    after.shutdowns.all_changes(before.shutdowns, (_, was, now) => {
      earlier = was else return true
      now is some(saved) and saved.revision > earlier.revision
    }),
  )
  proved require revision_rises
}

// What's true of the rows whoever saved them. It's inline so that the proof in `State.invariants`
// can see that it's enough for `are_valid`.
pub inline fn check_rows(before: State, after: State, edit checks: Checks) {
  has_unit = after.shutdowns.all_new_values(
    before.shutdowns,
    saved => (saved.status == :canceled, saved.job.unit_id, saved.stage),
    ((is_canceled, unit_id, stage)) => is_canceled or after.present_unit(unit_id)?.stage == stage,
  )
  checks.guard_rule("a shutdown's unit is in its stage", has_unit)

  unit_stays = after.units.all_changes(before.units, (id, was, _) => {
    was is none
      or was?.stage == after.present_unit(id)?.stage
      or after.shutdowns.count_by(it => it.unit, id) == 0
  })

  checks.guard_rule("a unit that has shutdowns stays in its stage", unit_stays)

  fits = after.shutdowns.all_new_values(before.shutdowns, saved => saved.job, is_inside_window)
  checks.guard_rule("a job's dates are inside its window", fits)
}

// Who may change a shutdown goes by the stage that it's filed under, so that has to be its unit's.
// A canceled one may have outlasted its unit, and is never changed again.
pub spec fn are_valid(db: State) -> Bool {
  every id: Text {
    if db.shutdowns.row(id) is some(saved) {
      is_inside_window(saved.job)
        and (saved.status == :canceled or db.present_unit(saved.job.unit_id)?.stage == saved.stage)
    }
  }
}

spec fn is_on_own_unit(db: State, row: SavedShutdown?, role: Role) -> Bool {
  if row is some(saved) {
    db.units.row(saved.job.unit_id) is some(unit) and role.stage() == unit.stage
  }
}

// The manager can approve or decline a job, but has to leave it as it is. Anyone else
// has to be an engineer of its stage.
fn may_change(was: SavedShutdown?, now: SavedShutdown?, role: Role) -> Bool {
  changed = now else return false  // A shutdown is canceled, and never removed.
  is_own = role.stage() == changed.stage
  earlier = was else return is_own
  is_decided =
    role == :manager and changed.job == earlier.job and changed.status is :approved | :declined
  changed.stage == earlier.stage and (is_own or is_decided)
}

// A new shutdown isn't covered, since the example's are requested and approved in one change.
table may_follow(was: Status, now: Status) -> Bool {
  :canceled | _                      => false
  :declined | :approved or :declined => false  // Its engineer has to ask again first.
  _         | _                      => true
}

// Whether this cuts a shutdown that's under way short, to end today, and does nothing else to it.
fn is_early_end(was: SavedShutdown, now: SavedShutdown, today: Day) -> Bool {
  was.status == :approved
    and now.status == :approved
    and now.job == Job { ..was.job, length: now.job.length }
    and now.job.days().last == today
    and today < was.job.days().last
}

// Whether the row is approved for a unit or for dates that it wasn't approved for before. Ending a
// shutdown early is the one change of dates that keeps its approval.
pub fn is_new_approval(was: SavedShutdown?, now: SavedShutdown, today: Day) -> Bool {
  // No unit is ever down on a day that the manager didn't agree to.
  claim if now.status == :approved and not result {
    was is some(agreed)
      and agreed.status == :approved
      and agreed.job.unit_id == now.job.unit_id
      and every day: Day {
        if now.job.days().has(day) { agreed.job.days().has(day) }
      }
  }

  // Nor does a shadow that others count on shrink while it's shown as approved, unless the work is
  // over today.
  claim if now.status == :approved and not result and was is some(agreed) {
    now.job.start == agreed.job.start
      and (now.job.length == agreed.job.length or now.job.days().last == today)
  }

  if now.status != :approved { return false }
  earlier = was else return true
  is_unmoved = earlier.status == :approved and earlier.job.outage() == now.job.outage()
  not is_unmoved and not is_early_end(earlier, now, today)
}

fn is_decision(was: SavedShutdown?, now: SavedShutdown, today: Day) -> Bool {
  is_new_approval(was, now, today) or (now.status == :declined and was?.status != :declined)
}

// Once an approved shutdown's first day has gone by, it can only be ended early.
fn respects_work_begun(was: SavedShutdown?, now: SavedShutdown?, today: Day) -> Bool {
  earlier = was else return true
  past_outage(was, today) is none or (now is some(saved) and is_early_end(earlier, saved, today))
}

pub fn is_inside_window(job: Job) -> Bool {
  job.earliest.day_number() <= job.days().first and job.days().last <= job.deadline.day_number()
}

// A job can't be put on days that have gone by, and its window can't reach past the horizon.
pub fn has_open_dates(was: SavedShutdown?, now: SavedShutdown, today: Day) -> Bool {
  keeps_days = was is some(earlier)
    and (earlier.job.outage() == now.job.outage() or is_early_end(earlier, now, today))
  (keeps_days or now.job.days().first >= today)
    and (was?.job.deadline == now.job.deadline or now.job.deadline.day_number() <= today + horizon)
}

// The part of an approved shutdown that has already happened.
pub fn past_outage(row: SavedShutdown?, today: Day) -> Outage? {
  saved = try row
  days = saved.job.days()
  if saved.status != :approved or days.first >= today { return none }
  Outage { unit_id: saved.job.unit_id, days: Span { ..days, last: min(days.last, today - 1) } }
}

// Whether an entry in a shutdown's history says truly how its row changed.
pub fn describes(event: SavedEvent, was: SavedShutdown?, now: SavedShutdown?) -> Bool {
  saved = now else return false
  if event.days != saved.job.days() or event.unit_id != saved.job.unit_id { return false }

  earlier = was else {
    // The example's jobs are requested and approved in one change.
    return (event.deed, saved.status) is (:requested, :requested)
      | (:requested | :approved, :approved)
  }

  step = (earlier.status, saved.status)
  is_moved = saved.job.outage() != earlier.job.outage()
  match event.deed {
    :requested => false
    :moved => is_moved and saved.status == :requested
    :edited => not is_moved and saved.status == earlier.status and saved.job != earlier.job
    :asked_again => not is_moved and step is (:declined, :requested)
    :approved => step is (:requested, :approved)
    :declined => step is (:requested, :declined) and not event.reason.is_blank()
    :withdrawn => step is (:approved, :declined) and not event.reason.is_blank()
    :ended_early => step is (:approved, :approved) and saved.job.length < earlier.job.length
    :canceled =>
      step is (:requested | :approved | :declined, :canceled) and saved.job == earlier.job
  }
}
