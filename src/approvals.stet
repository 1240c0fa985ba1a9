// The manager's decisions.
import calls { Seen }
import server/backend { Tx }
import ../share/calendar
import ../share/cost
import ../share/shutdown { Deed, Reason, Shutdown }
import ../share/wording
import ./access
import ./history
import ./shutdowns
import ./state { SavedShutdown, State }

// `loss` is the cost that the manager was shown. Another team's move can change that, even though
// this shutdown is as it was.
export mutation approve(edit db: State, edit tx: Tx, seen: Seen<Shutdown>, loss: Seen<Int>) {
  id = seen.value.id
  saved = access.shutdown_to_decide(db, tx, id)
  if saved.status != :requested {
    fail calls.invalid("This shutdown has already been {saved.status.name}.")
  }

  seen.check_unchanged(saved.with_id(id))
  current_loss = cost.quote(db.schedule(), saved.job.outage()).loss
  grant(edit db, edit tx, id, saved)
  loss.check_unchanged(
    current_loss,
    "This would now cost {wording.water(current_loss)}. Look again.",
  )
}

// This judges the schedule with the shutdown already in it. A failure then undoes the edit.
pub fn grant(edit db: State, edit tx: Tx, id: Str, saved: SavedShutdown) {
  days = saved.job.days()
  if days.first < calendar.day_at(tx.now) {
    fail calls.invalid("Its start date has gone by, so its engineer has to move it first.")
  }

  history.save(edit db, edit tx, id, SavedShutdown { ..saved, status: :approved }, :approved)
  schedule = db.schedule()
  if not schedule.meets_demand(days) {
    fail calls.invalid("This can't be approved. {wording.demand_problem(schedule, days)}")
  }
}

// Declines a request, or withdraws an approval.
export mutation decline(edit db: State, edit tx: Tx, seen: Seen<Shutdown>, reason: Reason) {
  id = seen.value.id
  saved = access.shutdown_to_decide(db, tx, id)
  shutdowns.check_can_change(saved.with_id(id), calendar.day_at(tx.now))
  if saved.status == :declined {
    fail calls.invalid("This shutdown has already been declined.")
  }

  seen.check_unchanged(saved.with_id(id))
  deed: Deed = if saved.status == :approved { :withdrawn } else { :declined }
  history.save(edit db, edit tx, id, SavedShutdown { ..saved, status: :declined }, deed, reason)
}
