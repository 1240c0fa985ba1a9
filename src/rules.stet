// The rules about how one shutdown may change. Each is given the row as it was, which is none for a
// new one, and as it is now. `State.rules` applies them to every change.
import ../share/calendar { Day, Span }
import ../share/output { Outage }
import ../share/roles { Role }
import ./state { SavedShutdown }

// The manager can decide on a job, but has to leave it as it is, and can't cancel it. Anyone else
// has to be an engineer of its stage.
pub fn may_change(was: SavedShutdown?, now: SavedShutdown?, role: Role) -> Bool {
  changed = now else return false  // A shutdown is canceled, and never removed.
  is_own = role.stage() == changed.stage
  earlier = was else return is_own
  is_decided = role == :manager and changed.job == earlier.job and changed.status != :canceled
  changed.stage == earlier.stage and (is_own or is_decided)
}

// Whether this approves a unit or a day that the row didn't have approved before.
pub fn is_new_approval(was: SavedShutdown?, now: SavedShutdown) -> Bool {
  // No unit is ever down on a day that the manager didn't agree to.
  claim if now.status == :approved and not result {
    was is some(agreed)
      and agreed.status == :approved
      and agreed.job.unit_id == now.job.unit_id
      and every day: Day {
        if now.job.days().has(day) { agreed.job.days().has(day) }
      }
  }

  if now.status != :approved { return false }
  earlier = was else return true
  earlier.status != :approved
    or earlier.job.unit_id != now.job.unit_id
    or not earlier.job.days().covers(now.job.days())
}

pub fn is_decision(was: SavedShutdown?, now: SavedShutdown) -> Bool {
  is_new_approval(was, now) or (now.status == :declined and was?.status != :declined)
}

// The part of an approved shutdown that has already happened.
pub fn past_outage(row: SavedShutdown?, today: Day) -> Outage? {
  saved = try row
  days = saved.job.days()
  if saved.status != :approved or days.first >= today { return none }
  Outage { unit_id: saved.job.unit_id, days: Span { ..days, last: min(days.last, today - 1) } }
}
