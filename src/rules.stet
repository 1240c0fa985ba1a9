// The rules about how one shutdown may change. Each is given the row as it was, which is none for a
// new one, and as it is now. `State.rules` applies them to every change.
import ../share/roles { Role }
import ./state { SavedShutdown }

// Anyone but the stage's own engineer has to leave the job as it is, and can't cancel it.
pub fn is_by_own_engineer(was: SavedShutdown?, now: SavedShutdown?, role: Role) -> Bool {
  changed = now else return false  // A shutdown is canceled, and never removed.
  is_own = role.stage() == changed.stage
  earlier = was else return is_own
  is_left_alone = changed.job == earlier.job and changed.status != :canceled
  changed.stage == earlier.stage and (is_own or is_left_alone)
}
