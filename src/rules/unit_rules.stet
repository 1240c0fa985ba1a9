// The rules on the plant's units. Those on removing one that's in use are with the shutdowns' and
// the breakdowns'.
import server/saved_state { Tx }
import ../../share/calendar { Day }
import ../../share/plant { Capacities }
import ../../share/roles
import ../state { SavedUnit, State }

pub fn check_change(before: State, after: State, edit tx: Tx) {
  (role, today) = (roles.with_rank(tx.role), calendar.day_at(tx.now))

  by_manager = tx.keeps_rule(
    "only the manager changes the units",
    after.units.all_changes(before.units, (_, _, _) => role == :manager),
  )
  proved require by_manager

  stage_is_fixed = tx.keeps_rule(
    "a unit never moves to another stage",
    after.units.all_changes(before.units, (_, was, now) => {
      was is none or now is none or was?.stage == now?.stage
    }),
  )
  proved require stage_is_fixed

  past_is_fixed = tx.keeps_rule(
    "days that have gone by keep their units",
    after.units.all_changes(before.units, (_, was, now) => keeps_past_capacities(was, now, today)),
  )
  proved require past_is_fixed

  removal_is_final = tx.keeps_rule(
    "a removed unit never changes again",
    after.units.all_old_rows(before.units, unit => not unit.is_removed()),
  )
  proved require removal_is_final
}

// A unit's row is never deleted, and a new one has no capacity before today.
pub fn keeps_past_capacities(was: SavedUnit?, now: SavedUnit?, today: Day) -> Bool {
  saved = now else return false
  saved.capacities.before(today) == (was?.capacities else Capacities {}).before(today)
}
