// The rules on each day's demand.
import server/saved_state { Tx }
import ../../share/calendar { horizon }
import ../../share/roles
import ../state { State }

pub fn check_change(before: State, after: State, edit tx: Tx) {
  (role, today) = (roles.with_rank(tx.role), calendar.day_at(tx.now))

  by_manager_from_today = tx.keeps_rule(
    "only the manager enters demand, and not for the past",
    after.demand.all_changes(before.demand, (day, _, _) => role == :manager and day >= today),
  )
  proved require by_manager_from_today

  // The warning of short days needs each day's demand, and looks no further than the horizon.
  stays_in_view = tx.keeps_rule(
    "demand isn't cleared, or entered past the horizon",
    after.demand.all_changes(before.demand, (day, _, now) => {
      now is not none and day <= today + horizon
    }),
  )
  proved require stays_in_view
}
