// The one query that the planning screens draw from.
import server/backend { Now, User }
import ../share/calendar
import ../share/plan { Plan }
import ../share/roles
import ./access
import ./state { State }

export query current(user: User, now: Now, db: State) -> Plan {
  saved = access.readable(db, user)
  Plan {
    today: calendar.day_at(now),
    role: roles.with_rank(user.role),
    units: saved.unit_list(),
    demand: saved.demand.all().to_map(),
    shutdowns: saved.shutdowns.all().map(row => row.value().with_id(row.key())),
  }
}
