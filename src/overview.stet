// The one query that the planning screens draw from.
import server/backend { Now, User }
import ../share/appraisal
import ../share/calendar { Day }
import ../share/model
import ../share/output { Schedule }
import ../share/plan { Plan }
import ../share/roles
import ../share/shutdown { Job }
import ./access
import ./state { State }

// Whether a plan is today's, with all of the saved units, demand, shutdowns and breakdowns, and no
// others.
pub spec fn is_up_to_date(shown: Plan, db: State, today: Day) -> Bool {
  shown.today == today
    and db.has_plant(shown.units, shown.demand)
    and (every it in shown.breakdowns { db.breakdowns.row(it.id)?.with_id(it.id) == it })
    and (every id: Text {
      if db.breakdowns.row(id) is some(saved) { shown.breakdowns.has(saved.with_id(id)) }
    })
    and (every it in shown.shutdowns { db.is_saved_as(it) })
    and every id: Text {
      if db.shutdowns.row(id) is some(saved) { shown.shutdowns.has(saved.with_id(id)) }
    }
}

export query current(user: User, now: Now, db: State) -> Plan {
  claim succeeds and is_up_to_date(result, db, calendar.day_at(now))
  claim succeeds and result.shutdowns.size == db.shutdowns.size()

  saved = access.readable(db, user)
  Plan {
    today: calendar.day_at(now),
    role: roles.with_rank(user.role),
    units: saved.unit_list(),
    demand: saved.demand.all().to_map(),
    shutdowns: saved.shutdowns.all().map(row => row.value().with_id(row.key())),
    breakdowns: saved.breakdown_list(),
  }
}

// The page and the server put the same price on a job that hasn't been approved.
pub proof fn page_agrees_with_server(
  shown: Plan,
  db: State,
  schedule: Schedule,
  id: Text,
  job: Job,
) {
  require is_up_to_date(shown, db, shown.today) and db.is_scheduled_as(schedule, shown.today)
  require db.shutdowns.row(id)?.status != :approved
  claim appraisal.true_price(shown, job.outage(), id)
    == model.price(schedule, job.unit_id, job.days())

  model.same_price(shown.whole(id), schedule, job.days(), job.unit_id, job.days())
}
