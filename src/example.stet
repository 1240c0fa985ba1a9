// A made-up plant, which the manager can load to try the app out.
import calls
import server/backend { Tx }
import ../share/calendar { Day, date_of, horizon }
import ../share/model
import ../share/obstacle
import ../share/plant { Stage, Volume }
import ../share/shutdown { Job, Length }
import ./access
import ./approvals
import ./history
import ./rules/shutdown_rules
import ./rules/unit_rules
import ./state { SavedShutdown, SavedUnit, State }

// `wait` is how many days from today the job starts.
table ExampleJob | title: Str | stage: Stage | unit: Int | wait: Int | length: Length
    | is_approved: Bool {
  membranes | "Replace membranes"        | :salt_removal | 2 | 3  | 8 | true
  impeller  | "Overhaul impeller"        | :intake       | 2 | 3  | 4 | true
  media     | "Renew filter media"       | :filtering    | 3 | 14 | 5 | true
  screens   | "Dredge and clean screens" | :intake       | 4 | 33 | 6 | true
  recovery  | "Service energy recovery"  | :salt_removal | 5 | 35 | 4 | true
  valves    | "Replace backwash valves"  | :filtering    | 1 | 7  | 3 | false
  motor     | "Rewind motor"             | :intake       | 1 | 19 | 3 | false
  bearings  | "Change pump bearings"     | :salt_removal | 4 | 25 | 4 | false
}

export mutation load(edit db: State, edit tx: Tx) {
  access.check_is_manager(tx, "load the example")
  if not db.is_empty() {
    fail calls.invalid("The example can only be loaded into an empty plant.")
  }

  today = calendar.day_at(tx.now)
  add_units(edit db, :intake, "Intake pump", 4, 85_000, today)
  add_units(edit db, :filtering, "Filter bank", 5, 66_000, today)
  add_units(edit db, :salt_removal, "RO train", 6, 50_000, today)
  add_demand(edit db, today)
  spec bare = db
  for example in ExampleJob.all {
    invariant only_adds_jobs(bare, db, old tx)
    invariant (tx.user_id, tx.role, tx.now) == (old tx.user_id, old tx.role, old tx.now)
    invariant history.records_shutdown_changes(old db, db)
    invariant if (old db).is_valid() { db.is_valid() }

    add_job(edit db, edit tx, example)
  }

  // Each approval was checked as it was made. This shows the prover that no later one spoiled it.
  schedule = db.schedule(today)
  jobs = db.shutdowns.all().values()
  for done, saved in jobs {
    invariant every i in 0..done {
      jobs[i].status != :approved or model.meets_demand(schedule, jobs[i].job.days(), none)
    }

    if saved.status == :approved and obstacle.unmet_demand(schedule, saved.job.days()) is not none {
      panic("the example's approved jobs meet its demand")
    }
  }
}

fn unit_id(stage: Stage, number: Int) -> Text { "{stage.name}-{number}" }

fn add_units(edit db: State, stage: Stage, kind: Str, count: Int, capacity: Volume, today: Day) {
  for number in 1..=count {
    invariant every id: Text {
      (was, now) = (old db.units.row(id), db.units.row(id))
      identical(now, was) or (was is none and unit_rules.keeps_past_capacities(none, now, today))
    }

    db.units.insert(
      unit_id(stage, number),
      SavedUnit.added(stage, "{kind} {number}", capacity, today),
    )
  }
}

fn add_demand(edit db: State, today: Day) {
  for wait in 0..180 {
    invariant every day: Day {
      db.demand.row(day) == old db.demand.row(day)
        or (today <= day <= today + horizon and db.demand.row(day) is not none)
    }

    db.demand.put(today + wait, demand_after(wait))
  }
}

// Demand has a weekly rhythm, and a hot spell in the fourth week.
fn demand_after(wait: Int) -> Volume {
  usual = [228_000, 230_000, 231_000, 234_000, 240_000, 238_000, 232_000][wait % 7]
  if 23 <= wait <= 29 { usual + 30_000 } else { usual }
}

// All that has changed is that new shutdowns were added on open dates, with true entries about
// them.
spec fn only_adds_jobs(before: State, after: State, tx: Tx) -> Bool {
  has_only_new_jobs = every id: Text {
    (was, now) = (before.shutdowns.row(id), after.shutdowns.row(id))
    identical(now, was)
      or (was is none
        and now is some(added)
        and shutdown_rules.has_open_dates(none, added, calendar.day_at(tx.now)))
  }

  has_only_new_entries = every key: (Text, Text) {
    (was, now) = (before.history.row(key), after.history.row(key))
    identical(now, was)
      or (was is none
        and before.shutdowns.row(key.0) is none
        and now is some(event)
        and (event.user_id, event.at) == (tx.user_id, tx.now)
        and shutdown_rules.describes(event, none, after.shutdowns.row(key.0)))
  }

  identical(after.units, before.units)
    and identical(after.demand, before.demand)
    and identical(after.breakdowns, before.breakdowns)
    and identical(after.breakdown_history, before.breakdown_history)
    and has_only_new_jobs
    and has_only_new_entries
}

fn add_job(edit db: State, edit tx: Tx, example: ExampleJob) {
  claim (tx.user_id, tx.role, tx.now) == (old tx.user_id, old tx.role, old tx.now)
  claim only_adds_jobs(old db, db, old tx)
  claim history.records_shutdown_changes(old db, db)
  claim if (old db).is_valid() { db.is_valid() }

  today = calendar.day_at(tx.now)
  job = Job {
    title: example.title,
    unit_id: unit_id(example.stage, example.unit),
    length: example.length,
    earliest: date_of(today + 1),
    deadline: date_of(today + 56),
    start: date_of(today + example.wait),
  }

  unit = db.present_unit(job.unit_id) else panic("the example's jobs are on its units")
  saved = SavedShutdown { stage: unit.stage, job }
  id = history.add_shutdown(edit db, edit tx, saved)
  if example.is_approved { approvals.grant(edit db, edit tx, id, saved) }
}
