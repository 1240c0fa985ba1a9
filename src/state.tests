// What the tests in rules/ start from. They break each rule on purpose. The mutations never do, so
// nothing else would notice if a rule were weakened or removed.
import ../share/calendar { date_of, march, march_days }
import ../share/samples { always }

// It's 10 March. The plant can spare its pump while demand is 50.
fn sample_state() -> State {
  var sample = State {}
  sample.units.insert("pump", SavedUnit { stage: :intake, name: "Pump", capacities: always(100) })
  sample.units.insert("scrapped", changed_unit(:intake, 8, none))
  for stage in Stage.all {
    capacity: Volume = if stage == :intake { 50 } else { 100 }
    sample.units.insert(stage.name, SavedUnit {
      stage,
      name: stage.label,
      capacities: always(capacity),
    })
  }

  for day in 1..=25 { sample.demand.put(march(day), 50) }
  sample.shutdowns.insert("begun", pump_job(9, :approved))
  sample.shutdowns.insert("agreed", pump_job(15, :approved))
  sample.shutdowns.insert("asked", pump_job(12, :requested))
  sample.shutdowns.insert("late", pump_job(24, :requested))
  sample.shutdowns.insert("lapsed", pump_job(9, :requested))
  sample.shutdowns.insert("refused", pump_job(20, :declined))
  sample.shutdowns.insert("dropped", pump_job(20, :canceled))
  sample.history.insert(("asked", "1"), entry(:requested, march_days(12, 14)))
  sample.units.insert("spare", SavedUnit {
    stage: :filtering,
    name: "Spare",
    capacities: always(5),
  })

  sample.breakdowns.insert("overdue", spare_down(7, 8))
  sample.breakdowns.insert("mended", spare_down(2, 3, :back_in_service))
  sample.breakdowns.insert("mistaken", spare_down(2, 3, :taken_back))
  sample.breakdown_history.insert(("overdue", "1"), step_entry(:reported, march_days(7, 8)))
  sample
}

pub fn spare_down(first: Int, last: Int, standing: Standing = :open) -> SavedBreakdown {
  days = march_days(first, last)
  SavedBreakdown { stage: :filtering, unit_id: "spare", description: "Leak", days, standing }
}

pub fn step_entry(step: Step, days: Span) -> SavedStep {
  SavedStep { at: tenth_of_march(), user_id: "ann", step, days }
}

// A unit whose capacity was 100 until this day of March.
pub fn changed_unit(stage: Stage, day: Int, capacity: Volume?) -> SavedUnit {
  SavedUnit { stage, name: "Unit", capacities: always(100).changed(march(day), capacity) }
}

// A shutdown of the pump, for three days.
pub fn pump_job(first: Int, status: Status) -> SavedShutdown {
  (earliest, deadline, start) = (date_of(march(1)), date_of(march(31)), date_of(march(first)))
  job = Job { title: "Seals", unit_id: "pump", length: 3, earliest, deadline, start }
  SavedShutdown { stage: :intake, job, status }
}

pub fn tenth_of_march() -> Moment { date_of(march(10)).start_of_day() }

pub fn entry(deed: Deed, days: Span) -> SavedEvent {
  SavedEvent {
    at: tenth_of_march(),
    user_id: "ann",
    deed,
    days,
    reason: "It's needed.",
    unit_id: "pump",
  }
}

// Saves a row as a fair change has to, with a new revision and an entry in its history.
pub fn record(edit db: State, id: Str, row: SavedShutdown, deed: Deed) {
  db.shutdowns.put(id, SavedShutdown { ..row, revision: 1 })
  db.history.insert((id, "2"), SavedEvent {
    ..entry(deed, row.job.days()),
    unit_id: row.job.unit_id,
  })
}

// Returns the name of the first rule that this edit breaks, when Ann makes it in this role.
pub fn broken_rule(role: Role, make_edit: fn(edit State)) -> Text? {
  before = sample_state()
  var after = copy before
  var tx = saved_state.fake_tx("ann", tenth_of_march(), role.rank)
  make_edit(edit after)
  saved_state.run_rules(before, after, edit tx)
  tx.broken_rule.map(rule => "{rule.text()}")
}
