// These tests break each rule in `State.rules` on purpose. The mutations never do, so nothing else
// would notice if a rule were weakened or removed.
import ../share/calendar { date_of, march, march_days }
import ../share/samples { always }

// It's 10 March. The plant can spare its pump while demand is 50.
fn sample_state() -> State {
  var sample = State {}
  sample.units.insert("pump", SavedUnit { stage: :intake, name: "Pump", capacities: always(100) })
  sample.units.insert("scrapped", changed_unit(:intake, 8, none))
  for stage in Stage.all {
    capacity: Volume = if stage == :intake { 50 } else { 100 }
    sample.units.insert(stage.name, SavedUnit {
      stage,
      name: stage.label,
      capacities: always(capacity),
    })
  }

  for day in 1..=25 { sample.demand.put(march(day), 50) }
  sample.shutdowns.insert("begun", pump_job(9, :approved))
  sample.shutdowns.insert("agreed", pump_job(15, :approved))
  sample.shutdowns.insert("asked", pump_job(12, :requested))
  sample.shutdowns.insert("late", pump_job(24, :requested))
  sample.shutdowns.insert("lapsed", pump_job(9, :requested))
  sample.shutdowns.insert("refused", pump_job(20, :declined))
  sample.shutdowns.insert("dropped", pump_job(20, :canceled))
  sample.history.insert(("asked", "1"), entry(:requested, march_days(12, 14)))
  sample.units.insert("spare", SavedUnit {
    stage: :filtering,
    name: "Spare",
    capacities: always(5),
  })

  sample.breakdowns.insert("overdue", spare_down(7, 8))
  sample.breakdowns.insert("mended", spare_down(2, 3, :back_in_service))
  sample.breakdowns.insert("mistaken", spare_down(2, 3, :taken_back))
  sample.breakdown_history.insert(("overdue", "1"), step_entry(:reported, march_days(7, 8)))
  sample
}

fn spare_down(first: Int, last: Int, standing: Standing = :open) -> SavedBreakdown {
  days = march_days(first, last)
  SavedBreakdown { stage: :filtering, unit_id: "spare", description: "Leak", days, standing }
}

fn step_entry(step: Step, days: Span) -> SavedStep {
  SavedStep { at: tenth_of_march(), user_id: "ann", step, days }
}

fn record_step(edit db: State, id: Str, row: SavedBreakdown, step: Step) {
  db.breakdowns.put(id, SavedBreakdown { ..row, revision: 1 })
  db.breakdown_history.insert((id, "2"), step_entry(step, row.days))
}

// A unit whose capacity was 100 until this day of March.
fn changed_unit(stage: Stage, day: Int, capacity: Volume?) -> SavedUnit {
  SavedUnit { stage, name: "Unit", capacities: always(100).changed(march(day), capacity) }
}

// A shutdown of the pump, for three days.
fn pump_job(first: Int, status: Status) -> SavedShutdown {
  (earliest, deadline, start) = (date_of(march(1)), date_of(march(31)), date_of(march(first)))
  job = Job { title: "Seals", unit_id: "pump", length: 3, earliest, deadline, start }
  SavedShutdown { stage: :intake, job, status }
}

fn tenth_of_march() -> Moment { date_of(march(10)).start_of_day() }

fn entry(deed: Deed, days: Span) -> SavedEvent {
  SavedEvent {
    at: tenth_of_march(),
    user_id: "ann",
    deed,
    days,
    reason: "It's needed.",
    unit_id: "pump",
  }
}

// Saves a row as a fair change has to, with a new revision and an entry in its history.
fn record(edit db: State, id: Str, row: SavedShutdown, deed: Deed) {
  db.shutdowns.put(id, SavedShutdown { ..row, revision: 1 })
  db.history.insert((id, "2"), SavedEvent {
    ..entry(deed, row.job.days()),
    unit_id: row.job.unit_id,
  })
}

// Returns the name of the first rule that this edit breaks, when Ann makes it in this role.
fn broken_rule(role: Role, make_edit: fn(edit State)) -> Text? {
  before = sample_state()
  var after = copy before
  var tx = saved_state.fake_tx("ann", tenth_of_march(), role.rank)
  make_edit(edit after)
  saved_state.run_rules(before, after, edit tx)
  tx.broken_rule.map(rule => "{rule.text()}")
}

test "only the manager sets someone else's name" {
  expect broken_rule(:observer, db => db.names.put("ann", "Ann")) is none
  expect broken_rule(:manager, db => db.names.put("bo", "Bo")) is none
  expect broken_rule(:intake_engineer, db => db.names.put("bo", "Bo")) is not none
}

test "an invitation has to be from someone who is a manager" {
  expect broken_rule(:manager, db => db.invited_by.put("bo", "nobody"))
    == "an invitation doesn't outlast its sender's being a manager"
}

test "only the manager changes the units" {
  larger = changed_unit(:intake, 10, 200)
  expect broken_rule(:manager, db => db.units.put("pump", larger)) is none
  expect broken_rule(each(:observer, :intake_engineer), db => db.units.put("pump", larger))
    == "only the manager changes the units"
}

test "a unit never moves to another stage, even if it has no shutdowns" {
  moved = SavedUnit { stage: :intake, name: "Filtering", capacities: always(100) }
  expect broken_rule(:manager, db => db.units.put("filtering", moved))
    == "a unit never moves to another stage"
  expect broken_rule(:manager, db => db.units.put("filtering", changed_unit(:filtering, 10, none)))
    is none
}

test "days that have gone by keep their units" {
  rule = "days that have gone by keep their units"
  capacity: Volume? = each(some(0), some(200), none)
  (today, yesterday) =
    (changed_unit(:filtering, 10, capacity), changed_unit(:filtering, 9, capacity))
  expect broken_rule(:manager, db => db.units.put("filtering", today)) is none
  expect broken_rule(:manager, db => db.units.put("filtering", yesterday)) == rule
  expect broken_rule(:manager, db => db.units.remove(each("filtering", "scrapped"))) == rule
}

test "a new unit has no capacity before today" {
  added = SavedUnit.added(:intake, "New", 5, march(10))
  expect broken_rule(:manager, db => db.units.put("new", added)) is none
  backdated = each(SavedUnit.added(:intake, "New", 5, march(9)), changed_unit(:intake, 10, 5))
  expect broken_rule(:manager, db => db.units.put("new", backdated))
    == "days that have gone by keep their units"
}

test "a removed unit never changes again, and takes no shutdown" {
  var revived = changed_unit(:intake, 8, none), job = pump_job(20, :requested)
  revived.capacities = revived.capacities.changed(march(10), 100)
  expect broken_rule(:manager, db => db.units.put("scrapped", revived))
    == "a removed unit never changes again"
  job.job.unit_id = "scrapped"
  expect broken_rule(:intake_engineer, db => record(edit db, "new", job, :requested))
    == "a shutdown's unit is in its stage"
}

test "only the manager enters demand, and not for the past" {
  rule = "only the manager enters demand, and not for the past"
  expect broken_rule(:manager, db => db.demand.put(march(10), 5)) is none
  expect broken_rule(:manager, db => db.demand.put(march(9), 5)) == rule
  expect broken_rule(:intake_engineer, db => db.demand.put(march(10), 5)) == rule
}

test "demand isn't cleared, or entered past the horizon" {
  rule = "demand isn't cleared, or entered past the horizon"
  expect broken_rule(:manager, db => db.demand.put(march(740), 5)) is none
  expect broken_rule(:manager, db => db.demand.put(march(741), 5)) == rule
  expect broken_rule(:manager, db => db.demand.remove(march(16))) == rule
}

test "engineers change only their own stage's shutdowns" {
  rule = "engineers change only their own stage's shutdowns"
  (id, row, deed) = each(
    ("new", pump_job(20, :requested), Deed.requested),
    ("asked", pump_job(20, :requested), Deed.moved),
    ("asked", pump_job(12, :canceled), Deed.canceled),
  )

  expect broken_rule(:intake_engineer, db => record(edit db, id, row, deed)) is none
  outsider: Role = each(:observer, :filtering_engineer, :manager)
  expect broken_rule(outsider, db => record(edit db, id, row, deed)) == rule
  expect broken_rule(outsider, db => db.shutdowns.remove("asked")) == rule
}

test "an outsider can't turn an approved job back into a request" {
  expect broken_rule(
    each(:filtering_engineer, :manager),
    db => db.shutdowns.put("agreed", pump_job(15, :requested)),
  ) == "engineers change only their own stage's shutdowns"
}

test "the manager can add the example's shutdowns only while the plant is empty" {
  added = pump_job(20, :requested)
  var after = State {}, tx = saved_state.fake_tx("ann", tenth_of_march(), Role.manager.rank)
  after.units.insert("pump", SavedUnit.added(:intake, "Pump", 100, march(10)))
  record(edit after, "new", added, :requested)
  saved_state.run_rules(State {}, after, edit tx)
  expect tx.broken_rule is none
  expect broken_rule(:manager, db => record(edit db, "new", added, :requested))
    == "engineers change only their own stage's shutdowns"
}

test "a shutdown can't be passed off as another stage's" {
  disguised = SavedShutdown { ..pump_job(12, :requested), stage: :filtering }
  expect broken_rule(:filtering_engineer, db => record(edit db, "new", disguised, :requested))
    == "a shutdown's unit is in its stage"
  expect broken_rule(:filtering_engineer, db => record(edit db, "asked", disguised, :edited))
    == "engineers change only their own stage's shutdowns"
  expect broken_rule(:manager, db => db.units.put("pump", changed_unit(:intake, 10, none)))
    == "a unit that has shutdowns stays in its stage"
}

test "history is never edited or removed" {
  expect broken_rule(:manager, db => db.history.remove(("asked", "1")))
    == "history is never edited or removed"
  expect broken_rule(:filtering_engineer, db => db.breakdown_history.remove(("overdue", "1")))
    == "history is never edited or removed"
}

test "only the manager approves or declines" {
  (status, deed) = each((Status.approved, Deed.approved), (Status.declined, Deed.declined))
  decided = pump_job(12, status)
  expect broken_rule(:manager, db => record(edit db, "asked", decided, deed)) is none
  expect broken_rule(:intake_engineer, db => db.shutdowns.put(each("asked", "new"), decided))
    == "only the manager approves or declines"
}

test "an approval doesn't follow its job to other days, or to another unit" {
  var changed = pump_job(15, :approved)
  match each(1..=5) {
    1 => changed = pump_job(14, :approved)
    2 => changed.job.length = 4
    3 => changed.job.length = 2
    4 => changed.job = Job { ..changed.job, start: date_of(march(16)), length: 1 }
    else => changed.job.unit_id = "intake"
  }

  expect broken_rule(:intake_engineer, db => db.shutdowns.put("agreed", changed))
    == "only the manager approves or declines"
}

test "no approval leaves output below demand" {
  rule = "no approval leaves output below demand"
  expect broken_rule(:manager, db => {
    db.demand.put(march(14), 51)
    db.shutdowns.put("asked", pump_job(12, :approved))
  }) == rule

  // The 26th has no demand.
  expect broken_rule(:manager, db => db.shutdowns.put("late", pump_job(24, :approved))) == rule
}

test "a canceled job stays so, and a declined one asks again" {
  rule = "a canceled job stays so, and a declined one asks again"
  (asked, agreed) = (pump_job(20, :requested), pump_job(20, :approved))
  expect broken_rule(:intake_engineer, db => record(edit db, "refused", asked, :asked_again))
    is none
  expect broken_rule(:manager, db => db.shutdowns.put(each("refused", "dropped"), agreed)) == rule
  expect broken_rule(:intake_engineer, db => db.shutdowns.put("dropped", asked)) == rule
  expect broken_rule(:intake_engineer, db => db.shutdowns.put("dropped", pump_job(21, :canceled)))
    == rule
}

test "a job is planned between today and the horizon" {
  rule = "a job is planned between today and the horizon"
  (id, deed) = each(("new", Deed.requested), ("asked", Deed.moved))
  var row = pump_job(10, :requested)
  row.job.deadline = date_of(march(740))
  expect broken_rule(:intake_engineer, db => record(edit db, id, row, deed)) is none
  row.job.deadline = date_of(march(741))
  expect broken_rule(:intake_engineer, db => db.shutdowns.put(id, row)) == rule
  expect broken_rule(:intake_engineer, db => db.shutdowns.put(id, pump_job(9, :requested))) == rule
}

test "days that have gone by keep their shutdowns" {
  undone = pump_job(9, each(:requested, :canceled))
  expect broken_rule(:intake_engineer, db => db.shutdowns.put("begun", undone))
    == "days that have gone by keep their shutdowns"
}

test "a job's dates are inside its window" {
  var row = pump_job(20, :requested)
  row.job = Job { ..row.job, earliest: date_of(march(20)), deadline: date_of(march(22)) }
  expect broken_rule(:intake_engineer, db => record(edit db, "asked", row, :moved)) is none
  row.job.start = date_of(march(each(19, 21)))
  expect broken_rule(:intake_engineer, db => record(edit db, "asked", row, :moved))
    == "a job's dates are inside its window"
}

test "a shutdown that has begun can be ended today, and not changed in any other way" {
  var changed = pump_job(9, :approved)
  changed.job.length = 2
  expect broken_rule(:intake_engineer, db => record(edit db, "begun", changed, :ended_early))
    is none

  changed.job.length = 1  // That would end it yesterday.
  expect broken_rule(:intake_engineer, db => db.shutdowns.put("begun", changed))
    == "only the manager approves or declines"

  changed.job = Job { ..changed.job, length: 3, title: "Something else" }
  expect broken_rule(:intake_engineer, db => db.shutdowns.put("begun", changed))
    == "a shutdown that has begun can only be ended early"
}

test "each change to a shutdown is in its own history, and raises its revision" {
  moved = pump_job(13, :requested)
  expect broken_rule(:intake_engineer, db => db.shutdowns.put(each("new", "asked"), moved))
    == "each change to a shutdown is in its history"
  expect broken_rule(:intake_engineer, db => {
    record(edit db, "new", moved, :requested)
    db.shutdowns.put("asked", SavedShutdown { ..moved, revision: 1 })
  }) == "each change to a shutdown is in its history"

  expect broken_rule(:intake_engineer, db => {
    record(edit db, "asked", moved, :moved)
    db.shutdowns.put("asked", moved)
  }) == "each change to a shutdown raises its revision"
}

test "an entry can't name another person, time, dates or unit, or leave out the unit or a reason" {
  honest = entry(:declined, march_days(12, 14))
  untrue = each(
    SavedEvent { ..honest, user_id: "bo" },
    SavedEvent { ..honest, at: honest.at - 1h },
    SavedEvent { ..honest, days: march_days(12, 13) },
    SavedEvent { ..honest, unit_id: "intake" },
    SavedEvent { ..honest, unit_id: none },
    SavedEvent { ..honest, reason: " " },
  )

  expect broken_rule(:manager, db => {
    record(edit db, "asked", pump_job(12, :declined), :declined)
    db.history.put(("asked", "2"), untrue)
  }) == "the history says who did what, and when"
}

test "each change can be recorded as just one deed, and nothing is recorded without a change" {
  var renamed = pump_job(15, :approved), ended = pump_job(9, :approved)
  renamed.job.title = "New seals"
  ended.job.length = 2
  (role, id, row, true_deed) = each(
    (Role.intake_engineer, "new", pump_job(20, :requested), Deed.requested),
    (Role.intake_engineer, "agreed", pump_job(16, :requested), Deed.moved),
    (Role.intake_engineer, "agreed", renamed, Deed.edited),
    (Role.intake_engineer, "refused", pump_job(20, :requested), Deed.asked_again),
    (Role.intake_engineer, "begun", ended, Deed.ended_early),
    (Role.intake_engineer, "agreed", pump_job(15, :canceled), Deed.canceled),
    (Role.manager, "asked", pump_job(12, :approved), Deed.approved),
    (Role.manager, "asked", pump_job(12, :declined), Deed.declined),
    (Role.manager, "agreed", pump_job(15, :declined), Deed.withdrawn),
  )

  for deed in Deed.all {
    is_allowed = broken_rule(role, db => record(edit db, id, row, deed)) is none
    expect is_allowed == (deed == true_deed)
    expect broken_rule(role, db => db.history.insert((id, "2"), entry(deed, row.job.days())))
      == "the history says who did what, and when"
  }
}

test "a shutdown that's recorded as requested can't start out canceled" {
  added = pump_job(20, :canceled)
  expect broken_rule(:intake_engineer, db => record(edit db, "new", added, :requested))
    == "the history says who did what, and when"
}

test "a cancellation can't hide a change to the job" {
  var row = pump_job(12, :canceled)
  match each(1..=3) {
    1 => row.job.title = "Something else"
    2 => row.job.unit_id = "intake"
    else => row.job.start = date_of(march(13))
  }

  expect broken_rule(:intake_engineer, db => record(edit db, "asked", row, :canceled))
    == "the history says who did what, and when"
}

test "a request whose start has gone by can't be given other days or another unit" {
  var changed = pump_job(9, :requested)
  if each(true, false) { changed.job.length = 4 } else { changed.job.unit_id = "intake" }
  expect broken_rule(:intake_engineer, db => record(edit db, "lapsed", changed, :moved))
    == "a job is planned between today and the horizon"
}

test "engineers report and change only their own stage's breakdowns, and nobody deletes one" {
  rule = "engineers report and change only their own stage's breakdowns"
  (id, row, step) = each(
    ("new", SavedBreakdown { ..spare_down(10, 12), unit_id: "filtering" }, Step.reported),
    ("overdue", spare_down(7, 12), Step.revised),
    ("overdue", spare_down(7, 10, :back_in_service), Step.back_in_service),
  )

  expect broken_rule(:filtering_engineer, db => record_step(edit db, id, row, step)) is none
  outsider: Role = each(:observer, :intake_engineer, :manager)
  expect broken_rule(outsider, db => record_step(edit db, id, row, step)) == rule
  expect broken_rule(:filtering_engineer, db => db.breakdowns.remove("overdue")) == rule
  stolen = SavedBreakdown { ..spare_down(7, 12), stage: :intake }
  expect broken_rule(:intake_engineer, db => record_step(edit db, "overdue", stolen, :revised))
    == rule
}

// The first rule that's broken by saving a row of the filtering stage, with its entry.
fn broken_by_step(id: Str, row: SavedBreakdown, step: Step) -> Text? {
  broken_rule(:filtering_engineer, db => record_step(edit db, id, row, step))
}

test "a closed breakdown never changes" {
  expect broken_by_step(each("mended", "mistaken"), spare_down(2, 12), :revised)
    == "a closed breakdown never changes"
}

const stays_as_reported = "a breakdown starts today or after its job, and stays as reported"

test "a new breakdown is open, and starts today" {
  row = each(spare_down(9, 12), spare_down(11, 12), spare_down(10, 10, :back_in_service))
  expect broken_by_step("new", SavedBreakdown { ..row, unit_id: "filtering" }, :reported)
    == stays_as_reported
}

test "an overrun starts the day after a job that's under way on its unit" {
  (job_id, unit_id, first, is_fair) = each(
    ("begun", "pump", 12, true),
    ("begun", "pump", 11, false),
    ("begun", "pump", 13, false),
    ("begun", "intake", 12, false),
    ("agreed", "pump", 18, false),
    ("lapsed", "pump", 12, false),
  )

  row = SavedBreakdown { ..spare_down(first, 20), stage: :intake, unit_id, overrun_of: job_id }
  expect broken_rule(:intake_engineer, db => record_step(edit db, "new", row, :reported))
    == if is_fair { none } else { some(stays_as_reported) }
}

test "a breakdown keeps its unit, its description and its first day, and its revision goes up" {
  row = spare_down(7, 12)
  altered = each(
    SavedBreakdown { ..row, unit_id: "filtering" },
    SavedBreakdown { ..row, description: "Nothing much" },
    spare_down(6, 12),
    spare_down(8, 12),
  )

  expect broken_by_step("overdue", altered, :revised) == stays_as_reported
  expect broken_rule(:filtering_engineer, db => db.breakdowns.put("overdue", row))
    == stays_as_reported
}

test "a breakdown ends between today and the horizon, so it keeps the days that have gone by" {
  expect broken_by_step("overdue", spare_down(7, each(10, 740)), :revised) is none
  (row, step) = each(
    (spare_down(7, 9), Step.revised),
    (spare_down(7, 741), Step.revised),
    (spare_down(7, 9, :back_in_service), Step.back_in_service),
    (spare_down(7, 11, :back_in_service), Step.back_in_service),
    (spare_down(7, 8, :taken_back), Step.taken_back),
  )

  expect broken_by_step("overdue", row, step) == "a breakdown ends between today and the horizon"
}

test "each change to a breakdown is recorded, as the right step, person, time and days" {
  rule = "a breakdown's history says who did what, and when"
  (id, row, true_step) = each(
    ("new", SavedBreakdown { ..spare_down(10, 12), unit_id: "filtering" }, Step.reported),
    ("overdue", spare_down(7, 12), Step.revised),
    ("overdue", spare_down(7, 10, :back_in_service), Step.back_in_service),
  )

  expect broken_rule(:filtering_engineer, db => db.breakdowns.put(id, SavedBreakdown {
    ..row,
    revision: 1,
  })) == "each change to a breakdown is in its history"

  for step in Step.all {
    expect broken_by_step(id, row, step) == if step == true_step { none } else { some(rule) }
    unchanged = step_entry(step, march_days(2, 3))
    expect broken_rule(
      :filtering_engineer,
      db => db.breakdown_history.insert(("mended", "2"), unchanged),
    ) == rule
  }

  honest = step_entry(true_step, row.days)
  untrue = each(
    SavedStep { ..honest, user_id: "bo" },
    SavedStep { ..honest, at: honest.at - 1h },
    SavedStep { ..honest, days: march_days(7, 13) },
  )

  expect broken_rule(:filtering_engineer, db => {
    record_step(edit db, id, row, true_step)
    db.breakdown_history.put((id, "2"), untrue)
  }) == rule
}

test "a unit has one open breakdown at most, which is in its stage and keeps it in the plant" {
  expect broken_by_step("new", spare_down(10, 12), :reported)
    == "a unit has one open breakdown at most"
  row = SavedBreakdown { ..spare_down(10, 12), unit_id: each("pump", "scrapped") }
  expect broken_by_step("new", row, :reported) == "an open breakdown's unit is in its stage"
  removed = SavedUnit {
    stage: :filtering,
    name: "Spare",
    capacities: always(5).changed(march(10), none),
  }

  expect broken_rule(:manager, db => db.units.put("spare", removed))
    == "a unit that has an open breakdown isn't removed"
}
