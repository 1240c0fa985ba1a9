import ../../share/calendar { date_of, march, march_days }
import ../../share/shutdown { Deed }
import ../state { SavedUnit, broken_rule, changed_unit, entry, pump_job, record, tenth_of_march }

test "engineers change only their own stage's shutdowns" {
  rule = "engineers change only their own stage's shutdowns"
  (id, row, deed) = each(
    ("new", pump_job(20, :requested), Deed.requested),
    ("asked", pump_job(20, :requested), Deed.moved),
    ("asked", pump_job(12, :canceled), Deed.canceled),
  )

  expect broken_rule(:intake_engineer, db => record(edit db, id, row, deed)) is none
  outsider: Role = each(:observer, :filtering_engineer, :manager)
  expect broken_rule(outsider, db => record(edit db, id, row, deed)) == rule
  expect broken_rule(outsider, db => db.shutdowns.remove("asked")) == rule
}

test "an outsider can't turn an approved job back into a request" {
  expect broken_rule(
    each(:filtering_engineer, :manager),
    db => db.shutdowns.put("agreed", pump_job(15, :requested)),
  ) == "engineers change only their own stage's shutdowns"
}

test "the manager can add the example's shutdowns only while the plant is empty" {
  added = pump_job(20, :requested)
  var after = State {}, tx = saved_state.fake_tx("ann", tenth_of_march(), Role.manager.rank)
  after.units.insert("pump", SavedUnit.added(:intake, "Pump", 100, march(10)))
  record(edit after, "new", added, :requested)
  saved_state.run_rules(State {}, after, edit tx)
  expect tx.broken_rule is none
  expect broken_rule(:manager, db => record(edit db, "new", added, :requested))
    == "engineers change only their own stage's shutdowns"
}

test "a shutdown can't be passed off as another stage's" {
  disguised = SavedShutdown { ..pump_job(12, :requested), stage: :filtering }
  expect broken_rule(:filtering_engineer, db => record(edit db, "new", disguised, :requested))
    == "a shutdown's unit is in its stage"
  expect broken_rule(:filtering_engineer, db => record(edit db, "asked", disguised, :edited))
    == "engineers change only their own stage's shutdowns"
  expect broken_rule(:manager, db => db.units.put("pump", changed_unit(:intake, 10, none)))
    == "a unit that has shutdowns stays in its stage"
}

test "history is never edited or removed" {
  expect broken_rule(:manager, db => db.history.remove(("asked", "1")))
    == "history is never edited or removed"
}

test "only the manager approves or declines" {
  (status, deed) = each((Status.approved, Deed.approved), (Status.declined, Deed.declined))
  decided = pump_job(12, status)
  expect broken_rule(:manager, db => record(edit db, "asked", decided, deed)) is none
  expect broken_rule(:intake_engineer, db => db.shutdowns.put(each("asked", "new"), decided))
    == "only the manager approves or declines"
}

test "an approval doesn't follow its job to other days, or to another unit" {
  var changed = pump_job(15, :approved)
  match each(1..=5) {
    1 => changed = pump_job(14, :approved)
    2 => changed.job.length = 4
    3 => changed.job.length = 2
    4 => changed.job = Job { ..changed.job, start: date_of(march(16)), length: 1 }
    else => changed.job.unit_id = "intake"
  }

  expect broken_rule(:intake_engineer, db => db.shutdowns.put("agreed", changed))
    == "only the manager approves or declines"
}

test "no approval leaves output below demand" {
  rule = "no approval leaves output below demand"
  expect broken_rule(:manager, db => {
    db.demand.put(march(14), 51)
    db.shutdowns.put("asked", pump_job(12, :approved))
  }) == rule

  // The 26th has no demand.
  expect broken_rule(:manager, db => db.shutdowns.put("late", pump_job(24, :approved))) == rule
}

test "a canceled job stays so, and a declined one asks again" {
  rule = "a canceled job stays so, and a declined one asks again"
  (asked, agreed) = (pump_job(20, :requested), pump_job(20, :approved))
  expect broken_rule(:intake_engineer, db => record(edit db, "refused", asked, :asked_again))
    is none
  expect broken_rule(:manager, db => db.shutdowns.put(each("refused", "dropped"), agreed)) == rule
  expect broken_rule(:intake_engineer, db => db.shutdowns.put("dropped", asked)) == rule
  expect broken_rule(:intake_engineer, db => db.shutdowns.put("dropped", pump_job(21, :canceled)))
    == rule
}

test "a job is planned between today and the horizon" {
  rule = "a job is planned between today and the horizon"
  (id, deed) = each(("new", Deed.requested), ("asked", Deed.moved))
  var row = pump_job(10, :requested)
  row.job.deadline = date_of(march(740))
  expect broken_rule(:intake_engineer, db => record(edit db, id, row, deed)) is none
  row.job.deadline = date_of(march(741))
  expect broken_rule(:intake_engineer, db => db.shutdowns.put(id, row)) == rule
  expect broken_rule(:intake_engineer, db => db.shutdowns.put(id, pump_job(9, :requested))) == rule
}

test "days that have gone by keep their shutdowns" {
  undone = pump_job(9, each(:requested, :canceled))
  expect broken_rule(:intake_engineer, db => db.shutdowns.put("begun", undone))
    == "days that have gone by keep their shutdowns"
}

test "a job's dates are inside its window" {
  var row = pump_job(20, :requested)
  row.job = Job { ..row.job, earliest: date_of(march(20)), deadline: date_of(march(22)) }
  expect broken_rule(:intake_engineer, db => record(edit db, "asked", row, :moved)) is none
  row.job.start = date_of(march(each(19, 21)))
  expect broken_rule(:intake_engineer, db => record(edit db, "asked", row, :moved))
    == "a job's dates are inside its window"
}

test "a shutdown that has begun can be ended today, and not changed in any other way" {
  var changed = pump_job(9, :approved)
  changed.job.length = 2
  expect broken_rule(:intake_engineer, db => record(edit db, "begun", changed, :ended_early))
    is none

  changed.job.length = 1  // That would end it yesterday.
  expect broken_rule(:intake_engineer, db => db.shutdowns.put("begun", changed))
    == "only the manager approves or declines"

  changed.job = Job { ..changed.job, length: 3, title: "Something else" }
  expect broken_rule(:intake_engineer, db => db.shutdowns.put("begun", changed))
    == "a shutdown that has begun can only be ended early"
}

test "each change to a shutdown is in its own history, and raises its revision" {
  moved = pump_job(13, :requested)
  expect broken_rule(:intake_engineer, db => db.shutdowns.put(each("new", "asked"), moved))
    == "each change to a shutdown is in its history"
  expect broken_rule(:intake_engineer, db => {
    record(edit db, "new", moved, :requested)
    db.shutdowns.put("asked", SavedShutdown { ..moved, revision: 1 })
  }) == "each change to a shutdown is in its history"

  expect broken_rule(:intake_engineer, db => {
    record(edit db, "asked", moved, :moved)
    db.shutdowns.put("asked", moved)
  }) == "each change to a shutdown raises its revision"
}

test "an entry can't name another person, time, dates or unit, or leave out the unit or a reason" {
  honest = entry(:declined, march_days(12, 14))
  untrue = each(
    SavedEvent { ..honest, user_id: "bo" },
    SavedEvent { ..honest, at: honest.at - 1h },
    SavedEvent { ..honest, days: march_days(12, 13) },
    SavedEvent { ..honest, unit_id: "intake" },
    SavedEvent { ..honest, unit_id: none },
    SavedEvent { ..honest, reason: " " },
  )

  expect broken_rule(:manager, db => {
    record(edit db, "asked", pump_job(12, :declined), :declined)
    db.history.put(("asked", "2"), untrue)
  }) == "the history says who did what, and when"
}

test "each change can be recorded as just one deed, and nothing is recorded without a change" {
  var renamed = pump_job(15, :approved), ended = pump_job(9, :approved)
  renamed.job.title = "New seals"
  ended.job.length = 2
  (role, id, row, true_deed) = each(
    (Role.intake_engineer, "new", pump_job(20, :requested), Deed.requested),
    (Role.intake_engineer, "agreed", pump_job(16, :requested), Deed.moved),
    (Role.intake_engineer, "agreed", renamed, Deed.edited),
    (Role.intake_engineer, "refused", pump_job(20, :requested), Deed.asked_again),
    (Role.intake_engineer, "begun", ended, Deed.ended_early),
    (Role.intake_engineer, "agreed", pump_job(15, :canceled), Deed.canceled),
    (Role.manager, "asked", pump_job(12, :approved), Deed.approved),
    (Role.manager, "asked", pump_job(12, :declined), Deed.declined),
    (Role.manager, "agreed", pump_job(15, :declined), Deed.withdrawn),
  )

  for deed in Deed.all {
    is_allowed = broken_rule(role, db => record(edit db, id, row, deed)) is none
    expect is_allowed == (deed == true_deed)
    expect broken_rule(role, db => db.history.insert((id, "2"), entry(deed, row.job.days())))
      == "the history says who did what, and when"
  }
}

test "a shutdown that's recorded as requested can't start out canceled" {
  added = pump_job(20, :canceled)
  expect broken_rule(:intake_engineer, db => record(edit db, "new", added, :requested))
    == "the history says who did what, and when"
}

test "a cancellation can't hide a change to the job" {
  var row = pump_job(12, :canceled)
  match each(1..=3) {
    1 => row.job.title = "Something else"
    2 => row.job.unit_id = "intake"
    else => row.job.start = date_of(march(13))
  }

  expect broken_rule(:intake_engineer, db => record(edit db, "asked", row, :canceled))
    == "the history says who did what, and when"
}

test "a request whose start has gone by can't be given other days or another unit" {
  var changed = pump_job(9, :requested)
  if each(true, false) { changed.job.length = 4 } else { changed.job.unit_id = "intake" }
  expect broken_rule(:intake_engineer, db => record(edit db, "lapsed", changed, :moved))
    == "a job is planned between today and the horizon"
}
