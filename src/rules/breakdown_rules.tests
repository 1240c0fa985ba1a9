import ../../share/breakdown { Step }
import ../../share/calendar { march, march_days }
import ../../share/roles { Role }
import ../../share/samples { always }
import ../state { SavedUnit, broken_rule, spare_down, step_entry }

fn record_step(edit db: State, id: Str, row: SavedBreakdown, step: Step) {
  db.breakdowns.put(id, SavedBreakdown { ..row, revision: 1 })
  db.breakdown_history.insert((id, "2"), step_entry(step, row.days))
}

test "engineers report and change only their own stage's breakdowns, and nobody deletes one" {
  rule = "engineers report and change only their own stage's breakdowns"
  (id, row, step) = each(
    ("new", SavedBreakdown { ..spare_down(10, 12), unit_id: "filtering" }, Step.reported),
    ("overdue", spare_down(7, 12), Step.revised),
    ("overdue", spare_down(7, 10, :back_in_service), Step.back_in_service),
  )

  expect broken_rule(:filtering_engineer, db => record_step(edit db, id, row, step)) is none
  outsider: Role = each(:observer, :intake_engineer, :manager)
  expect broken_rule(outsider, db => record_step(edit db, id, row, step)) == rule
  expect broken_rule(:filtering_engineer, db => db.breakdowns.remove("overdue")) == rule
  stolen = SavedBreakdown { ..spare_down(7, 12), stage: :intake }
  expect broken_rule(:intake_engineer, db => record_step(edit db, "overdue", stolen, :revised))
    == rule
}

// The first rule that's broken by saving a row of the filtering stage, with its entry.
fn broken_by_step(id: Str, row: SavedBreakdown, step: Step) -> Text? {
  broken_rule(:filtering_engineer, db => record_step(edit db, id, row, step))
}

test "a closed breakdown never changes" {
  expect broken_by_step(each("mended", "mistaken"), spare_down(2, 12), :revised)
    == "a closed breakdown never changes"
}

const stays_as_reported = "a breakdown starts today or after its job, and stays as reported"

test "a new breakdown is open, and starts today" {
  row = each(spare_down(9, 12), spare_down(11, 12), spare_down(10, 10, :back_in_service))
  expect broken_by_step("new", SavedBreakdown { ..row, unit_id: "filtering" }, :reported)
    == stays_as_reported
}

test "an overrun starts the day after a job that's under way on its unit" {
  (job_id, unit_id, first, is_fair) = each(
    ("begun", "pump", 12, true),
    ("begun", "pump", 11, false),
    ("begun", "pump", 13, false),
    ("begun", "intake", 12, false),
    ("agreed", "pump", 18, false),
    ("lapsed", "pump", 12, false),
  )

  row = SavedBreakdown { ..spare_down(first, 20), stage: :intake, unit_id, overrun_of: job_id }
  expect broken_rule(:intake_engineer, db => record_step(edit db, "new", row, :reported))
    == if is_fair { none } else { some(stays_as_reported) }
}

test "a breakdown keeps its unit, its description and its first day, and its revision goes up" {
  row = spare_down(7, 12)
  altered = each(
    SavedBreakdown { ..row, unit_id: "filtering" },
    SavedBreakdown { ..row, description: "Nothing much" },
    spare_down(6, 12),
    spare_down(8, 12),
  )

  expect broken_by_step("overdue", altered, :revised) == stays_as_reported
  expect broken_rule(:filtering_engineer, db => db.breakdowns.put("overdue", row))
    == stays_as_reported
}

test "a breakdown ends between today and the horizon, so it keeps the days that have gone by" {
  expect broken_by_step("overdue", spare_down(7, each(10, 740)), :revised) is none
  (row, step) = each(
    (spare_down(7, 9), Step.revised),
    (spare_down(7, 741), Step.revised),
    (spare_down(7, 9, :back_in_service), Step.back_in_service),
    (spare_down(7, 11, :back_in_service), Step.back_in_service),
    (spare_down(7, 8, :taken_back), Step.taken_back),
  )

  expect broken_by_step("overdue", row, step) == "a breakdown ends between today and the horizon"
}

test "a breakdown's history is never edited or removed" {
  expect broken_rule(:filtering_engineer, db => db.breakdown_history.remove(("overdue", "1")))
    == "history is never edited or removed"
}

test "each change to a breakdown is recorded, as the right step, person, time and days" {
  rule = "a breakdown's history says who did what, and when"
  (id, row, true_step) = each(
    ("new", SavedBreakdown { ..spare_down(10, 12), unit_id: "filtering" }, Step.reported),
    ("overdue", spare_down(7, 12), Step.revised),
    ("overdue", spare_down(7, 10, :back_in_service), Step.back_in_service),
  )

  expect broken_rule(:filtering_engineer, db => db.breakdowns.put(id, SavedBreakdown {
    ..row,
    revision: 1,
  })) == "each change to a breakdown is in its history"

  for step in Step.all {
    expect broken_by_step(id, row, step) == if step == true_step { none } else { some(rule) }
    unchanged = step_entry(step, march_days(2, 3))
    expect broken_rule(
      :filtering_engineer,
      db => db.breakdown_history.insert(("mended", "2"), unchanged),
    ) == rule
  }

  honest = step_entry(true_step, row.days)
  untrue = each(
    SavedStep { ..honest, user_id: "bo" },
    SavedStep { ..honest, at: honest.at - 1h },
    SavedStep { ..honest, days: march_days(7, 13) },
  )

  expect broken_rule(:filtering_engineer, db => {
    record_step(edit db, id, row, true_step)
    db.breakdown_history.put((id, "2"), untrue)
  }) == rule
}

test "a unit has one open breakdown at most, which is in its stage and keeps it in the plant" {
  expect broken_by_step("new", spare_down(10, 12), :reported)
    == "a unit has one open breakdown at most"
  row = SavedBreakdown { ..spare_down(10, 12), unit_id: each("pump", "scrapped") }
  expect broken_by_step("new", row, :reported) == "an open breakdown's unit is in its stage"
  removed = SavedUnit {
    stage: :filtering,
    name: "Spare",
    capacities: always(5).changed(march(10), none),
  }

  expect broken_rule(:manager, db => db.units.put("spare", removed))
    == "a unit that has an open breakdown isn't removed"
}
