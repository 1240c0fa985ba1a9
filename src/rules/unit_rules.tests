import ../../share/calendar { march }
import ../../share/plant { Volume }
import ../../share/samples { always }
import ../state { broken_rule, changed_unit, pump_job, record }

test "only the manager changes the units" {
  larger = changed_unit(:intake, 10, 200)
  expect broken_rule(:manager, db => db.units.put("pump", larger)) is none
  expect broken_rule(each(:observer, :intake_engineer), db => db.units.put("pump", larger))
    == "only the manager changes the units"
}

test "a unit never moves to another stage, even if it has no shutdowns" {
  moved = SavedUnit { stage: :intake, name: "Filtering", capacities: always(100) }
  expect broken_rule(:manager, db => db.units.put("filtering", moved))
    == "a unit never moves to another stage"
  expect broken_rule(:manager, db => db.units.put("filtering", changed_unit(:filtering, 10, none)))
    is none
}

test "days that have gone by keep their units" {
  rule = "days that have gone by keep their units"
  capacity: Volume? = each(some(0), some(200), none)
  (today, yesterday) =
    (changed_unit(:filtering, 10, capacity), changed_unit(:filtering, 9, capacity))
  expect broken_rule(:manager, db => db.units.put("filtering", today)) is none
  expect broken_rule(:manager, db => db.units.put("filtering", yesterday)) == rule
  expect broken_rule(:manager, db => db.units.remove(each("filtering", "scrapped"))) == rule
}

test "a new unit has no capacity before today" {
  added = SavedUnit.added(:intake, "New", 5, march(10))
  expect broken_rule(:manager, db => db.units.put("new", added)) is none
  backdated = each(SavedUnit.added(:intake, "New", 5, march(9)), changed_unit(:intake, 10, 5))
  expect broken_rule(:manager, db => db.units.put("new", backdated))
    == "days that have gone by keep their units"
}

test "a removed unit never changes again, and takes no shutdown" {
  var revived = changed_unit(:intake, 8, none), job = pump_job(20, :requested)
  revived.capacities = revived.capacities.changed(march(10), 100)
  expect broken_rule(:manager, db => db.units.put("scrapped", revived))
    == "a removed unit never changes again"
  job.job.unit_id = "scrapped"
  expect broken_rule(:intake_engineer, db => record(edit db, "new", job, :requested))
    == "a shutdown's unit is in its stage"
}
