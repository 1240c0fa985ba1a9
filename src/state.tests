// These tests break each rule in `State.rules` on purpose. The mutations never do, so nothing else
// would notice if a rule were weakened or removed.
import ../share/calendar { date_of, march }

// It's 10 March.
fn sample_state() -> State {
  var sample = State {}
  sample.units.insert("pump", SavedUnit { stage: :intake, name: "Pump", capacity: 100 })
  sample
}

// Returns the name of the first rule that this edit breaks, when Ann makes it in this role.
fn broken_rule(role: Role, make_edit: fn(edit State)) -> Text? {
  before = sample_state()
  var after = copy before
  var tx = saved_state.fake_tx("ann", date_of(march(10)).start_of_day(), role.rank)
  make_edit(edit after)
  saved_state.run_rules(before, after, edit tx)
  tx.broken_rule.map(rule => "{rule.text()}")
}

test "only the manager sets someone else's name" {
  expect broken_rule(:observer, db => db.names.put("ann", "Ann")) is none
  expect broken_rule(:manager, db => db.names.put("bo", "Bo")) is none
  expect broken_rule(:intake_engineer, db => db.names.put("bo", "Bo")) is not none
}

test "only the manager changes the units" {
  larger = SavedUnit { stage: :intake, name: "Pump", capacity: 200 }
  expect broken_rule(:manager, db => db.units.put("pump", larger)) is none
  expect broken_rule(each(:observer, :intake_engineer), db => db.units.put("pump", larger))
    == "only the manager changes the units"
}

test "only the manager enters demand, and not for the past" {
  rule = "only the manager enters demand, and not for the past"
  expect broken_rule(:manager, db => db.demand.put(march(10), 5)) is none
  expect broken_rule(:manager, db => db.demand.put(march(9), 5)) == rule
  expect broken_rule(:intake_engineer, db => db.demand.put(march(10), 5)) == rule
}
