import ../../share/calendar { march }
import ../state { broken_rule }

test "only the manager enters demand, and not for the past" {
  rule = "only the manager enters demand, and not for the past"
  expect broken_rule(:manager, db => db.demand.put(march(10), 5)) is none
  expect broken_rule(:manager, db => db.demand.put(march(9), 5)) == rule
  expect broken_rule(:intake_engineer, db => db.demand.put(march(10), 5)) == rule
}

test "demand isn't cleared, or entered past the horizon" {
  rule = "demand isn't cleared, or entered past the horizon"
  expect broken_rule(:manager, db => db.demand.put(march(740), 5)) is none
  expect broken_rule(:manager, db => db.demand.put(march(741), 5)) == rule
  expect broken_rule(:manager, db => db.demand.remove(march(16))) == rule
}
