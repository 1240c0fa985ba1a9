import ../state { broken_rule }

test "only the manager sets someone else's name" {
  expect broken_rule(:observer, db => db.names.put("ann", "Ann")) is none
  expect broken_rule(:manager, db => db.names.put("bo", "Bo")) is none
  expect broken_rule(:intake_engineer, db => db.names.put("bo", "Bo")) is not none
}

test "an invitation has to be from someone who is a manager" {
  expect broken_rule(:manager, db => db.invited_by.put("bo", "nobody"))
    == "an invitation doesn't outlast its sender's being a manager"
}
