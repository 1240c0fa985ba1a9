import ./calendar { march, march_days }
import ./samples { outage, small_plant }

test "demand is met by exactly enough, and not by one less, or if it's unknown" {
  var schedule = small_plant([outage("train 1", 1, 3)])
  schedule.demand[march(3)] = 75
  expect unmet_demand(schedule, march_days(1, 3)) is none
  schedule.demand[march(3)] = 76
  expect unmet_demand(schedule, march_days(1, 3))
    == :short(ShortDay { day: march(3), stages: [:salt_removal], output: 75, missing: 1 })
  expect unmet_demand(schedule, march_days(31, 32)) == :no_demand(march(32))
}
