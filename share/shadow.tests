import ./calendar { march, march_days }
import ./samples { always, small_plant, outage }

test "a shadow is split where its cost changes, and ends where the unit is down or would be short" {
  // Output is 75 from the 2nd to the 9th, and 80 until the 11th. Without Train 1 it's at most 75.
  var schedule = small_plant([outage("train 1", 2, 9), outage("bank 1", 8, 11)])
  expect shadows_for(schedule, "train 1", march_days(1, 31))
    == [Shadow { days: march_days(10, 11), loss: 5 }]

  schedule.demand[march(4)] = 76
  schedule.units[0].capacities = always(42)
  schedule.units[1].capacities = always(38)
  expect shadows_for(schedule, "pump a", march_days(3, 31)).map(it => (it.days, it.loss))
    == [(march_days(3, 3), 0), (march_days(5, 9), 0), (march_days(10, 11), 2)]
}

test "days that two stages share are lost only once" {
  schedule = small_plant([outage("pump a", 1, 3), outage("train 1", 3, 4), outage("bank 1", 3, 3)])
  expect lost_to_shutdowns(schedule, march_days(1, 31)) == 20 + 20 + 25 + 25
  expect water_saved(schedule, march_days(1, 31)) == 20 + 20
  expect water_saved(schedule, march_days(4, 31)) == 0
}

test "breakdowns are charged first, and shutdowns only for what more they lose" {
  broken = Outage { ..outage("pump a", 1, 3), is_breakdown: true }
  schedule = small_plant([outage("pump a", 3, 4), broken, outage("train 1", 1, 1)])
  expect lost_to_breakdowns(schedule, march_days(1, 31)) == 20 + 20 + 20
  expect lost_to_shutdowns(schedule, march_days(1, 31)) == 5 + 0 + 0 + 20
  expect water_saved(schedule, march_days(1, 31)) == 20
}

test "a day is short only if its demand has been entered" {
  expect short_days(small_plant([outage("train 2", 30, 33)]), march_days(1, 40))
    == [march(30), march(31)]
}
