import ./calendar { march, march_days }
import ./samples { small_plant, outage }

test "output follows the smallest stage, from an outage's first day to its last" {
  schedule = small_plant([outage("pump a", 2, 4), outage("train 1", 4, 5)])
  expect march_days(1, 6).days().map(day => schedule.output(day)) == [100, 80, 80, 75, 75, 100]
  expect schedule.limiting_stages(march(2)) == [:intake]
  expect schedule.limiting_stages(march(4)) == [:salt_removal]
  expect schedule.full_output(march(2)) == 100
}

test "a unit that two jobs stop is only counted once" {
  expect small_plant([outage("pump a", 1, 2), outage("pump a", 2, 3)]).output(march(2)) == 80
}

test "stages that tie are all limiting" {
  schedule = small_plant([outage("pump a", 1, 1), outage("bank 1", 1, 1)])
  expect schedule.limiting_stages(march(1)) == [:intake, :filtering]
}

test "a stage with no units makes nothing" {
  var schedule = small_plant([])
  schedule.units.retain(unit => unit.stage != :filtering)
  expect schedule.output(march(1)) == 0
}
