import ./calendar { march, march_days }
import ./samples { small_plant, outage }

test "a job costs only what the days weren't already losing" {
  // Train 1 holds output to 75 on the 3rd and 4th. Without Pump A, intake passes 80 of the 100.
  schedule = small_plant([outage("train 1", 3, 4)])
  losses = quotes_in(schedule, "pump a", 2, march_days(1, 6)).map(offered => offered.loss)
  expect losses == [40, 20, 0, 20, 40]
}

test "a shadow that's too shallow still saves some water" {
  expect quote(small_plant([outage("pump a", 3, 4)]), outage("train 1", 3, 4)).loss == 10
}

test "a second job on a unit that's already down is free" {
  expect quote(small_plant([outage("train 1", 3, 6)]), outage("train 1", 4, 5)).loss == 0
}

test "the cheapest dates come first, and later choices don't overlap them" {
  schedule = small_plant([outage("train 1", 10, 12), outage("bank 1", 20, 21)])
  choices = suggestions(quotes_in(schedule, "pump a", 3, march_days(1, 31)), 3)
  expect choices.map(it => (it.days, it.loss))
    == [(march_days(10, 12), 0), (march_days(19, 21), 20), (march_days(1, 3), 60)]
}

test "free dates aren't offered if they're short of demand" {
  var schedule = small_plant([outage("train 1", 3, 3)])
  schedule.demand[march(3)] = 76
  expect cheapest(quotes_in(schedule, "pump a", 1, march_days(2, 4)))?.days == march_days(2, 2)
}

test "of equal dates, those with a known demand are preferred to earlier ones" {
  offered = quotes_in(small_plant([]), "pump a", 1, march_days(0, 2))
  expect offered[0].verdict == :demand_unknown and cheapest(offered)?.days == march_days(1, 1)
}

test "nothing is offered for a job that's longer than its window, or always falls short" {
  expect suggestions(quotes_in(small_plant([]), "pump a", 5, march_days(1, 4)), 3).is_empty()
  expect suggestions(quotes_in(small_plant([]), "train 2", 2, march_days(1, 9)), 3).is_empty()
}

type UnitNumber = Int where 0 <= it < 7
type DayOfMonth = Int where 1 <= it <= 12
type FewDays = Int where 1 <= it <= 4
data Stop { unit: UnitNumber, first: DayOfMonth, length: FewDays }

// A plain model of `small_plant`, which shares no code with the real one.
fn model_output(stops: [Stop], day: Int) -> Int {
  var working = [40, 40, 40, 30, 80, 25, 75]
  for stop in stops {
    if stop.first <= day < stop.first + stop.length { working[stop.unit] = 0 }
  }

  min(working[0..3].sum(), min(working[3..5].sum(), working[5..7].sum()))
}

test "quotes match a plain model" (approved: List<Stop>, job: Stop) {
  units = small_plant([]).units
  schedule =
    small_plant(approved.map(it => outage(units[it.unit].id, it.first, it.first + it.length - 1)))
  offered = quotes_in(schedule, units[job.unit].id, job.length, march_days(1, 20))[job.first - 1]

  var loss = 0, is_short = false
  for day in job.first..job.first + job.length {
    left = model_output(approved + [job], day)
    loss += model_output(approved, day) - left
    if left < 70 { is_short = true }
  }

  expect offered.loss == loss and (offered.verdict == :short) == is_short
}
