import ./breakdown { Breakdown }
import ./calendar { march, march_days }
import ./obstacle { ShortDay }
import ./samples { small_plant, outage, job, plan_with }

test "a request is ready unless it's short, has no demand yet or has better dates" {
  current = plan_with([job("train 1", 10, 11, :approved)])
  expect review(current, job("pump a", 10, 11, :requested)).is_ready()
  expect not review(current, job("pump a", 11, 12, :requested)).is_ready()
  expect not review(current, job("train 2", 10, 11, :requested)).is_ready()

  var free = plan_with([job("train 1", 10, 11, :approved)])
  free.demand.retain((day, _) => day != march(11))
  expect not review(free, job("pump a", 10, 11, :requested)).is_ready()
}

test "a short day between the outages is no problem of theirs, and a clash is" {
  current = plan_with([job("train 2", 5, 5, :approved)])
  expect together(current, [outage("pump a", 7, 8), outage("pump b", 3, 4)])
    == Together { loss: 80, obstacle: none }
  expect together(current, [outage("pump a", 7, 8), outage("pump b", 8, 9)]) == Together {
    loss: 100,
    obstacle: :short(ShortDay { day: march(8), stages: [:intake], output: 40, missing: 30 }),
  }
}

test "the obstacle that's named is the first that isn't just a risk, or else the first risk" {
  var current = plan_with([], today: 5)
  current.breakdowns.push(Breakdown {
    id: "leak",
    stage: :intake,
    unit_id: "pump a",
    description: "Leak",
    overrun_of: none,
    days: march_days(1, 2),
    standing: :open,
    revision: 0,
  })

  risky = [outage("pump b", 9, 9), outage("pump c", 7, 7)].list()
  expect together(current, risky).obstacle is some(:at_risk(_, short)) and short.day == march(9)
  worse = risky + [outage("bank 1", 32, 32), outage("train 2", 6, 6)]
  expect together(current, worse).obstacle == :no_demand(march(32))
}

type UnitNumber = Int where 0 <= it < 7
type DayOfMonth = Int where 1 <= it <= 6

test "outages lose together what they'd cost if they were approved one after another" (
  bookings: List<(UnitNumber, DayOfMonth)>,
) {
  var current = plan_with([job("bank 1", 3, 4, :approved)])
  jobs = bookings.map(
    ((unit, first)) => job(small_plant([]).units[unit].id, first, first + 1, :approved)
  )
  found = together(current, jobs.map(it => it.job.outage()))

  var loss = 0, all_fit = true
  for planned in jobs {
    quote = appraisal.appraise(current, planned.job.outage(), none).quote
    loss += quote.loss
    all_fit = all_fit and quote.verdict == :fits
    current.shutdowns.push(planned)
  }

  expect (found.loss, found.obstacle is none) == (loss, all_fit)
}
