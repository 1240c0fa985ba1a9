import ./calendar { march }
import ./samples { small_plant, outage, job, plan_with }

test "a request is ready unless it's short, has no demand yet or has better dates" {
  current = plan_with([job("train 1", 10, 11, :approved)])
  expect review(current, job("pump a", 10, 11, :requested)).is_ready()
  expect not review(current, job("pump a", 11, 12, :requested)).is_ready()
  expect not review(current, job("train 2", 10, 11, :requested)).is_ready()

  var free = plan_with([job("train 1", 10, 11, :approved)])
  free.demand.retain((day, _) => day != march(11))
  expect not review(free, job("pump a", 10, 11, :requested)).is_ready()
}

test "a short day between the outages is no problem of theirs, and a clash is" {
  current = plan_with([job("train 2", 5, 5, :approved)])
  expect together(current, [outage("pump a", 7, 8), outage("pump b", 3, 4)])
    == Together { loss: 80, problem: "" }
  expect together(current, [outage("pump a", 7, 8), outage("pump b", 8, 9)]) == Together {
    loss: 100,
    problem: "On Mon 8 Mar 2027, Intake would hold output to 40 m³, which is 30 m³ below demand.",
  }
}

type UnitNumber = Int where 0 <= it < 7
type DayOfMonth = Int where 1 <= it <= 6

test "outages lose together what they'd cost if they were approved one after another" (
  bookings: List<(UnitNumber, DayOfMonth)>,
) {
  var current = plan_with([job("bank 1", 3, 4, :approved)])
  jobs = bookings.map(
    ((unit, first)) => job(small_plant([]).units[unit].id, first, first + 1, :approved)
  )
  found = together(current, jobs.map(it => it.job.outage()))

  var loss = 0, all_fit = true
  for planned in jobs {
    quote = appraisal.appraise(current, planned.job.outage(), "").quote
    loss += quote.loss
    all_fit = all_fit and quote.verdict == :fits
    current.shutdowns.push(planned)
  }

  expect (found.loss, found.problem.is_empty()) == (loss, all_fit)
}
