import ./breakdown { Breakdown }
import ./calendar { date_of, march, march_days }
import ./plant { Volume }
import ./samples { always, small_plant, job, plan_with }
import ./shutdown { Status }
import ./wording

fn ids(shutdowns: [Shutdown]) -> List<Text> { shutdowns.map(it => it.id) }

test "a job is sheltered by approved work, and not by itself or by anything unapproved" {
  pump = job("pump a", 3, 5, :approved)
  unapproved = job("bank 1", 3, 5, each(:requested, :declined, :canceled))
  current = plan_with([copy pump, job("train 1", 5, 8, :approved), unapproved])
  found = appraise(current, pump.job.outage(), pump.id)
  expect (found.quote.loss, found.saved, found.shelter.map(it => Text(it.id())))
    == (40, 20, ["train 1"])
}

test "a job shelters only those that would cost more without it" {
  (bank, pump) = (job("bank 1", 3, 5, :approved), job("pump a", 3, 5, :requested))
  train = job("train 1", 3, 5, :approved)
  expect ids(sheltered_by(plan_with([copy bank, copy pump]), bank)) == ["pump a"]
  expect ids(sheltered_by(plan_with([copy bank, copy pump, train]), bank)) == ["train 1"]
  expect sheltered_by(plan_with([bank, copy pump]), pump).is_empty()
}

test "a move exposes only the jobs that it no longer covers" {
  train = job("train 1", 3, 8, :approved)
  current = plan_with([copy train, job("pump a", 3, 4, :approved), job("bank 1", 6, 7, :approved)])
  expect ids(exposed_by_move(current, train, job("train 1", 4, 9, :approved))) == ["pump a"]
}

test "rivals are the waiting requests that would leave a job short" {
  pump = job("pump a", 3, 5, :requested)
  current = plan_with([
    copy pump,
    job("pump b", 5, 6, :requested),
    job("pump c", 6, 7, :requested),
    job("train 1", 3, 5, :requested),
    job("train 2", 3, 5, :requested),
  ])

  expect ids(rivals(current, pump.job.outage(), pump.id)) == ["pump b"]
}

type UnitNumber = Int where 0 <= it < 7
type DayOfMonth = Int where 1 <= it <= 5
data Booking { unit: UnitNumber, first: DayOfMonth, is_approved: Bool }

fn Booking.saved(self, id: Str) -> Shutdown {
  status: Status = if @is_approved { :approved } else { :requested }
  unit = copy small_plant([]).units[@unit]
  Shutdown { ..job(unit.id, @first, @first + 1, status), id, stage: unit.stage }
}

// Intake can spare Pump A or Pump B here, so it takes both to cast a shadow.
fn plan_with_small_pumps(shutdowns: List<Shutdown>) -> Plan {
  var current = plan_with(shutdowns)
  for at, capacity in [Volume(20), 20, 80] { current.units[at].capacities = always(capacity) }
  current
}

fn loss_beside(others: List<Shutdown>, own: Shutdown, days: Span) -> Int {
  appraise(
    plan_with_small_pumps(others),
    Outage { unit_id: own.job.unit_id, days },
    none,
  ).quote.loss
}

test "a saving names the jobs that each cast its shadow, or else all that do so together" (
  own: Booking,
  pumps: (DayOfMonth, DayOfMonth),
  more: (Booking, Booking),
) {
  planned = own.saved("own")
  others = [
    Booking { unit: 0, first: pumps.0, is_approved: true }.saved("a"),
    Booking { unit: 1, first: pumps.1, is_approved: true }.saved("b"),
    more.0.saved("c"),
    more.1.saved("d"),
  ].list()

  days = planned.job.days()
  same_unit = others.filter(it => {
    it.status == :approved
      and it.job.unit_id == planned.job.unit_id
      and it.job.days().overlaps(days)
  })

  singly = others.filter(it => {
    it.job.unit_id != planned.job.unit_id
      and loss_beside([copy it], planned, days) < loss_beside([], planned, days)
  })

  cheaper_days = days.days()
    .map(day => Span.starting(day, 1))
    .filter(day => loss_beside(others, planned, day) < loss_beside([], planned, day))
    .filter(day => not same_unit.any(it => it.job.days().covers(day)))
  together = others.filter(it => {
    it.status == :approved
      and it.stage != planned.stage
      and cheaper_days.any(day => it.job.days().covers(day))
  })

  found = appraise(plan_with_small_pumps(others + [copy planned]), planned.job.outage(), "own")
  expect found.on_own_unit == same_unit.map(it => Stoppage.job(it))
  expect found.is_joint == (singly.is_empty() and not cheaper_days.is_empty())
  if found.saved > 0 {
    expect not found.shelter.is_empty() or (cheaper_days.is_empty() and not same_unit.is_empty())
    casters = if singly.is_empty() { together } else { singly }
    expect found.shelter == casters.map(it => Stoppage.job(it))
  } else {
    expect found.shelter.is_empty()
  }
}

test "the rivals of new dates are the requests that the manager would then have to choose between" (
  own: Booking,
  first: DayOfMonth,
  bookings: (Booking, Booking),
) {
  others = [bookings.0.saved("one"), bookings.1.saved("two")].list()
  moved = Booking { ..own, first, is_approved: false }.saved("own")
  after_move = plan_with(others + [copy moved])
  after_approval = plan_with(others + [Shutdown { ..moved, status: :approved }])
  blocked = others.filter(other => {
    other.status == :requested
      and quote_for(after_move, moved).verdict == :fits
      and quote_for(after_move, other).verdict == :fits
      and quote_for(after_approval, other).verdict == :short
  })

  before_move = plan_with(others + [own.saved("own")])
  expect ids(rivals(before_move, moved.job.outage(), "own")).sorted() == ids(blocked)
}

test "a move exposes just the jobs that it sheltered, and that then cost more" (
  own: Booking,
  first: DayOfMonth,
  neighbor: Booking,
) {
  caster = Booking { ..own, is_approved: true }.saved("own")
  moved = Booking { ..own, first, is_approved: true }.saved("own")
  other = neighbor.saved("other")
  current = plan_with([copy other, copy caster])
  present = quote_for(current, other).loss
  is_exposed = present < quote_for(plan_with([copy other]), other).loss
    and present < quote_for(plan_with([copy other, copy moved]), other).loss
  expect ids(exposed_by_move(current, caster, moved)) == if is_exposed { ["other"] } else { [] }
}

test "better dates are cheaper, and are never ones that have gone by" {
  (pump, train) = (job("pump a", 20, 21, :approved), job("train 1", 5, 6, :approved))
  expect better_dates(plan_with([copy pump, copy train]), pump)?.days == march_days(5, 6)
  expect better_dates(plan_with([copy pump, train], today: 7), pump) is none
}

test "a job that's short, or has lapsed, is offered dates even if they cost as much" {
  pump = job("pump a", 3, 4, :requested)
  expect better_dates(plan_with([copy pump], today: 4), pump)?.days == march_days(4, 5)
  crowded = plan_with([copy pump, job("pump b", 1, 4, :approved)])
  expect better_dates(crowded, pump)?.days == march_days(5, 6)
}

test "better dates stay in the job's window, which may have no room left" {
  var pump = job("pump a", 20, 21, :approved)
  train = job("train 1", 5, 6, :approved)
  pump.job.earliest = date_of(march(6))
  expect better_dates(plan_with([copy pump, copy train]), pump)?.days == march_days(6, 7)

  pump.status = :requested
  expect better_dates(plan_with([copy pump, train], today: each(31, 32)), pump) is none
}

test "a search counts a shadow that began before its window, and not the job's own dates" {
  current = plan_with([job("train 1", 1, 4, :approved), job("pump a", 6, 7, :approved)])
  search = Search { own_id: "pump a", unit_id: "pump a", length: 2, window: march_days(4, 7) }
  expect search.quotes(current).map(it => it.loss) == [20, 40, 40]
  expect Search { ..search, own_id: none }.quotes(current).map(it => it.loss) == [20, 20, 0]
}

test "a joint shadow leaves out the job itself, requests, and work on days that are no cheaper" {
  // Of the job's two days, Pumps A and B are both down only on the first.
  current = plan_with_small_pumps([
    Booking { unit: 0, first: 1, is_approved: true }.saved("a"),
    Booking { unit: 1, first: 1, is_approved: true }.saved("b"),
    Booking { unit: 0, first: 3, is_approved: true }.saved("later"),
    Booking { unit: 2, first: 1, is_approved: false }.saved("waiting"),
    Booking { unit: 5, first: 2, is_approved: true }.saved("own"),
  ])

  found = appraise(current, Outage { unit_id: "train 1", days: march_days(2, 3) }, "own")
  expect (found.saved, found.is_joint, found.shelter.map(it => Text(it.id())))
    == (20, true, ["a", "b"])
}

// A breakdown on the booking's unit and days. It's one that was taken back, if that isn't approved.
fn Booking.broken(self, id: Str) -> Breakdown {
  Shutdown { stage, job: details, .. } = @saved(id)
  Breakdown {
    id,
    stage,
    unit_id: details.unit_id,
    description: "Leak",
    overrun_of: none,
    days: details.days(),
    standing: if @is_approved { :open } else { :taken_back },
    revision: 1,
  }
}

fn summary(found: Appraisal) -> Text {
  named =
    [found.shelter, found.on_own_unit].map(list => list.map(it => Text(it.id())).sorted().join(" "))
  problem = found.obstacle.map(it => wording.obstacle_text(it)) else ""
  "{found.quote.loss}, {found.saved}, {found.is_joint}, {named.join(" / ")}, {problem}"
}

test "a breakdown is priced and named just as an approved job on its days would be" (
  own: Booking,
  pumps: (DayOfMonth, DayOfMonth),
  more: Booking,
) {
  (a, b) = (
    Booking { unit: 0, first: pumps.0, is_approved: true },
    Booking { unit: 1, first: pumps.1, is_approved: true },
  )

  as_jobs = plan_with_small_pumps([a.saved("a"), b.saved("b"), more.saved("c")])
  mixed = Plan {
    ..plan_with_small_pumps([b.saved("b")]),
    breakdowns: [a.broken("a"), more.broken("c")],
  }

  outage = own.saved("own").job.outage()
  expect summary(appraise(mixed, outage, none)) == summary(appraise(as_jobs, outage, none))
}
