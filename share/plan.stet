// The whole plan, as the server sends it to the page.
import ./calendar { Day, Span }
import ./output { Schedule }
import ./plant { Unit, Volume }
import ./roles { Role }
import ./shutdown { Shutdown }

// `role` is that of the person who asked.
pub data Plan {
  today: Day,
  role: Role,
  units: List<Unit>,
  demand: Map<Day, Volume>,
  shutdowns: List<Shutdown>,
}

pub fn Plan.shutdown(self, id: Str) -> Shutdown? { @shutdowns.first_where(it => it.id == id) }

// The units that the person who asked may plan shutdowns for.
pub fn Plan.own_units(self) -> List<Unit> { @units.filter(unit => @role.stage() == unit.stage) }

// Only a canceled shutdown can outlast its unit.
pub fn Plan.unit_name(self, id: Str) -> Text {
  @units.first_where(unit => unit.id == id)?.name else "Removed unit"
}

// The schedule that has been approved, apart from the shutdown whose id is `except`. It's only
// right for these days, which keeps it small.
pub fn Plan.approved(self, days: Span, except: Str = "") -> Schedule {
  var demand = Map<Day, Volume>()
  for day in days.first..=days.last {
    if @demand.get(day) is some(volume) { demand[day] = volume }
  }

  outages = @approved_during(days).filter(it => it.id != except).map(it => it.job.outage())
  Schedule { units: @units, outages, demand }
}

pub fn Plan.approved_during(self, days: Span) -> List<Shutdown> {
  @shutdowns.filter(it => it.status == :approved and it.job.days().overlaps(days))
}

// The requests that the manager could still approve, the soonest first.
pub fn Plan.waiting(self) -> List<Shutdown> {
  @shutdowns
    .filter(it => it.status == :requested and it.job.days().first >= @today)
    .sorted_by(it => it.job.start)
}

// The schedule on these days, if every waiting request were approved too.
pub fn Plan.with_requests(self, days: Span) -> Schedule {
  var schedule = @approved(days)
  for request in @waiting() {
    if request.job.days().overlaps(days) { schedule.outages.push(request.job.outage()) }
  }

  schedule
}
