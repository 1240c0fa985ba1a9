// The whole plan, as the server sends it to the page.
import ./calendar { Day, Span }
import ./output { Schedule }
import ./plant { Unit, Volume }
import ./roles { Role }
import ./shutdown { Shutdown }

// `role` is that of the person who asked.
pub data Plan {
  today: Day,
  role: Role,
  units: List<Unit>,
  demand: Map<Day, Volume>,
  shutdowns: List<Shutdown>,
}

// The schedule that has been approved. It's only right for these days, which keeps it small.
pub fn Plan.approved(self, days: Span) -> Schedule {
  var demand = Map<Day, Volume>()
  for day in days.first..=days.last {
    if @demand.get(day) is some(volume) { demand[day] = volume }
  }

  outages = @approved_during(days).map(it => it.job.outage())
  Schedule { units: @units, outages, demand }
}

pub fn Plan.approved_during(self, days: Span) -> List<Shutdown> {
  @shutdowns.filter(it => it.status == :approved and it.job.days().overlaps(days))
}
