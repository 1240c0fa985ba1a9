// The whole plan, as the server sends it to the page.
import ./breakdown { Breakdown }
import ./calendar { Day, Span }
import ./model
import ./output { Outage, Schedule }
import ./plant { Unit, Volume }
import ./roles { Role }
import ./shutdown { Shutdown }
import ./stoppage { Stoppage }

// `role` is that of the person who asked. `units` includes those that have been removed.
pub data Plan {
  today: Day,
  role: Role,
  units: List<Unit>,
  demand: Map<Day, Volume>,
  shutdowns: List<Shutdown>,
  breakdowns: List<Breakdown>,
} where shutdowns.size + breakdowns.size <= Size.max_items()  // so that one list has room for both

pub fn Plan.shutdown(self, id: Str) -> Shutdown? { @shutdowns.first_where(it => it.id == id) }

pub fn Plan.breakdown(self, id: Str) -> Breakdown? { @breakdowns.first_where(it => it.id == id) }

pub fn Plan.open_breakdown(self, unit_id: Str) -> Breakdown? {
  @breakdowns.first_where(it => it.standing == :open and it.unit_id == unit_id)
}

pub fn Plan.overdue_units(self) -> List<Text> { breakdown.overdue_units(@breakdowns, @today) }

pub fn Plan.present_units(self) -> List<Unit> { @units.filter(unit => not unit.is_removed()) }

// The units that the person who asked may plan shutdowns for.
pub fn Plan.own_units(self) -> List<Unit> {
  @present_units().filter(unit => @role.stage() == unit.stage)
}

// Only a canceled shutdown can outlast its unit.
pub fn Plan.unit_name(self, id: Str) -> Text {
  @units.first_where(unit => unit.id == id and not unit.is_removed())?.name else "Removed unit"
}

// A closed breakdown can outlast its unit, whose name another may then take.
pub fn Plan.broken_unit_name(self, broken: Breakdown) -> Text {
  unit =
    @units.first_where(it => it.id == broken.unit_id) else panic("a removed unit keeps its row")
  if unit.is_removed() { "{unit.name} (removed)" } else { unit.name }
}

// Whether a breakdown has a unit down on a day.
pub spec fn Plan.is_broken(self, unit_id: Str, day: Day) -> Bool {
  any it in @breakdowns { it.stops(unit_id, day, @today) }
}

// Whether a schedule puts down to breakdowns just the units that are broken on these days.
pub spec fn Plan.has_breakdowns_of(self, schedule: Schedule, days: Span) -> Bool {
  every day in days.first..=days.last {
    every unit_id: Text {
      model.is_down(model.only_breakdowns(schedule), unit_id, day) == @is_broken(unit_id, day)
    }
  }
}

// The breakdowns and everything that has been approved, on any day, apart from the shutdown whose
// id is `except`. The claims about the page's figures go by this, and the server's schedule is
// proved to match it.
pub spec fn Plan.whole(self, except: Text?) -> Schedule {
  // A request, a job that was declined or canceled, and the job's own old dates cast no shadow.
  claim every day: Day {
    every unit_id: Text {
      model.is_down(result, unit_id, day)
        == (@is_broken(unit_id, day) or any it in @shutdowns {
          it.status == :approved and it.id != except and it.job.stops(unit_id, day)
        })
    }
  }

  counted = @shutdowns.filter(it => it.status == :approved and it.id != except)
  broken = @breakdowns.filter(it => it.counts()).map(it => it.outage(@today))
  Schedule { units: @units, outages: counted.map(it => it.job.outage()) + broken, demand: @demand }
}

// The same as `whole`, but only right for these days, which keeps it small.
pub fn Plan.schedule(self, days: Span, except: Text? = none) -> Schedule {
  claim model.agree(result, @whole(except), days)
  claim @has_breakdowns_of(result, days)

  var demand = Map<Day, Volume>()
  for day in days.first..=days.last {
    invariant every other: Day {
      demand.get(other) == if days.first <= other < day { @demand.get(other) } else { none }
    }

    if @demand.get(day) is some(volume) { demand[day] = volume }
  }

  planned = @approved_during(days).filter(it => it.id != except).map(it => it.job.outage())
  schedule = Schedule { units: @units, outages: planned + @broken_during(days), demand }
  prove every day in days.first..=days.last {
    every unit_id: Text {
      model.is_down(schedule, unit_id, day)
        == (@is_broken(unit_id, day) or any it in @shutdowns {
          it.status == :approved and it.id != except and it.job.stops(unit_id, day)
        })
    }
  }

  schedule
}

pub fn Plan.approved_during(self, days: Span) -> List<Shutdown> {
  @shutdowns.filter(it => it.status == :approved and it.job.days().overlaps(days))
}

// The outages of the breakdowns on these days.
fn Plan.broken_during(self, days: Span) -> List<Outage> {
  claim every outage in result { outage.is_breakdown }
  claim every day in days.first..=days.last {
    every unit_id: Text {
      @is_broken(unit_id, day)
        == any outage in result { outage.unit_id == unit_id and outage.days.has(day) }
    }
  }

  @breakdowns_during(days).map(it => it.outage(@today))
}

pub fn Plan.breakdowns_during(self, days: Span) -> List<Breakdown> {
  @breakdowns.filter(it => it.counts() and it.days_down(@today).overlaps(days))
}

// Overdue ones come first, and then they go by their first day.
pub fn Plan.open_breakdowns(self) -> List<Breakdown> {
  claim is_permutation(result, @breakdowns.filter(it => it.standing == :open))
  claim every i in 1..result.size {
    (a, b) = (result[i - 1], result[i])
    if (a.days.last < @today) == (b.days.last < @today) {
      a.days.first <= b.days.first
    } else {
      a.days.last < @today
    }
  }

  @breakdowns
    .filter(it => it.standing == :open)
    .sorted_by(it => (it.condition(@today) != :overdue, it.days.first))
}

// All that has a unit down on any of these days, with the breakdowns first.
pub fn Plan.stoppages_during(self, days: Span) -> List<Stoppage> {
  @breakdowns_during(days).map(it => Stoppage.breakdown(it))
    + @approved_during(days).map(it => Stoppage.job(it))
}

// The requests that the manager could still approve, the soonest first.
pub fn Plan.waiting(self) -> List<Shutdown> {
  claim is_permutation(result, @shutdowns.filter(it => it.phase(@today) == :waiting))
  claim every i in 1..result.size { result[i - 1].job.start <= result[i].job.start }

  @shutdowns
    .filter(it => it.status == :requested and it.job.days().first >= @today)
    .sorted_by(it => it.job.start)
}

// The schedule on these days, if every waiting request were approved too.
pub fn Plan.with_requests(self, days: Span) -> Schedule {
  claim result.units == @units and @has_breakdowns_of(result, days)
  claim every day in days.first..=days.last {
    result.demand.get(day) == @demand.get(day) and every unit_id: Text {
      model.is_down(result, unit_id, day)
        == (model.is_down(@whole(none), unit_id, day)
          or any it in @waiting() { it.job.stops(unit_id, day) })
    }
  }

  counted = @schedule(days)
  asked = @waiting().filter(it => it.job.days().overlaps(days)).map(it => it.job.outage())
  prove every day in days.first..=days.last {
    every it in @waiting() {
      if it.job.days().has(day) { asked.has(it.job.outage()) }
    }
  }

  Schedule { ..counted, outages: counted.outages + asked }
}
