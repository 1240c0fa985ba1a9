// What the server asks of its saved rows, and the words that claims about them use.
part of state

pub fn State.is_empty(self) -> Bool {
  @demand.size() == 0 and @units.all().values().all(unit => unit.is_removed())
}

// This is none if the unit has been removed.
pub fn State.present_unit(self, id: Str) -> SavedUnit? {
  unit = try @units.get(id)
  if unit.is_removed() { none } else { unit }
}

pub spec fn State.is_open_on(self, id: Str, unit_id: Str) -> Bool {
  @breakdowns.row(id) is some(saved) and saved.standing == :open and saved.unit_id == unit_id
}

pub fn State.has_open_breakdown(self, unit_id: Str) -> Bool {
  claim result == any id: Text { @is_open_on(id, unit_id) }

  @breakdowns.count_by(it => it.open_on, unit_id) > 0
}

pub fn State.unit_list(self) -> List<Unit> {
  claim result == @units.entries().map(((id, unit)) => unit.with_id(id))
  claim result.size == @units.size()
  claim every id: Text {
    if @units.row(id) is some(unit) { result.has(unit.with_id(id)) }
  }

  @units.all().to_list().map(((id, unit)) => unit.with_id(id))
}

pub spec fn State.has_saved(self, id: Str, job: Job, status: Status) -> Bool {
  @shutdowns.row(id) is some(saved) and saved.job == job and saved.status == status
}

pub spec fn State.is_saved_as(self, seen: Shutdown) -> Bool {
  @shutdowns.row(seen.id) is some(saved) and saved.with_id(seen.id) == seen
}

pub spec fn State.has_plant(self, units: [Unit], demand: Map<Day, Volume>) -> Bool {
  units == @units.entries().map(((id, unit)) => unit.with_id(id))
    and every day: Day { demand.get(day) == @demand.row(day) }
}

pub spec fn State.is_shut_down(self, unit_id: Str, day: Day) -> Bool {
  any id: Text {
    @shutdowns.row(id) is some(saved)
      and saved.status == :approved
      and saved.job.stops(unit_id, day)
  }
}

pub spec fn State.is_broken(self, unit_id: Str, day: Day, today: Day) -> Bool {
  any id: Text {
    @breakdowns.row(id) is some(saved) and saved.with_id(id).stops(unit_id, day, today)
  }
}

pub spec fn State.is_scheduled_as(self, schedule: Schedule, today: Day) -> Bool {
  @has_plant(schedule.units, schedule.demand) and every day: Day {
    every unit_id: Text {
      model.is_down(schedule, unit_id, day)
        == (@is_shut_down(unit_id, day) or @is_broken(unit_id, day, today))
    }
  }
}

pub fn State.breakdown_list(self) -> List<Breakdown> {
  claim every it in result {
    @breakdowns.row(it.id) is some(saved) and saved.with_id(it.id) == it
  }

  claim every id: Text {
    if @breakdowns.row(id) is some(saved) { result.has(saved.with_id(id)) }
  }

  @breakdowns.all().to_list().map(((id, saved)) => saved.with_id(id))
}

pub fn State.overdue_units(self, today: Day) -> List<Text> {
  claim every unit_id: Text {
    result.has(unit_id) == any id: Text {
      @is_open_on(id, unit_id) and @breakdowns.row(id) is some(saved) and saved.days.last < today
    }
  }

  breakdown.overdue_units(@breakdown_list(), today)
}

// The plant, with its breakdowns and everything that has been approved.
pub fn State.schedule(self, today: Day) -> Schedule {
  // An approval is judged by this, so it mustn't miss an approved shutdown, or count any other.
  claim every id: Text {
    if @shutdowns.row(id) is some(saved) and saved.status == :approved {
      result.outages.has(saved.job.outage())
    }
  }

  claim every outage in result.outages {
    any id: Text {
      (@shutdowns.row(id) is some(saved)
          and saved.status == :approved
          and saved.job.outage() == outage)
        or (@breakdowns.row(id) is some(broken)
          and broken.standing != :taken_back
          and broken.with_id(id).outage(today) == outage)
    }
  }

  claim @is_scheduled_as(result, today)

  approved = @shutdowns.all().values().filter(saved => saved.status == :approved)
  broken = @breakdown_list().filter(it => it.counts()).map(it => it.outage(today))
  outages = approved.map(saved => saved.job.outage()) + broken
  Schedule { units: @unit_list(), outages, demand: @demand.all().to_map() }
}
