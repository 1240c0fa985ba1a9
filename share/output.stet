// How much water the plant makes on a day, and whether that's enough.
import ./calendar { Day, Span }
import ./model
import ./plant { Stage, Unit, Volume }

// A unit that's out of service for some days.
pub data Outage { unit_id: Text, days: Span, is_breakdown: Bool = false }

// All that output depends on. The server judges an approval by one of these, and the page draws
// from one, so the two can't disagree.
pub data Schedule { units: List<Unit>, outages: List<Outage>, demand: Map<Day, Volume> }

pub fn Schedule.is_down(self, unit_id: Str, day: Day) -> Bool {
  claim result == any outage in @outages {
    outage.unit_id == unit_id and outage.days.first <= day <= outage.days.last
  }

  @outages.any(outage => outage.days.has(day) and outage.unit_id == unit_id)
}

// Whether this is before the plant had any unit. Such a day is shown with no output or limiting
// stage, and isn't counted as short.
pub fn Schedule.is_blank(self, day: Day) -> Bool {
  claim result == model.is_blank(self, day)

  not @units.any(unit => unit.capacities.has_begun(day))
}

// The total capacity of a stage's units that are working on a day.
pub fn Schedule.capacity(self, stage: Stage, day: Day) -> Int {
  claim result == @units
    .filter(unit => unit.stage == stage and not @is_down(unit.id, day))
    .sum(unit => unit.capacity(day))
  claim result == model.capacity(self, stage, day, none)

  @capacity_without(stage, day, @units_down(day))
}

// A plan has many outages and a day has few, so they're picked out once, and not for each unit.
fn Schedule.units_down(self, day: Day) -> List<Text> {
  claim every unit_id: Text { result.has(unit_id) == @is_down(unit_id, day) }

  @outages.filter_map(outage => if outage.days.has(day) { some(outage.unit_id) } else { none })
}

fn Schedule.capacity_without(self, stage: Stage, day: Day, down: [Text]) -> Int {
  @units.sum(unit => {
    if unit.stage == stage and not down.has(unit.id) { unit.capacity(day) } else { 0 }
  })
}

pub fn Schedule.output(self, day: Day) -> Int {
  claim every stage: Stage { result <= @capacity(stage, day) }
  claim any stage: Stage { result == @capacity(stage, day) }
  claim result == model.output(self, day, none)

  @output_without(day, @units_down(day))
}

fn Schedule.output_without(self, day: Day, down: [Text]) -> Int {
  intake = @capacity_without(:intake, day, down)
  filtering = @capacity_without(:filtering, day, down)
  min(intake, min(filtering, @capacity_without(:salt_removal, day, down)))
}

// The stages that hold output down. There are several if they tie.
pub fn Schedule.limiting_stages(self, day: Day) -> List<Stage> {
  claim every stage: Stage { result.has(stage) == (@capacity(stage, day) == @output(day)) }

  output = @output(day)
  Stage.all.filter(stage => @capacity(stage, day) == output)
}

// How far output is below demand. It's 0 on a day whose demand hasn't been entered.
pub fn Schedule.shortfall(self, day: Day) -> Int {
  claim match @demand.get(day) {
    some(wanted) if wanted > @output(day) => @output(day) + result == wanted
    else => result == 0
  }

  demand = @demand.get(day) else return 0
  max(0, demand - @output(day))
}

// How far output is above demand on the tightest of these days that has one.
pub fn Schedule.least_spare(self, days: Span) -> Int? {
  days.days().filter_map(day => @demand.get(day).map(wanted => @output(day) - wanted)).min()
}

// What a day's output would be if nothing were shut down.
pub fn Schedule.full_output(self, day: Day) -> Int {
  claim result == model.output(model.untouched(self), day, none)

  @output_without(day, [])
}

// A day's output as it is, and with one more unit stopped.
pub fn Schedule.output_before_and_after(self, unit_id: Text, day: Day) -> (Int, Int) {
  claim result == (model.output(self, day, none), model.output(self, day, some(unit_id)))

  down = @units_down(day)
  more_down = down + [unit_id]
  prove every id: Text {
    more_down.has(id) == (id == unit_id or model.is_down(self, id, day))
  }

  (@output_without(day, down), @output_without(day, more_down))
}

// What stopping a unit would cost on a day if nothing else were shut down.
pub fn Schedule.usual_loss(self, unit_id: Text, day: Day) -> Int {
  claim result == model.loss(model.untouched(self), day, unit_id)

  @full_output(day) - @output_without(day, [unit_id])
}

pub fn Schedule.without_outages(self) -> Schedule {
  Schedule { units: @units, outages: [], demand: Map() }
}

pub fn Schedule.only_breakdowns(self) -> Schedule {
  claim result == model.only_breakdowns(self)

  Schedule { ..self, outages: @outages.filter(outage => outage.is_breakdown) }
}

pub fn Schedule.with_outage(self, outage: Outage) -> Schedule {
  claim result.units == @units and result.demand == @demand
  claim every unit_id: Text {
    every day: Day {
      result.is_down(unit_id, day)
        == (@is_down(unit_id, day) or (unit_id == outage.unit_id and outage.days.has(day)))
    }
  }

  claim every day in outage.days.first..=outage.days.last {
    model.output(result, day, none) == model.output(self, day, some(outage.unit_id))
  }

  Schedule { ..self, outages: @outages + [outage] }
}

// The same, with these units down on all of these days too.
pub fn Schedule.with_down(self, unit_ids: [Text], days: Span) -> Schedule {
  claim identical(result.demand, @demand)
  claim every day in days.first..=days.last {
    every stage: Stage {
      model.capacity(result, stage, day, none)
        == model.worst_capacity(self, stage, day, none, unit_ids)
    }
  }

  Schedule { ..self, outages: @outages + unit_ids.map(unit_id => Outage { unit_id, days }) }
}

// Stopping a unit never makes more water, so canceling a shutdown can't leave anyone short.
pub proof fn outage_never_adds_water(schedule: Schedule, outage: Outage, day: Day) {
  claim schedule.with_outage(outage).output(day) <= schedule.output(day)

  spec stopped = schedule.with_outage(outage)

  prove every stage: Stage {
    stopped.capacity(stage, day) <= schedule.capacity(stage, day)
  }
}
