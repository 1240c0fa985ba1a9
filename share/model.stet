// The spec's sums, written as plainly as they can be, for claims to compare the code with. None of
// this is ever run. Keep it apart from the code, so that one slip can't change both.
import ./calendar { Day, Span }
import ./cost { Verdict }
import ./output { Outage, Schedule }
import ./plant { Stage, Unit }

pub spec fn is_down(schedule: Schedule, unit_id: Str, day: Day) -> Bool {
  any outage in schedule.outages {
    outage.unit_id == unit_id and outage.days.first <= day <= outage.days.last
  }
}

// Whether two schedules have the same units, and on these days the same demand and units down.
pub spec fn agree(a: Schedule, b: Schedule, days: Span) -> Bool {
  a.units == b.units and every day in days.first..=days.last {
    a.demand.get(day) == b.demand.get(day)
      and every unit_id: Text { is_down(a, unit_id, day) == is_down(b, unit_id, day) }
  }
}

// The last capacity that a unit was given by this day. It passes nothing if it has none.
pub spec fn unit_capacity(unit: Unit, day: Day) -> Int {
  claim result >= 0

  match unit.capacities.changes.last_where(change => change.day <= day) {
    some(change) => change.capacity else 0
    none => unit.capacities.original else 0
  }
}

// Whether a unit has been given a capacity for this day or an earlier one.
pub spec fn was_added(unit: Unit, day: Day) -> Bool {
  unit.capacities.original is not none
    or any change in unit.capacities.changes { change.day <= day and change.capacity is not none }
}

pub spec fn is_blank(schedule: Schedule, day: Day) -> Bool {
  every unit in schedule.units { not was_added(unit, day) }
}

// `also_down` is the id of one more unit to leave out.
pub spec fn capacity(schedule: Schedule, stage: Stage, day: Day, also_down: Text?) -> Int {
  schedule.units.sum(unit => {
    is_working = also_down != unit.id and not is_down(schedule, unit.id, day)
    if unit.stage == stage and is_working { unit_capacity(unit, day) } else { 0 }
  })
}

pub spec fn output(schedule: Schedule, day: Day, also_down: Text?) -> Int {
  intake = capacity(schedule, :intake, day, also_down)
  filtering = capacity(schedule, :filtering, day, also_down)
  min(min(intake, filtering), capacity(schedule, :salt_removal, day, also_down))
}

pub spec fn is_short(schedule: Schedule, day: Day, also_down: Text?) -> Bool {
  schedule.demand.get(day) is some(wanted) and output(schedule, day, also_down) < wanted
}

pub spec fn meets_demand(schedule: Schedule, days: Span, also_down: Text?) -> Bool {
  every day in days.first..=days.last {
    schedule.demand.has(day) and not is_short(schedule, day, also_down)
  }
}

// What a stage could pass if the `overdue` units stayed down too.
pub spec fn worst_capacity(
  schedule: Schedule,
  stage: Stage,
  day: Day,
  also_down: Text?,
  overdue: [Text],
) -> Int {
  schedule.units.sum(unit => {
    is_working =
      also_down != unit.id and not is_down(schedule, unit.id, day) and not overdue.has(unit.id)
    if unit.stage == stage and is_working { unit_capacity(unit, day) } else { 0 }
  })
}

// Whether none of these days would be short, even if the `overdue` units stayed down.
pub spec fn is_safe(schedule: Schedule, days: Span, also_down: Text?, overdue: [Text]) -> Bool {
  opaque

  every day in days.first..=days.last {
    if schedule.demand.get(day) is some(wanted) {
      every stage: Stage {
        worst_capacity(schedule, stage, day, also_down, overdue) >= wanted
      }
    }
  }
}

// The additional water that's lost on a day by stopping a unit.
pub spec fn loss(schedule: Schedule, day: Day, unit_id: Text) -> Int {
  output(schedule, day, none) - output(schedule, day, some(unit_id))
}

// The same plant with every unit working.
pub spec fn untouched(schedule: Schedule) -> Schedule { Schedule { ..schedule, outages: [] } }

// The same plant with nothing shut down on purpose.
pub spec fn only_breakdowns(schedule: Schedule) -> Schedule {
  Schedule { ..schedule, outages: schedule.outages.filter(outage => outage.is_breakdown) }
}

// Whether a unit that's working could stop for less than it usually costs, and leave nobody short.
pub spec fn is_in_shadow(schedule: Schedule, day: Day, unit_id: Text) -> Bool {
  not is_down(schedule, unit_id, day)
    and not is_short(schedule, day, some(unit_id))
    and loss(schedule, day, unit_id) < loss(untouched(schedule), day, unit_id)
}

// How much less than usual it costs to stop a unit, on those of these days that are cheaper.
pub spec fn saving(schedule: Schedule, unit_id: Text, days: Span) -> Int {
  range_list(days.first, days.last + 1)
    .sum(day => max(0, loss(untouched(schedule), day, unit_id) - loss(schedule, day, unit_id)))
}

pub spec fn lost_to_breakdowns(schedule: Schedule, day: Day) -> Int {
  output(untouched(schedule), day, none) - output(only_breakdowns(schedule), day, none)
}

pub spec fn lost_to_shutdowns(schedule: Schedule, day: Day) -> Int {
  output(only_breakdowns(schedule), day, none) - output(schedule, day, none)
}

// What a day would lose if only this stage had its shutdowns and breakdowns.
pub spec fn lost_to_stage(schedule: Schedule, day: Day, stage: Stage) -> Int {
  full = output(untouched(schedule), day, none)
  full - min(full, capacity(schedule, stage, day, none))
}

pub spec fn saved_by_sharing(schedule: Schedule, day: Day) -> Int {
  lost_to_stage(schedule, day, :intake)
    + lost_to_stage(schedule, day, :filtering)
    + lost_to_stage(schedule, day, :salt_removal)
    - lost_to_breakdowns(schedule, day)
    - lost_to_shutdowns(schedule, day)
}

// Whether a day has the same output, limiting stages, demand and losses in two schedules.
pub spec fn is_same_day(a: Schedule, b: Schedule, day: Day) -> Bool {
  is_blank(a, day) == is_blank(b, day)
    and a.demand.get(day) == b.demand.get(day)
    and output(a, day, none) == output(b, day, none)
    and every stage: Stage {
      capacity(a, stage, day, none) == capacity(b, stage, day, none)
        and capacity(untouched(a), stage, day, none) == capacity(untouched(b), stage, day, none)
    }
}

// What a Quote should say.
pub spec data Price { days: Span, loss: Int, verdict: Verdict }

pub spec fn price(schedule: Schedule, unit_id: Text, days: Span) -> Price {
  verdict: Verdict = if any day in days.first..=days.last {
    is_short(schedule, day, some(unit_id))
  } {
    :short
  } else if every day in days.first..=days.last { schedule.demand.has(day) } {
    :fits
  } else {
    :demand_unknown
  }

  total = range_list(days.first, days.last + 1).sum(day => loss(schedule, day, unit_id))
  Price { days, loss: total, verdict }
}

// The order in which dates are offered. Of those that cost the same, dates whose demand has been
// entered come first, and then the earliest.
pub spec fn Price.is_as_good_as(self, other: Price) -> Bool {
  if @loss != other.loss { return @loss < other.loss }
  if @verdict != other.verdict { return @verdict == :fits }
  @days.first <= other.days.first
}

// Nothing else bears on a day, so a schedule can be cut down to the days that are wanted.
pub proof fn same_output(a: Schedule, b: Schedule, days: Span, day: Day, also_down: Text?) {
  require agree(a, b, days) and days.has(day)
  claim every stage: Stage {
    capacity(a, stage, day, also_down) == capacity(b, stage, day, also_down)
  }

  claim output(a, day, also_down) == output(b, day, also_down)
}

pub proof fn same_price(a: Schedule, b: Schedule, days: Span, unit_id: Text, part: Span) {
  require agree(a, b, days) and days.covers(part)
  claim price(a, unit_id, part) == price(b, unit_id, part)

  prove every day in part.first..=part.last {
    loss(a, day, unit_id) == loss(b, day, unit_id)
      and is_short(a, day, some(unit_id)) == is_short(b, day, some(unit_id))
  } by {
    same_output(a, b, days, day, none)
    same_output(a, b, days, day, some(unit_id))
  }
}

pub proof fn same_safety(a: Schedule, b: Schedule, days: Span, also_down: Text?, overdue: [Text]) {
  require agree(a, b, days)
  claim is_safe(a, days, also_down, overdue) == is_safe(b, days, also_down, overdue)
}

// Adding an outage is the same, on its own days, as leaving its unit out.
pub proof fn same_safety_once_added(
  before: Schedule,
  after: Schedule,
  added: Outage,
  overdue: [Text],
) {
  require after.units == before.units and identical(after.demand, before.demand)
  require after.outages == before.outages + [added]
  claim is_safe(after, added.days, none, overdue)
    == is_safe(before, added.days, some(added.unit_id), overdue)
}

// With nothing shut down, only the units matter.
pub proof fn same_usual_loss(bare: Schedule, schedule: Schedule, day: Day, unit_id: Text) {
  require bare.units == schedule.units and bare.outages.is_empty()
  claim loss(bare, day, unit_id) == loss(untouched(schedule), day, unit_id)

  prove every stage: Stage {
    every also_down: Text? {
      capacity(bare, stage, day, also_down) == capacity(untouched(schedule), stage, day, also_down)
    }
  }
}

pub proof fn blank_day_adds_nothing(schedule: Schedule, day: Day) {
  require is_blank(schedule, day)
  claim lost_to_shutdowns(schedule, day) == 0 and saved_by_sharing(schedule, day) == 0
  claim lost_to_breakdowns(schedule, day) == 0
}

// Shutdowns and breakdowns never add water, and sharing days never costs any.
pub proof fn totals_are_not_negative(schedule: Schedule, day: Day) {
  claim lost_to_shutdowns(schedule, day) >= 0 and saved_by_sharing(schedule, day) >= 0
  claim lost_to_breakdowns(schedule, day) >= 0

  prove every stage: Stage {
    capacity(schedule, stage, day, none)
      <= capacity(only_breakdowns(schedule), stage, day, none)
      <= capacity(untouched(schedule), stage, day, none)
  }
}

pub proof fn price_is_not_negative(schedule: Schedule, unit_id: Text, days: Span) {
  claim price(schedule, unit_id, days).loss >= 0

  prove every day in days.first..=days.last { loss(schedule, day, unit_id) >= 0 } by {
    prove every stage: Stage {
      capacity(schedule, stage, day, some(unit_id)) <= capacity(schedule, stage, day, none)
    }
  }
}

pub proof fn same_saving(a: Schedule, b: Schedule, unit_id: Text, days: Span) {
  require agree(a, b, days)
  claim saving(a, unit_id, days) == saving(b, unit_id, days)

  prove every day in days.first..=days.last {
    loss(a, day, unit_id) == loss(b, day, unit_id)
      and loss(untouched(a), day, unit_id) == loss(untouched(b), day, unit_id)
  } by {
    same_output(a, b, days, day, none)
    same_output(a, b, days, day, some(unit_id))
    same_usual_loss(untouched(a), b, day, unit_id)
  }
}

pub proof fn shaded_day_saves(schedule: Schedule, unit_id: Text, days: Span, day: Day) {
  require days.has(day) and is_in_shadow(schedule, day, unit_id)
  claim saving(schedule, unit_id, days) > 0

  prove range_list(days.first, days.last + 1)[day - days.first] == day
}

pub spec fn is_same_unit(a: Unit, b: Unit, day: Day) -> Bool {
  (a.id, a.stage) == (b.id, b.stage)
    and unit_capacity(a, day) == unit_capacity(b, day)
    and was_added(a, day) == was_added(b, day)
}

// Whether `later` has each of the units as it was on this day, and otherwise only ones added since.
pub spec fn has_same_units(earlier: [Unit], later: [Unit], day: Day) -> Bool {
  earlier.all_distinct(unit => unit.id)
    and later.all_distinct(unit => unit.id)
    and (every a in earlier {
      any b in later { is_same_unit(a, b, day) }
    })
    and every b in later {
      not was_added(b, day) or any a in earlier { a.id == b.id }
    }
}

pub proof fn same_units_same_day(a: Schedule, b: Schedule, day: Day) {
  require has_same_units(a.units, b.units, day) and a.demand.get(day) == b.demand.get(day)
  require every unit_id: Text { is_down(a, unit_id, day) == is_down(b, unit_id, day) }
  claim is_same_day(a, b, day)

  prove every stage: Stage {
    capacity(a, stage, day, none) == capacity(b, stage, day, none)
  } by {
    same_total(a.units, b.units, a, stage, day)
  }

  prove every stage: Stage {
    capacity(untouched(a), stage, day, none) == capacity(untouched(b), stage, day, none)
  } by {
    same_total(a.units, b.units, untouched(a), stage, day)
  }
}

spec fn share_of(unit: Unit, schedule: Schedule, stage: Stage, day: Day) -> Int {
  if unit.stage == stage and not is_down(schedule, unit.id, day) {
    unit_capacity(unit, day)
  } else {
    0
  }
}

// The induction takes one unit out of both lists.
proof fn same_total(earlier: [Unit], later: [Unit], schedule: Schedule, stage: Stage, day: Day) {
  require has_same_units(earlier, later, day)
  claim earlier.sum(unit => share_of(unit, schedule, stage, day))
    == later.sum(unit => share_of(unit, schedule, stage, day))

  if earlier.size > 0 and later.find_where(it => it.id == earlier[0].id) is some(at) {
    same_total(earlier[1..], later.without(at), schedule, stage, day)
    sum_without(later, at, unit => share_of(unit, schedule, stage, day))
  }
}
