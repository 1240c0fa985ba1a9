// A breakdown is a unit that really is down, whatever was planned. It needs nobody's approval.
import json { Json }
import ./calendar { Day, Span }
import ./output { Outage }
import ./plant { Stage }

// What happened to a unit, in its engineer's words.
pub type Description = Text
  where not it.is_blank() and it.char_count() <= 80, "Say what happened, in up to 80 characters."

pub type Standing = open | back_in_service | taken_back

// `days` ends on the last day that's expected, or on the real one once the unit is back in service.
// `overrun_of` is the id of the shutdown that it follows on from, if it's an overrun. `revision`
// goes up with each change.
pub data Breakdown {
  key id: Text,
  stage: Stage,
  unit_id: Text,
  description: Description,
  overrun_of: Text?,
  days: Span,
  standing: Standing,
  revision: Int,
}

pub Breakdown is Json { description as "account" }

// Whether this has a unit down on a day, as things stand today.
pub spec fn Breakdown.stops(self, unit_id: Str, day: Day, today: Day) -> Bool {
  @unit_id == unit_id and @days.first <= day and match @standing {
    :open => day <= @days.last or day <= today
    :back_in_service => day <= @days.last
    :taken_back => false
  }
}

pub fn Breakdown.counts(self) -> Bool { @standing != :taken_back }

// A unit never comes back by itself, so an open breakdown lasts at least until today.
pub fn Breakdown.days_down(self, today: Day) -> Span {
  if @standing == :open { Span { ..@days, last: max(@days.last, today) } } else { @days }
}

pub fn Breakdown.outage(self, today: Day) -> Outage {
  claim every unit_id: Text {
    every day: Day {
      @stops(unit_id, day, today)
        == (@counts() and result.unit_id == unit_id and result.days.has(day))
    }
  }

  Outage { unit_id: @unit_id, days: @days_down(today), is_breakdown: true }
}

// The units that are still down after the last day that was expected.
pub fn overdue_units(breakdowns: [Breakdown], today: Day) -> List<Text> {
  claim every unit_id: Text {
    result.has(unit_id) == any it in breakdowns {
      it.unit_id == unit_id and it.standing == :open and it.days.last < today
    }
  }

  breakdowns.filter(it => it.condition(today) == :overdue).map(it => it.unit_id)
}

pub fn Breakdown.can_return(self, today: Day) -> Bool {
  @standing == :open and @days.first <= today
}

pub fn Breakdown.can_take_back(self, today: Day) -> Bool {
  @standing == :open and today <= @days.first
}

// A standing as it's shown, which also depends on the date.
pub table Condition | label: Str        | tone: Literal {
  not_started       | "Not started"     | "warning"
  down              | "Broken down"     | "warning"
  overdue           | "Overdue"         | "danger"
  back_in_service   | "Back in service" | "success"
  taken_back        | "Taken back"      | "neutral"
}

pub fn Breakdown.condition(self, today: Day) -> Condition {
  match @standing {
    :open if today < @days.first => :not_started
    :open => if today > @days.last { :overdue } else { :down }
    :back_in_service => :back_in_service
    :taken_back => :taken_back
  }
}

pub fn Breakdown.kind(self) -> Str {
  if @overrun_of is none { "Breakdown" } else { "Overrun" }
}

// Something that happened to a breakdown.
pub table Step    | label: Str {
  reported        | "reported it, expected down"
  revised         | "changed the expected last day, making it"
  back_in_service | "put the unit back in service, after"
  taken_back      | "took back the report for"
}
