// What one job costs, given the rest of the plan, and which other jobs that depends on.
import ./calendar { Day, Span }
import ./cost { Quote }
import ./model { Price }
import ./obstacle { Obstacle }
import ./output { Outage, Schedule }
import ./plan { Plan }
import ./shadow
import ./shutdown { Job, Length, Shutdown }
import ./stoppage { Stoppage }

// `shelter` has the approved jobs and breakdowns whose shadow it's in, and `is_joint` says that
// they only cast it together. `on_own_unit` has those that its unit is already stopped for. `saved`
// is what they all save it.
pub data Appraisal {
  quote: Quote,
  saved: Int,
  shelter: List<Stoppage>,
  is_joint: Bool,
  on_own_unit: List<Stoppage>,
  obstacle: Obstacle?,
}

// The obstacle, if it's one that even the job's own Approve button is refused for.
pub fn Appraisal.refusal(self) -> Obstacle? {
  if @obstacle is some(:at_risk(_, _)) { none } else { @obstacle }
}

// What an outage really costs, with the whole plan counted. The code looks at fewer days.
pub spec fn true_price(current: Plan, outage: Outage, own_id: Text?) -> Price {
  model.price(current.whole(own_id), outage.unit_id, outage.days)
}

// `own_id` is the job's, if it has been saved, so that it isn't taken to be in its own shadow.
pub fn appraise(current: Plan, outage: Outage, own_id: Text?) -> Appraisal {
  claim result.quote.price() == true_price(current, outage, own_id)
  claim (result.refusal() is none) == (result.quote.verdict == :fits)
  claim result.saved == model.saving(current.whole(own_id), outage.unit_id, outage.days)

  spec is_safe =
    model.is_safe(current.whole(own_id), outage.days, some(outage.unit_id), current.overdue_units())
  claim (result.obstacle is some(:at_risk(_, _))) == (result.quote.verdict == :fits and not is_safe)

  // No job is said to be in no shadow, if the overview would shade one of its days.
  claim every day in outage.days.first..=outage.days.last {
    if model.is_in_shadow(current.whole(own_id), day, outage.unit_id) { result.saved > 0 }
  } by {
    model.shaded_day_saves(current.whole(own_id), outage.unit_id, outage.days, day)
  }

  others = current.schedule(outage.days, except: own_id)
  proof model.same_price(others, current.whole(own_id), outage.days, outage.unit_id, outage.days)
  quote = cost.quote(others, outage)
  alone = shadow.loss_alone(others, outage)
  saved = shadow.saving(others, outage)
  proof model.same_saving(others, current.whole(own_id), outage.unit_id, outage.days)
  beside = current.stoppages_during(outage.days).filter(other => other.id() != own_id)
  on_own_unit = beside.filter(other => other.outage(current.today).unit_id == outage.unit_id)
  casters = beside.filter(other => {
    cast = other.outage(current.today)
    saved > 0
      and cast.unit_id != outage.unit_id
      and cost.quote(others.without_outages().with_outage(cast), outage).loss < alone
  })

  shelter = if saved > 0 and casters.is_empty() {
    joint_casters(beside, others, outage, current.today)
  } else {
    casters
  }

  is_joint = casters.is_empty() and not shelter.is_empty()

  stopped = others.with_outage(outage)
  prove model.meets_demand(stopped, outage.days, none)
    == model.meets_demand(others, outage.days, some(outage.unit_id))
  overdue = current.overdue_units()
  in_the_way = obstacle.find(stopped, outage.days, overdue)
  proof model.same_safety_once_added(others, stopped, outage, overdue)
  proof model.same_safety(others, current.whole(own_id), outage.days, some(outage.unit_id), overdue)
  Appraisal { quote, saved, shelter, is_joint, on_own_unit, obstacle: in_the_way }
}

// The other stages' stoppages that share a day on which the outage costs less than usual, although
// its unit is working.
fn joint_casters(
  beside: [Stoppage],
  others: Schedule,
  outage: Outage,
  today: Day,
) -> List<Stoppage> {
  stage = others.units.first_where(unit => unit.id == outage.unit_id)?.stage
  cheaper_days = outage.days.days().filter(day => {
    not others.is_down(outage.unit_id, day) and shadow.saving_on(others, outage.unit_id, day) > 0
  })

  beside.filter(other => {
    days = other.outage(today).days
    other.stage() != stage and cheaper_days.any(day => days.has(day))
  })
}

pub fn quote_for(current: Plan, planned: Shutdown) -> Quote {
  claim result.price() == true_price(current, planned.job.outage(), planned.id)

  outage = planned.job.outage()
  others = current.schedule(outage.days, except: planned.id)
  proof model.same_price(
    others,
    current.whole(planned.id),
    outage.days,
    outage.unit_id,
    outage.days,
  )
  cost.quote(others, outage)
}

// Enough of a job to look for its dates. `own_id` is none for a new job.
pub data Search { own_id: Text?, unit_id: Text, length: Length, window: Span }

pub spec fn Search.price_at(self, current: Plan, first: Day) -> Price {
  model.price(current.whole(@own_id), @unit_id, Span { first, last: first + @length - 1 })
}

// A quote for each start date, in order.
pub fn Search.quotes(self, current: Plan) -> List<Quote> {
  claim result.size == max(0, @window.length() - @length + 1)
  claim every i, offered in result { offered.price() == @price_at(current, @window.first + i) }

  others = current.schedule(@window, except: @own_id)
  quotes = cost.quotes_in(others, @unit_id, @length, @window)
  prove every i, offered in quotes { offered.price() == @price_at(current, @window.first + i) } by {
    model.same_price(others, current.whole(@own_id), @window, @unit_id, offered.days)
  }

  quotes
}

// Whether `best` loses the least water of any dates in the window that don't fall below demand, and
// is none only if they all do.
pub spec fn Search.has_best(self, current: Plan, best: Quote?) -> Bool {
  last_start = @window.last - @length + 1
  is_genuine = if best is some(offered) {
    @window.first <= offered.days.first <= last_start
      and offered.price() == @price_at(current, offered.days.first)
      and offered.verdict != :short
  }

  is_genuine and every first in @window.first..=last_start {
    other = @price_at(current, first)
    other.verdict == :short or (best is some(offered) and offered.price().is_as_good_as(other))
  }
}

// The first of the planner's suggestions.
pub fn Search.best(self, current: Plan) -> Quote? {
  claim @has_best(current, result)

  cost.cheapest(@quotes(current))
}

fn search_for(planned: Shutdown, window: Span) -> Search {
  Search { own_id: planned.id, unit_id: planned.job.unit_id, length: planned.job.length, window }
}

// The jobs that would cost more if this one were called off.
pub fn sheltered_by(current: Plan, caster: Shutdown) -> List<Shutdown> {
  if caster.status != :approved { return [] }
  days = caster.job.days()
  beside = (current.approved_during(days) + current.waiting()).filter(
    other => other.id != caster.id and other.job.days().overlaps(days)
  )
  dearer_after(current, Shutdown { ..caster, status: :canceled }, beside)
}

// The jobs in `caster`'s shadow that would cost more if it became `moved`.
pub fn exposed_by_move(current: Plan, caster: Shutdown, moved: Shutdown) -> List<Shutdown> {
  dearer_after(current, moved, sheltered_by(current, caster))
}

fn dearer_after(current: Plan, changed: Shutdown, jobs: [Shutdown]) -> List<Shutdown> {
  shutdowns = current.shutdowns.filter(it => it.id != changed.id) + [changed]
  later = Plan { ..current, shutdowns }
  jobs.filter(other => quote_for(later, other).loss > quote_for(current, other).loss)
}

// The waiting requests that this outage couldn't be approved beside, though each fits by itself.
// The job's old dates don't count against either, since a move gives them up.
pub fn rivals(current: Plan, outage: Outage, own_id: Text?) -> List<Shutdown> {
  others = current.schedule(outage.days, except: own_id)
  if cost.quote(others, outage).verdict == :short { return [] }
  current.waiting().filter(other => {
    rival = other.job.outage()
    other.id != own_id
      and rival.days.overlaps(outage.days)
      and cost.quote(others.with_outage(rival), outage).verdict == :short
      and cost.quote(current.schedule(rival.days, except: own_id), rival).verdict != :short
  })
}

// The best dates in a job's window, if they beat the ones that it has.
pub fn better_dates(current: Plan, planned: Shutdown) -> Quote? {
  spec now = true_price(current, planned.job.outage(), planned.id)
  spec is_stuck = now.verdict == :short or planned.job.days().first < current.today
  claim if result is some(better) {
    planned.can_change(current.today)
      and (is_stuck or better.loss < now.loss)
      and planned.job.window(current.today) is some(window)
      and search_for(planned, window).has_best(current, result)
  }

  // It's never left unsaid that a job could move to dates that would help.
  claim if result is none
      and planned.can_change(current.today)
      and planned.job.window(current.today) is some(window) {
    every first in window.first..=window.last - planned.job.length + 1 {
      other = search_for(planned, window).price_at(current, first)
      other.verdict == :short or (not is_stuck and now.loss <= other.loss)
    }
  }

  // Nobody is sent to the dates that they have, or to any that the server would turn away.
  claim if result is some(better) {
    better.days != planned.job.days()
      and better.days.length() == planned.job.length
      and better.days.first >= max(current.today, planned.job.earliest.day_number())
      and better.days.last <= planned.job.deadline.day_number()
  }

  if not planned.can_change(current.today) { return none }
  window = try planned.job.window(current.today)
  present = quote_for(current, planned)
  has_to_move = present.verdict == :short or present.days.first < current.today

  // The search is slow, and nothing beats dates that are free.
  if present.loss == 0 and not has_to_move {
    prove every first in window.first..=window.last - planned.job.length + 1 {
      search_for(planned, window).price_at(current, first).loss >= 0
    } by {
      days = Span { first, last: first + planned.job.length - 1 }
      model.price_is_not_negative(current.whole(planned.id), planned.job.unit_id, days)
    }

    return none
  }

  best = try search_for(planned, window).best(current)
  if has_to_move or best.loss < present.loss { best } else { none }
}
