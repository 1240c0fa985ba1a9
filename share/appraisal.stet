// What one job costs, given the rest of the plan, and which other jobs that depends on.
import ./cost { Quote }
import ./output { Outage }
import ./plan { Plan }
import ./shadow
import ./shutdown { Job, Shutdown }
import ./wording

// `problem` says why it couldn't be approved, and is empty if it could. `shelter` has the approved
// jobs whose shadow it's in, and `saved` is the water that they save it.
pub data Appraisal { quote: Quote, saved: Int, shelter: List<Shutdown>, problem: Text }

// `own_id` is the job's, if it has been saved, so that it isn't taken to be in its own shadow.
pub fn appraise(current: Plan, outage: Outage, own_id: Str) -> Appraisal {
  others = current.approved(outage.days, except: own_id)
  quote = cost.quote(others, outage)
  alone = shadow.loss_alone(others, outage)
  saved = max(0, alone - quote.loss)
  shelter = current.approved_during(outage.days).filter(other => {
    with_other = others.without_outages().with_outage(other.job.outage())
    saved > 0 and other.id != own_id and cost.quote(with_other, outage).loss < alone
  })

  problem = wording.demand_problem(others.with_outage(outage), outage.days)
  Appraisal { quote, saved, shelter, problem }
}

pub fn quote_for(current: Plan, planned: Shutdown) -> Quote {
  cost.quote(current.approved(planned.job.days(), except: planned.id), planned.job.outage())
}

// The jobs that would cost more if this one were called off.
pub fn sheltered_by(current: Plan, caster: Shutdown) -> List<Shutdown> {
  dearer_after(current, caster, Shutdown { ..caster, status: :canceled })
}

// The other jobs that would cost more if `caster` became `changed`.
pub fn dearer_after(current: Plan, caster: Shutdown, changed: Shutdown) -> List<Shutdown> {
  if caster.status != :approved { return [] }
  shutdowns = current.shutdowns.filter(it => it.id != caster.id) + [changed]
  later = Plan { ..current, shutdowns }
  (current.approved_during(caster.job.days()) + current.waiting()).filter(other => {
    other.id != caster.id
      and other.job.days().overlaps(caster.job.days())
      and quote_for(later, other).loss > quote_for(current, other).loss
  })
}

// The waiting requests that this outage couldn't be approved beside, though each fits by itself.
pub fn rivals(current: Plan, outage: Outage, own_id: Str) -> List<Shutdown> {
  others = current.approved(outage.days, except: own_id)
  if cost.quote(others, outage).verdict == :short { return [] }
  current.waiting().filter(other => {
    other.id != own_id
      and other.job.days().overlaps(outage.days)
      and cost.quote(others.with_outage(other.job.outage()), outage).verdict == :short
      and quote_for(current, other).verdict != :short
  })
}

// The best dates in a job's window, if they beat the ones that it has.
pub fn better_dates(current: Plan, planned: Shutdown) -> Quote? {
  if not planned.can_change(current.today) { return none }
  window = try planned.job.window(current.today)
  others = current.approved(window, except: planned.id)
  best = try cost.cheapest(cost.quotes_in(others, planned.job.unit_id, planned.job.length, window))
  present = quote_for(current, planned)
  has_to_move = present.verdict == :short or present.days.first < current.today
  if has_to_move or best.loss < present.loss { best } else { none }
}
