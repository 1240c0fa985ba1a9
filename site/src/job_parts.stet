// The pieces that describe a job or a breakdown, wherever it's shown.
import icons { Icon }
import ../../share/appraisal { Appraisal }
import ../../share/breakdown { Breakdown, Condition }
import ../../share/cost { Quote }
import ../../share/plan { Plan }
import ../../share/shutdown { Phase, Shutdown }
import ../../share/stoppage { Stoppage }
import ../../share/wording { obstacle_text, span_text, water }

pub view PhaseBadge(phase: Phase) { <span class="badge {phase.tone}">{phase.label}</span> }

pub view ConditionBadge(condition: Condition) {
  <span class="badge {condition.tone}">{condition.label}</span>
}

// This draws nothing for someone who isn't an engineer.
pub view PlanButton(current: Plan) {
  if current.role.stage() is not none {
    <a class="button primary" href="/new"><Icon name={icons.plus}/>"Plan a shutdown"</a>
  }
}

pub fn cost_text(quote: Quote) -> Text {
  if quote.loss == 0 { "Costs no water" } else { "Costs {water(quote.loss)}" }
}

// The cheapest dates may be ones whose demand hasn't been entered, so every offer ends with this.
pub fn caveat(offered: Quote) -> Str {
  match offered.verdict {
    :fits => ""
    :demand_unknown => " Demand isn't entered yet, so that can't be approved."
    :short => panic("dates that are below demand are never offered")
  }
}

pub fn better_text(better: Quote) -> Text {
  "Better dates: {span_text(better.days)}. {cost_text(better)}.{caveat(better)}"
}

// The cost, and whether that's thanks to a shadow.
pub view CostLine(found: Appraisal) {
  <p class="cost">
    <strong class.success={found.quote.loss == 0}>{cost_text(found.quote)}</strong>
    if found.saved > 0 {
      <span class="muted">"The shadow saves {water(found.saved)}"</span>
    }
  </p>
}

// This draws nothing unless the job depends on an overdue unit's coming back.
pub view RiskWarning(found: Appraisal) {
  if found.obstacle is some(risk) and risk is :at_risk(_, _) {
    <p class="alert warning risk">"At risk: {obstacle_text(risk)}"</p>
  }
}

pub view Shelter(current: Plan, found: Appraisal) {
  <Related
    current={current}
    heading={if found.is_joint { "In the shadow of these together" } else { "In the shadow of" }}
    stoppages={found.shelter}
  />
}

pub view AlreadyStopped(current: Plan, found: Appraisal) {
  <Related current={current} heading="Already stopped for" stoppages={found.on_own_unit}/>
}

pub view RelatedJobs(current: Plan, heading: Str, jobs: [Shutdown]) {
  <Related current={current} heading={heading} stoppages={jobs.map(it => Stoppage.job(it))}/>
}

// Other jobs and breakdowns that matter to the one that's shown. This draws nothing if there are
// none.
view Related(current: Plan, heading: Str, stoppages: [Stoppage]) {
  if stoppages.is_empty() { return }

  <div class="related" role="group" aria-label={heading}>
    <h3>{heading}</h3>
    for other in stoppages key other.id() {
      match other {
        :job(planned) => <JobLink current={current} planned={planned}/>
        :breakdown(broken) => <BreakdownLink current={current} broken={broken}/>
      }
    }
  </div>
}

pub view JobLink(current: Plan, planned: Shutdown) {
  <div class="job-link {planned.stage.name}">
    <a href="/shutdowns/{planned.id}">{planned.job.title}</a>
    <small>"{current.unit_name(planned.job.unit_id)} · {span_text(planned.job.days())}"</small>
  </div>
}

pub view BreakdownLink(current: Plan, broken: Breakdown) {
  live days = span_text(broken.days_down(current.today))

  <div class="job-link breakdown">
    <a href="/breakdowns/{broken.id}">{broken.description}</a>
    <small>"{broken.kind()} · {current.broken_unit_name(broken)} · {@days}"</small>
    if broken.condition(current.today) is :overdue { <ConditionBadge condition={:overdue}/> }
  </div>
}
