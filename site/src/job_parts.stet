// The pieces that describe a job, wherever it's shown.
import icons { Icon }
import ../../share/appraisal { Appraisal }
import ../../share/breakdown { Condition }
import ../../share/cost { Quote }
import ../../share/plan { Plan }
import ../../share/shutdown { Phase, Shutdown }
import ../../share/wording { span_text, water }

pub view PhaseBadge(phase: Phase) { <span class="badge {phase.tone}">{phase.label}</span> }

pub view ConditionBadge(condition: Condition) {
  <span class="badge {condition.tone}">{condition.label}</span>
}

// This draws nothing for someone who isn't an engineer.
pub view PlanButton(current: Plan) {
  if current.role.stage() is not none {
    <a class="button primary" href="/new"><Icon name={icons.plus}/>"Plan a shutdown"</a>
  }
}

pub fn cost_text(quote: Quote) -> Text {
  if quote.loss == 0 { "Costs no water" } else { "Costs {water(quote.loss)}" }
}

// The cheapest dates may be ones whose demand hasn't been entered, so every offer ends with this.
pub fn caveat(offered: Quote) -> Str {
  match offered.verdict {
    :fits => ""
    :demand_unknown => " Demand isn't entered yet, so that can't be approved."
    :short => panic("dates that are below demand are never offered")
  }
}

pub fn better_text(better: Quote) -> Text {
  "Better dates: {span_text(better.days)}. {cost_text(better)}.{caveat(better)}"
}

// The cost, and whether that's thanks to a shadow.
pub view CostLine(found: Appraisal) {
  <p class="cost">
    <strong class.success={found.quote.loss == 0}>{cost_text(found.quote)}</strong>
    if found.saved > 0 {
      <span class="muted">"The shadow saves {water(found.saved)}"</span>
    }
  </p>
}

pub view Shelter(current: Plan, found: Appraisal) {
  <RelatedJobs
    current={current}
    heading={if found.is_joint { "In the shadow of these together" } else { "In the shadow of" }}
    jobs={found.shelter}
  />
}

pub view AlreadyStopped(current: Plan, found: Appraisal) {
  <RelatedJobs current={current} heading="Already stopped for" jobs={found.on_own_unit}/>
}

// Other jobs that matter to the one that's shown. This draws nothing if there are none.
pub view RelatedJobs(current: Plan, heading: Str, jobs: [Shutdown]) {
  if jobs.is_empty() { return }

  <div class="related" role="group" aria-label={heading}>
    <h3>{heading}</h3>
    for other in jobs { <JobLink current={current} planned={other}/> }
  </div>
}

pub view JobLink(current: Plan, planned: Shutdown) {
  <div class="job-link {planned.stage.name}">
    <a href="/shutdowns/{planned.id}">{planned.job.title}</a>
    <small>"{current.unit_name(planned.job.unit_id)} · {span_text(planned.job.days())}"</small>
  </div>
}
