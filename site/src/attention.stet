// What the overview asks people to act on.
import ../../share/appraisal
import ../../share/calendar { Day, Span }
import ../../share/plan { Plan }
import ../../share/shadow
import ../../share/shutdown { Shutdown }
import ../../share/wording { listed, span_text, water }
import ./job_parts { BreakdownLink, JobLink, caveat }

// Demand can rise after an approval, or a unit break down, so this looks at every day ahead, and
// not just those on screen.
pub view ShortDays(current: Plan) {
  live runs = shadow.shortages(current)

  if @runs.is_empty() { return }

  <div class="alert danger short-days" role="alert">
    <strong>"The approved plan falls below demand on {runs_text(@runs)}."</strong>
    <div class="columns">
      for broken in current.breakdowns
          if broken.counts() and @runs.any(run => run.overlaps(broken.days_down(current.today))) {
        <BreakdownLink current={current} broken={broken}/>
      }
      for planned in current.shutdowns
          if planned.status is :approved and @runs.any(run => run.overlaps(planned.job.days())) {
        <JobLink current={current} planned={planned}/>
      }
    </div>
  </div>
}

fn runs_text(runs: [Span]) -> Text {
  var parts = runs[..min(runs.size, 3)].map(run => span_text(run))
  if runs.size > 3 { parts.push("later days too") }
  listed(parts)
}

pub view OpenBreakdowns(current: Plan) {
  live open = current.open_breakdowns()

  <article class="card stack open-breakdowns">
    <h2>"Open breakdowns"</h2>
    if @open.is_empty() { <p class="muted">"No unit is reported down."</p> }
    for broken in @open { <BreakdownLink current={current} broken={broken}/> }
    if current.breakdowns.size > @open.size {
      <a href="/breakdowns?with_closed=true">"See the closed ones too"</a>
    }
  </article>
}

data Prompt { planned: Shutdown, advice: Text }

const max_prompts = 8

// The soonest come first. Those whose start has gone by come after all the others, the latest
// first.
fn prompt_order(planned: Shutdown, today: Day) -> (Bool, Int) {
  wait = planned.job.days().first - today
  (wait < 0, wait.abs())
}

// An engineer gets their own stage's jobs, and anyone else gets every stage's.
fn first_prompts(current: Plan) -> List<Prompt> {
  own_stage = current.role.stage()
  var prompts = List<Prompt>()
  for planned in current.shutdowns.sorted_by(it => prompt_order(it, current.today)) {
    if prompts.size == max_prompts { break }
    is_theirs = own_stage is none or own_stage == planned.stage
    if is_theirs
        and planned.can_change(current.today)
        and advice_on(current, planned) is some(advice) {
      prompts.push(Prompt { planned, advice })
    }
  }

  prompts
}

pub view WorthALook(current: Plan) {
  live prompts = first_prompts(current)

  <article class="card stack prompts">
    <h2>
      if current.role.stage() is none { "Jobs worth a look" } else { "Your jobs worth a look" }
    </h2>
    if @prompts.is_empty() {
      <p class="muted">"None of the planned jobs would gain by moving."</p>
    }
    for prompt in @prompts key prompt.planned.id {
      <div>
        <JobLink current={current} planned={prompt.planned}/>
        <p class="advice">{prompt.advice}</p>
      </div>
    }
    if @prompts.size == max_prompts {
      <small class="muted">
        if @prompts[max_prompts - 1].planned.job.days().first < current.today {
          "There may be older ones too."
        } else {
          "These are the soonest. There may be more."
        }
      </small>
    }
  </article>
}

fn advice_on(current: Plan, planned: Shutdown) -> Text? {
  present = appraisal.quote_for(current, planned)
  better = appraisal.better_dates(current, planned)
  trouble = match planned.phase(current.today) {
    :declined => "Declined."
    :lapsed => "Its start has gone by."
    _ if present.verdict is :short => "Below demand."
    else => {
      cheaper = try better
      saving = water(present.loss - cheaper.loss)
      return "Save {saving} on {span_text(cheaper.days)}.{caveat(cheaper)}"
    }
  }

  offered = better else return trouble
  "{trouble} Try {span_text(offered.days)}.{caveat(offered)}"
}
