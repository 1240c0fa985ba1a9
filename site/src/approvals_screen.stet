// The requests that are waiting, each with what the manager needs to decide it.
import ../../share/appraisal
import ../../share/plan { Plan }
import ../../share/ready { Review }
import ../../share/wording { obstacle_text, water }
import ../../src/overview
import ./decisions { ManagerButtons }
import ./job_parts {
  AlreadyStopped, CostLine, JobLink, RelatedJobs, RiskWarning, Shelter, better_text,
}
import ./layout { Shell }
import ./ready_list { ApproveReady, Report, ReportMessage }

view ApprovalsScreen() at "/approvals" in Shell {
  live current = await Server.overview.current()
  live reviews = @current.waiting().map(request => ready.review(@current, request))
  var reports = List<Report>()

  <title>"Approvals"</title>
  <header>
    <hgroup>
      <h1>"Approvals"</h1>
      <p>"The soonest comes first. Each is judged against everything that's already approved."</p>
    </hgroup>
    if @current.role is :manager {
      <ApproveReady current={@current} reviews={@reviews} on.report={@reports.push(value)}/>
    }
  </header>
  for i, report in @reports key i {
    <ReportMessage report={report} on.dismiss={_ = @reports.remove(i)}/>
  }
  if @reviews.is_empty() { <p class="empty">"No requests are waiting."</p> }
  <div class="stack" tabindex="-1">
    for review in @reviews key review.request.id { <Request current={@current} review={review}/> }
  </div>
}

view Request(current: Plan, review: Review) {
  live outage = review.request.job.outage()

  Review { request, found, better } = review

  <article class="card request-card" aria-label={request.job.title}>
    <div class="stack">
      <JobLink current={current} planned={request}/>
      if not request.job.note.is_blank() { <p class="note muted">{request.job.note}</p> }
    </div>
    <div class="stack">
      <CostLine found={found}/>
      if found.refusal() is some(refusal) {
        <p class="alert danger">"This can't be approved. {obstacle_text(refusal)}"</p>
      } else {
        spare = current.schedule(@outage.days).with_outage(@outage).least_spare(@outage.days)
          else panic("a job that can be approved has a demand on each day")
        <p class="status {if found.obstacle is none { "success" } else { "warning" }}">
          "Demand is met, with at least {water(spare)} a day to spare."
        </p>
        <RiskWarning found={found}/>
      }
      if better is some(offered) {
        <p class="status primary">{better_text(offered)}</p>
      }
      <div class="columns">
        <Shelter current={current} found={found}/>
        <AlreadyStopped current={current} found={found}/>
        <RelatedJobs
          current={current}
          heading="Can't be approved along with"
          jobs={appraisal.rivals(current, @outage, request.id)}
        />
      </div>
    </div>
    <div class="row">
      if current.role is :manager {
        <ManagerButtons planned={request} found={found} today={current.today}/>
      }
    </div>
  </article>
}
