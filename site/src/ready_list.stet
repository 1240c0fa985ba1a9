// Approving the ready requests in one go: the button, its list, and the message afterward.
import icons { Icon }
import widgets/dialog
import ../../share/plan { Plan }
import ../../share/plant { Stage }
import ../../share/ready { Listed, Outcome, Review, Together }
import ../../share/wording { obstacle_text, span_text, water }
import ../../src/approvals

data Row { title: Text, stage: Stage, unit: Text, listed: Listed }

// All that the list shows, which is copied when it opens so that it stays as it is.
data Snapshot { rows: List<Row>, together: Together }

fn snapshot(current: Plan, reviews: [Review]) -> Snapshot {
  rows = reviews.map(it => Row {
    title: it.request.job.title,
    stage: it.request.stage,
    unit: current.unit_name(it.request.job.unit_id),
    listed: Listed.of(it.request, it.found.quote.loss),
  })

  Snapshot { rows, together: ready.together(current, rows.map(row => row.listed.outage)) }
}

// What came of a list. `left` has the requests that weren't approved, each with its reason.
pub type Report { approved: Int, left: List<(Row, Text)> }

fn report_on(rows: [Row], outcomes: [Outcome]) -> Report {
  var left = List<(Row, Text)>()
  for i, outcome in outcomes {
    if outcome is :left(reason) { left.push((rows[i], reason)) }
  }

  Report { approved: outcomes.size - left.size, left }
}

pub view ApproveReady(current: Plan, reviews: [Review], on.report: Report) {
  live offered = reviews.filter(it => it.is_ready())
  var open: Snapshot? = none
  var is_sending = false

  fn confirm(rows: List<Row>) {
    @is_sending = true
    outcomes = await Server.approvals.approve_listed(rows.map(row => row.listed)) catch error {
      @is_sending = false
      fail error
    }

    (@open, @is_sending) = (none, false)
    await on.report(report_on(rows, outcomes))
  }

  // Once the list has been sent, it's too late to back out.
  fn back_out() {
    if not @is_sending { @open = none }
  }

  if @offered.size >= 2 {
    <button class="primary" on.click={@open = snapshot(current, @offered)}>
      <Icon name={icons.check_check}/>
      "Approve {@offered.size} ready requests"
    </button>
  }
  if @open is some(shown) {
    <dialog.Dialog class="ready-list" aria-label="Ready requests" on.close={back_out()}>
      <form on.submit={await confirm(shown.rows)}>
        <h2>"Approve these {shown.rows.size} requests?"</h2>
        <ul class="list" tabindex="0" aria-label="Requests to approve">
          for row in shown.rows key row.listed.id {
            <li><RowName row={row}/><span class="number">{water(row.listed.loss)}</span></li>
          }
        </ul>
        <p class="together">
          "Additional water lost together: " <strong>{water(shown.together.loss)}</strong>
        </p>
        if shown.together.obstacle is some(found) {
          <p class="alert warning">
            "These don't all fit together. {obstacle_text(found)} They're approved in this order, and any that no longer fits is left waiting."
          </p>
        }
        <footer>
          <button type="button" disabled={@is_sending} on.click={back_out()}>"Back"</button>
          <button class="primary">"Approve all"</button>
        </footer>
      </form>
    </dialog.Dialog>
  }
}

view RowName(row: Row) {
  <div class="job-link {row.stage.name}">
    <strong>{row.title}</strong>
    <small>"{row.unit} · {span_text(row.listed.outage.days)}"</small>
  </div>
}

pub view ReportMessage(report: Report, on.dismiss) {
  <div
    class="alert report {if report.left.is_empty() { "success" } else { "warning" }}"
    role="alert"
  >
    <div class="row">
      <p>
        "{were(report.approved)} approved."
        if not report.left.is_empty() { " {were(report.left.size)} not:" }
      </p>
      <button class="ghost small end" on.click={on.dismiss()}>"Dismiss"</button>
    </div>
    for (row, reason) in report.left key row.listed.id {
      <div class="left-out"><RowName row={row}/><p>{reason}</p></div>
    }
  </div>
}

fn were(count: Int) -> Text { count.with_noun("request was", "requests were") }
