// The buttons and forms with which an engineer reports a breakdown, and follows it up.
import calls
import icons { Icon }
import router
import widgets/dialog
import ../../share/breakdown { Breakdown }
import ../../share/calendar { Day, Span, date_of, horizon }
import ../../share/output { Outage }
import ../../share/plan { Plan }
import ../../share/shadow
import ../../share/shutdown { Shutdown }
import ../../share/wording { day_text, listed, span_text }
import ../../src/breakdowns
import ./job_parts
import ./layout { Field }

// This draws nothing for someone who has no units of their own.
pub view ReportButton(current: Plan) {
  live own_units = current.own_units()
  var is_reporting = false

  unit = (@own_units.first_where(it => current.open_breakdown(it.id) is none)
      else @own_units.first())
    else return

  <button on.click={@is_reporting = true}>
    <Icon name={icons.triangle_alert}/>
    "Report a breakdown"
  </button>
  if @is_reporting {
    <ReportDialog current={current} first_choice={unit.id} on.close={@is_reporting = false}/>
  }
}

view ReportDialog(current: Plan, first_choice: Text, on.close) {
  var unit_id = first_choice

  <dialog.Dialog aria-label="A new breakdown" on.close={on.close()}>
    <form
      on.submit={
        // allow(unchecked-edit): This adds a breakdown, and only suggests its unit.
        id = await Server.breakdowns.report(form)
        router.push("/breakdowns/{id}")
      }
    >
      <h2>"Report a breakdown"</h2>
      <p class="muted">"It counts from today, and needs no approval."</p>
      <layout.UnitField
        units={current.own_units()}
        chosen_id={@unit_id}
        name="unit_id"
        value={edit @unit_id}
      />
      <ReportFields
        current={current}
        unit_id={@unit_id}
        first={current.today}
        on.cancel={on.close()}
      />
    </form>
  </dialog.Dialog>
}

// This draws nothing unless the job is under way.
pub view OverrunButton(current: Plan, planned: Shutdown) {
  live decision = calls.deciding_on(planned)
  live first = planned.job.days().last + 1
  var is_reporting = false

  if planned.phase(current.today) is not :under_way { return }
  <button on.click={@is_reporting = true}>"Report an overrun"</button>
  if @is_reporting {
    <dialog.Dialog aria-label="A new overrun" on.close={@is_reporting = false}>
      <form
        on.submit={
          id = await Server.breakdowns.report_overrun(@decision.seen, form)
          router.push("/breakdowns/{id}")
        }
      >
        <h2>"Report an overrun"</h2>
        <p class="muted">
          "{current.unit_name(planned.job.unit_id)} will count as broken down from {day_text(@first)}, the day after the job's last. That needs no approval."
        </p>
        <ReportFields
          current={current}
          unit_id={planned.job.unit_id}
          first={@first}
          on.cancel={@is_reporting = false}
        />
      </form>
    </dialog.Dialog>
  }
}

view ReportFields(current: Plan, unit_id: Str, first: Day, on.cancel) {
  if current.open_breakdown(unit_id) is some(broken) {
    <p class="alert warning">
      "This unit already has an open breakdown: "
      <a href="/breakdowns/{broken.id}">{broken.description}</a>
    </p>
  }
  <Field label="What happened" name="account" required autocomplete="off"/>
  <LastDay current={current} unit_id={unit_id} first={first}/>
  <footer>
    <button type="button" on.click={on.cancel()}>"Cancel"</button>
    <button class="primary">"Report it"</button>
  </footer>
}

// Each passes the breakdown as the engineer saw it, so a screen that's out of date changes nothing.
pub view FollowUpButtons(current: Plan, broken: Breakdown) {
  live decision = calls.deciding_on(broken)
  var is_revising = false

  if broken.can_take_back(current.today) {
    <button
      on.click={
        is_sure = await dialog.confirm(
          "Take back this report?",
          detail: "It will never count, and can't be brought back.",
          accept: "Take it back",
          decline: "Keep it",
          is_destructive: true,
        )
        if is_sure { await Server.breakdowns.take_back(@decision.seen) }
      }
    >
      "Take back the report"
    </button>
  }
  <button on.click={@is_revising = true}>"Change the expected last day"</button>
  if broken.can_return(current.today) {
    <button
      class="primary"
      on.click={
        is_sure = await dialog.confirm(
          "Is {current.broken_unit_name(broken)} back in service?",
          detail: "Today becomes its last day down. A closed breakdown can't be changed.",
          accept: "It's back",
        )
        if is_sure { await Server.breakdowns.back_in_service(@decision.seen) }
      }
    >
      "Back in service"
    </button>
  }
  if @is_revising {
    <dialog.Dialog aria-label="A new last day" on.close={@is_revising = false}>
      <form
        on.submit={
          await Server.breakdowns.revise(@decision.seen, form)
          @is_revising = false
        }
      >
        <h2>"Change the expected last day"</h2>
        <LastDay
          current={current}
          unit_id={broken.unit_id}
          first={max(broken.days.first, current.today)}
          initial={broken.days_down(current.today).last}
        />
        <footer>
          <button type="button" on.click={@is_revising = false}>"Cancel"</button>
          <button class="primary">"Save"</button>
        </footer>
      </form>
    </dialog.Dialog>
  }
}

// The field for the expected last day, and under it what the days from `first` would then be like.
view LastDay(current: Plan, unit_id: Str, first: Day, initial: Day? = none) {
  var typed = initial.map(day => date_of(day))
  live latest = current.today + horizon

  <Field
    label="Expected last day down"
    name="expected_last"
    type="date"
    value={edit @typed}
    min="{date_of(first)}"
    max="{date_of(@latest)}"
    required
  />
  <div class="outlook" role="status">
    if @typed?.day_number() is some(last) and first <= last <= @latest {
      <Outlook current={current} outage={Outage { unit_id, days: Span { first, last } }}/>
    }
  </div>
}

view Outlook(current: Plan, outage: Outage) {
  live short = shadow.shortages_with(current, outage).map(run => span_text(run))
  live unknown = outage.days.days().count(day => not current.demand.has(day))

  if not @short.is_empty() {
    <p class="alert danger">
      "Output would be below demand on {listed(@short)}. You can still save this."
    </p>
  } else if @unknown < outage.days.length() {
    <p class="status success">"None of its days would be below demand."</p>
  }
  if @unknown > 0 {
    <p class="status warning">"No demand has been entered for {@unknown} of its days."</p>
  }
}
