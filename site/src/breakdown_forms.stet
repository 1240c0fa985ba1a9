// The buttons and forms with which an engineer reports a breakdown, and follows it up.
import calls
import widgets/dialog
import ../../share/breakdown { Breakdown }
import ../../share/calendar { Day, Span, date_of, horizon }
import ../../share/output { Outage }
import ../../share/plan { Plan }
import ../../share/shadow
import ../../share/wording { listed, span_text }
import ../../src/breakdowns
import ./layout { Field }

// Each passes the breakdown as the engineer saw it, so a screen that's out of date changes nothing.
pub view FollowUpButtons(current: Plan, broken: Breakdown) {
  live decision = calls.deciding_on(broken)
  var is_revising = false

  if broken.can_take_back(current.today) {
    <button
      on.click={
        is_sure = await dialog.confirm(
          "Take back this report?",
          detail: "It will never count, and can't be brought back.",
          accept: "Take it back",
          decline: "Keep it",
          is_destructive: true,
        )
        if is_sure { await Server.breakdowns.take_back(@decision.seen) }
      }
    >
      "Take back the report"
    </button>
  }
  <button on.click={@is_revising = true}>"Change the expected last day"</button>
  if broken.can_return(current.today) {
    <button
      class="primary"
      on.click={
        is_sure = await dialog.confirm(
          "Is {current.broken_unit_name(broken)} back in service?",
          detail: "Today becomes its last day down. A closed breakdown can't be changed.",
          accept: "It's back",
        )
        if is_sure { await Server.breakdowns.back_in_service(@decision.seen) }
      }
    >
      "Back in service"
    </button>
  }
  if @is_revising {
    <dialog.Dialog aria-label="A new last day" on.close={@is_revising = false}>
      <form
        on.submit={
          await Server.breakdowns.revise(@decision.seen, form)
          @is_revising = false
        }
      >
        <h2>"Change the expected last day"</h2>
        <LastDay
          current={current}
          unit_id={broken.unit_id}
          first={max(broken.days.first, current.today)}
          initial={broken.days_down(current.today).last}
        />
        <footer>
          <button type="button" on.click={@is_revising = false}>"Cancel"</button>
          <button class="primary">"Save"</button>
        </footer>
      </form>
    </dialog.Dialog>
  }
}

// The field for the expected last day, and under it what the days from `first` would then be like.
view LastDay(current: Plan, unit_id: Str, first: Day, initial: Day? = none) {
  var typed = initial.map(day => date_of(day))
  live latest = current.today + horizon

  <Field
    label="Expected last day down"
    name="expected_last"
    type="date"
    value={edit @typed}
    min="{date_of(first)}"
    max="{date_of(@latest)}"
    required
  />
  <div class="outlook" role="status">
    if @typed?.day_number() is some(last) and first <= last <= @latest {
      <Outlook current={current} outage={Outage { unit_id, days: Span { first, last } }}/>
    }
  </div>
}

view Outlook(current: Plan, outage: Outage) {
  live short = shadow.shortages_with(current, outage).map(run => span_text(run))
  live unknown = outage.days.days().count(day => not current.demand.has(day))

  if not @short.is_empty() {
    <p class="alert danger">
      "Output would be below demand on {listed(@short)}. You can still save this."
    </p>
  } else if @unknown < outage.days.length() {
    <p class="status success">"None of its days would be below demand."</p>
  }
  if @unknown > 0 {
    <p class="status warning">"No demand has been entered for {@unknown} of its days."</p>
  }
}
