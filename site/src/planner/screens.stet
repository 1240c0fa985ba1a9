// The screens where an engineer plans a shutdown, and moves or edits one.
import calls
import editing { Draft }
import router
import time
import ../../../share/appraisal { Search }
import ../../../share/calendar { Span, date_of, horizon }
import ../../../share/plan { Plan }
import ../../../share/plant { Unit }
import ../../../share/shutdown { Job, Length, Shutdown }
import ../../../src/overview
import ../../../src/shutdowns
import ../job_parts { RelatedJobs }
import ../layout { Shell }
import ./planner { Planner }

// A link from a shadow passes its unit and its days.
view NewShutdown(unit: Text = "", start: time.Date? = none, days: Length = 3) at "/new" in Shell {
  live current = await Server.overview.current()
  live own_units = @current.own_units()

  <title>"Plan a shutdown"</title>
  <h1>"Plan a shutdown"</h1>
  if (@own_units.first_where(it => it.id == unit) else @own_units.first()) is some(first_choice) {
    <NewForm current={@current} unit={first_choice} start={start} length={days}/>
  } else if @current.role.stage() is none {
    <p class="empty">"Only a stage's engineer can plan a shutdown."</p>
  } else {
    <p class="empty">"The plant manager hasn't added your stage's units yet."</p>
  }
}

view NewForm(current: Plan, unit: Unit, start: time.Date?, length: Length) {
  var draft =
    Draft<Job>.blank().preset((edit new) => suggest(edit new, current, unit, start, length))

  <form
    edits={edit @draft}
    key={1}
    on.submit={
      id = await Server.shutdowns.request(form)
      router.push("/shutdowns/{id}")
    }
  >
    <Planner current={current} own_id={none} draft={edit @draft}>
      <button class="primary">"Request approval"</button>
    </Planner>
  </form>
}

// A new job starts with a window of about eight weeks, and on the best dates in that.
fn suggest(edit draft: Draft<Job>, current: Plan, unit: Unit, start: time.Date?, length: Length) {
  last_day = current.today + horizon
  wanted = start.map(date => date.day_number().clamp(current.today, last_day))
  first = min(current.today + 1, wanted else last_day)
  window = Span { first, last: min(last_day, max(first + 55, (wanted else first) + length - 1)) }
  best = Search { own_id: none, unit_id: unit.id, length, window }.best(current)

  draft.unit_id.set(unit.id)
  draft.length.set(length)
  draft.earliest.set(date_of(window.first))
  draft.deadline.set(date_of(window.last))
  draft.start.set(date_of(wanted else best?.days.first else first))
}

// A link to better dates passes their `start`.
view EditShutdown(id: Text, start: time.Date? = none) at "/shutdowns/{id}/edit" in Shell {
  live current = await Server.overview.current()

  <title>"Move or edit a shutdown"</title>
  <h1>"Move or edit a shutdown"</h1>
  match @current.shutdown(id) {
    none => <p class="empty">"There's no such shutdown."</p>
    some(planned) if @current.role.stage() != planned.stage => {
      <p class="empty">
        "Only an engineer of the {planned.stage.label} stage can change this shutdown."
      </p>
    }
    some(planned) if not planned.can_change(@current.today) => {
      <p class="empty">"This shutdown has begun or been canceled, so it can't be changed."</p>
    }
    some(planned) => <EditForm current={@current} planned={planned} start={start}/>
  }
}

view EditForm(current: Plan, planned: Shutdown, start: time.Date?) {
  var draft =
    Draft.of(planned.job).preset((edit new) => if start is some(date) { new.start.set(date) })
  live decision = calls.deciding_on(planned.status)
  live edited = Shutdown { ..planned, job: @draft.value() else planned.job }
  live is_moved = @edited.job.outage() != planned.job.outage()

  <form
    edits={edit @draft}
    key={planned.id}
    on.submit={
      await Server.shutdowns.revise(planned.id, @decision.seen, form)
      router.push("/shutdowns/{planned.id}")
    }
  >
    <Planner current={current} own_id={planned.id} draft={edit @draft}>
      if @is_moved and planned.status is :approved {
        <p class="alert warning">
          "Moving this gives up its approval, so the manager has to approve it again."
        </p>
        <RelatedJobs
          current={current}
          heading="These would lose its shadow"
          jobs={appraisal.exposed_by_move(current, planned, @edited)}
        />
      }
      <div class="row">
        <button class="primary">
          if @is_moved or planned.status is :declined { "Request approval" } else { "Save" }
        </button>
        <button type="button" on.click={router.push("/shutdowns/{planned.id}")}>"Back"</button>
      </div>
    </Planner>
  </form>
}
