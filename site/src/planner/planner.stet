// The inside of the form that plans a new shutdown or moves one.
import editing { Draft }
import ../../../share/appraisal { Search }
import ../../../share/calendar { Day, Span, date_of }
import ../../../share/output { Outage }
import ../../../share/plan { Plan }
import ../../../share/shadow
import ../../../share/shutdown { Job }
import ../../../share/wording { obstacle_text, span_text }
import ../job_chart { JobChart }
import ../job_parts { AlreadyStopped, CostLine, RelatedJobs, RiskWarning, Shelter }
import ../layout { Field }
import ./choices { CostCalendar, Suggestions }

// `own_id` is none for a new job. `children` is the end of the form, with its buttons.
pub view Planner(current: Plan, own_id: Text?, edit draft: Draft<Job>, children: view()) {
  live search = search_in(@draft, own_id, current.today)
  live chosen = chosen_days(@draft, @search)

  <div class="planner">
    <JobFields current={current} draft={edit @draft}/>
    <div class="stack choices">
      if @search is some(wanted) {
        <Choices
          current={current}
          search={wanted}
          chosen={@chosen}
          on.pick={@draft.start.set(date_of(value))}
        />
      } else {
        <p class="empty">"Enter how long the job takes, and a window that has room for it."</p>
      }
    </div>
    <div class="card stack outcome">
      <Field label="Start" type="date" value={edit @draft.start} required/>
      if @search is some(wanted) and @chosen is some(days) {
        <Outcome
          current={current}
          outage={Outage { unit_id: wanted.unit_id, days }}
          own_id={own_id}
        />
      } else {
        <p class="muted">"Pick dates inside the job's window."</p>
      }
      children()
    </div>
  </div>
}

// The window is cut down to the days that can be planned, since a date can be half typed.
fn search_in(draft: Draft<Job>, own_id: Text?, today: Day) -> Search? {
  (unit_id, length) = (try draft.unit_id.value(), try draft.length.value())
  window = try shutdown.open_window(try draft.earliest.value(), try draft.deadline.value(), today)
  if window.length() < length { none } else { Search { own_id, unit_id, length, window } }
}

fn chosen_days(draft: Draft<Job>, search: Search?) -> Span? {
  wanted = try search
  days = Span.starting((try draft.start.value()).day_number(), wanted.length)
  if wanted.window.covers(days) { days } else { none }
}

view JobFields(current: Plan, edit draft: Draft<Job>) {
  <div class="card stack job-fields">
    <Field
      label="Job"
      value={edit @draft.title}
      placeholder="Replace seals"
      required
      autocomplete="off"
    />
    <div class="pair unit-and-days">
      <layout.UnitField
        units={current.own_units()}
        chosen_id={@draft.unit_id.value()}
        value={edit @draft.unit_id}
      />
      <Field label="Days" type="number" value={edit @draft.length} required/>
    </div>
    <div class="pair">
      <Field label="Earliest start" type="date" value={edit @draft.earliest} required/>
      <Field label="Deadline" type="date" value={edit @draft.deadline} required/>
    </div>
    <label>"Note" <textarea value={edit @draft.note}></textarea></label>
  </div>
}

view Choices(current: Plan, search: Search, chosen: Span?, on.pick: Day) {
  live quotes = search.quotes(current)
  live outage = Outage { unit_id: search.unit_id, days: chosen else @quotes[0].days }

  <h2>"Best dates"</h2>
  <Suggestions
    current={current}
    unit_id={search.unit_id}
    own_id={search.own_id}
    quotes={@quotes}
    start={chosen?.first}
    on.pick={on.pick(value)}
  />
  <div class="card stack">
    <h2>"Water lost, in m³, for each start date"</h2>
    <CostCalendar
      quotes={@quotes}
      usual={shadow.loss_alone(current.schedule(@outage.days), @outage)}
      chosen={chosen}
      on.pick={on.pick(value)}
    />
  </div>
  if chosen is some(days) {
    <div class="card stack">
      <JobChart
        current={current}
        outage={@outage}
        own_id={search.own_id}
        shown={
          if search.window.length() <= 120 { search.window } else { job_chart.weeks_around(days) }
        }
        on.pick={if search.window.covers(Span.starting(value, search.length)) { on.pick(value) }}
      />
    </div>
  }
}

view Outcome(current: Plan, outage: Outage, own_id: Text?) {
  live found = appraisal.appraise(current, outage, own_id)

  <h2>{span_text(outage.days)}</h2>
  <CostLine found={@found}/>

  // A suggestion names the units whose shadow it's in, unless it takes several jobs together. A
  // breakdown is listed here too, since its last day is only a guess.
  if @found.is_joint or @found.shelter.any(it => it is :breakdown(_)) {
    <Shelter current={current} found={@found}/>
  }
  <AlreadyStopped current={current} found={@found}/>
  if @found.refusal() is some(refusal) {
    <p class="alert warning">
      "As things stand, these dates can't be approved. {obstacle_text(refusal)}"
    </p>
  }
  <RiskWarning found={@found}/>
  <RelatedJobs
    current={current}
    heading="Can't be approved along with"
    jobs={appraisal.rivals(current, outage, own_id)}
  />
}
