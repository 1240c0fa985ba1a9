// One shutdown: what it costs, which jobs it depends on, and what has happened to it.
import widgets/relative_time { RelativeTime }
import ../../share/appraisal { Appraisal }
import ../../share/calendar { date_of }
import ../../share/plan { Plan }
import ../../share/shutdown { Shutdown }
import ../../share/wording { day_text, obstacle_text, span_text }
import ../../src/history { ShutdownEntry }
import ../../src/overview
import ./breakdown_forms { OverrunButton }
import ./decisions { EngineerButtons, ManagerButtons }
import ./job_chart { JobChart, weeks_around }
import ./job_parts {
  AlreadyStopped, CostLine, PhaseBadge, RelatedJobs, RiskWarning, Shelter, better_text,
}
import ./layout { Shell }

view ShutdownScreen(id: Text) at "/shutdowns/{id}" in Shell {
  live current = await Server.overview.current()
  live entries = await Server.history.of_shutdown(id)

  if @current.shutdown(id) is some(planned) {
    found = appraisal.appraise(@current, planned.job.outage(), planned.id)
    <Heading current={@current} planned={planned} found={found}/>
    <div class="with-aside">
      <div class="stack">
        if planned.status is :canceled {
          <p class="empty">"This shutdown was canceled, so it has no effect on output."</p>
        } else {
          <Effect current={@current} planned={planned} found={found}/>
        }
      </div>
      <div class="stack">
        <Details planned={planned}/>
        <History entries={@entries}/>
      </div>
    </div>
  } else {
    <h1>"There's no such shutdown."</h1>
  }
}

view Heading(current: Plan, planned: Shutdown, found: Appraisal) {
  <title>{planned.job.title}</title>
  <header>
    <hgroup>
      <h1>{planned.job.title}</h1>
      <p class="row {planned.stage.name}">
        <PhaseBadge phase={planned.phase(current.today)}/>
        <span class="badge stage">{planned.stage.label}</span>
        <span>"{current.unit_name(planned.job.unit_id)} · {span_text(planned.job.days())}"</span>
      </p>
    </hgroup>
    <div class="row">
      if current.role is :manager {
        <ManagerButtons planned={planned} found={found} today={current.today}/>
      } else if current.role.stage() == planned.stage {
        <OverrunButton current={current} planned={planned}/>
        <EngineerButtons planned={planned} today={current.today}/>
      }
    </div>
  </header>
}

view Effect(current: Plan, planned: Shutdown, found: Appraisal) {
  live outage = planned.job.outage()
  live phase = planned.phase(current.today)

  if @phase is :lapsed {
    <p class="alert danger">"Its start date went by without approval, so it needs new dates."</p>
  } else if found.refusal() is some(refusal) and @phase is not :done {
    lead = if planned.status is :approved { "" } else { "This can't be approved. " }
    <p class="alert danger">"{lead}{obstacle_text(refusal)}"</p>
  }
  if @phase is :waiting { <RiskWarning found={found}/> }
  if appraisal.better_dates(current, planned) is some(better) {
    <div class="alert primary better">
      <span>{better_text(better)}</span>
      if current.role.stage() == planned.stage {
        <a
          class="button small"
          href="/shutdowns/{planned.id}/edit?start={date_of(better.days.first)}"
        >
          "Move it there"
        </a>
      }
    </div>
  }
  <div class="card stack">
    <CostLine found={found}/>
    <JobChart
      current={current}
      outage={@outage}
      own_id={planned.id}
      shown={weeks_around(@outage.days)}
    />
    <div class="columns">
      <Shelter current={current} found={found}/>
      <AlreadyStopped current={current} found={found}/>
      <RelatedJobs
        current={current}
        heading="Its shadow shelters"
        jobs={appraisal.sheltered_by(current, planned)}
      />
      if @phase is :waiting {
        <RelatedJobs
          current={current}
          heading="Can't be approved along with"
          jobs={appraisal.rivals(current, @outage, planned.id)}
        />
      }
    </div>
  </div>
}

view Details(planned: Shutdown) {
  live job = planned.job

  <article class="card stack">
    <h2>"The job"</h2>
    <dl class="facts">
      <dt>"Takes"</dt>
      <dd>{@job.length.with_noun("day", "days")}</dd>
      <dt>"Earliest start"</dt>
      <dd>{day_text(@job.earliest.day_number())}</dd>
      <dt>"Deadline"</dt>
      <dd>{day_text(@job.deadline.day_number())}</dd>
    </dl>
    if not @job.note.is_blank() { <p class="note">{@job.note}</p> }
  </article>
}

view History(entries: [ShutdownEntry]) {
  <article class="card stack">
    <h2>"History"</h2>
    <ol class="history">
      for entry in entries {
        <li>
          <p>
            <strong>{entry.person}</strong>
            " {entry.deed.label} {span_text(entry.days)}"
            if entry.unit is some(name) { " on {name}" }
          </p>
          if not entry.reason.is_empty() { <q class="note">{entry.reason}</q> }
          <small class="muted"><RelativeTime at={entry.at} is_past={true}/></small>
        </li>
      }
    </ol>
  </article>
}
