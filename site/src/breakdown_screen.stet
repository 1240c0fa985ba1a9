// One breakdown: its unit, its days, and what has happened to it.
import widgets/relative_time { RelativeTime }
import ../../share/breakdown { Breakdown }
import ../../share/plan { Plan }
import ../../share/wording { day_text, span_text }
import ../../src/history { BreakdownEntry }
import ../../src/overview
import ./breakdown_forms { FollowUpButtons }
import ./job_parts { ConditionBadge, RelatedJobs }
import ./layout { Shell }

view BreakdownScreen(id: Text) at "/breakdowns/{id}" in Shell {
  live current = await Server.overview.current()
  live entries = await Server.history.of_breakdown(id)

  if @current.breakdown(id) is some(broken) {
    <Heading current={@current} broken={broken}/>
    match broken.condition(@current.today) {
      :overdue => <p class="alert danger">
        "Its expected last day has gone by. The unit counts as down each day until it's marked back in service."
      </p>
      :taken_back => <p class="alert">
        "This report was taken back, so it has no effect on output."
      </p>
      else => {}
    }
    <div class="columns">
      <Details current={@current} broken={broken}/>
      <History entries={@entries}/>
    </div>
  } else {
    <h1>"There's no such breakdown."</h1>
  }
}

view Heading(current: Plan, broken: Breakdown) {
  <title>{broken.description}</title>
  <header>
    <hgroup>
      <h1>{broken.description}</h1>
      <p class="row {broken.stage.name}">
        <ConditionBadge condition={broken.condition(current.today)}/>
        <span class="badge stage">{broken.stage.label}</span>
        <span>
          "{current.broken_unit_name(broken)} · {span_text(broken.days_down(current.today))}"
        </span>
      </p>
    </hgroup>
    <div class="row">
      if broken.standing is :open and current.role.stage() == broken.stage {
        <FollowUpButtons current={current} broken={broken}/>
      }
    </div>
  </header>
}

view Details(current: Plan, broken: Breakdown) {
  <article class="card stack">
    <h2>{broken.kind()}</h2>
    <dl class="facts">
      <dt>"Unit"</dt>
      <dd>{current.broken_unit_name(broken)}</dd>
      <dt>"First day"</dt>
      <dd>{day_text(broken.days.first)}</dd>
      <dt>
        if broken.standing is :back_in_service { "Last day down" } else { "Expected last day" }
      </dt>
      <dd>{day_text(broken.days.last)}</dd>
    </dl>
    <RelatedJobs
      current={current}
      heading="The job that overran"
      jobs={current.shutdowns.filter(it => broken.overrun_of == it.id)}
    />
  </article>
}

view History(entries: [BreakdownEntry]) {
  <article class="card stack">
    <h2>"History"</h2>
    <ol class="history">
      for entry in entries {
        <li>
          <p><strong>{entry.person}</strong>" {entry.step.label} {span_text(entry.days)}"</p>
          <small class="muted"><RelativeTime at={entry.at} is_past={true}/></small>
        </li>
      }
    </ol>
  </article>
}
