// A lane for each unit, with its shutdowns and the shadows that it could use.
import ../../../share/calendar { Day, Span, date_of }
import ../../../share/output { Schedule }
import ../../../share/plan { Plan }
import ../../../share/plant { Stage, Unit }
import ../../../share/shadow { Shadow }
import ../../../share/shutdown { Shutdown, max_length }
import ../../../share/wording { span_text, water }
import ./frame { Lane, Stretch }

pub view StageLanes(current: Plan, approved: Schedule, stage: Stage, shown: Span) {
  <div class={stage.name}>
    <h3 class="stage-name">{stage.label}</h3>
    for unit in current.present_units() if unit.stage == stage {
      <UnitLane current={current} approved={approved} unit={unit} shown={shown}/>
    }
  </div>
}

view UnitLane(current: Plan, approved: Schedule, unit: Unit, shown: Span) {
  live rows = stack_up(current.shutdowns.filter(it => {
    it.job.unit_id == unit.id
      and it.status is :approved | :requested
      and it.job.days().overlaps(shown)
  }))

  live shadows =
    shown.since(current.today).map(ahead => shadow.shadows_for(approved, unit.id, ahead))

  <Lane
    label={unit.name}
    class="unit-lane"
    role="group"
    aria-label={unit.name}
    style.--rows="{max(1, @rows.size)}"
  >
    for found in @shadows else [] key found.days.first {
      <Stretch shown={shown} days={found.days} class="shadow" class.partial={found.loss > 0}>
        tip = describe(unit, found)
        if current.role.stage() == unit.stage {
          (start, days) = (date_of(found.days.first), min(found.days.length(), max_length))
          <a
            href="/new?unit={unit.id}&start={start}&days={days}"
            aria-label={tip}
            data-tip={tip}
          ></a>
        } else {
          <div role="img" tabindex="0" aria-label={tip} data-tip={tip}></div>
        }
      </Stretch>
    }
    for row, jobs in @rows key row {
      for i, planned in jobs {
        next_start = jobs.get(i + 1).map(next => next.job.days().first) else shown.last + 1
        <Bar
          planned={planned}
          row={row}
          shown={shown}
          next_start={next_start}
          today={current.today}
        />
      }
    }
  </Lane>
}

// A short bar has its title after it, if there's more room there before `next_start`.
view Bar(planned: Shutdown, row: Int, shown: Span, next_start: Day, today: Day) {
  live days = planned.job.days()
  live inside = @days.last - max(@days.first, shown.first) + 1
  live room = next_start - @days.last - 1
  live is_title_after = @inside * 6 < shown.length() and @room > @inside

  <Stretch shown={shown} days={@days} class="bar {planned.status.name}" style.--row="{row}">
    <a
      href="/shutdowns/{planned.id}"
      data-tip="{planned.job.title}, {span_text(@days)} ({planned.phase(today).label})"
    >
      <span class.sr-only={@is_title_after}>{planned.job.title}</span>
    </a>
  </Stretch>
  if @is_title_after {
    <Stretch
      shown={shown}
      days={Span.starting(@days.last + 1, @room)}
      class="bar-title"
      style.--row="{row}"
      aria-hidden="true"
    >
      {planned.job.title}
    </Stretch>
  }
}

fn describe(unit: Unit, found: Shadow) -> Text {
  amount = if found.loss == 0 { "no more water" } else { "only {water(found.loss)} more a day" }
  "{unit.name} can stop on {span_text(found.days)} and lose {amount}"
}

// Puts a unit's jobs in rows, so that none hides another.
fn stack_up(jobs: [Shutdown]) -> List<List<Shutdown>> {
  var rows = List<List<Shutdown>>()
  for planned in jobs.sorted_by(it => it.job.start) {
    free_row = rows.find_where(row => row.all(it => not it.job.days().overlaps(planned.job.days())))
    if free_row is some(at) { rows[at].push(planned) } else { rows.push([planned]) }
  }

  rows
}

pub view ShadowLegend() {
  <li><i class="free"></i>"Shadow: stopping costs no water"</li>
  <li><i class="partial"></i>"Costs less than usual"</li>
  <li><i class="request"></i>"Not yet approved"</li>
}
