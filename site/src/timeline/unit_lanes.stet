// A lane for each unit, with its shutdowns, its breakdowns and the shadows that it could use.
import icons { Icon }
import ../../../share/calendar { Day, Span, date_of }
import ../../../share/output { Schedule }
import ../../../share/plan { Plan }
import ../../../share/plant { Stage, Unit }
import ../../../share/shadow { Shadow }
import ../../../share/shutdown { max_length }
import ../../../share/stoppage { Stoppage }
import ../../../share/wording { span_text, water }
import ./frame { Lane, Stretch }

pub view StageLanes(current: Plan, counted: Schedule, stage: Stage, shown: Span) {
  <div class={stage.name}>
    <h3 class="stage-name">{stage.label}</h3>
    for unit in current.present_units() if unit.stage == stage {
      <UnitLane current={current} counted={counted} unit={unit} shown={shown}/>
    }
  </div>
}

view UnitLane(current: Plan, counted: Schedule, unit: Unit, shown: Span) {
  live rows = stack_up(stoppages_on(current, unit, shown), current.today)
  live shadows =
    shown.since(current.today).map(ahead => shadow.shadows_for(counted, unit.id, ahead))

  <Lane
    label={unit.name}
    class="unit-lane"
    role="group"
    aria-label={unit.name}
    style.--rows="{max(1, @rows.size)}"
  >
    for found in @shadows else [] key found.days.first {
      <Stretch shown={shown} days={found.days} class="shadow" class.partial={found.loss > 0}>
        tip = describe(unit, found)
        if current.role.stage() == unit.stage {
          (start, days) = (date_of(found.days.first), min(found.days.length(), max_length))
          <a
            href="/new?unit={unit.id}&start={start}&days={days}"
            aria-label={tip}
            data-tip={tip}
          ></a>
        } else {
          <div role="img" tabindex="0" aria-label={tip} data-tip={tip}></div>
        }
      </Stretch>
    }
    for row, bars in @rows key row {
      for i, stoppage in bars key stoppage.id() {
        next_start = bars.get(i + 1)?.outage(current.today).days.first else shown.last + 1
        <Bar
          stoppage={stoppage}
          row={row}
          shown={shown}
          next_start={next_start}
          today={current.today}
        />
      }
    }
  </Lane>
}

fn stoppages_on(current: Plan, unit: Unit, shown: Span) -> List<Stoppage> {
  broken = current.breakdowns_during(shown).filter(it => it.unit_id == unit.id)
  jobs = current.shutdowns.filter(it => {
    it.job.unit_id == unit.id
      and it.status is :approved | :requested
      and it.job.days().overlaps(shown)
  })

  broken.map(it => Stoppage.breakdown(it)) + jobs.map(it => Stoppage.job(it))
}

// A short bar has its title after it, if there's more room there before `next_start`.
view Bar(stoppage: Stoppage, row: Int, shown: Span, next_start: Day, today: Day) {
  live days = stoppage.outage(today).days
  live inside = @days.last - max(@days.first, shown.first) + 1
  live room = next_start - @days.last - 1
  live is_title_after = @inside * 6 < shown.length() and @room > @inside

  match stoppage {
    :job(planned) => {
      <Stretch shown={shown} days={@days} class="bar {planned.status.name}" style.--row="{row}">
        <a
          href="/shutdowns/{planned.id}"
          data-tip="{planned.job.title}, {span_text(@days)} ({planned.phase(today).label})"
        >
          <span class.sr-only={@is_title_after}>{planned.job.title}</span>
        </a>
      </Stretch>
    }
    :breakdown(broken) => {
      tip = "{broken.kind()}: {broken.description}, {span_text(@days)} ({broken.condition(today).label})"
      <Stretch shown={shown} days={@days} class="bar breakdown" style.--row="{row}">
        <a href="/breakdowns/{broken.id}" aria-label={tip} data-tip={tip}>
          <Icon name={icons.triangle_alert}/>
          <span class.sr-only={@is_title_after}>{broken.description}</span>
        </a>
      </Stretch>
    }
  }
  if @is_title_after {
    <Stretch
      shown={shown}
      days={Span.starting(@days.last + 1, @room)}
      class="bar-title"
      style.--row="{row}"
      aria-hidden="true"
    >
      {stoppage.title()}
    </Stretch>
  }
}

fn describe(unit: Unit, found: Shadow) -> Text {
  amount = if found.loss == 0 { "no more water" } else { "only {water(found.loss)} more a day" }
  "{unit.name} can stop on {span_text(found.days)} and lose {amount}"
}

// Puts a unit's bars in rows, so that none hides another.
fn stack_up(stoppages: [Stoppage], today: Day) -> List<List<Stoppage>> {
  var rows = List<List<Stoppage>>()
  for stoppage in stoppages.sorted_by(it => it.outage(today).days.first) {
    days = stoppage.outage(today).days
    free_row = rows.find_where(row => row.all(it => not it.outage(today).days.overlaps(days)))
    if free_row is some(at) { rows[at].push(stoppage) } else { rows.push([stoppage]) }
  }

  rows
}

pub view ShadowLegend() {
  <li><i class="free"></i>"Shadow: stopping costs no water"</li>
  <li><i class="partial"></i>"Costs less than usual"</li>
  <li><i class="request"></i>"Not yet approved"</li>
  <li><i class="breakdown"></i>"Broken down"</li>
}
