// The first screen: what the plant will make in the coming weeks, and why.
import icons { Icon }
import widgets/dialog
import ../../share/calendar { Day, Span, horizon }
import ../../share/output { Schedule }
import ../../share/plan { Plan }
import ../../share/plant { Stage }
import ../../share/shadow
import ../../share/wording { day_text, span_text, stages_text, water }
import ../../src/example
import ../../src/overview
import ./attention { OpenBreakdowns, ShortDays, WorthALook }
import ./breakdown_forms { ReportButton }
import ./day_panel { DayPanel }
import ./job_parts { PlanButton }
import ./layout { Shell }
import ./timeline/chart { ChartLegend, OutputChart }
import ./timeline/frame { Timeline }
import ./timeline/unit_lanes { ShadowLegend, StageLanes }

// The timeline starts `offset` days from today.
view OverviewScreen(
  edit offset: Int = 0,
  edit is_quarter: Bool = false,
  edit with_requests: Bool = false,
) at "/" in Shell {
  live current = await Server.overview.current()
  live shown = Span.starting(
    @current.today + @offset.clamp(-10 * horizon, horizon),
    if @is_quarter { 91 } else { 42 },
  )
  live counted = @current.schedule(@shown)
  live proposed = if @with_requests { @current.with_requests(@shown) } else { @counted }
  var clicked: Day? = none
  live picked = if @clicked is some(day) and @shown.has(day) { day } else { @shown.first }

  if @counted.is_blank(@current.today) {
    <div class="empty">
      <Icon name={icons.droplets}/>
      <h1>"The plant has no units yet"</h1>
      <FirstSteps current={@current}/>
    </div>
    return
  }

  <title>"Overview"</title>
  <header>
    <hgroup>
      <h1>"Shutdown plan"</h1>
      <p>"Today is {day_text(@current.today)}. On shaded days, output is already held down."</p>
    </hgroup>
    <div class="row">
      <ReportButton current={@current}/>
      <PlanButton current={@current}/>
    </div>
  </header>
  if @current.present_units().is_empty() {
    <div class="empty">
      <h2>"Every unit has been removed"</h2>
      <FirstSteps current={@current}/>
    </div>
  }
  <ShortDays current={@current}/>
  <Figures current={@current} schedule={@proposed} shown={@shown}/>
  <div class="with-aside">
    <div class="card stack">
      <div class="row toolbar">
        <h2>{span_text(@shown)}</h2>
        <label class="end">
          <input type="checkbox" role="switch" checked={edit @with_requests}/>
          "Count waiting requests"
        </label>
        <Period offset={edit @offset} is_quarter={edit @is_quarter}/>
      </div>
      <Timeline shown={@shown} today={@current.today} marked={Span.starting(@picked, 1)}>
        <OutputChart
          counted={@counted}
          proposed={@proposed}
          shown={@shown}
          picked={@picked}
          on.pick={@clicked = value}
        />
        for stage in Stage.all key stage {
          <StageLanes current={@current} counted={@counted} stage={stage} shown={@shown}/>
        }
      </Timeline>
      <ChartLegend added={if @with_requests { "Lost to waiting requests" } else { none }}>
        <ShadowLegend/>
      </ChartLegend>
    </div>
    <div class="stack">
      <DayPanel schedule={@proposed} day={@picked}/>
      <OpenBreakdowns current={@current}/>
      <WorthALook current={@current}/>
    </div>
  </div>
}

view Period(edit offset: Int, edit is_quarter: Bool) {
  live step = if @is_quarter { 84 } else { 28 }

  <div class="segmented">
    <button aria-pressed={not @is_quarter} on.click={@is_quarter = false}>"6 weeks"</button>
    <button aria-pressed={@is_quarter} on.click={@is_quarter = true}>"13 weeks"</button>
  </div>
  <div class="row paging">
    <button class="ghost icon" aria-label="Earlier" on.click={@offset -= @step}>
      <Icon name={icons.chevron_left}/>
    </button>
    <button class="ghost" on.click={@offset = 0}>"Today"</button>
    <button
      class="ghost icon"
      aria-label="Later"
      disabled={@offset >= horizon}
      on.click={@offset += @step}
    >
      <Icon name={icons.chevron_right}/>
    </button>
  </div>
}

view Figures(current: Plan, schedule: Schedule, shown: Span) {
  live now = current.schedule(Span.starting(current.today, 1))
  live short = shadow.short_days(schedule, shown).size
  live unknown = shown.days().count(day => day >= current.today and not schedule.demand.has(day))
  live period = "in these {shown.length() / 7} weeks"

  <dl class="stats">
    <div>
      <dt>"Output today"</dt>
      <dd>{water(@now.output(current.today))}</dd>
      <dd>"Limited by {stages_text(@now.limiting_stages(current.today))}"</dd>
    </div>
    <div>
      <dt>"Lost to breakdowns"</dt>
      <dd>{water(shadow.lost_to_breakdowns(schedule, shown))}</dd>
      <dd>{@period}</dd>
    </div>
    <div>
      <dt>"Lost to shutdowns"</dt>
      <dd>{water(shadow.lost_to_shutdowns(schedule, shown))}</dd>
      <dd>{@period}</dd>
    </div>
    <div>
      <dt>"Saved by sharing days"</dt>
      <dd class="success">{water(shadow.water_saved(schedule, shown))}</dd>
      <dd>{@period}</dd>
    </div>
    <div>
      <dt>"Days below demand"</dt>
      <dd class.danger={@short > 0}>"{@short}"</dd>
      if @unknown > 0 {
        <dd class="warning">"No demand entered for {@unknown.with_noun("day", "days")}"</dd>
      } else {
        <dd>{@period}</dd>
      }
    </div>
  </dl>
}

// What to do about a plant that has no units.
view FirstSteps(current: Plan) {
  if current.role is :manager {
    <p>"Add each stage's units, enter the daily demand, and invite your engineers."</p>
    <div class="row">
      <a class="button primary" href="/plant">"Add the units"</a>
      if current.demand.is_empty() {
        <button
          on.click={
            is_sure = await dialog.confirm(
              "Load an example plant?",
              detail: "It can't be removed, so a real plant will need a fresh installation.",
              accept: "Load it",
            )
            if is_sure { await Server.example.load() }
          }
        >
          "Load an example plant"
        </button>
      }
    </div>
    if current.demand.is_empty() {
      <small>"The example is for a trial. Its made-up jobs stay in the records."</small>
    }
  } else {
    <p>"The plan will be shown here once the plant manager has added them."</p>
  }
}
