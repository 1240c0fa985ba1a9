// One day's sum: each stage's working capacity, and the smallest of them, which is the output.
import ../../share/calendar { Day }
import ../../share/output { Schedule }
import ../../share/plant { Stage }
import ../../share/wording { day_text, listed, water }

pub view DayPanel(schedule: Schedule, day: Day) {
  live is_blank = schedule.is_blank(day)
  live largest =
    Stage.all.map(stage => schedule.without_outages().capacity(stage, day)).max() else 0

  <article class="card stack day-panel" aria-label="The chosen day">
    <hgroup>
      <h2>{day_text(day)}</h2>
      if @is_blank {
        <p>"The plant had no units yet."</p>
      } else {
        <Balance schedule={schedule} day={day}/>
      }
    </hgroup>
    for stage in Stage.all if not @is_blank key stage {
      <StageMeter schedule={schedule} stage={stage} day={day} largest={@largest}/>
    }
  </article>
}

view Balance(schedule: Schedule, day: Day) {
  live output = schedule.output(day)

  <p>
    "Output {water(@output)}, "
    match schedule.demand.get(day) {
      none => "demand not entered"
      some(wanted) if wanted > @output => <strong class="danger">
        "{water(wanted - @output)} short"
      </strong>
      some(wanted) => "{water(@output - wanted)} to spare"
    }
  </p>
}

view StageMeter(schedule: Schedule, stage: Stage, day: Day, largest: Int) {
  live capacity = schedule.capacity(stage, day)

  <div class="stage-meter {stage.name}">
    <div class="row">
      <strong>{stage.label}</strong>
      if @capacity == schedule.output(day) { <span class="badge stage">"Limiting"</span> }
      <span class="number end">{water(@capacity)}</span>
    </div>
    <div class="meter"><div style.width="{@capacity * 100 / max(1, largest)}%"></div></div>
    <small class="muted">{stopped_text(schedule, stage, day)}</small>
  </div>
}

// A unit that's both broken down and shut down is only named once.
fn stopped_text(schedule: Schedule, stage: Stage, day: Day) -> Text {
  only_breakdowns = schedule.only_breakdowns()
  var broken = List<Text>(), shut = List<Text>()
  for unit in schedule.units {
    if unit.stage != stage or unit.capacities.on(day) is none { continue }
    if only_breakdowns.is_down(unit.id, day) {
      broken.push(unit.name)
    } else if schedule.is_down(unit.id, day) {
      shut.push(unit.name)
    }
  }

  var parts = List<Text>()
  if not broken.is_empty() { parts.push("{listed(broken)} broken down") }
  if not shut.is_empty() { parts.push("{listed(shut)} shut down") }
  if parts.is_empty() { "Every unit is working" } else { parts.join(", ") }
}
