// Output against demand, and under it the stage that limits each day.
import ../../../share/calendar { Day, Span }
import ../../../share/output { Schedule }
import ../../../share/plant { Stage }
import ../../../share/wording { day_text, span_text, stages_text, water }
import ./frame { Lane, Stretch }
import ./scale { Axis }

// `full` is the output with every unit working, `broken` with only the breakdowns counted, and
// `counted` without whatever is only proposed.
data Point {
  day: Day,
  full: Int,
  broken: Int,
  counted: Int,
  output: Int,
  demand: Int?,
  limiting: List<Stage>,
}

// `proposed` is `counted` with more outages, or else the same. The chart shows what those add.
pub view OutputChart(
  counted: Schedule,
  proposed: Schedule,
  shown: Span,
  picked: Day,
  on.pick: Day,
) {
  live only_breakdowns = counted.only_breakdowns()

  // Blank days have no point. They all come before the others.
  live points = shown.days().filter(day => not counted.is_blank(day)).map(day => Point {
    day,
    full: counted.full_output(day),
    broken: @only_breakdowns.output(day),
    counted: counted.output(day),
    output: proposed.output(day),
    demand: proposed.demand.get(day).map(volume => Int(volume)),
    limiting: proposed.limiting_stages(day),
  })

  live axis =
    Axis.around(@points.flat_map(it => [it.output, it.full]) + @points.filter_map(it => it.demand))

  <div class="lane chart">
    <div class="lane-label">
      for tick in @axis.ticks() if not @points.is_empty() key tick {
        <span class="tick" style.top="{@axis.depth(tick)}%">{water(tick)}</span>
      }
    </div>
    <div class="track">
      if not @points.is_empty() { <Plot points={@points} axis={@axis} shown={shown}/> }
      <DayButtons shown={shown} points={@points} picked={picked} on.pick={on.pick(value)}/>
    </div>
  </div>
  <Lane label="Limiting stage" class="limits">
    for run in limit_runs(@points) key run.days.first {
      <Stretch
        shown={shown}
        days={run.days}
        class="limit {run.stages[0].name}"
        class.held-down={run.is_held_down}
        data-tip="{stages_text(run.stages)}, {span_text(run.days)}"
      >
        for stage in run.stages key stage { <abbr>{initial(stage)}</abbr> }
      </Stretch>
    }
  </Lane>
}

// Each day is one unit wide, and the axis is 100 high.
view Plot(points: [Point], axis: Axis, shown: Span) {
  live left = points[0].day - shown.first
  live output_line = step_line(points.map(it => some(it.output)), @left, axis)

  <svg viewBox="0 0 {shown.length()} 100" preserveAspectRatio="none" aria-hidden="true">
    for tick in axis.ticks() key tick {
      <path class="gridline" d="M0 {axis.depth(tick)}H{shown.length()}"/>
    }
    <path class="water" d="{@output_line}V100H{@left}Z"/>
    for i, point in points key i {
      x = @left + i
      <Gap class="broken" x={x} high={point.full} low={point.broken} axis={axis}/>
      <Gap class="lost" x={x} high={point.broken} low={point.counted} axis={axis}/>
      <Gap class="added" x={x} high={point.counted} low={point.output} axis={axis}/>
      <Gap class="short" x={x} high={point.demand else 0} low={point.output} axis={axis}/>
    }
    <path class="output-line" d={@output_line}/>
    <path class="demand-line" d={step_line(points.map(it => it.demand), @left, axis)}/>
  </svg>
}

view Gap(x: Int, high: Int, low: Int, axis: Axis, ...rect) {
  if high > low {
    <rect x={x} width="1" y={axis.depth(high)} height={axis.depth(low) - axis.depth(high)} .../>
  }
}

// A path that's level across each day, and breaks off where a volume is missing.
fn step_line(volumes: [Int?], left: Int, axis: Axis) -> Text {
  var path = ""
  for i, volume in volumes {
    y = axis.depth(volume else continue).to_fixed(1)
    is_joined = i > 0 and volumes[i - 1] is not none
    path.add(if is_joined { "V{y}h1" } else { "M{left + i} {y}h1" })
  }

  path
}

// These lie over the plot. They're one stop for the Tab key, and the arrows move among them.
view DayButtons(shown: Span, points: [Point], picked: Day, on.pick: Day) {
  live tab_stop = picked.clamp(shown.first, shown.last)

  fn go_to(day: Day) {
    if shown.has(day) {
      on.pick(day)
      Window.focus("day-{day}")
    }
  }

  <div class="days" role="group" aria-label="Output on each day">
    for day in shown.days() key day {
      label = describe(day, points)
      <button
        type="button"
        class="plain"
        id="day-{day}"
        tabindex={if day == @tab_stop { 0 } else { -1 }}
        aria-label={label}
        data-tip={label}
        on.click={on.pick(day)}
        on.keydown.left.prevent={go_to(day - 1)}
        on.keydown.right.prevent={go_to(day + 1)}
      ></button>
    }
  </div>
}

fn describe(day: Day, points: [Point]) -> Text {
  point = points.first_where(it => it.day == day) else return "{day_text(day)}: no units yet"
  demand = point.demand.map(volume => water(volume)) else "not entered"
  "{day_text(day)}: output {water(point.output)}, demand {demand}"
}

// A run may be just a day wide, which has no room for a name.
fn initial(stage: Stage) -> Str { stage.label.first_bytes(1) }

data LimitRun { days: Span, stages: List<Stage>, is_held_down: Bool }

fn limit_runs(points: [Point]) -> List<LimitRun> {
  var runs = List<LimitRun>()
  for point in points {
    is_held_down = point.output < point.full
    if runs.last() is some(run)
        and run.stages == point.limiting
        and run.is_held_down == is_held_down {
      runs[runs.size - 1].days.last = point.day
    } else {
      runs.push(LimitRun {
        days: Span.starting(point.day, 1),
        stages: point.limiting,
        is_held_down,
      })
    }
  }

  runs
}

// `added` says what the proposed outages are, if there are any.
pub view ChartLegend(added: Str?, children: view()) {
  <ul class="legend">
    <li><i class="output"></i>"Output"</li>
    <li><i class="demand"></i>"Demand"</li>
    <li><i class="broken"></i>"Lost to breakdowns"</li>
    <li><i class="lost"></i>"Lost to approved shutdowns"</li>
    if added is some(label) { <li><i class="added"></i>{label}</li> }
    <li><i class="short"></i>"Below demand"</li>
    children()
  </ul>
  <ul class="legend initials">
    <li>"Limiting stage:"</li>
    for stage in Stage.all key stage {
      <li class={stage.name}><b>{initial(stage)}</b>" {stage.label}"</li>
    }
  </ul>
}
