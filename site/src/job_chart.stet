// The chart for one job: what it would add to the rest of the approved plan.
import ../../share/calendar { Day, Span }
import ../../share/output { Outage }
import ../../share/plan { Plan }
import ./timeline/chart { ChartLegend, OutputChart }
import ./timeline/frame { Timeline }

// `own_id` is the job's, if it has been saved. `on.pick` hears of a day that's clicked.
pub view JobChart(current: Plan, outage: Outage, own_id: Text?, shown: Span, on.pick: Day) {
  live others = current.schedule(shown, except: own_id)
  var focused: Day? = none

  <Timeline shown={shown} today={current.today} marked={outage.days}>
    <OutputChart
      counted={@others}
      proposed={@others.with_outage(outage)}
      shown={shown}
      picked={@focused else outage.days.first}
      on.pick={
        @focused = value
        on.pick(value)
      }
    />
  </Timeline>
  <ChartLegend added="Lost to this job"/>
}

// A job's days, with two weeks on each side.
pub fn weeks_around(days: Span) -> Span { Span { first: days.first - 14, last: days.last + 14 } }
