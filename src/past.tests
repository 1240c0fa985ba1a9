// A change to the units or a breakdown takes effect from today, and leaves earlier days as they
// were.
import test_tabs { css }
import server/scenarios { TestClient, kill, move_clock, start }
import ../share/calendar { march, march_days }
import ../share/appraisal
import ../share/output { Outage }
import ../share/plant { Stage, UnitName }
import ../share/samples { small_plant }
import ../share/shadow
import ./account { signed_in }
import ./main { play }
import ./people { invited }
import ./scenes {
  FollowUp, add_unit, approved, break_down, follow_up, overrun, plan_of, remove_unit, rename_unit,
  set_capacity, set_demand, set_up_plant, set_up_team,
}
import ./screens/helpers { figures, charted_outputs, demand_row }

test "a pump that wears out or is removed still counts on its earlier days"
    with scenarios, test_tabs {
  play(() => {
    (manager, ivy, _) = set_up_team()
    id = approved(manager, ivy, "Pump A", 1, 3)
    move_clock(24h * 5)
    if each(true, false) {
      set_capacity(manager, "Pump B", 0)
    } else {
      remove_unit(manager, "Pump C")
    }

    if each(false, true) {
      kill()
      start([])
    }

    tab = manager.open_tab("/?offset=-5")
    expect charted_outputs(tab, 1, 6) == [80, 80, 80, 100, 100, 80]
    expect figures(tab) == ["80 m³", "0 m³", "60 m³", "0 m³", "0"]
    expect tab.count(css("rect.lost")) == 3 and tab.count(css(".limit.held-down")) == 1
    tab.click("Tue 2 Mar 2027: output 80 m³, demand 70 m³")
    expect tab.texts(css(".stage-meter:has(.badge) strong")) == ["Intake"]
    expect tab.texts(css(".stage-meter .number")) == ["80 m³", "110 m³", "100 m³"]

    tab.visit("/shutdowns/{id}")
    expect tab.texts(css(".cost > *")) == ["Costs 60 m³"]
    expect charted_outputs(tab, 0, 1) == [none, 80]
  })
}

test "a pump that's added during a job helps from that day, at the day's last capacity"
    with scenarios, test_tabs {
  play(() => {
    (manager, ivy, _) = set_up_team()
    id = approved(manager, ivy, "Pump A", 4, 7)
    move_clock(24h * 5)
    add_unit(manager, :intake, "Pump D", 40)
    tab = manager.open_tab("/shutdowns/{id}")
    expect tab.texts(css(".cost > *")) == ["Costs 40 m³"]
    tab.visit("/?offset=-5")
    expect charted_outputs(tab, 4, 7) == [80, 80, 100, 100]

    set_capacity(manager, "Pump D", 15)
    tab.reload()
    expect charted_outputs(tab, 4, 7) == [80, 80, 95, 95]
    tab.visit("/shutdowns/{id}")
    expect tab.texts(css(".cost > *")) == ["Costs 50 m³"]
  })
}

test "days before the plant had a unit are blank, and leave the chart's scale alone"
    with scenarios, test_tabs {
  play(() => {
    tab = set_up_plant().open_tab("/?offset=-2")
    expect charted_outputs(tab, -1, 1) == [none, none, 100]
    expect tab.texts(css(".tick")) == ["60 m³", "70 m³", "80 m³", "90 m³", "100 m³"]
    expect tab.attribute(css(".water"), "d") == "M2 0.0h1{"V0.0h1".repeat(39)}V100H2Z"
    expect tab.attribute(css(".limit"), "data-tip") == "Salt removal, 1 Mar – 9 Apr 2027"
    expect tab.texts(css(".day-panel p")) == ["The plant had no units yet."]
    expect tab.count(css(".stage-meter")) == 0

    tab.visit("/?offset=-42")
    expect tab.count(css(".tick, .limit, .chart svg")) == 0
    expect figures(tab) == ["100 m³", "0 m³", "0 m³", "0 m³", "0"]
  })
}

test "demand that's entered before the plant has a unit makes no day short"
    with scenarios, test_tabs {
  play(() => {
    manager = signed_in("manager")
    set_demand(manager, 1, 3, 70)
    tab = manager.open_tab("/demand")
    expect demand_row(tab, 1) == ["Mon 1 Mar 2027", "70", "", "", ""]
    expect tab.count(css(".short-days")) == 0

    // A unit that's removed on the day that it was added never counts.
    add_unit(manager, :intake, "Mistake", 40)
    remove_unit(manager, "Mistake")
    move_clock(48h)
    add_unit(manager, :intake, "Pump A", 40)
    tab.visit("/?offset=-2")
    expect charted_outputs(tab, 1, 3) == [none, none, 0]
    expect figures(tab)[4] == "1" and tab.count(css("rect.short")) == 1
  })
}

test "a plant whose units have all been removed keeps its past, and makes nothing from then on"
    with scenarios, test_tabs {
  play(() => {
    manager = set_up_plant()
    move_clock(24h)
    for unit in small_plant([]).units { remove_unit(manager, unit.name) }
    tab = manager.open_tab("/?offset=-2")
    expect tab.is_visible("Add the units")
    expect charted_outputs(tab, 0, 2) == [none, 100, 0] and figures(tab)[4] == "30"
  })
}

type Few = Int where 0 <= it < 4

type Step =
  | next_day
  | add(Stage, Few)
  | resize(Few, Few)
  | rename(Few)
  | remove(Few)
  | stop(Few)
  | report(Few, Few)
  | report_overrun(Few)
  | follow(Few, Action)

type Action = expect_more(Few) | back_in_service | take_back
type Steps = List<Step> where it.size <= 14

// A plain model of one day, which shares no code with the real sums. The next day begins as a copy.
data ModelUnit {
  name: Text,
  stage: Stage,
  capacity: Int,
  job_id: Text? = none,              // if it's shut down on this day
  open_report: (Text, Int)? = none,  // its id and its first day
  is_broken: Bool = false,
  is_mended: Bool = false,  // It came back on this day, so that's still lost.
}

data ModelDay { units: List<ModelUnit> }

fn ModelDay.passes(self, stage: Stage) -> Int {
  @units
    .filter(it => it.stage == stage and it.job_id is none and not it.is_broken and not it.is_mended)
    .sum(it => it.capacity)
}

fn ModelDay.output(self) -> Int { Stage.all.map(stage => @passes(stage)).sorted()[0] }

fn ModelDay.without_jobs(self) -> ModelDay {
  ModelDay { units: @units.map(it => ModelUnit { ..it, job_id: none }) }
}

fn ModelDay.restarted(self) -> ModelDay {
  ModelDay {
    units: @units.map(it => ModelUnit { name: it.name, stage: it.stage, capacity: it.capacity }),
  }
}

// Whatever was expected, a unit is broken for as long as its report is open.
fn ModelDay.next(self) -> ModelDay {
  ModelDay {
    units: @without_jobs().units
      .map(it => ModelUnit { ..it, is_broken: it.open_report is not none, is_mended: false }),
  }
}

fn ModelDay.loss(self, at: Int) -> Int {
  var stopped = copy self
  stopped.units[at].is_broken = true
  @output() - stopped.output()
}

// Takes a step on the server, and on the last of the model's days.
fn take_step(step: Step, new_name: UnitName, team: [TestClient], edit days: List<ModelDay>) {
  (manager, today) = (team[3], days.size)
  edit units = days[today - 1].units
  match step {
    :next_day => {
      move_clock(24h)
      days.push(days[today - 1].next())
    }
    :add(stage, size) => {
      add_unit(manager, stage, new_name, 20 * size)
      units.push(ModelUnit { name: new_name, stage, capacity: 20 * size })
    }
    :resize(pick, size) if pick < units.size => {
      edit unit = units[units.size - 1 - pick]
      set_capacity(manager, unit.name, 20 * size)
      unit.capacity = 20 * size
    }
    :rename(pick) if pick < units.size => {
      was = copy units[pick].name
      rename_unit(manager, was, new_name)
      for edit day in days {
        for edit unit in day.units {
          if unit.name == was { unit.name = new_name }
        }
      }
    }
    :remove(pick) if pick < units.size => {
      at = units.size - 1 - pick
      remove_unit(manager, units[at].name) catch refusal {
        expect refusal.message.contains("has shutdowns in the plan")
          or (units[at].open_report is not none and refusal.message.contains("open breakdown"))
        return
      }

      expect units[at].open_report is none
      units.remove(at)
    }
    :stop(pick) if pick < units.size => {
      plain = ModelDay { units: copy units }
      fits = plain.output() - plain.loss(pick) >= 70
      edit unit = units[pick]
      unit.job_id = approved(
        manager,
        team[Int(unit.stage)],
        unit.name,
        today,
        today,
      ) catch refusal {
        expect not fits and refusal.message.contains("below demand")
        return
      }

      expect fits
    }
    :report(pick, wait) if pick < units.size => {
      edit unit = units[units.size - 1 - pick]
      id = break_down(team[Int(unit.stage)], unit.name, today + wait) catch _ {
        expect unit.open_report is not none
        return
      }

      expect unit.open_report is none
      unit.open_report = (id, today)
      unit.is_broken = true
    }
    :report_overrun(wait) => {
      edit unit =
        units[units.find_where(it => it.job_id is not none and it.open_report is none) else return]
      job_id = unit.job_id else return
      unit.open_report = (overrun(team[Int(unit.stage)], job_id, today + 1 + wait), today + 1)
    }
    :follow(pick, action) => {
      reported =
        List.filled_by(units.size, at => at).filter(at => units[at].open_report is not none)
      if reported.is_empty() { return }
      edit unit = units[reported[pick % reported.size]]
      follow(edit unit, team[Int(unit.stage)], action, today)
    }
    else => {}
  }
}

fn follow(edit unit: ModelUnit, engineer: TestClient, action: Action, today: Int) {
  (id, first) = copy unit.open_report else panic("it has no open report")
  (call, is_allowed) = match action {
    :expect_more(wait) => (FollowUp.expect_through(today + wait), today + wait >= first)
    :back_in_service => (FollowUp.back_in_service, today >= first)
    :take_back => (FollowUp.take_back, today <= first)
  }

  follow_up(engineer, id, call) catch refusal {
    expect not is_allowed and refusal.kind is :invalid
    return
  }

  expect is_allowed
  if action is :expect_more(_) { return }
  unit.open_report = none
  unit.is_broken = false
  if action == :back_in_service { unit.is_mended = true }
}

test "whatever is done to the units or befalls them, each day's figures come from that day's" (
  steps: Steps,
) with scenarios {
  set_time_limit(3m)
  play(() => {
    (manager, ivy, sam) = set_up_team()
    team = [ivy, invited("flo", :filtering_engineer).0, sam, copy manager]
    units = small_plant([]).units
      .map(it => ModelUnit { name: it.name, stage: it.stage, capacity: it.capacity(march(1)) })

    // Every run has a day that has gone by, with a shutdown and a breakdown on it.
    var days: List<ModelDay> = [ModelDay { units }]
    for number, step in [Step.stop(0), :report(1, 0), :next_day].list() + steps {
      take_step(step, "Unit {number}", team, edit days)
    }

    current = plan_of(manager)
    for at, plain in days {
      (day, span) = (march(at + 1), march_days(at + 1, at + 1))
      schedule = current.schedule(march_days(1, 31))
      expect schedule.output(day) == plain.output()
      expect schedule.limiting_stages(day)
        == Stage.all.filter(it => plain.passes(it) == plain.output())
      expect schedule.shortfall(day) == max(0, 70 - plain.output())
      expect shadow.lost_to_breakdowns(schedule, span)
        == plain.restarted().output() - plain.without_jobs().output()
      expect shadow.lost_to_shutdowns(schedule, span)
        == plain.without_jobs().output() - plain.output()
      for index, unit in plain.units {
        unit_id = current.units.first_where(it => it.name == unit.name)?.id else panic("it's gone")
        found = appraisal.appraise(current, Outage { unit_id, days: span }, none)
        expect found.quote.loss == plain.loss(index)
        expect found.saved == max(0, plain.restarted().loss(index) - plain.loss(index))
      }
    }
  })
}
