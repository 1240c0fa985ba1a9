// The overview. The figures here are worked out by hand, for `small_plant` in share/samples.tests.
import test_tabs { BrowserTab, css }
import server/scenarios { move_clock, wait }
import ../../share/plant { Volume }
import ../../share/roles { Role }
import ../account { signed_in }
import ../main { play }
import ../people { invited }
import ../scenes {
  approved, break_down, follow_up, overrun, request, set_capacity, set_demand, set_up_plant,
  set_up_team,
}
import ./helpers { figures, type_demand }

// Output is 100, but 80 on the 2nd and 3rd, and 75 from the 4th to the 6th. Pump B is only
// requested.
fn open_overview() -> BrowserTab {
  (manager, ivy, sam) = set_up_team()
  _ = approved(manager, ivy, "Pump A", 2, 5)
  _ = approved(manager, sam, "Train 1", 4, 6)
  _ = request(ivy, "Pump B", 5, 7)
  ivy.open_tab("/")
}

test "the overview adds up what's approved, and then the requests too" with scenarios, test_tabs {
  play(() => {
    tab = open_overview()
    expect figures(tab) == ["100 m³", "0 m³", "115 m³", "40 m³", "0"]
    expect tab.is_visible("Limited by Salt removal")
    expect tab.is_visible("No demand entered for 11 days")

    // Both pumps are then down on the 5th, which leaves 40, and the 7th falls to 80.
    tab.click("Count waiting requests")
    expect figures(tab) == ["100 m³", "0 m³", "170 m³", "65 m³", "1"]
    expect tab.count(css("rect.added")) == 2 and tab.attribute(css("rect.short"), "x") == "4"
    tab.click("Fri 5 Mar 2027: output 40 m³, demand 70 m³")
    expect tab.is_visible("Output 40 m³, 30 m³ short")
  })
}

test "the chart draws output and demand, and names each limiting stage" with scenarios, test_tabs {
  play(() => {
    tab = open_overview()
    expect tab.texts(css(".tick")) == ["60 m³", "70 m³", "80 m³", "90 m³", "100 m³"]
    output_line = tab.attribute(css(".output-line"), "d") else ""
    expect output_line.starts_with("M0 0.0h1V50.0h1V50.0h1V62.5h1V62.5h1V62.5h1V0.0h1")
    expect tab.attribute(css(".demand-line"), "d") == "M0 75.0h1{"V75.0h1".repeat(30)}"
    expect tab.texts(css(".limit")) == ["S", "I", "S", "S"]
    expect tab.texts(css(".initials li"))
      == ["Limiting stage:", "I Intake", "F Filtering", "S Salt removal"]
    expect tab.attribute(css(".limit.intake"), "data-tip") == "Intake, 2–3 Mar 2027"
  })
}

test "picking a day shows each stage's capacity" with scenarios, test_tabs {
  play(() => {
    tab = open_overview()
    tab.click("Wed 3 Mar 2027: output 80 m³, demand 70 m³")
    expect tab.texts(css(".stage-meter:has(.badge) strong")) == ["Intake"]
    tab.press("ArrowRight")
    expect tab.is_visible("Output 75 m³, 5 m³ to spare")
    expect tab.texts(css(".stage-meter .number")) == ["80 m³", "110 m³", "75 m³"]
    expect tab.texts(css(".stage-meter small"))
      == ["Pump A shut down", "Every unit is working", "Train 1 shut down"]
  })
}

test "the chart and the day's panel tell breakdowns from shutdowns" with scenarios, test_tabs {
  play(() => {
    (manager, ivy, _) = set_up_team()
    _ = (approved(manager, ivy, "Pump A", 1, 1), approved(manager, ivy, "Pump B", 2, 3))
    _ = break_down(ivy, "Pump A", 2)
    tab = manager.open_tab("/")
    expect figures(tab) == ["80 m³", "40 m³", "60 m³", "0 m³", "1"]
    expect tab.count(css("rect.broken")) == 2 and tab.count(css("rect.lost")) == 2
    expect tab.texts(css(".intake.stage-meter small")) == ["Pump A broken down"]
    tab.click("Tue 2 Mar 2027: output 40 m³, demand 70 m³")
    expect tab.texts(css(".intake.stage-meter small")) == ["Pump A broken down, Pump B shut down"]
  })
}

test "the timeline moves through the year" with scenarios, test_tabs {
  play(() => {
    tab = open_overview()
    tab.click("Later")
    expect tab.is_visible("29 Mar – 9 May 2027") and figures(tab)[2] == "0 m³"
    tab.click("Today")
    tab.click("13 weeks")
    expect tab.is_visible("1 Mar – 30 May 2027")
  })
}

test "an empty plant offers the example to the manager alone" with scenarios, test_tabs {
  play(() => {
    (office, visitor) = (signed_in("manager").open_tab("/"), invited("ann").0.open_tab("/"))
    expect visitor.is_visible("The plant has no units yet")
    expect not visitor.is_visible("Load an example plant")
    office.click("Load an example plant")
    office.click("Load it")
    expect figures(office) == ["300,000 m³", "0 m³", "870,000 m³", "360,000 m³", "0"]
  })
}

test "each unit's lane has its jobs, and the shadows that it could use" with scenarios, test_tabs {
  play(() => {
    tab = open_overview()
    expect tab.texts(css(".bar.approved")) == ["Service Pump A", "Service Train 1"]
    expect tab.texts(css(".bar.requested")) == ["Service Pump B"]

    // Pump C can't stop while Pump A has, and Bank 1 can stop under either team's work.
    expect tab.attribute(css("[aria-label='Pump C'] .shadow > *"), "data-tip")
      == "Pump C can stop on 6 Mar 2027 and lose no more water"
    expect tab.attribute(css("[aria-label='Bank 1'] .shadow > *"), "data-tip")
      == "Bank 1 can stop on 2–6 Mar 2027 and lose no more water"
    expect tab.attribute(css("[aria-label='Train 1'] .shadow.partial > *"), "data-tip")
      == "Train 1 can stop on 2–3 Mar 2027 and lose only 5 m³ more a day"
    expect tab.count(css("[aria-label='Train 2'] .shadow")) == 0
  })
}

// The tooltips that the Tab key brings up, on its way through the screen.
fn tips_by_keyboard(tab: BrowserTab) -> List<Text> {
  var tips = List<Text>()
  for _ in 0..40 {
    tab.press("tab")
    wait(1s)
    tips.append(tab.texts(css("[role=tooltip]")))
  }

  tips
}

test "the keyboard can find what another stage's shadow costs" with scenarios, test_tabs {
  play(() => {
    tips = tips_by_keyboard(open_overview())
    expect tips.has("Train 1 can stop on 2–3 Mar 2027 and lose only 5 m³ more a day")
  })
}

test "in any role, the keyboard brings up every tooltip in the units' lanes"
    with scenarios, test_tabs {
  set_time_limit(2m)
  play(() => {
    _ = open_overview()
    tab = invited("bo", each(Role.all)).0.open_tab("/")
    tips = Set.of(tips_by_keyboard(tab))
    in_lanes = tips.keys().count(tip => tip.contains(" can stop on ") or tip.starts_with("Service"))
    expect in_lanes == tab.count(css(".unit-lane [data-tip]")) and in_lanes == 8
  })
}

test "raising demand warns everyone of the short days and their jobs, however far off"
    with scenarios, test_tabs {
  play(() => {
    (manager, ivy, sam) = set_up_team()
    set_demand(manager, 62, 70, 70)
    _ = (approved(manager, ivy, "Pump A", 62, 65), approved(manager, ivy, "Pump B", 67, 68))
    expect sam.open_tab("/").count(css(".short-days")) == 0

    set_demand(manager, 64, 66, 81)
    tab = sam.open_tab("/")
    expect tab.is_visible("The approved plan falls below demand on 3–4 May 2027.")
    expect tab.texts(css(".short-days a")) == ["Service Pump A"]
  })
}

test "so does lowering a capacity, from today to the last day that can be planned"
    with scenarios, test_tabs {
  play(() => {
    (manager, ivy, sam) = set_up_team()
    set_demand(manager, 731, 731, 70)
    _ = (approved(manager, ivy, "Pump A", 1, 1), approved(manager, ivy, "Pump B", 731, 731))
    _ = request(sam, "Train 1", 1, 1)
    (capacity, is_short) = each((Volume(30), false), (Volume(29), true))
    set_capacity(manager, "Pump C", capacity)

    tab = sam.open_tab("/")
    expect tab.is_visible("The approved plan falls below demand on 1 Mar 2027 and 28 Feb 2029.")
      == is_short
    expect tab.texts(css(".short-days a"))
      == if is_short { ["Service Pump A", "Service Pump B"] } else { [] }
  })
}

test "the warning names three runs of short days, and says if there are more"
    with scenarios, test_tabs {
  play(() => {
    manager = set_up_plant()
    for day in [2, 4, 5, 7, 9] { set_demand(manager, day, day, 101) }
    (tab, lead) = (manager.open_tab("/"), "The approved plan falls below demand on")
    expect tab.is_visible("{lead} 2 Mar 2027, 4–5 Mar 2027, 7 Mar 2027 and later days too.")
    expect figures(tab)[4] == "5"

    set_demand(manager, 9, 9, 100)
    tab.reload()
    expect tab.is_visible("{lead} 2 Mar 2027, 4–5 Mar 2027 and 7 Mar 2027.")
  })
}

test "the overview lists open breakdowns, overdue ones first and then by first day"
    with scenarios, test_tabs {
  play(() => {
    (manager, ivy, sam) = set_up_team()
    tab = invited("ann").0.open_tab("/")
    expect tab.texts(css(".open-breakdowns p, .open-breakdowns a")) == ["No unit is reported down."]
    _ = (overrun(ivy, approved(manager, ivy, "Pump A", 1, 5), 7), break_down(sam, "Train 1", 4))
    move_clock(24h)
    _ = break_down(ivy, "Pump B", 3)
    move_clock(24h)
    _ = break_down(sam, "Train 2", 3)
    follow_up(ivy, break_down(ivy, "Pump C", 3), :back_in_service)
    move_clock(24h)
    tab.reload()
    expect tab.texts(css(".open-breakdowns small, .open-breakdowns .badge")) == [
      "Breakdown · Pump B · 2–4 Mar 2027",
      "Overdue",
      "Breakdown · Train 2 · 3–4 Mar 2027",
      "Overdue",
      "Breakdown · Train 1 · 1–4 Mar 2027",
      "Overrun · Pump A · 6–7 Mar 2027",
    ]
  })
}

test "an engineer is told which of their own jobs should move" with scenarios, test_tabs {
  play(() => {
    (manager, ivy, sam) = set_up_team()
    _ = (approved(manager, sam, "Train 1", 10, 12), request(sam, "Train 2", 3, 4))
    _ = (approved(manager, ivy, "Pump A", 3, 4), request(ivy, "Pump B", 4, 4))
    _ = request(ivy, "Pump C", 12, 12)
    expect ivy.open_tab("/").texts(css(".advice"))
      == ["Save 40 m³ on 10–11 Mar 2027.", "Below demand. Try 10 Mar 2027."]

    // Train 2 is too large to stop on any day, and Train 1 could share Pump A's two days.
    expect sam.open_tab("/").texts(css(".advice"))
      == ["Below demand.", "Save 40 m³ on 2–4 Mar 2027."]
  })
}

test "a screen that's left open moves on to the next day" with scenarios, test_tabs {
  play(() => {
    tab = open_overview()
    wait(11h + 10m)
    expect figures(tab)[0] == "80 m³" and tab.is_visible("Limited by Intake")
  })
}

test "only the eight soonest jobs are pointed out" with scenarios, test_tabs {
  play(() => {
    (_, _, sam) = set_up_team()
    for day in reverse 2..=10 { _ = request(sam, "Train 2", day, day) }
    jobs = sam.open_tab("/").texts(css(".prompts .job-link small"))
    expect jobs.size == 8
      and jobs[0] == "Train 2 · 2 Mar 2027"
      and jobs[7] == "Train 2 · 9 Mar 2027"
  })
}

test "lapsed requests don't hide a job that could save water" with scenarios, test_tabs {
  play(() => {
    (manager, ivy, sam) = set_up_team()
    for _ in 0..8 { _ = request(ivy, "Pump A", 1, 1) }
    _ = (approved(manager, sam, "Train 1", 20, 22), request(ivy, "Pump B", 10, 12))
    move_clock(48h)
    tab = manager.open_tab("/")
    titles = tab.texts(css(".prompts a"))
    expect titles[0] == "Service Pump B" and titles[1..] == List<Text>.filled(7, "Service Pump A")
    advice = tab.texts(css(".advice"))
    expect advice[0] == "Save 60 m³ on 20–22 Mar 2027."
    expect advice[1..].all(it => it.starts_with("Its start has gone by."))
    expect tab.is_visible("There may be older ones too.")
  })
}

type Squeeze = demand_run | demand_cell | capacity | removal

test "whichever way the manager makes a day short, the screen that they did it on says so"
    with scenarios, test_tabs {
  set_time_limit(2m)
  play(() => {
    (manager, ivy, _) = set_up_team()
    _ = approved(manager, ivy, "Pump A", 3, 3)
    squeeze = each(Squeeze.all)
    tab = manager.open_tab(if squeeze is :capacity | :removal { "/plant" } else { "/demand" })
    expect tab.count(css(".short-days")) == 0
    match squeeze {
      :demand_run => {
        tab.type("First day", "2027-03-03")
        tab.type("Last day", "2027-03-04")
        tab.type("Demand, in m³ a day", "81")
        tab.click("Set demand")
      }
      :demand_cell => type_demand(tab, 3, "81")
      :capacity => {
        tab.click("Edit Pump C")
        tab.type("Capacity, in m³ a day", "29")
        tab.click("Save")
      }
      :removal => {
        tab.click("Remove Pump C")
        tab.click("Remove")
      }
    }

    expect tab.is_visible("The approved plan falls below demand on 3 Mar 2027.")
    expect tab.texts(css(".short-days a")) == ["Service Pump A"]
  })
}
