// What becomes of the figures that the manager enters in the Demand table.
import test_tabs { BrowserTab, css }
import server/scenarios { TestClient, move_clock, wait }
import ../../share/calendar { date_of, march }
import ../../share/plant { Volume }
import ../../share/wording { day_text }
import ../main { play }
import ../people { invited }
import ../scenes { plan_of, set_demand, set_up_plant }
import ./helpers { demand_row, demand_cell, type_demand, paste_demand }

fn saved(person: TestClient, day: Int) -> Int {
  plan_of(person).demand.get(march(day)) else panic("all of March has a demand")
}

// The errors on the screen, whether the page shows them or Stet does.
fn refusals(tab: BrowserTab) -> List<Text> {
  tab.texts(css("[data-kind=error], #notices [role=alert]"))
}

fn is_told(tab: BrowserTab, words: Str) -> Bool { refusals(tab).any(it => it.contains(words)) }

test "a figure that's corrected before its reply comes is saved as corrected"
    with scenarios, test_tabs {
  play(() => {
    manager = set_up_plant()
    tab = manager.open_tab("/demand")
    figures: List<Int> = if each(true, false) { [7, 70] } else { [7, 8, 80] }
    tab.set_network(:late_reply(3s))
    for figure in figures { type_demand(tab, 2, "{figure}") }
    wait(15s)
    last = figures[figures.size - 1]
    expect saved(manager, 2) == last and demand_row(tab, 2)[1] == "{last}"
    expect refusals(tab).is_empty()
  })
}

test "a colleague's change stops a figure and its correction, even if it's to the first figure"
    with scenarios, test_tabs {
  play(() => {
    (manager, (deputy, _)) = (set_up_plant(), invited("di", :manager))
    (tab, theirs) = (manager.open_tab("/demand"), each(90, 7))
    tab.set_network(:late_request(3s))
    for figure in ["7", "70"] { type_demand(tab, 2, figure) }
    set_demand(deputy, 2, 2, theirs)
    wait(15s)
    expect saved(manager, 2) == theirs and demand_row(tab, 2)[1] == "{theirs}"
    expect is_told(tab, "Someone has just changed the demand for Tue 2 Mar 2027.")
  })
}

test "a correction is saved though the paste before it is refused for another day"
    with scenarios, test_tabs {
  play(() => {
    (manager, (deputy, _)) = (set_up_plant(), invited("di", :manager))
    tab = manager.open_tab("/demand")
    tab.set_network(:late_request(3s))
    paste_demand(tab, 2, ["7", "8"])
    type_demand(tab, 2, "75")
    set_demand(deputy, 3, 3, 90)
    wait(15s)
    type_demand(tab, 4, "76")
    expect [2, 3, 4].map(day => saved(manager, day)) == [75, 90, 76]
    expect is_told(tab, "Nothing was saved for 2–3 Mar 2027. Someone has just changed")
  })
}

test "a day can be corrected while its run of days is still being saved" with scenarios, test_tabs {
  play(() => {
    manager = set_up_plant()
    tab = manager.open_tab("/demand")
    tab.type("First day", "2027-03-02")
    tab.type("Last day", "2027-03-03")
    tab.type("Demand, in m³ a day", "60")
    tab.set_network(:late_reply(3s))
    tab.click("Set demand")
    type_demand(tab, 2, "70")
    wait(15s)
    expect [2, 3].map(day => saved(manager, day)) == [70, 60] and refusals(tab).is_empty()
  })
}

test "a figure that an outage loses is taken off the table, and told of until it's entered again"
    with scenarios, test_tabs {
  play(() => {
    manager = set_up_plant()
    tab = manager.open_tab("/demand")
    tab.set_network(:offline)
    type_demand(tab, 2, "75")
    expect tab.texts(css("td em")) == ["75"]
    wait(1m)
    tab.set_network(:ok)
    wait(1m)
    expect demand_row(tab, 2)[1] == "70" and is_told(tab, "Nothing was saved for 2 Mar 2027.")

    type_demand(tab, 2, "75")
    expect saved(manager, 2) == 75 and tab.count(css("td em")) == 0
    expect not is_told(tab, "Nothing was saved")
  })
}

test "a refusal is shown even if the manager has left the screen" with scenarios, test_tabs {
  play(() => {
    (manager, (deputy, _)) = (set_up_plant(), invited("di", :manager))
    tab = manager.open_tab("/demand")
    tab.set_network(:late_request(3s))
    for day in [2, 3, 4] { type_demand(tab, day, "75") }
    set_demand(deputy, 3, 3, 90)
    tab.click("Plant")
    wait(1m)
    expect tab.address() == "/plant" and is_told(tab, "Nothing was saved for 3 Mar 2027.")
    expect [2, 3, 4].map(day => saved(manager, day)) == [75, 90, 75]
  })
}

fn reports_change(tab: BrowserTab) -> Bool { tab.screen().contains("Changed") }

test "a refused paste or Delete says that nothing was saved, and names the day at fault"
    with scenarios, test_tabs {
  play(() => {
    manager = set_up_plant()
    tab = manager.open_tab("/demand")
    paste_demand(tab, 2, ["90", each("", "92.5"), "95"])
    expect not reports_change(tab)
    expect is_told(tab, "Nothing was saved.") and is_told(tab, "Wed 3 Mar 2027")

    tab.press("Delete")
    expect not reports_change(tab)
    expect is_told(tab, "Nothing was saved.") and is_told(tab, "Tue 2 Mar 2027")
    expect [2, 3, 4].all(day => saved(manager, day) == 70 and demand_row(tab, day)[1] == "70")

    paste_demand(tab, 2, ["90", "92", "95"])
    expect [2, 3, 4].map(day => saved(manager, day)) == [90, 92, 95]
    expect tab.is_visible("Changed 3 cells") and refusals(tab).is_empty()

    tab.click("Plant")
    tab.click("Demand")
    expect not reports_change(tab)
  })
}

// With so few days and figures, entries often meet, and repeat what a cell shows.
type TableDay = Int where 2 <= it <= 3

table Figure | volume: Volume {
  low        | 7
  usual      | 70
  high       | 80
}

type Lag = prompt | late_request | late_reply | offline

type Step =
  | types(TableDay, Figure)
  | pastes(Figure, Figure)
  | colleague_saves(TableDay, Figure)
  | waits

type Steps = List<(Step, Lag)> where it.size <= 6

test "each day's last figure is saved, unless a colleague changed it and the manager is told" (
  steps: Steps,
) with scenarios, test_tabs {
  set_time_limit(5m)
  play(() => check_steps(steps))
}

test "so is a figure that its cell still shows, when a colleague has just changed it"
    with scenarios, test_tabs {
  entry: Step = each(:types(2, :usual), :pastes(:usual, :usual), :pastes(:usual, :high))
  play(() => check_steps([(:colleague_saves(2, :high), :offline), (entry, :offline)]))
}

test "leaving such a cell enters its figure too, and Escape doesn't" with scenarios, test_tabs {
  play(() => {
    (manager, (deputy, _)) = (set_up_plant(), invited("di", :manager))
    (tab, is_kept) = (manager.open_tab("/demand"), each(true, false))
    tab.double_click(demand_cell(2))
    set_demand(deputy, 2, 2, 90)
    if is_kept { tab.click(demand_cell(5)) } else { tab.press("escape") }
    wait(15s)
    expect saved(manager, 2) == 90 and is_told(tab, "Nothing was saved for 2 Mar 2027.") == is_kept
  })
}

fn check_steps(steps: Steps) {
  (manager, (deputy, _)) = (set_up_plant(), invited("di", :manager))
  tab = manager.open_tab("/demand")

  // The figure that was entered last for each day, and whether it was the manager's.
  var latest = Map<Int, (Int, Bool)>(), has_colleague = false
  for (step, lag) in steps {
    match lag {
      :prompt => tab.set_network(:ok)
      :offline => tab.set_network(:offline, optional: true)
      :late_request => tab.set_network(:late_request(3s), optional: true)
      :late_reply => tab.set_network(:late_reply(3s), optional: true)
    }

    match step {
      :types(day, figure) => {
        type_demand(tab, day, "{figure.volume}")
        latest[day] = (figure.volume, true)
      }
      :pastes(first, second) => {
        paste_demand(tab, 2, ["{first.volume}", "{second.volume}"])
        (latest[2], latest[3]) = ((first.volume, true), (second.volume, true))
      }
      :colleague_saves(day, figure) => {
        set_demand(deputy, day, day, figure.volume)
        latest[day] = (figure.volume, false)
        has_colleague = true
      }
      :waits => wait(4s)
    }
  }

  tab.set_network(:ok)
  wait(45s)
  expect has_colleague or refusals(tab).is_empty()
  for day, (figure, is_own) in latest {
    expect demand_row(tab, day)[1] == "{saved(manager, day)}"
    if is_own and saved(manager, day) != figure {
      expect ["{day} Mar 2027", "2–3 Mar 2027"].any(
        days => is_told(tab, "Nothing was saved for {days}")
      )
    }
  }
}

test "an entry whose fate the server can't tell is said to be in doubt" with scenarios, test_tabs {
  play(() => {
    tab = set_up_plant().open_tab("/demand")
    tab.set_network(:late_request(3s))
    paste_demand(tab, 5, ["75"])
    move_clock(24h)  // The server only answers for a call for 23 hours.
    wait(15s)
    expect is_told(tab, "The demand may not have been saved for 5 Mar 2027.")
    expect not reports_change(tab)
  })
}

table Pasted | text: Str | volume: Int? {
  same       | "70"      | 70
  other      | "1,200"   | 1_200
  empty      | ""        | none
  fraction   | "92.5"    | none
  heading    | "Demand"  | none
}

type Hitch = nothing | colleague | midnight
type Column = List<Pasted> where 1 <= it.size <= 3

// Each paste starts on 1 March, which is today, and takes 3 s to arrive. Midnight may come first.
test "a paste is reported as made only once it's saved, and otherwise names its day at fault" (
  column: Column,
  hitch: Hitch,
) with scenarios, test_tabs {
  set_time_limit(5m)
  play(() => {
    (manager, (deputy, _)) = (set_up_plant(), invited("di", :manager))
    tab = manager.open_tab("/demand")
    paste_demand(tab, 9, ["71", "72"])
    if hitch is :midnight {
      move_clock(date_of(march(2)).start_of_day() - 4h - 2s - Clock.now())
    }

    tab.set_network(:late_request(3s), optional: true)
    paste_demand(tab, 1, column.map(it => Text(it.text)))
    expect not reports_change(tab)

    if hitch is :colleague { set_demand(deputy, column.size, column.size, 90) }
    wait(15s)
    at_fault = column.find_where(it => it.volume is none).map(at => at + 1) else match hitch {
      :nothing => 0
      :colleague => column.size
      :midnight => 1
    }

    for at, pasted in column {
      if hitch is :colleague and at + 1 == column.size { continue }
      expect saved(manager, at + 1) == if at_fault == 0 { pasted.volume } else { 70 }
    }

    if at_fault == 0 {
      changed = column.count(it => it != :same).with_noun("cell", "cells")
      expect tab.is_visible("Changed {changed}") and refusals(tab).is_empty()
    } else {
      expect not reports_change(tab)
      expect is_told(tab, "Nothing was saved") and is_told(tab, day_text(march(at_fault)))
    }
  })
}
