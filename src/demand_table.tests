// What becomes of the figures that the manager enters in the Demand table.
import test_tabs { BrowserTab, css }
import server/scenarios { TestClient, wait }
import ../share/calendar { march }
import ./demand { cells }
import ./main { play }
import ./people { invited }
import ./scenes { plan_of, set_demand, set_up_plant }

fn cell(day: Int) -> Text { css("tbody tr[aria-rowindex='{day + 1}'] td:nth-child(2)") }

fn enter(tab: BrowserTab, day: Int, text: Str) {
  tab.double_click(cell(day))
  tab.type(css("tbody input"), text)
  tab.press("enter")
}

fn saved(person: TestClient, day: Int) -> Int {
  plan_of(person).demand.get(march(day)) else panic("all of March has a demand")
}

// The errors on the screen, whether the page shows them or Stet does.
fn refusals(tab: BrowserTab) -> List<Text> {
  tab.texts(css("[data-kind=error], #notices [role=alert]"))
}

fn is_told(tab: BrowserTab, words: Str) -> Bool { refusals(tab).any(it => it.contains(words)) }

test "a figure that's corrected before its reply comes is saved as corrected"
    with scenarios, test_tabs {
  play(() => {
    manager = set_up_plant()
    tab = manager.open_tab("/demand")
    figures: List<Int> = if each(true, false) { [7, 70] } else { [7, 8, 80] }
    tab.set_network(:late_reply(3s))
    for figure in figures { enter(tab, 2, "{figure}") }
    wait(15s)
    last = figures[figures.size - 1]
    expect saved(manager, 2) == last and cells(tab, 2)[1] == "{last}"
    expect refusals(tab).is_empty()
  })
}

test "a colleague's change stops a figure and its correction, even if it's to the first figure"
    with scenarios, test_tabs {
  play(() => {
    (manager, (deputy, _)) = (set_up_plant(), invited("di", :manager))
    (tab, theirs) = (manager.open_tab("/demand"), each(90, 7))
    tab.set_network(:late_request(3s))
    for figure in ["7", "70"] { enter(tab, 2, figure) }
    set_demand(deputy, 2, 2, theirs)
    wait(15s)
    expect saved(manager, 2) == theirs and cells(tab, 2)[1] == "{theirs}"
    expect is_told(tab, "Someone has just changed the demand for Tue 2 Mar 2027.")
  })
}
