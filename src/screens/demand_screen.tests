// The Demand screen. demand_entries.tests has what becomes of an entry that meets trouble.
import test_tabs { css }
import server/scenarios
import ../../share/calendar { march }
import ../demand { DemandChange }
import ../main { play }
import ../people { invited }
import ../scenes { approved, plan_of, request, set_demand, set_up_plant, set_up_team }
import ./helpers { demand_row, demand_cell, type_demand, paste_demand }

test "the manager sets a run of days, and sees what each has to spare" with scenarios, test_tabs {
  play(() => {
    tab = set_up_plant().open_tab("/demand")
    tab.type("First day", "2027-03-02")
    tab.type("Last day", "2027-03-03")
    tab.type("Demand, in m³ a day", "1,100")
    tab.click("Set demand")
    expect demand_row(tab, 1) == ["Mon 1 Mar 2027", "70", "100", "30", "Salt removal"]
    expect demand_row(tab, 3) == ["Wed 3 Mar 2027", "1,100", "100", "1,000 short", "Salt removal"]
    expect demand_row(tab, 4)[1] == "70"
  })
}

test "the manager types one day's demand into the table" with scenarios, test_tabs {
  play(() => {
    manager = set_up_plant()
    tab = manager.open_tab("/demand")
    type_demand(tab, 2, "95")
    expect demand_row(tab, 2) == ["Tue 2 Mar 2027", "95", "100", "5", "Salt removal"]
    expect plan_of(manager).demand.get(march(2)) == 95
  })
}

test "typing can pass through the figure that the cell showed" with scenarios, test_tabs {
  play(() => {
    manager = set_up_plant()
    tab = manager.open_tab("/demand")
    (next_key, figure) = each(("0", 700), ("Backspace", 7))
    tab.click(demand_cell(2))
    for key in ["7", "0"] { tab.press(key) }
    expect tab.value(css("tbody input")) == "70"
    for key in [next_key, "enter"] { tab.press(key) }
    expect plan_of(manager).demand.get(march(2)) == figure
  })
}

test "an engineer reads the demand, but can't enter it" with scenarios, test_tabs {
  play(() => {
    (_, (ivy, _)) = (set_up_plant(), invited("ivy", :intake_engineer))
    tab = ivy.open_tab("/demand")
    tab.double_click(demand_cell(1))
    expect demand_row(tab, 1)[1] == "70" and tab.count(css("main input")) == 0

    refusal = "Only the plant manager can enter demand."
    lowering = DemandChange { day: march(1), was: 70, volume: 0 }
    expect set_demand(ivy, 1, 1, 0) fails e and "{e}".contains(refusal)
    expect ivy.send(Server.demand.change([lowering])) fails e and e.message == refusal
  })
}

test "the manager pastes a column from a spreadsheet, and is warned of a short day"
    with scenarios, test_tabs {
  play(() => {
    manager = set_up_plant()
    tab = manager.open_tab("/demand")
    paste_demand(tab, 2, ["85", "1,200", "90"])
    expect [1, 2, 3, 4, 5].map(day => demand_row(tab, day)[1]) == ["70", "85", "1,200", "90", "70"]
    expect tab.is_visible("The approved plan falls below demand on 3 Mar 2027.")

    tab.press("Delete")
    expect tab.has_text(css("body"), "Demand can be changed, but not cleared.")
    expect plan_of(manager).demand.get(march(2)) == 85
  })
}

test "an empty cell in a paste is passed over if its day has no demand" with scenarios, test_tabs {
  play(() => {
    manager = set_up_plant()
    tab = manager.open_tab("/demand")
    tab.click(demand_cell(1))
    for _ in 1..31 { tab.press("ArrowDown") }  // Only the rows in view are drawn.
    paste_demand(tab, 31, ["90", "", "95"])
    expect [31, 32, 33].map(day => plan_of(manager).demand.get(march(day)))
      == [some(90), none, some(95)]
    expect tab.is_visible("Changed 2 cells")
  })
}

test "a single pasted figure fills the selected cells" with scenarios, test_tabs {
  play(() => {
    manager = set_up_plant()
    tab = manager.open_tab("/demand")
    tab.click(demand_cell(2))
    for _ in 0..2 { tab.press("shift+ArrowDown") }
    tab.paste(css("[role=grid]"), "90")
    expect [1, 2, 3, 4, 5].map(day => plan_of(manager).demand.get(march(day)))
      == [some(70), some(90), some(90), some(90), some(70)]
    expect tab.is_visible("Changed 3 cells")
  })
}

test "dates that are pasted beside the figures are ignored" with scenarios, test_tabs {
  play(() => {
    manager = set_up_plant()
    tab = manager.open_tab("/demand")
    tab.click(demand_cell(2))
    tab.press("ArrowLeft")
    tab.paste(css("[role=grid]"), "2027-03-10\t81\n2027-03-11\t82\n")
    expect [2, 3, 10].map(day => plan_of(manager).demand.get(march(day)))
      == [some(81), some(82), some(70)]
    expect tab.is_visible("Changed 2 cells. 2 cells can't be edited.")
  })
}

test "the table's output counts approved shutdowns, and not requests" with scenarios, test_tabs {
  play(() => {
    (manager, ivy, _) = set_up_team()
    _ = (approved(manager, ivy, "Pump A", 2, 2), request(ivy, "Pump B", 2, 3))
    tab = manager.open_tab("/demand")
    expect demand_row(tab, 2) == ["Tue 2 Mar 2027", "70", "80", "10", "Intake"]
    expect demand_row(tab, 3)[2] == "100"
  })
}
