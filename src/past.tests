// A change to the units takes effect from today, and leaves earlier days as they were.
import test_tabs { BrowserTab, css }
import server/scenarios { kill, move_clock, start }
import ../share/calendar { march, march_days }
import ./main { play }
import ./scenes { add_unit, approved, remove_unit, set_capacity, set_up_team }

// What the chart says of each of these days' output.
fn outputs(tab: BrowserTab, first: Int, last: Int) -> List<Int?> {
  march_days(first, last).days().map(day => {
    label = tab.attribute(css("#day-{day}"), "aria-label") else panic("the day isn't shown")
    (try label.cut_text("output ").1).cut(' ').0.to_int()
  })
}

fn figures(tab: BrowserTab) -> List<Text> { tab.texts(css(".stats dt + dd")) }

test "a pump that wears out or is removed still counts on its earlier days"
    with scenarios, test_tabs {
  play(() => {
    (manager, ivy, _) = set_up_team()
    id = approved(manager, ivy, "Pump A", 1, 3)
    move_clock(24h * 5)
    if each(true, false) {
      set_capacity(manager, "Pump B", 0)
    } else {
      remove_unit(manager, "Pump C")
    }

    if each(false, true) {
      kill()
      start([])
    }

    tab = manager.open_tab("/?offset=-5")
    expect outputs(tab, 1, 6) == [80, 80, 80, 100, 100, 80]
    expect figures(tab) == ["80 m³", "60 m³", "0 m³", "0"]
    expect tab.count(css("rect.lost")) == 3 and tab.count(css(".limit.held-down")) == 1
    tab.click("Tue 2 Mar 2027: output 80 m³, demand 70 m³")
    expect tab.texts(css(".stage-meter:has(.badge) strong")) == ["Intake"]
    expect tab.texts(css(".stage-meter .number")) == ["80 m³", "110 m³", "100 m³"]

    tab.visit("/shutdowns/{id}")
    expect tab.texts(css(".cost > *")) == ["Costs 60 m³"]
  })
}

test "a pump that's added during a job helps from that day, at the day's last capacity"
    with scenarios, test_tabs {
  play(() => {
    (manager, ivy, _) = set_up_team()
    id = approved(manager, ivy, "Pump A", 4, 7)
    move_clock(24h * 5)
    add_unit(manager, :intake, "Pump D", 40)
    tab = manager.open_tab("/shutdowns/{id}")
    expect tab.texts(css(".cost > *")) == ["Costs 40 m³"]
    tab.visit("/?offset=-5")
    expect outputs(tab, 4, 7) == [80, 80, 100, 100]

    set_capacity(manager, "Pump D", 15)
    tab.reload()
    expect outputs(tab, 4, 7) == [80, 80, 95, 95]
    tab.visit("/shutdowns/{id}")
    expect tab.texts(css(".cost > *")) == ["Costs 50 m³"]
  })
}
