// An engineer reports a breakdown or an overrun on the page.
import test_tabs { BrowserTab, css }
import server/scenarios { move_clock, wait }
import ../main { play }
import ../scenes { approved, break_down, plan_of, request, set_demand, set_up_team }

fn fill_in(tab: BrowserTab, description: Str, last: Str) {
  tab.type("What happened", description)
  tab.type("Expected last day down", last)
}

fn outlook(tab: BrowserTab) -> List<Text> { tab.texts(css(".outlook p")) }

test "the form shows which days would be short for the chosen unit, and saves all the same"
    with scenarios, test_tabs {
  play(() => {
    (manager, ivy, _) = set_up_team()
    _ = (approved(manager, ivy, "Pump A", 2, 3), request(ivy, "Pump C", 4, 4))
    set_demand(manager, 6, 6, 81)
    tab = ivy.open_tab("/")
    tab.click("Report a breakdown")
    expect tab.texts(css("dialog option")) == ["Pump A", "Pump B", "Pump C"] and outlook(tab) == []
    fill_in(tab, "Seal blew", "2027-03-05")
    expect outlook(tab) == ["None of its days would be below demand."]

    tab.type("Unit", "Pump B")
    tab.type("Expected last day down", "2027-04-02")
    expect outlook(tab) == [
      "Output would be below demand on 2–3 Mar 2027 and 6 Mar 2027. You can still save this.",
      "No demand has been entered for 2 of its days.",
    ]

    tab.click("Report it")
    expect tab.texts(css("h1")) == ["Seal blew"] and tab.is_visible("Pump B · 1 Mar – 2 Apr 2027")
  })
}

test "an overrun is reported from its job, while that's under way" with scenarios, test_tabs {
  play(() => {
    (manager, ivy, sam) = set_up_team()
    (running, next) =
      (approved(manager, ivy, "Pump A", 1, 3), approved(manager, ivy, "Pump B", 4, 6))
    move_clock(48h)
    for tab in [
      ivy.open_tab("/shutdowns/{next}"),
      sam.open_tab("/shutdowns/{running}"),
      manager.open_tab("/shutdowns/{running}"),
    ] {
      expect not tab.is_visible("Report an overrun")
    }

    tab = ivy.open_tab("/shutdowns/{running}")
    tab.click("Report an overrun")
    fill_in(tab, "Parts are late", "2027-03-05")
    expect outlook(tab)
      == ["Output would be below demand on 4–5 Mar 2027. You can still save this."]
    tab.click("Report it")
    expect tab.is_visible("Not started") and tab.is_visible("Pump A · 4–5 Mar 2027")
    expect tab.texts(css("[aria-label='The job that overran'] a")) == ["Service Pump A"]
    expect not tab.is_visible("Back in service")
  })
}

test "the form explains a blank description, and a unit that's already reported"
    with scenarios, test_tabs {
  play(() => {
    (manager, ivy, _) = set_up_team()
    expect not manager.open_tab("/").is_visible("Report a breakdown")
    _ = break_down(ivy, "Pump A", 3)
    tab = ivy.open_tab("/")
    tab.click("Report a breakdown")
    expect tab.count(css("dialog .alert")) == 0
    fill_in(tab, " ", "2027-03-05")
    tab.click("Report it")
    expect tab.is_visible("Say what happened, in up to 80 characters.")

    tab.type("Unit", "Pump A")
    expect tab.texts(css("dialog .alert.warning a")) == ["Pump A tripped"]
    tab.type("What happened", "Seal blew")
    tab.click("Report it")
    expect tab.is_visible("That unit already has an open breakdown.")
    expect plan_of(ivy).breakdowns.size == 1
  })
}

test "a report is saved once, whatever the network does" with scenarios, test_tabs {
  play(() => {
    (_, ivy, _) = set_up_team()
    tab = ivy.open_tab("/")
    tab.click("Report a breakdown")
    fill_in(tab, "Seal blew", "2027-03-05")
    tab.set_network(each(:lost_request(1), :lost_reply(1), :repeat(5s)))
    tab.click("Report it")
    wait(45s)
    expect plan_of(ivy).breakdowns.size == 1 and tab.is_visible("Broken down")
  })
}
