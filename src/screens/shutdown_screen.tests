// A shutdown's own screen, with its history.
import test_tabs { css }
import server/scenarios { becomes_true, move_clock, wait }
import ../main { play }
import ../scenes { add_unit, approved, move, request, set_demand, set_up_team, shutdown_of }

test "a shutdown shows its cost, its shelter and better dates" with scenarios, test_tabs {
  play(() => {
    (manager, ivy, sam) = set_up_team()
    _ = approved(manager, sam, "Train 1", 4, 8)
    tab = ivy.open_tab("/shutdowns/{request(ivy, "Pump A", 3, 5)}")
    expect tab.is_visible("Costs 20 m³") and tab.is_visible("The shadow saves 40 m³")
    expect tab.is_visible("Better dates: 4–6 Mar 2027. Costs no water.")
    expect tab.count(css("rect.added")) == 1
    expect tab.texts(css(".facts dd")) == ["3 days", "Mon 1 Mar 2027", "Wed 31 Mar 2027"]
    expect tab.texts(css("[aria-label='In the shadow of'] small")) == ["Train 1 · 4–8 Mar 2027"]

    tab.click("Service Train 1")
    expect tab.is_visible("Costs 125 m³") and tab.count(css("main button:not(.plain)")) == 0
    expect tab.texts(css("[aria-label='Its shadow shelters'] a")) == ["Service Pump A"]
  })
}

test "a shadow that several jobs cast together names them, wherever its saving is shown"
    with scenarios, test_tabs {
  play(() => {
    (manager, ivy, sam) = set_up_team()
    add_unit(manager, :intake, "Pump D", 40)
    _ = (approved(manager, ivy, "Pump A", 10, 12), approved(manager, ivy, "Pump B", 10, 12))
    id = request(sam, "Train 1", 10, 12)
    tab = sam.open_tab(each("/shutdowns/{id}", "/approvals", "/shutdowns/{id}/edit"))
    expect tab.texts(css(".cost > *")) == ["Costs 15 m³", "The shadow saves 60 m³"]
    expect tab.texts(css("[aria-label='In the shadow of these together'] a"))
      == ["Service Pump A", "Service Pump B"]
    expect tab.count(css("[aria-label='In the shadow of']")) == 0
  })
}

test "a second job on a unit isn't said to be in that unit's shadow" with scenarios, test_tabs {
  play(() => {
    (manager, ivy, _) = set_up_team()
    _ = approved(manager, ivy, "Pump A", 10, 12)
    id = request(ivy, "Pump A", 11, 12)
    tab = ivy.open_tab(each("/shutdowns/{id}", "/approvals", "/shutdowns/{id}/edit"))
    expect tab.texts(css("[aria-label='Already stopped for'] small")) == ["Pump A · 10–12 Mar 2027"]
    expect not tab.has_text(css("main"), "In the shadow of")
    tab.visit("/new")
    expect tab.texts(css(".suggestion small"))[0] == "Already stopped for Service Pump A"
  })
}

test "the manager approves and then withdraws, and the engineer sees why"
    with scenarios, test_tabs {
  play(() => {
    (manager, ivy, _) = set_up_team()
    address = "/shutdowns/{request(ivy, "Pump A", 3, 5)}"
    (office, workshop) = (manager.open_tab(address), ivy.open_tab(address))
    office.click("Approve: Service Pump A")
    expect becomes_true(15s, () => workshop.is_visible("Approved"))

    office.click("Withdraw approval: Service Pump A")
    office.type("Reason", "The minister is visiting.")
    office.click(css("dialog button.danger"))
    expect becomes_true(15s, () => workshop.is_visible("The minister is visiting."))
    expect workshop.texts(css(".history p")) == [
      "Plant manager withdrew the approval for 3–5 Mar 2027 on Pump A",
      "Plant manager approved 3–5 Mar 2027 on Pump A",
      "ivy requested 3–5 Mar 2027 on Pump A",
    ]
  })
}

test "Approve is stopped once if the dates have moved under the manager's eyes"
    with scenarios, test_tabs {
  play(() => {
    (manager, ivy, _) = set_up_team()
    id = request(ivy, "Pump A", 3, 5)
    tab = manager.open_tab("/shutdowns/{id}")
    move(ivy, id, 10)
    expect becomes_true(15s, () => tab.is_visible("Pump A · 10–12 Mar 2027"))
    tab.click("Approve: Service Pump A")
    expect tab.has_text(css("body"), "has changed since")
    expect shutdown_of(ivy, id).status == :requested
    tab.click("Approve: Service Pump A")
    expect shutdown_of(ivy, id).status == :approved
  })
}

test "an engineer cancels one shutdown, and ends another early" with scenarios, test_tabs {
  play(() => {
    (manager, ivy, _) = set_up_team()
    (begun, later) = (approved(manager, ivy, "Pump A", 1, 5), request(ivy, "Pump B", 9, 9))
    wait(24h)
    tab = ivy.open_tab("/shutdowns/{begun}")
    expect tab.is_visible("Under way") and not tab.is_visible("Cancel the shutdown")
    tab.click("End early")
    tab.click("End it today")
    expect tab.is_visible("Pump A · 1–2 Mar 2027") and tab.is_visible("Costs 40 m³")

    tab.visit("/shutdowns/{later}")
    tab.click("Cancel the shutdown")
    tab.click("Cancel it")
    expect tab.is_visible("Canceled") and not tab.is_visible("Cancel the shutdown")
  })
}

test "an approved job that falls short is warned of until it's done" with scenarios, test_tabs {
  play(() => {
    (manager, ivy, _) = set_up_team()
    address = "/shutdowns/{approved(manager, ivy, "Pump A", 3, 4)}"
    set_demand(manager, 4, 4, 90)
    expect manager.open_tab(address).texts(css("main .alert")) == [
      "On Thu 4 Mar 2027, Intake would hold output to 80 m³, which is 10 m³ below demand.",
      "Better dates: 1–2 Mar 2027. Costs 40 m³.",
    ]

    move_clock(24h * 4)
    tab = manager.open_tab(address)
    expect tab.is_visible("Done") and tab.is_visible("Costs 40 m³")
    expect tab.count(css("main .alert")) == 0
  })
}

test "a request that nobody decides in time needs new dates, and can only be declined"
    with scenarios, test_tabs {
  play(() => {
    (manager, ivy, _) = set_up_team()
    id = request(ivy, "Pump A", 3, 4)
    move_clock(24h * 3)
    tab = manager.open_tab("/shutdowns/{id}")
    expect tab.texts(css("main .alert")) == [
      "Its start date went by without approval, so it needs new dates.",
      "Better dates: 4–5 Mar 2027. Costs 40 m³.",
    ]
    expect tab.texts(css("main header button")) == ["Decline"]

    tab.visit("/approvals")
    expect tab.is_visible("No requests are waiting.")
  })
}
