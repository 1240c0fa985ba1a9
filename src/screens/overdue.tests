// Requests that are at risk, because they only meet demand if an overdue unit is back in time.
import test_tabs { BrowserTab, css }
import server/scenarios { TestClient, move_clock }
import ../main { play }
import ../people { invited }
import ../scenes {
  add_unit, approval, break_down, follow_up, list_approval, overrun, request_pinned, set_demand,
  set_up_team, shutdown_of,
}
import ./helpers { cards, open_list, list_total, list_message }

data Round { manager: TestClient, ivy: TestClient, broken: Text, pump: Text }

// It's 5 March, and Pump A was expected down through the 2nd. Pump B and two others are requested.
fn overdue_round() -> Round {
  ((manager, ivy, sam), (flo, _)) = (set_up_team(), invited("flo", :filtering_engineer))
  broken = break_down(ivy, "Pump A", 2)
  move_clock(24h * 4)
  _ = (request_pinned(flo, "Bank 1", 17, 17), request_pinned(sam, "Train 1", 20, 20))
  pump = request_pinned(ivy, "Pump B", 6, 8)
  Round { manager, ivy, broken, pump }
}

fn risks(tab: BrowserTab) -> List<Text> { tab.texts(css(".risk")) }

fn pump_a_risk(day: Str) -> Text {
  "Pump A is overdue, and demand won't be met if it stays down. On {day} Mar 2027, Intake would hold output to 40 m³, which is 30 m³ below demand."
}

test "a request that's at risk isn't ready, but its own button approves it"
    with scenarios, test_tabs {
  play(() => {
    Round { manager, pump, .. } = overdue_round()
    tab = open_list(manager, 2)
    expect tab.texts(css("dialog li strong")) == ["Service Bank 1", "Service Train 1"]
    expect list_total(tab) == ["45 m³"] and tab.count(css("dialog .alert")) == 0

    tab.click("Back")
    tab.click("Approve: Service Pump B")
    expect shutdown_of(manager, pump).status == :approved
    tab.visit("/shutdowns/{pump}")
    expect risks(tab).is_empty()
  })
}

test "its card, its page and the planner name the overdue unit" with scenarios, test_tabs {
  play(() => {
    Round { ivy, pump, .. } = overdue_round()
    tab = ivy.open_tab("/approvals")
    expect risks(tab).size == 1 and tab.count(css("[aria-label='Service Pump B'] .risk")) == 1
    for address in ["/approvals", "/shutdowns/{pump}", "/shutdowns/{pump}/edit"] {
      tab.visit(address)
      expect risks(tab) == ["At risk: {pump_a_risk("Sat 6")}"]
      expect tab.texts(css(".cost strong"))[0] == "Costs 60 m³"
    }

    // Pump A's own job takes nothing more away.
    tab.visit("/new?start=2027-03-12")
    expect risks(tab).is_empty()
    tab.type("Unit", "Pump C")
    expect risks(tab) == ["At risk: {pump_a_risk("Fri 12")}"]
  })
}

test "the risk ends when the unit is back, or has a new last day" with scenarios, test_tabs {
  play(() => {
    Round { manager, ivy, broken, pump } = overdue_round()
    is_back = each(true, false)
    follow_up(ivy, broken, if is_back { :back_in_service } else { :expect_through(6) })
    tab = manager.open_tab("/approvals")
    expect risks(tab).is_empty()
    expect tab.is_visible("Approve {if is_back { 3 } else { 2 }} ready requests")
    if not is_back {
      expect tab.is_disabled("Approve: Service Pump B")
      expect manager.send(approval(manager, pump)) fails e and e.message.contains("below demand")
    }
  })
}

// What the cards on Approvals say about demand, with their warnings of risk.
fn verdicts(manager: TestClient) -> List<Text> {
  manager.open_tab("/approvals").texts(css(".request-card :is(.status, .alert)"))
}

test "a request is at risk only once its demand is entered, and while that needs the overdue unit"
    with scenarios, test_tabs {
  play(() => {
    (manager, ivy, _) = set_up_team()
    _ = break_down(ivy, "Pump A", 2)
    move_clock(24h * 4)
    _ = request_pinned(ivy, "Pump B", 31, 32)
    expect verdicts(manager)
      == ["This can't be approved. No demand has been entered for Thu 1 Apr 2027."]

    set_demand(manager, 32, 32, 40)
    expect verdicts(manager)
      == ["Demand is met, with at least 10 m³ a day to spare.", "At risk: {pump_a_risk("Wed 31")}"]

    set_demand(manager, 31, 31, 40)
    expect verdicts(manager) == ["Demand is met, with at least 40 m³ a day to spare."]
  })
}

test "an overrun puts a request at risk from the day after its expected last"
    with scenarios, test_tabs {
  play(() => {
    (manager, ivy, _) = set_up_team()
    job = request_pinned(ivy, "Pump A", 1, 2)
    manager.send(approval(manager, job))
    _ = (overrun(ivy, job, 3), request_pinned(ivy, "Pump B", 10, 10))
    is_met = "Demand is met, with at least 10 m³ a day to spare."
    move_clock(24h * 2)
    expect verdicts(manager) == [is_met]
    move_clock(24h)
    expect verdicts(manager) == [is_met, "At risk: {pump_a_risk("Wed 10")}"]
  })
}

test "the list warns of requests that are at risk together, and the later is left"
    with scenarios, test_tabs {
  play(() => {
    (manager, ivy, _) = set_up_team()
    add_unit(manager, :intake, "Pump D", 40)
    _ = break_down(ivy, "Pump A", 2)
    move_clock(24h * 4)
    ids = [request_pinned(ivy, "Pump B", 9, 10), request_pinned(ivy, "Pump C", 10, 11)]
    (tab, risk) = (open_list(manager, 2), pump_a_risk("Wed 10"))
    expect risks(tab).is_empty() and list_total(tab) == ["20 m³"]
    expect tab.has_text(css("dialog .alert"), "These don't all fit together. {risk}")

    tab.click("Approve all")
    expect list_message(tab) == [
      "1 request was approved. 1 request was not:",
      "Service Pump C",
      "Pump C · 10–11 Mar 2027",
      "It's at risk. {risk}",
    ]
    expect ids.map(id => shutdown_of(ivy, id).status) == [:approved, :requested]
    expect cards(tab) == ["Service Pump C"] and risks(tab) == ["At risk: {risk}"]
  })
}

test "a listed request is left if units have become overdue since, and each is named"
    with scenarios {
  play(() => {
    (manager, ivy, sam) = set_up_team()
    _ = (break_down(ivy, "Pump A", 1), break_down(sam, "Train 1", 1))
    call = list_approval(manager, [request_pinned(ivy, "Pump B", 6, 8)])
    move_clock(24h)
    [:left(reason)] = manager.send(call) else panic("it was approved")
    expect reason.starts_with(
      "It's at risk. Pump A and Train 1 are overdue, and demand won't be met if they stay down."
    )
  })
}
