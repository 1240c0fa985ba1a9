import test_tabs { css }
import server/scenarios { becomes_true, wait }
import ./main { play }
import ./scenes { approval, approved, move, request, set_demand, set_up_team, shutdown_of }

test "approving one request reprices the others, and rules out its rival"
    with scenarios, test_tabs {
  play(() => {
    (manager, ivy, sam) = set_up_team()
    set_demand(manager, 5, 5, 74)
    _ = (request(ivy, "Pump B", 5, 7), request(sam, "Train 1", 4, 5), request(ivy, "Pump A", 3, 5))
    tab = manager.open_tab("/approvals")
    expect tab.texts(css(".cost strong")) == ["Costs 60 m³", "Costs 50 m³", "Costs 60 m³"]
    expect tab.texts(css(".status.success"))[1]
      == "Demand is met, with at least 1 m³ a day to spare."
    expect tab.texts(css("[aria-label='Service Pump A'] .related a")) == ["Service Pump B"]
    expect tab.texts(css("nav .badge")) == ["3"]

    tab.click("Approve: Service Pump A")
    expect tab.texts(css(".cost strong")) == ["Costs 10 m³", "Costs 80 m³"]
    expect tab.is_disabled("Approve: Service Pump B")
    expect tab.has_text(css("[aria-label='Service Pump B']"), "which is 34 m³ below demand")

    tab.click("Approve: Service Train 1")
    tab.click("Decline: Service Pump B")
    tab.type("Reason", "Wait for Pump A.")
    tab.click(css("dialog button.danger"))
    expect tab.is_visible("No requests are waiting.") and tab.count(css("nav .badge")) == 0
  })
}

test "an approval that's overtaken by its rival's is refused, and says why"
    with scenarios, test_tabs {
  play(() => {
    (manager, ivy, _) = set_up_team()
    (first, second) = (request(ivy, "Pump A", 3, 5), request(ivy, "Pump B", 5, 7))
    tab = manager.open_tab("/approvals")
    tab.set_network(:late_request(2s))
    tab.click("Approve: Service Pump B")
    manager.send(approval(manager, first))
    expect becomes_true(15s, () => tab.has_text(css("body"), "which is 30 m³ below demand"))
    wait(10s)
    expect shutdown_of(ivy, second).status == :requested
  })
}

test "Approve is stopped once if the shadow has moved away under the manager's eyes"
    with scenarios, test_tabs {
  play(() => {
    (manager, ivy, sam) = set_up_team()
    (train, pump) = (approved(manager, sam, "Train 1", 3, 5), request(ivy, "Pump A", 3, 5))
    tab = manager.open_tab("/approvals")
    expect tab.is_visible("Costs no water")
    move(sam, train, 10)
    expect becomes_true(15s, () => tab.is_visible("Costs 60 m³"))

    tab.click("Approve: Service Pump A")
    expect shutdown_of(ivy, pump).status == :requested
    expect tab.has_text(css("body"), "This would now cost 60 m³. Look again.")
    tab.click("Approve: Service Pump A")
    expect shutdown_of(ivy, pump).status == :approved
  })
}

test "an engineer sees the queue, without its buttons" with scenarios, test_tabs {
  play(() => {
    (_, ivy, _) = set_up_team()
    _ = request(ivy, "Pump A", 3, 5)
    tab = ivy.open_tab("/approvals")
    expect tab.is_visible("Service Pump A") and tab.count(css("main button")) == 0
  })
}
