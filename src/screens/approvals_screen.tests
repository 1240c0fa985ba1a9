// The Approvals screen, and each request's own Approve button.
import calls { Seen }
import test_tabs { css }
import server/scenarios { becomes_true, wait }
import ../main { play }
import ../people { invited }
import ../scenes {
  approval, approved, move, request, set_capacity, set_demand, set_up_team, shutdown_of,
}
import ../approvals
import ../shutdowns

test "approving one request reprices the others, and rules out its rival"
    with scenarios, test_tabs {
  play(() => {
    (manager, ivy, sam) = set_up_team()
    set_demand(manager, 5, 5, 74)
    _ = (request(ivy, "Pump B", 5, 7), request(sam, "Train 1", 4, 5), request(ivy, "Pump A", 3, 5))
    tab = manager.open_tab("/approvals")
    expect tab.texts(css(".cost strong")) == ["Costs 60 m³", "Costs 50 m³", "Costs 60 m³"]
    expect tab.texts(css(".status.success"))[1]
      == "Demand is met, with at least 1 m³ a day to spare."
    expect tab.texts(css("[aria-label='Service Pump A'] .related a")) == ["Service Pump B"]
    expect tab.texts(css("nav .badge")) == ["3"]

    tab.click("Approve: Service Pump A")
    expect tab.texts(css(".cost strong")) == ["Costs 10 m³", "Costs 80 m³"]
    expect tab.is_disabled("Approve: Service Pump B")
    expect tab.has_text(css("[aria-label='Service Pump B']"), "which is 34 m³ below demand")

    tab.click("Approve: Service Train 1")
    tab.click("Decline: Service Pump B")
    tab.type("Reason", "Wait for Pump A.")
    tab.click(css("dialog button.danger"))
    expect tab.is_visible("No requests are waiting.") and tab.count(css("nav .badge")) == 0
  })
}

test "an approval that's overtaken by its rival's is refused, and says why"
    with scenarios, test_tabs {
  play(() => {
    (manager, ivy, _) = set_up_team()
    (first, second) = (request(ivy, "Pump A", 3, 5), request(ivy, "Pump B", 5, 7))
    tab = manager.open_tab("/approvals")
    tab.set_network(:late_request(2s))
    tab.click("Approve: Service Pump B")
    manager.send(approval(manager, first))
    expect becomes_true(15s, () => tab.has_text(css("body"), "which is 30 m³ below demand"))
    wait(10s)
    expect shutdown_of(ivy, second).status == :requested
  })
}

test "Approve is stopped once if the shadow has moved away under the manager's eyes"
    with scenarios, test_tabs {
  play(() => {
    (manager, ivy, sam) = set_up_team()
    (train, pump) = (approved(manager, sam, "Train 1", 3, 5), request(ivy, "Pump A", 3, 5))
    tab = manager.open_tab("/approvals")
    expect tab.is_visible("Costs no water")
    move(sam, train, 10)
    expect becomes_true(15s, () => tab.is_visible("Costs 60 m³"))

    tab.click("Approve: Service Pump A")
    expect shutdown_of(ivy, pump).status == :requested
    expect tab.has_text(css("body"), "This would now cost 60 m³. Look again.")
    tab.click("Approve: Service Pump A")
    expect shutdown_of(ivy, pump).status == :approved
  })
}

// What others can do while the manager looks at a job that costs 20, and what it costs after that.
table Upset             | loss: Int | is_dearer: Bool {
  shelter_moves         | 60        | true
  shelter_ends_early    | 60        | true
  shelter_is_withdrawn  | 60        | true
  neighbor_is_approved  | 40        | true
  capacity_falls        | 40        | true
  shadow_comes_and_goes | 20        | true
  shadow_grows          | 0         | false
  demand_rises          | 20        | false
}

test "on either screen, a press approves unless the job has got dearer" with scenarios, test_tabs {
  set_time_limit(2m)
  play(() => {
    ((manager, ivy, sam), (deputy, _)) = (set_up_team(), invited("di", :manager))
    set_demand(manager, 1, 31, 30)
    (train, pump) = (approved(manager, sam, "Train 1", 1, 4), request(ivy, "Pump A", 3, 5))
    tab = manager.open_tab(each("/approvals", "/shutdowns/{pump}"))
    (upset, shelter) = (each(Upset.all), Seen.of(shutdown_of(sam, train)))
    match upset {
      :shelter_moves => move(sam, train, 10)
      :shelter_ends_early => sam.send(Server.shutdowns.end_early(shelter))
      :shelter_is_withdrawn => deputy.send(Server.approvals.decline(shelter, "Not now."))
      :neighbor_is_approved => _ = approved(deputy, ivy, "Pump B", 5, 5)
      :capacity_falls => set_capacity(deputy, "Pump B", 30)
      :shadow_grows => _ = approved(deputy, sam, "Train 1", 5, 5)
      :demand_rises => set_demand(deputy, 3, 5, 35)
      :shadow_comes_and_goes => {
        passing = approved(deputy, sam, "Train 1", 5, 5)
        expect becomes_true(15s, () => tab.is_visible("Costs no water"))
        move(sam, passing, 10)
      }
    }

    price = if upset.loss == 0 { "Costs no water" } else { "Costs {upset.loss} m³" }
    wait(15s)
    expect tab.texts(css(".cost strong"))[0] == price
    tab.click("Approve: Service Pump A")
    if upset.is_dearer {
      expect shutdown_of(ivy, pump).status == :requested
      tab.click("Approve: Service Pump A")
    }

    expect shutdown_of(ivy, pump).status == :approved
  })
}

test "an engineer sees the queue, without its buttons" with scenarios, test_tabs {
  play(() => {
    (_, ivy, _) = set_up_team()
    _ = request(ivy, "Pump A", 3, 5)
    tab = ivy.open_tab("/approvals")
    expect tab.is_visible("Service Pump A") and tab.count(css("main button")) == 0
  })
}
