import test_tabs { css }
import server/scenarios { move_clock }
import ../share/plant { Stage }
import ./account { signed_in }
import ./main { play }
import ./people { invited }
import ./scenes { add_unit, plan_of, remove_unit, set_demand }
import ./screens/helpers { figures }

const not_empty = "The example can only be loaded into an empty plant."

test "only the manager loads the example, and only once" with scenarios {
  play(() => {
    (manager, (ivy, _)) = (signed_in("manager"), invited("ivy", :intake_engineer))
    expect ivy.send(Server.example.load()) fails e and e.kind is :forbidden
    manager.send(Server.example.load())
    expect manager.send(Server.example.load()) fails e and e.message == not_empty
    loaded = plan_of(ivy)
    expect loaded.units.size == 15 and loaded.shutdowns.count(it => it.status == :approved) == 5
  })
}

test "the example doesn't overwrite real demand" with scenarios {
  play(() => {
    manager = signed_in("manager")
    set_demand(manager, 1, 1, 70)
    expect manager.send(Server.example.load()) fails e and e.message == not_empty
  })
}

test "the manager is warned that the example stays, and can back out" with scenarios, test_tabs {
  play(() => {
    manager = signed_in("manager")
    (empty, tab) = (plan_of(manager), manager.open_tab("/"))
    tab.click("Load an example plant")
    expect tab.is_visible("It can't be removed, so a real plant will need a fresh installation.")
    if each(true, false) { tab.click("Cancel") } else { tab.press("escape") }
    expect plan_of(manager) == empty and tab.is_visible("The plant has no units yet")

    tab.click("Load an example plant")
    tab.click("Load it")
    expect plan_of(manager).units.size == 15
  })
}

test "the example can follow units that were removed, and leaves their days alone"
    with scenarios, test_tabs {
  play(() => {
    manager = signed_in("manager")
    for stage in Stage.all { add_unit(manager, stage, stage.label, 50) }
    move_clock(24h)
    expect manager.send(Server.example.load()) fails e and e.message == not_empty
    for stage in Stage.all { remove_unit(manager, stage.label) }
    tab = manager.open_tab("/?offset=-1")
    tab.click("Load an example plant")
    tab.click("Load it")
    expect tab.is_visible("Mon 1 Mar 2027: output 50 m³, demand not entered")
    expect tab.is_visible("Tue 2 Mar 2027: output 300,000 m³, demand 228,000 m³")
  })
}

test "README.md's walk-through shows the figures that it gives" with scenarios, test_tabs {
  play(() => {
    office = signed_in("manager").open_tab("/")
    office.click("Load an example plant")
    office.click("Load it")
    expect figures(office) == ["300,000 m³", "0 m³", "870,000 m³", "360,000 m³", "0"]

    tab = invited("ivy", :intake_engineer).0.open_tab("/")
    tab.click("Plan a shutdown")
    expect tab.texts(css(".chosen-unit")) == ["Intake pump 1"]
      and tab.value("Start") == "2027-03-08"
    expect tab.texts(css(".suggestion > *"))[..5] == [
      "8–10 Mar 2027",
      "Costs no water",
      "In the shadow of RO train 2",
      "15–17 Mar 2027",
      "Costs 27,000 m³",
    ]
    expect tab.is_visible("The shadow saves 135,000 m³")
    tab.type("Job", "Replace seals")
    tab.click("Request approval")

    office.visit("/approvals")
    expect office.texts(css("[aria-label='Replace seals'] .status"))
      == ["Demand is met, with at least 19,000 m³ a day to spare."]
    office.click("Approve: Replace seals")
    office.click("Overview")
    expect figures(office) == ["300,000 m³", "0 m³", "870,000 m³", "495,000 m³", "0"]
  })
}

test "random steps through the example break no screen" with scenarios, test_tabs {
  set_time_limit(3m)
  play(() => {
    (manager, (ivy, _)) = (signed_in("manager"), invited("ivy", :intake_engineer))
    manager.send(Server.example.load())
    (person, address) = each((copy ivy, "/"), (ivy, "/new"), (manager, "/approvals"))
    person.open_tab(address).run_random_steps(40)
  })
}
