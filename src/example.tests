import test_tabs
import server/scenarios
import ./account { signed_in }
import ./main { play }
import ./people { invited }
import ./scenes { plan_of, set_demand }

const not_empty = "The example can only be loaded into an empty plant."

test "only the manager loads the example, and only once" with scenarios {
  play(() => {
    (manager, (ivy, _)) = (signed_in("manager"), invited("ivy", :intake_engineer))
    expect ivy.send(Server.example.load()) fails e and e.kind is :forbidden
    manager.send(Server.example.load())
    expect manager.send(Server.example.load()) fails e and e.message == not_empty
    loaded = plan_of(ivy)
    expect loaded.units.size == 15 and loaded.shutdowns.count(it => it.status == :approved) == 5
  })
}

test "the example doesn't overwrite real demand" with scenarios {
  play(() => {
    manager = signed_in("manager")
    set_demand(manager, 1, 1, 70)
    expect manager.send(Server.example.load()) fails e and e.message == not_empty
  })
}

test "random steps through the example break no screen" with scenarios, test_tabs {
  set_time_limit(3m)
  play(() => {
    (manager, (ivy, _)) = (signed_in("manager"), invited("ivy", :intake_engineer))
    manager.send(Server.example.load())
    (person, address) = each((copy ivy, "/"), (ivy, "/new"), (manager, "/approvals"))
    person.open_tab(address).run_random_steps(40)
  })
}
