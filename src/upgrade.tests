// first_release/ is the data folder that the first release left after a scene on 1 March 2027, in
// which `set_up_plant` was called, and Ivy's job on Pump A was approved for 1–3 March.
import test_tabs { css }
import server/scenarios { kill, move_clock, start }
import ./account { signed_in }
import ./main
import ./people { id_of, joins, names_listed }
import ./scenes { break_down, plan_of, set_capacity }
import ./screens/helpers { charted_outputs }

const first_release = embed "first_release/"

// In before_senders/, Ann is a manager, and has just invited Bo with this code.
const before_senders = embed "before_senders/"
const bo_code = "e21d14f298811f907c5f6dcef0fd164n"

test "an invitation whose sender wasn't recorded outlasts them" with scenarios {
  paths = before_senders.map(((name, _)) => Text("data/{name}"))
  files = List.filled_by(paths.size, i => (paths[i][..], before_senders[i].1))
  scenarios.run(main.main, autostart: false, files: files, () => {
    move_clock(24h)
    start([])
    manager = signed_in("manager")

    // A scene numbers its calls, so this one would have the key of one that the folder remembers.
    disabling = Server.people.set_disabled(id_of(manager, "ann"), true)
    manager.with_header("idempotency-key", "new").send(disabling)
    expect joins(bo_code) and names_listed(manager) == ["Plant manager", "ann", "Bo"]
  })
}

test "a plant that the first release saved has always had its units, and keeps its history"
    with scenarios, test_tabs {
  paths = first_release.map(((name, _)) => Text("data/{name}"))
  files = List.filled_by(paths.size, i => (paths[i][..], first_release[i].1))
  scenarios.run(main.main, autostart: false, files: files, () => {
    move_clock(24h * 5)
    start([])
    manager = signed_in("manager")
    set_capacity(manager, "Pump B", 0)
    if each(false, true) {
      kill()
      start([])
    }

    tab = manager.open_tab("/?offset=-6")
    expect charted_outputs(tab, 0, 6) == [100, 80, 80, 80, 100, 100, 80]
    tab.visit("/shutdowns/{plan_of(manager).shutdowns[0].id}")
    expect tab.texts(css(".history p"))
      == ["Plant manager approved 1–3 Mar 2027", "ivy requested 1–3 Mar 2027"]

    _ = break_down(signed_in("ivy"), "Pump A", 6)
    expect charted_outputs(manager.open_tab("/?offset=-1"), 5, 7) == [100, 40, 80]
  })
}
