import tasks
import server/scenarios
import ./main { play }
import ./shutdowns
import ./scenes { job_for, plan_of, set_capacity, set_up_team, unit_named }

test "a unit isn't removed from a screen that shows an old capacity" with scenarios {
  play(() => {
    (manager, _, _) = set_up_team()
    seen = Seen.of(unit_named(manager, "Pump C"))
    set_capacity(manager, "Pump C", 50)
    expect manager.send(Server.units.remove(seen)) fails e and e.message.contains("has changed")
  })
}

test "of a unit's removal and a request for it at once, just one succeeds" with scenarios {
  play(() => {
    (manager, ivy, _) = set_up_team()
    removal = Server.units.remove(Seen.of(unit_named(manager, "Pump C")))
    asking = Server.shutdowns.request(job_for(ivy, "Pump C", 3, 5))
    simulate(only: [], () => {
      (removed, asked) = tasks.all(() => manager.post_call(removal), () => ivy.post_call(asking))
      expect removed.contains("has shutdowns") != asked.contains("has been removed")
    })

    current = plan_of(ivy)
    expect current.present_units().size == 6 + current.shutdowns.size
  })
}
