import calls { Seen }
import server/access_test { Customer }
import server/scenarios { anonymous }
import server/two_worlds
import ../share/calendar { march }
import ./account { signed_in }
import ./demand { DemandChange }
import ./main { play }
import ./people { invited }
import ./scenes {
  approved, break_down, follow_up, overrun, request, set_demand, set_up_plant, shutdown_of,
}
import ./units { UnitDetails }
import ./shutdowns
import ./example

// This fails if a user can see or change what isn't meant to be shared, or use what's only for
// another role. It finds each export by itself.
test "each route keeps users apart" with scenarios {
  set_time_limit(5m)
  access_test.run(play, set_up_users, [
    :shared("/_calls/reset/*"),
    :shared("/_calls/overview/*"),
    :shared("/_calls/history/*"),
    :shared("/_calls/shutdowns/*"),  // A stage's engineers work on the same shutdowns.
    :shared("/_calls/breakdowns/*"),
  ])
}

// This plays a scene twice, changing only a secret, and fails if any route then sends an outsider
// something different.
test "only a manager can tell what someone's email address is" with scenarios {
  set_time_limit(5m)
  two_worlds.run(play, worlds => {
    (manager, (bo, _)) = (set_up_plant(), invited("bo", :intake_engineer))
    _ = worlds.secretly_either(
      owner: manager,
      outsiders: [bo, anonymous()],
      () => manager.post_call(Server.people.invite("Ann", "ann@example.com", :observer)),
      () => manager.post_call(Server.people.invite("Ann", "amy@example.com", :observer)),
    )

    // The test can't make up arguments for these calls.
    _ = bo.post_call(Server.example.load())
    _ = request(bo, "Pump A", 3, 5)
    _ = bo.post_call(Server.demand.change([DemandChange { day: march(1), was: none, volume: 1 }]))
  })
}

// What a role may use is listed after `except`, so that a route that's added later is refused too.
const not_for_observers = """
  /_calls/* except /_calls/account/* /_calls/reset/* /_calls/session /_calls/sign_out
  /_calls/overview/* /_calls/history/*
  """

const not_for_engineers = "{not_for_observers} /_calls/shutdowns/* /_calls/breakdowns/*"

// This is called for each of two users, on one server.
fn set_up_users(name: Str) -> Customer {
  (manager, (observer, _)) = (signed_in("manager"), invited(name))
  ((signed_out, _), (leaver, leaver_id)) = (invited("old-{name}"), invited("left-{name}", :manager))
  expect signed_out.post("/_calls/sign_out", "").status() == 204
  manager.send(Server.people.set_disabled(leaver_id, true))
  (engineer, _) = invited("engineer-{name}", :intake_engineer)
  _ = manager.send(Server.units.add(:intake, UnitDetails { name, capacity: 10 }))
  _ = request(engineer, name, 3, 5)
  set_demand(manager, 1, 1, 0)
  follow_up(engineer, overrun(engineer, approved(manager, engineer, name, 1, 1), 3), :take_back)
  follow_up(engineer, break_down(engineer, name, 3), :back_in_service)
  follow_up(engineer, break_down(engineer, name, 3), :expect_through(4))
  unwanted = shutdown_of(engineer, request(engineer, name, 6, 7))
  engineer.send(Server.shutdowns.cancel(Seen.of(unwanted)))
  Customer {
    people: [copy engineer, copy observer],
    staff: [copy manager],
    staff_only: [
      "/_calls/people/*", "/_calls/approvals/*", "/_calls/demand/*", "/_calls/example/*",
      "/_calls/units/*",
    ],
    refused: [
      (signed_out, "/_calls/account/me"),
      (leaver, "/_calls/overview/* /_calls/history/* /_calls/people/*"),
      (observer, not_for_observers),
      (engineer, not_for_engineers),
    ],
  }
}
