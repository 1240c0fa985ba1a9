import server/access_test { Customer }
import server/scenarios { anonymous }
import server/two_worlds
import ../share/calendar { march }
import ./account { signed_in }
import ./demand { DemandChange }
import ./main { play }
import ./people { invited }

// This fails if a user can see or change what isn't meant to be shared, or use what's only for
// another role. It finds each export by itself.
test "each route keeps users apart" with scenarios {
  set_time_limit(5m)
  access_test.run(play, set_up_users, [:shared("/_calls/reset/*"), :shared("/_calls/overview/*")])
}

// This plays a scene twice, changing only a secret, and fails if any route then sends an outsider
// something different.
test "only a manager can tell what someone's email address is" with scenarios {
  set_time_limit(5m)
  two_worlds.run(play, worlds => {
    (manager, (bo, _)) = (signed_in("manager"), invited("bo", :intake_engineer))
    _ = worlds.secretly_either(
      owner: manager,
      outsiders: [bo, anonymous()],
      () => manager.post_call(Server.people.invite("Ann", "ann@example.com", :observer)),
      () => manager.post_call(Server.people.invite("Ann", "amy@example.com", :observer)),
    )

    // The test can't make up arguments for this call.
    _ = bo.post_call(Server.demand.change([DemandChange { day: march(1), was: none, volume: 1 }]))
  })
}

// What a role may use is listed after `except`, so that a route that's added later is refused too.
const not_for_observers = """
  /_calls/* except /_calls/account/* /_calls/reset/* /_calls/session /_calls/sign_out
  /_calls/overview/*
  """

// This is called for each of two users, on one server.
fn set_up_users(name: Str) -> Customer {
  (manager, (observer, _)) = (signed_in("manager"), invited(name))
  ((signed_out, _), (leaver, leaver_id)) = (invited("old-{name}"), invited("left-{name}", :manager))
  expect signed_out.post("/_calls/sign_out", "").status() == 204
  Customer {
    people: [copy observer],
    staff: [copy manager],
    staff_only: ["/_calls/people/*", "/_calls/demand/*", "/_calls/units/*"],
    refused: [(signed_out, "/_calls/account/me"), (observer, not_for_observers)],
    leavers: [(leaver, manager.new_call(Server.people.set_disabled(leaver_id, true)))],
  }
}
