// The dates that a job is told to move to, on each screen that offers any.
import calls { Seen }
import test_tabs { css }
import server/scenarios { TestClient, wait }
import ../../share/calendar { date_of, march }
import ../../share/shutdown { Job }
import ../main { play }
import ../scenes { approval, approved, job_for, move, set_demand, set_up_team, shutdown_of }
import ../approvals
import ../shutdowns

// Asks for Pump A on 3–4 March, which costs 40. It would cost 20 from 31 March to 1 April, whose
// demand hasn't been entered.
fn request_pump(manager: TestClient, ivy: TestClient, sam: TestClient) -> Text {
  set_demand(manager, 30, 30, 81)
  _ = approved(manager, sam, "Train 1", 31, 31)
  job = Job { ..job_for(ivy, "Pump A", 3, 4), deadline: date_of(march(32)) }
  ivy.send(Server.shutdowns.request(job))
}

test "an approved job isn't lured to dates that can't be approved" with scenarios, test_tabs {
  play(() => {
    (manager, ivy, sam) = set_up_team()
    manager.send(approval(manager, request_pump(manager, ivy, sam)))
    expect ivy.open_tab("/").texts(css(".advice"))
      == ["Save 20 m³ on 31 Mar – 1 Apr 2027. Demand isn't entered yet, so that can't be approved."]
  })
}

type Trouble = dear | short | declined | lapsed

test "wherever dates are offered, there's a warning just when their approval would be refused"
    with scenarios, test_tabs {
  set_time_limit(2m)
  play(() => {
    (manager, ivy, sam) = set_up_team()
    (id, trouble) = (request_pump(manager, ivy, sam), each(Trouble.all))
    match trouble {
      :dear => {}
      :short => set_demand(manager, 3, 3, 81)
      :declined => manager.send(Server.approvals.decline(Seen.of(shutdown_of(ivy, id)), "No."))
      :lapsed => wait(72h)
    }

    if each(false, true) { set_demand(manager, 32, 32, 70) }
    var places: List<(Text, Text)> = [
      ("/", ".advice"),
      ("/shutdowns/{id}", ".better"),
      ("/shutdowns/{id}/edit", ".suggestion"),
    ]
    if trouble is :dear | :short { places.push(("/approvals", ".status.primary")) }
    offers = places.map(((address, part)) => ivy.open_tab(address).texts(css(part))[0])

    move(ivy, id, 31)
    is_refused = manager.post_call(approval(manager, id)).status() >= 400
    for offer in offers {
      expect offer.contains("31 Mar – 1 Apr 2027")
      expect offer.contains("Demand isn't entered yet") == is_refused
    }
  })
}
