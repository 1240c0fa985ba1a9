// The dates that a job is told to move to, on each screen that offers any.
import test_tabs { css }
import server/scenarios { TestClient }
import ../share/calendar { date_of, march }
import ../share/shutdown { Job }
import ./main { play }
import ./scenes { approval, approved, job_for, set_demand, set_up_team }
import ./shutdowns

// Asks for Pump A on 3–4 March, which costs 40. It would cost 20 from 31 March to 1 April, whose
// demand hasn't been entered.
fn request_pump(manager: TestClient, ivy: TestClient, sam: TestClient) -> Text {
  set_demand(manager, 30, 30, 81)
  _ = approved(manager, sam, "Train 1", 31, 31)
  job = Job { ..job_for(ivy, "Pump A", 3, 4), deadline: date_of(march(32)) }
  ivy.send(Server.shutdowns.request(job))
}

test "an approved job isn't lured to dates that can't be approved" with scenarios, test_tabs {
  play(() => {
    (manager, ivy, sam) = set_up_team()
    manager.send(approval(manager, request_pump(manager, ivy, sam)))
    expect ivy.open_tab("/").texts(css(".advice"))
      == ["Save 20 m³ on 31 Mar – 1 Apr 2027. Demand isn't entered yet, so that can't be approved."]
  })
}
