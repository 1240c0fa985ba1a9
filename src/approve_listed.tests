// The server's side of approving a list of requests in one go.
import calls { Seen }
import tasks
import server/scenarios { move_clock }
import ../share/calendar { march_days }
import ../share/output { Outage }
import ../share/ready { Listed }
import ../share/shutdown { Job }
import ./main { play }
import ./people { invited }
import ./scenes {
  approval, approved, break_down, list_approval, move, plan_of, request, revise, set_demand,
  set_up_team, shutdown_of, switch_unit, times_approved, unit_named,
}
import ./approvals
import ./history
import ./shutdowns

const changed = "It has changed since the list was opened."

test "of listed requests that don't fit together, the earlier is approved" with scenarios {
  play(() => {
    (manager, ivy, sam) = set_up_team()
    ids = [
      request(ivy, "Pump A", 3, 5),
      request(ivy, "Pump B", 5, 7),
      request(sam, "Train 1", 6, 7),
    ]
    reason = "It no longer fits. On Fri 5 Mar 2027, Intake would hold output to 40 m³, which is 30 m³ below demand."
    expect manager.send(list_approval(manager, ids)) == [:approved, :left(reason), :approved]
    expect ids.map(id => shutdown_of(ivy, id).status) == [:approved, :requested, :approved]
    expect ids.map(id => times_approved(ivy, id)) == [1, 0, 1]
  })
}

test "the list's own approvals make none of it dearer" with scenarios {
  play(() => {
    (manager, ivy, _) = set_up_team()
    set_demand(manager, 1, 31, 30)

    // Each costs 20 by itself, and 40 after the other.
    ids = [request(ivy, "Pump A", 3, 3), request(ivy, "Pump B", 3, 3)]
    expect manager.send(list_approval(manager, ids)) == [:approved, :approved]
  })
}

test "nor do they hide that one has got dearer" with scenarios {
  play(() => {
    (manager, ivy, sam) = set_up_team()
    (flo, _) = invited("flo", :filtering_engineer)
    train = approved(manager, sam, "Train 1", 3, 3)

    // Pump A loses Train 1's shadow, but would be free again once Bank 1's job was approved.
    (bank, pump) = (request(flo, "Bank 1", 3, 3), request(ivy, "Pump A", 3, 3))
    seen_as_free = Listed.of(shutdown_of(ivy, pump), 0)
    move(sam, train, 10)
    listed = [Listed.of(shutdown_of(flo, bank), 20), seen_as_free].list()
    expect manager.send(Server.approvals.approve_listed(listed))
      == [:approved, :left("It would now cost 20 m³.")]
  })
}

// What can befall a request for Pump A on 1–3 March, and the reason that it's then left for.
table Upset         | reason: Str {
  moves             | changed
  moves_and_returns | changed
  switches_unit     | changed
  gains_a_note      | changed
  is_canceled       | "It has already been canceled."
  is_declined       | "It has already been declined."
  is_approved       | "It has already been approved."
  lapses            | "Its start date has gone by, so its engineer has to move it first."
  neighbor_breaks   | "It no longer fits. On Mon 1 Mar 2027, Intake would hold output to 40 m³, which is 30 m³ below demand."
  demand_rises      | "It no longer fits. On Wed 3 Mar 2027, Intake would hold output to 80 m³, which is 1 m³ below demand."
}

test "a request that's upset is left as it is, and the rest go ahead" with scenarios {
  set_time_limit(2m)
  play(() => {
    (manager, ivy, sam) = set_up_team()
    (pump, train) = (request(ivy, "Pump A", 1, 3), request(sam, "Train 1", 10, 11))
    (call, upset) = (list_approval(manager, [copy pump, copy train]), each(Upset.all))
    seen = Seen.of(shutdown_of(ivy, pump))
    match upset {
      :moves => move(ivy, pump, 20)
      :moves_and_returns => for first in [20, 1] { move(ivy, pump, first) }
      :switches_unit => switch_unit(ivy, pump, "Pump B")
      :gains_a_note => revise(ivy, pump, job => Job { ..job, note: "Needs the crane." })
      :is_canceled => ivy.send(Server.shutdowns.cancel(seen))
      :is_declined => manager.send(Server.approvals.decline(seen, "Not now."))
      :is_approved => manager.send(approval(manager, pump))
      :lapses => move_clock(24h)
      :neighbor_breaks => _ = break_down(ivy, "Pump B", 1)
      :demand_rises => set_demand(manager, 3, 3, 81)
    }

    was = (shutdown_of(ivy, pump), ivy.send(Server.history.of_shutdown(pump)))
    expect manager.send(call) == [:left(upset.reason), :approved]
    expect (shutdown_of(ivy, pump), ivy.send(Server.history.of_shutdown(pump))) == was
    expect shutdown_of(sam, train).status == :approved
  })
}

test "a request that has got cheaper goes ahead" with scenarios {
  play(() => {
    (manager, ivy, sam) = set_up_team()
    call = list_approval(manager, [request(ivy, "Pump A", 3, 5)])
    _ = approved(manager, sam, "Train 1", 3, 4)
    expect manager.send(call) == [:approved]
  })
}

test "a made-up list approves nothing on another unit or other dates, and nothing twice"
    with scenarios {
  play(() => {
    (manager, ivy, _) = set_up_team()
    id = request(ivy, "Pump A", 3, 5)
    real = Listed.of(shutdown_of(ivy, id), 60)
    made_up = [
      Listed { ..real, id: "nothing" },
      Listed { ..real, outage: Outage { ..real.outage, unit_id: unit_named(ivy, "Pump B").id } },
      Listed { ..real, outage: Outage { ..real.outage, days: march_days(3, 4) } },
      copy real,
      real,
    ].list()

    expect manager.send(Server.approvals.approve_listed([])).is_empty()
    expect manager.send(Server.approvals.approve_listed(made_up)) == [
      :left("There's no such shutdown."),
      :left(changed),
      :left(changed),
      :approved,
      :left("It has already been approved."),
    ]
    expect times_approved(ivy, id) == 1
  })
}

test "lists that two managers send at once approve each request once, and no two that clash"
    with scenarios {
  play(() => {
    ((manager, ivy, sam), (deputy, _)) = (set_up_team(), invited("di", :manager))
    (a, b) = (request(ivy, "Pump A", 3, 5), request(ivy, "Pump B", 3, 5))
    train = request(sam, "Train 1", 10, 11)
    (first, second) =
      (list_approval(manager, [copy a, copy train]), list_approval(deputy, [copy b, copy train]))
    (hers, his) =
      simulate(only: [], () => tasks.all(() => manager.send(first), () => deputy.send(second)))
    expect [hers, his].map(it => it.count(outcome => outcome == :approved)).sorted() == [0, 2]
    expect times_approved(ivy, a) + times_approved(ivy, b) == 1 and times_approved(ivy, train) == 1
  })
}

test "a list is saved whole and once, even if the server crashes or its disk fails" with scenarios {
  set_time_limit(2m)
  play(() => {
    (manager, ivy, sam) = set_up_team()
    ids = [request(ivy, "Pump A", 3, 5), request(sam, "Train 1", 10, 11)]
    (call, sender) = (list_approval(manager, ids), manager.with_header("idempotency-key", "k1"))
    _ = simulate(() => sender.post_call(call))
    expect plan_of(ivy).waiting().size is 0 | 2
    expect sender.send(call) == [:approved, :approved]
    expect ids.map(id => times_approved(ivy, id)) == [1, 1]
  })
}
