import calls { Edit }
import tasks
import server/scenarios { TestClient, wait }
import ../share/calendar { date_of, march, march_days }
import ../share/shutdown { Job, Status }
import ./main { play }
import ./people { invited }
import ./scenes {
  approval, approved, move, plan_of, request, set_demand, set_up_team, shutdown_of, unit_named,
}
import ./breakdowns

test "approval counts what's already approved, and not what's only requested" with scenarios {
  play(() => {
    (manager, ivy, _) = set_up_team()
    (first, second) = (request(ivy, "Pump A", 3, 5), request(ivy, "Pump B", 5, 7))
    manager.send(approval(manager, first))
    expect manager.send(approval(manager, second)) fails e
      and e.message
        == "This can't be approved. On Fri 5 Mar 2027, Intake would hold output to 40 m³, which is 30 m³ below demand."
    expect shutdown_of(ivy, second).status == :requested
    expect ivy.send(Server.history.of_shutdown(second)).size == 1

    move(ivy, second, 6)
    manager.send(approval(manager, second))
  })
}

test "output that exactly meets demand is enough" with scenarios {
  play(() => {
    (manager, ivy, _) = set_up_team()
    id = request(ivy, "Pump A", 3, 5)
    set_demand(manager, each(3, 5), 5, 81)
    expect manager.send(approval(manager, id)) fails e and e.message.contains("1 m³ below demand")
    set_demand(manager, 3, 5, 80)
    manager.send(approval(manager, id))
  })
}

test "nothing is approved for a day whose demand is unknown" with scenarios {
  play(() => {
    (manager, ivy, _) = set_up_team()
    expect manager.send(approval(manager, request(ivy, "Pump A", 31, 32))) fails e
      and e.message == "This can't be approved. No demand has been entered for Thu 1 Apr 2027."
  })
}

test "raising demand leaves approvals standing, but even a free job can't join a short day"
    with scenarios {
  play(() => {
    (manager, ivy, sam) = set_up_team()
    train = approved(manager, sam, "Train 1", 3, 5)
    set_demand(manager, 4, 4, 78)
    expect shutdown_of(sam, train).status == :approved
    expect manager.send(approval(manager, request(ivy, "Pump A", 3, 5))) fails e
      and e.message.contains("Salt removal would hold output to 75 m³")
  })
}

test "of three clashing requests that managers approve at once, just one is approved"
    with scenarios {
  play(() => {
    ((manager, ivy, _), (deputy, _)) = (set_up_team(), invited("di", :manager))
    calls_to_make =
      ["Pump A", "Pump B", "Pump C"].map(it => approval(manager, request(ivy, it, 3, 5)))
    senders = [copy manager, copy deputy, deputy]
    simulate(only: [], () => {
      replies = tasks.map_index(3, i => senders[i].post_call(calls_to_make[i]))
      expect replies.count(reply => reply.contains("below demand")) == 2
    })

    expect plan_of(ivy).shutdowns.count(it => it.status == :approved) == 1
  })
}

test "of an approval and a move that are sent at once, just one is saved" with scenarios {
  play(() => {
    (manager, ivy, _) = set_up_team()
    id = request(ivy, "Pump A", 3, 5)
    job = shutdown_of(ivy, id).job
    change = Edit.of(job, Job { ..job, start: date_of(march(10)) })
    moving = Server.shutdowns.revise(id, Seen.of(Status.requested), change)
    approving = approval(manager, id)
    replies = simulate(only: [], () => {
      tasks.map_index(2, i => if i == 0 {
        manager.post_call(approving)
      } else {
        ivy.post_call(moving)
      })
    })

    is_refused = replies.map(reply => reply.contains("changed_elsewhere"))
    saved = shutdown_of(ivy, id)
    expect is_refused[0] != is_refused[1] and saved.revision == 1
    expect (saved.status, saved.job.days())
      == if is_refused[0] {
        (:requested, march_days(10, 12))
      } else {
        (:approved, march_days(3, 5))
      }
  })
}

test "of an approval and a report at once, the report is saved, and only demand stops the approval"
    with scenarios {
  play(() => {
    (manager, ivy, _) = set_up_team()
    id = request(ivy, "Pump B", 3, 5)
    approving = approval(manager, id)
    reporting = Server.breakdowns.report(unit_named(ivy, "Pump A").id, "Leak", date_of(march(3)))
    (decided, reported) = simulate(
      only: [],
      () => tasks.all(() => manager.post_call(approving), () => ivy.post_call(reporting)),
    )
    expect reported.status() == 200 and plan_of(ivy).breakdowns.size == 1
    expect decided.contains("below demand") == (shutdown_of(ivy, id).status == :requested)
  })
}

test "an approval is saved once, even if the server crashes or its disk fails" with scenarios {
  set_time_limit(2m)
  play(() => {
    (manager, ivy, _) = set_up_team()
    id = request(ivy, "Pump A", 3, 5)
    (call, sender) = (approval(manager, id), manager.with_header("idempotency-key", "k1"))
    _ = simulate(() => sender.post_call(call))
    sender.send(call)
    expect ivy.send(Server.history.of_shutdown(id)).map(it => it.deed) == [:approved, :requested]
  })
}

test "only the manager decides" with scenarios {
  play(() => {
    (_, ivy, _) = set_up_team()
    id = request(ivy, "Pump A", 3, 5)
    refusal = "Only the plant manager can approve or decline a shutdown."
    expect ivy.send(approval(ivy, id)) fails e and e.message == refusal
    expect ivy.send(Server.approvals.decline(Seen.of(shutdown_of(ivy, id)), "No")) fails e
      and e.message == refusal
  })
}

test "a request that has moved since the manager saw it isn't approved" with scenarios {
  play(() => {
    (manager, ivy, _) = set_up_team()
    id = request(ivy, "Pump A", 3, 5)
    stale = approval(manager, id)
    move(ivy, id, 10)
    expect manager.send(stale) fails e and e.code == "changed_elsewhere"
  })
}

test "nor is one whose shadow has moved away" with scenarios {
  play(() => {
    (manager, ivy, sam) = set_up_team()
    (train, pump) = (approved(manager, sam, "Train 1", 3, 5), request(ivy, "Pump A", 3, 5))
    seen_as_free = approval(manager, pump)
    move(sam, train, 10)
    expect manager.send(seen_as_free) fails e
      and e.message == "This would now cost 60 m³. Look again."
    expect shutdown_of(ivy, pump).status == :requested
  })
}

test "moving a job ends its approval, and renaming it doesn't" with scenarios {
  play(() => {
    (manager, ivy, _) = set_up_team()
    id = approved(manager, ivy, "Pump A", 3, 5)
    job = shutdown_of(ivy, id).job
    renaming = Edit.of(job, Job { ..job, title: "New seals" })
    expect ivy.send(Server.shutdowns.revise(id, Seen.of(Status.requested), renaming)) fails e
      and e.message == "This shutdown has just been approved. Look again."
    _ = ivy.send(Server.shutdowns.revise(id, Seen.of(Status.approved), renaming))
    expect shutdown_of(ivy, id).status == :approved
    move(ivy, id, 4)
    expect shutdown_of(ivy, id).status == :requested
  })
}

test "a withdrawn approval frees its days, and the engineer can ask again" with scenarios {
  play(() => {
    (manager, ivy, _) = set_up_team()
    id = approved(manager, ivy, "Pump A", 3, 5)
    manager.send(Server.approvals.decline(Seen.of(shutdown_of(ivy, id)), "Pump B is urgent."))
    _ = approved(manager, ivy, "Pump B", 3, 5)
    expect manager.send(approval(manager, id)) fails e
      and e.message.contains("already been declined")
    move(ivy, id, 3)
    expect ivy.send(Server.history.of_shutdown(id)).map(it => (it.deed, it.reason))[..2]
      == [(:asked_again, ""), (:withdrawn, "Pump B is urgent.")]
  })
}

test "a request whose start has gone by has to be moved before it's approved" with scenarios {
  play(() => {
    (manager, ivy, _) = set_up_team()
    id = request(ivy, "Pump A", 1, 3)
    wait(11h)  // It's just after midnight in the Gulf, and still the 1st in UTC.
    expect manager.send(approval(manager, id)) fails e and e.message.contains("has gone by")
    move(ivy, id, 2)
    manager.send(approval(manager, id))
  })
}

test "a shutdown that has begun can only be ended early, even on a short day" with scenarios {
  play(() => {
    (manager, ivy, _) = set_up_team()
    (id, later) = (approved(manager, ivy, "Pump A", 1, 5), approved(manager, ivy, "Pump B", 8, 9))
    wait(24h)
    seen = Seen.of(shutdown_of(ivy, id))
    expect move(ivy, id, 10) fails e and "{e}".contains("already begun")
    expect ivy.send(Server.shutdowns.cancel(seen)) fails e and e.message.contains("already begun")
    expect manager.send(Server.approvals.decline(seen, "No")) fails e
      and e.message.contains("already begun")
    expect ivy.send(Server.shutdowns.end_early(Seen.of(shutdown_of(ivy, later)))) fails e
      and e.message.contains("under way")

    set_demand(manager, 2, 5, 90)
    ivy.send(Server.shutdowns.end_early(seen))
    ended = shutdown_of(ivy, id)
    expect ended.status == :approved and ended.job.days() == march_days(1, 2)
  })
}
