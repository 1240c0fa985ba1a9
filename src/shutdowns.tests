import server/scenarios { TestClient, anonymous, kill, start, wait }
import ../share/calendar { date_of, march, march_days }
import ./main { play }
import ./people { invited }
import ./scenes { job_for, move, plan_of, request, set_up_plant, shutdown_of }
import ./units
import ./overview

fn intake_engineer() -> TestClient { invited("ivy", :intake_engineer).0 }

test "an engineer requests a shutdown, moves it and cancels it, and each is recorded"
    with scenarios {
  play(() => {
    (_, ivy) = (set_up_plant(), intake_engineer())
    id = request(ivy, "Pump A", 3, 5)
    move(ivy, id, 10)
    ivy.send(Server.shutdowns.cancel(Seen.of(shutdown_of(ivy, id))))
    expect shutdown_of(ivy, id).status == :canceled
    expect ivy.send(Server.history.of_shutdown(id)).map(it => (it.person, it.deed, it.days)) == [
      ("ivy", :canceled, march_days(10, 12)),
      ("ivy", :moved, march_days(10, 12)),
      ("ivy", :requested, march_days(3, 5)),
    ]
    expect move(ivy, id, 12) fails e and "{e}".contains("has been canceled")
  })
}

test "nobody but a stage's engineer plans, moves or ends its shutdowns" with scenarios {
  play(() => {
    (_, ivy) = (set_up_plant(), intake_engineer())
    (other, _) = invited("bo", each(:observer, :filtering_engineer, :manager))
    id = request(ivy, "Pump A", 3, 5)
    seen = Seen.of(shutdown_of(ivy, id))
    refusal = "Only an engineer of the Intake stage can plan or change its shutdowns."
    expect request(other, "Pump B", 3, 5) fails e and "{e}".contains(refusal)
    expect move(other, id, 10) fails e and "{e}".contains(refusal)
    expect other.send(Server.shutdowns.cancel(seen)) fails e and e.message == refusal
    expect other.send(Server.shutdowns.end_early(seen)) fails e and e.message == refusal
  })
}

test "a stranger can neither read the plan nor change it" with scenarios {
  play(() => {
    (_, ivy) = (set_up_plant(), intake_engineer())
    id = request(ivy, "Pump A", 3, 5)
    cancellation = Server.shutdowns.cancel(Seen.of(shutdown_of(ivy, id)))
    expect anonymous().send(Server.overview.current()) fails e and e.kind is :signed_out
    expect anonymous().send(Server.history.of_shutdown(id)) fails e and e.kind is :signed_out
    expect anonymous().send(cancellation) fails e and e.kind is :signed_out
  })
}

test "an engineer can't switch their job to another stage's unit" with scenarios {
  play(() => {
    (_, ivy) = (set_up_plant(), intake_engineer())
    id = request(ivy, "Pump A", 3, 5)
    change = Edit.of(shutdown_of(ivy, id).job, job_for(ivy, "Train 1", 3, 5))
    expect ivy.send(Server.shutdowns.revise(id, Seen.of(Status.requested), change)) fails e
      and e.kind is :forbidden
  })
}

test "a stage's engineers share its shutdowns, but can't act on one that has changed"
    with scenarios {
  play(() => {
    (_, ivy, (ian, _)) = (set_up_plant(), intake_engineer(), invited("ian", :intake_engineer))
    id = request(ivy, "Pump A", 3, 5)
    stale = shutdown_of(ivy, id)
    move(ian, id, 10)
    change = Edit.of(stale.job, Job { ..stale.job, title: "Another name" })
    expect ivy.send(Server.shutdowns.revise(id, Seen.of(stale.status), change)) fails e
      and e.code == "changed_elsewhere"
    expect ivy.send(Server.shutdowns.cancel(Seen.of(stale))) fails e
      and e.code == "changed_elsewhere"
  })
}

test "dates have to be ahead, inside the job's window, and within the horizon" with scenarios {
  play(() => {
    (_, ivy) = (set_up_plant(), intake_engineer())
    wait(24h)
    job = job_for(ivy, "Pump A", 2, 4)
    ask = Server.shutdowns.request(Job { ..job, deadline: date_of(march(4)) })
    _ = ivy.send(ask)

    (mistake, reason) = each(
      (Job { ..job, start: date_of(march(1)) }, "has gone by"),
      (Job { ..job, earliest: date_of(march(3)) }, "has to fit"),
      (Job { ..job, deadline: date_of(march(3)) }, "has to fit"),
      (Job { ..job, start: date_of(2_932_896) }, "has to fit"),
      (Job { ..job, deadline: date_of(march(733)) }, "only goes up to"),
      (Job { ..job, unit_id: "nothing" }, "has been removed"),
    )

    expect ivy.send(Server.shutdowns.request(mistake)) fails e and e.message.contains(reason)
  })
}

test "a request is saved once, even if it's sent again after the server is killed" with scenarios {
  play(() => {
    (_, ivy) = (set_up_plant(), intake_engineer())
    call = Server.shutdowns.request(job_for(ivy, "Pump A", 3, 5))
    id = ivy.with_header("idempotency-key", "k1").send(call)
    kill()
    start([])
    expect ivy.with_header("idempotency-key", "k1").send(call) == id
    expect plan_of(ivy).shutdowns.size == 1
  })
}

test "a unit can't be removed until its shutdowns are canceled" with scenarios {
  play(() => {
    (manager, ivy) = (set_up_plant(), intake_engineer())
    id = request(ivy, "Pump A", 3, 5)
    removal = Server.units.remove(Seen.of(plan_of(manager).units[0]))
    expect manager.send(removal) fails e and e.message.contains("Pump A has shutdowns")
    ivy.send(Server.shutdowns.cancel(Seen.of(shutdown_of(ivy, id))))
    manager.send(removal)
  })
}
