// What the server does with reports of breakdowns.
import tasks
import server/scenarios { TestClient, anonymous, move_clock }
import ../share/breakdown { Step }
import ../share/calendar { date_of, march, march_days }
import ./shutdowns
import ./main { play }
import ./people { invited }
import ./scenes {
  FollowUp, approval, approved, break_down, breakdown_of, follow_up, follow_up_call, move, overrun,
  plan_of, planned_outputs, remove_unit, request, set_up_team, shutdown_of, unit_named,
}
import ./units
import ./overview

test "a report counts at once, even below demand, and approvals stand" with scenarios {
  play(() => {
    (manager, ivy, _) = set_up_team()
    job = approved(manager, ivy, "Pump B", 2, 3)
    id = break_down(ivy, "Pump A", 2)
    expect planned_outputs(manager, 1, 4) == [80, 40, 80, 100]
      and shutdown_of(ivy, job).status == :approved
    expect manager.send(Server.history.of_breakdown(id)).map(it => (it.person, it.step, it.days))
      == [("ivy", :reported, march_days(1, 2))]
  })
}

test "a unit never comes back by itself, and approvals are judged by that" with scenarios {
  play(() => {
    (manager, ivy, _) = set_up_team()
    _ = break_down(ivy, "Pump A", 2)
    move_clock(24h * 4)
    expect planned_outputs(manager, 1, 6) == [80, 80, 80, 80, 80, 100]
    expect approved(manager, ivy, "Pump B", 5, 5) fails e and e.message.contains("below demand")
    _ = approved(manager, ivy, "Pump B", 6, 6)
  })
}

test "a broken unit can't be removed, and a job that's free beside it may still be refused"
    with scenarios {
  play(() => {
    (manager, ivy, sam) = set_up_team()
    _ = break_down(sam, "Train 2", 9)
    expect manager.send(approval(manager, request(ivy, "Pump A", 2, 2))) fails e
      and e.message.contains("Salt removal would hold output to 25 m³")
    expect remove_unit(manager, "Train 2") fails e
      and e.message == "Train 2 has an open breakdown, so it can't be removed."
  })
}

test "nobody but the stage's engineer reports a breakdown" with scenarios {
  play(() => {
    (_, ivy, _) = set_up_team()
    (other, _) = invited("bo", each(:manager, :observer, :salt_removal_engineer))
    expect break_down(other, "Pump A", 3) fails e
      and e.message == "Only an engineer of the Intake stage can report its breakdowns."
    expect plan_of(ivy).breakdowns.is_empty()
    id = break_down(ivy, "Pump A", 3)
    expect anonymous().send(Server.history.of_breakdown(id)) fails e and e.kind is :signed_out
  })
}

test "a report needs a last day from today to the horizon, and a unit takes only one"
    with scenarios {
  play(() => {
    (_, ivy, _) = set_up_team()
    expect break_down(ivy, "Pump A", 0) fails e
      and e.message == "The last day can't be before Mon 1 Mar 2027."
    expect break_down(ivy, "Pump A", 732) fails e
      and e.message == "The plan only goes up to Wed 28 Feb 2029."
    expect plan_of(ivy).breakdowns.is_empty()

    last = each(1, 731)
    id = break_down(ivy, "Pump A", last)
    expect break_down(ivy, "Pump A", 3) fails e
      and e.message == "That unit already has an open breakdown."
    expect plan_of(ivy).breakdowns.size == 1 and breakdown_of(ivy, id).days == march_days(1, last)
  })
}

test "a description can't be blank, or over 80 characters" with scenarios {
  play(() => {
    (_, ivy, _) = set_up_team()
    (description, is_valid) =
      each(("", false), ("  ", false), ("é".repeat(81)[..], false), ("é".repeat(80)[..], true))
    unit_id = unit_named(ivy, "Pump A").id
    body =
      `{"unit_id":"` + unit_id + `","account":"` + description + `","expected_last":"2027-03-03"}`
    reply = ivy.post("/_calls/breakdowns/report", body)
    expect reply.contains("Say what happened") == not is_valid
    expect plan_of(ivy).breakdowns.size == if is_valid { 1 } else { 0 }
  })
}

test "a description is sent to the page as `account`" with scenarios {
  play(() => {
    (_, ivy, _) = set_up_team()
    _ = break_down(ivy, "Pump A", 3)
    expect ivy.post_call(Server.overview.current()).contains(`"account":"Pump A tripped"`)
  })
}

const follow_ups: List<FollowUp> = [:expect_through(5), :back_in_service, :take_back]

fn steps(person: TestClient, id: Str) -> List<Step> {
  person.send(Server.history.of_breakdown(id)).map(it => it.step)
}

test "nobody but the stage's engineers follows a breakdown up" with scenarios {
  play(() => {
    (_, ivy, _) = set_up_team()
    id = break_down(ivy, "Pump A", 3)
    (before, (other, _)) =
      (plan_of(ivy), invited("bo", each(:manager, :observer, :salt_removal_engineer)))
    for action in follow_ups {
      expect follow_up(other, id, action) fails e
        and e.message == "Only an engineer of the Intake stage can follow up its breakdowns."
    }

    expect plan_of(ivy) == before and steps(ivy, id) == [:reported]
    follow_up(invited("ian", :intake_engineer).0, id, :back_in_service)
  })
}

test "the expected last day can be changed within the same limits" with scenarios {
  play(() => {
    (_, ivy, _) = set_up_team()
    id = break_down(ivy, "Pump A", 2)
    move_clock(24h * 3)
    expect follow_up(ivy, id, :expect_through(each(2, 3))) fails e
      and e.message == "The last day can't be before Thu 4 Mar 2027."
    expect follow_up(ivy, id, :expect_through(735)) fails e
      and e.message.contains("only goes up to")
    for last in [734, 4, 4] { follow_up(ivy, id, :expect_through(last)) }
    expect planned_outputs(ivy, 1, 5) == [80, 80, 80, 80, 100]
    expect steps(ivy, id) == [:revised, :revised, :reported]
  })
}

test "back in service makes today the last day down, whatever was expected" with scenarios {
  play(() => {
    (_, ivy, _) = set_up_team()
    id = break_down(ivy, "Pump A", each(1, 9))
    move_clock(24h * 2)
    follow_up(ivy, id, :back_in_service)
    move_clock(24h * 2)
    expect planned_outputs(ivy, 1, 5) == [80, 80, 80, 100, 100]
    for action in follow_ups {
      expect follow_up(ivy, id, action) fails e and e.message.contains("has been closed")
    }
  })
}

test "a report can be taken back only until its first day has gone by" with scenarios {
  play(() => {
    (_, ivy, _) = set_up_team()
    first = break_down(ivy, "Pump A", 3)
    follow_up(ivy, first, :take_back)
    expect planned_outputs(ivy, 1, 3) == [100, 100, 100]
      and steps(ivy, first) == [:taken_back, :reported]

    second = break_down(ivy, "Pump A", 3)
    move_clock(11h)  // It's just after midnight in the Gulf.
    expect follow_up(ivy, second, :take_back) fails e and e.message.contains("has gone by")
    for action in follow_ups {
      expect follow_up(ivy, first, action) fails e and e.message.contains("has been closed")
    }
  })
}

test "an action from an out-of-date screen is refused, even if the dates were changed back"
    with scenarios {
  play(() => {
    (_, ivy, _) = set_up_team()
    id = break_down(ivy, "Pump A", 3)
    stale = follow_ups.map(action => follow_up_call(ivy, id, action))
    for last in [9, 3] { follow_up(ivy, id, :expect_through(last)) }
    for call in stale {
      expect ivy.send(call) fails e and e.code == "changed_elsewhere"
    }
  })
}

test "of three follow-ups that are sent at once, just one is saved" with scenarios {
  play(() => {
    (_, ivy, _) = set_up_team()
    id = break_down(ivy, "Pump A", 3)
    calls_to_make = follow_ups.map(action => follow_up_call(ivy, id, action))
    replies = simulate(only: [], () => tasks.map_index(3, i => ivy.post_call(calls_to_make[i])))
    saved = [0, 1, 2].filter(i => replies[i].status() < 300)
    expect saved.size == 1
    expect steps(ivy, id) == [[Step.revised, :back_in_service, :taken_back][saved[0]], :reported]
  })
}

test "of two reports on a unit and its removal at once, just one is saved" with scenarios {
  play(() => {
    (manager, ivy, _) = set_up_team()
    pump = unit_named(ivy, "Pump A")
    removal = Server.units.remove(Seen.of(pump))
    reporting = Server.breakdowns.report(pump.id, "Leak", date_of(march(3)))
    replies = simulate(only: [], () => {
      tasks.map_index(3, i => if i == 0 {
        manager.post_call(removal)
      } else {
        ivy.post_call(reporting)
      })
    })

    current = plan_of(ivy)
    expect replies.count(reply => reply.status() < 300) == 1
      and replies.all(it => it.status() < 500)
    expect current.present_units().size == 6 + current.breakdowns.size
  })
}

test "only a job that's under way can overrun, and only its engineers say so" with scenarios {
  play(() => {
    (manager, ivy, sam) = set_up_team()
    (done, running) =
      (approved(manager, ivy, "Pump A", 1, 1), approved(manager, ivy, "Pump B", 2, 2))
    (ahead, asked) = (approved(manager, ivy, "Pump C", 3, 4), request(ivy, "Pump A", 2, 3))
    move_clock(24h)
    for id in [done, ahead, asked] {
      expect overrun(ivy, id, 9) fails e and e.message == "Only a job that's under way can overrun."
    }

    for other in [manager, sam] {
      expect overrun(other, running, 9) fails e and e.kind is :forbidden
    }

    expect overrun(ivy, running, 2) fails e and e.message.contains("before Wed 3 Mar")
    expect overrun(ivy, running, 733) fails e and e.message.contains("only goes up to")
    expect plan_of(ivy).breakdowns.is_empty()

    expect breakdown_of(ivy, overrun(ivy, running, 3)).days == march_days(3, 3)
    expect overrun(ivy, running, 4) fails e and e.message.contains("already has an open breakdown")
  })
}

test "an overrun stands whatever happens to its job" with scenarios {
  play(() => {
    (manager, ivy, _) = set_up_team()
    job = approved(manager, ivy, "Pump A", 1, 3)
    _ = overrun(ivy, job, 5)
    seen = Seen.of(shutdown_of(ivy, job))
    match each(1..=3) {
      1 => ivy.send(Server.shutdowns.end_early(seen))
      2 => ivy.send(Server.shutdowns.cancel(seen))
      else => move(ivy, job, 10)
    }

    expect planned_outputs(ivy, 2, 6) == [100, 100, 80, 80, 100]
    expect remove_unit(manager, "Pump A") fails _
    expect ivy.send(Server.breakdowns.report_overrun(seen, "Late", date_of(march(9)))) fails e
      and e.code == "changed_elsewhere"
  })
}

test "until an overrun starts it can only be taken back, and on its first day either will do"
    with scenarios {
  play(() => {
    (manager, ivy, _) = set_up_team()
    id = overrun(ivy, approved(manager, ivy, "Pump A", 1, 2), 5)
    expect follow_up(ivy, id, :back_in_service) fails e and e.message.contains("hasn't started")
    expect follow_up(ivy, id, :expect_through(2)) fails e and e.message.contains("before Wed 3 Mar")
    (days, action, third) = each(
      (0, FollowUp.take_back, 100),
      (2, FollowUp.take_back, 100),
      (2, FollowUp.back_in_service, 80),
    )
    move_clock(24h * days)
    follow_up(ivy, id, action)
    expect planned_outputs(ivy, 2, 4) == [80, third, 100]
  })
}
