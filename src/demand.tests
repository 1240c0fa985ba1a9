import server/scenarios { wait }
import ../share/calendar { march }
import ./main { play }
import ./scenes { plan_of, set_demand, set_up_plant }

test "cells that someone else has changed aren't overwritten, nor any sent with them"
    with scenarios {
  play(() => {
    manager = set_up_plant()
    set_demand(manager, 3, 3, 90)
    changes = [2, 3].map(day => DemandChange { day: march(day), was: 70, volume: 80 })
    expect manager.send(Server.demand.change(changes)) fails e
      and e.message == "Someone has just changed the demand for Wed 3 Mar 2027. Look again."
    expect [2, 3].map(day => plan_of(manager).demand.get(march(day))) == [some(70), some(90)]
  })
}

test "demand can be entered from today to the horizon, and no further" with scenarios {
  play(() => {
    manager = set_up_plant()
    wait(24h)
    set_demand(manager, 2, 732, 80)
    expect set_demand(manager, 1, 5, 90) fails e and "{e}".contains("has gone by")
    expect set_demand(manager, 2, 733, 90) fails e and "{e}".contains("only be entered up to")
    expect set_demand(manager, 5, 4, 90) fails e and "{e}".contains("can't be before the first")
    far_off = DemandChange { day: each(Int.max_value(), Int.min_value()), was: 1, volume: 80 }
    expect manager.send(Server.demand.change([far_off])) fails e and e.kind is :invalid
    expect plan_of(manager).demand.get(march(2)) == 80
  })
}
