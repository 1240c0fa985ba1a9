// A small plant and its people, which most scenes start from.
import server/scenarios { TestClient }
import ../share/calendar { date_of, march }
import ../share/output { small_plant }
import ../share/plan { Plan }
import ../share/plant { Volume }
import ./account { signed_in }
import ./units { UnitDetails }
import ./demand
import ./overview

// Adds the units of `small_plant`, and a demand of 70 for each day of March. Returns the manager.
pub fn set_up_plant() -> TestClient {
  manager = signed_in("manager")
  for unit in small_plant([]).units {
    details = UnitDetails { name: unit.name, capacity: unit.capacity }
    _ = manager.send(Server.units.add(unit.stage, details))
  }

  set_demand(manager, 1, 31, 70)
  manager
}

pub fn set_demand(manager: TestClient, first: Int, last: Int, volume: Volume) {
  manager.send(Server.demand.set_days(date_of(march(first)), date_of(march(last)), volume))
}

pub fn plan_of(person: TestClient) -> Plan { person.send(Server.overview.current()) }
