// A small plant and its people, which most scenes start from.
import calls { Edit, Seen }
import server/scenarios { TestClient }
import ../share/calendar { date_of, march }
import ../share/output { small_plant }
import ../share/plan { Plan }
import ../share/plant { Volume }
import ../share/shutdown { Job, Shutdown }
import ./account { signed_in }
import ./shutdowns
import ./units { UnitDetails }
import ./demand
import ./overview

// Adds the units of `small_plant`, and a demand of 70 for each day of March. Returns the manager.
pub fn set_up_plant() -> TestClient {
  manager = signed_in("manager")
  for unit in small_plant([]).units {
    details = UnitDetails { name: unit.name, capacity: unit.capacity }
    _ = manager.send(Server.units.add(unit.stage, details))
  }

  set_demand(manager, 1, 31, 70)
  manager
}

pub fn set_demand(manager: TestClient, first: Int, last: Int, volume: Volume) {
  manager.send(Server.demand.set_days(date_of(march(first)), date_of(march(last)), volume))
}

pub fn plan_of(person: TestClient) -> Plan { person.send(Server.overview.current()) }

pub fn shutdown_of(person: TestClient, id: Str) -> Shutdown {
  plan_of(person).shutdowns.first_where(it => it.id == id) else panic("it isn't in the plan")
}

// A job that's planned for these days of March, and could be done on any of the month's.
pub fn job_for(person: TestClient, unit_name: Str, first: Int, last: Int) -> Job {
  units = plan_of(person).units
  unit = units.first_where(it => it.name == unit_name) else panic("there's no such unit")
  Job {
    title: "Service {unit_name}",
    unit_id: unit.id,
    length: last - first + 1,
    earliest: date_of(march(1)),
    deadline: date_of(march(max(last, 31))),
    start: date_of(march(first)),
  }
}

pub fn request(engineer: TestClient, unit_name: Str, first: Int, last: Int) -> Text {
  engineer.send(Server.shutdowns.request(job_for(engineer, unit_name, first, last)))
}

pub fn move(engineer: TestClient, id: Str, first: Int) {
  Shutdown { job, status, .. } = shutdown_of(engineer, id)
  change = Edit.of(job, Job { ..job, start: date_of(march(first)) })
  _ = engineer.send(Server.shutdowns.revise(id, Seen.of(status), change))
}
