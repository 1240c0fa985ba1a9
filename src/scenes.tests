// A small plant and its people, which most scenes start from.
import calls { Edit, ExportCall, Seen }
import server/scenarios { TestClient }
import ../share/breakdown { Breakdown }
import ../share/calendar { date_of, march, march_days }
import ../share/cost
import ../share/plan { Plan }
import ../share/plant { Stage, Unit, UnitName, Volume }
import ../share/ready { Listed, Outcome }
import ../share/samples { small_plant }
import ../share/shutdown { Job, Shutdown }
import ./account { signed_in }
import ./approvals
import ./breakdowns
import ./history
import ./people { invited }
import ./shutdowns
import ./units { UnitDetails }
import ./demand
import ./overview

// Adds the units of `small_plant`, and a demand of 70 for each day of March. Returns the manager.
pub fn set_up_plant() -> TestClient {
  manager = signed_in("manager")
  for unit in small_plant([]).units {
    _ = manager.send(Server.units.add(unit.stage, details_of(unit)))
  }

  set_demand(manager, 1, 31, 70)
  manager
}

// Also returns Ivy, who is the intake engineer, and Sam, who has salt removal.
pub fn set_up_team() -> (TestClient, TestClient, TestClient) {
  (set_up_plant(), invited("ivy", :intake_engineer).0, invited("sam", :salt_removal_engineer).0)
}

pub fn set_demand(manager: TestClient, first: Int, last: Int, volume: Volume) {
  manager.send(Server.demand.set_days(date_of(march(first)), date_of(march(last)), volume))
}

pub fn add_unit(manager: TestClient, stage: Stage, name: UnitName, capacity: Volume) {
  _ = manager.send(Server.units.add(stage, UnitDetails { name, capacity }))
}

pub fn remove_unit(manager: TestClient, name: Str) {
  manager.send(Server.units.remove(Seen.of(unit_named(manager, name))))
}

pub fn set_capacity(manager: TestClient, unit_name: Str, capacity: Volume) {
  edit_unit(manager, unit_name, details => UnitDetails { ..details, capacity })
}

pub fn rename_unit(manager: TestClient, unit_name: Str, name: UnitName) {
  edit_unit(manager, unit_name, details => UnitDetails { ..details, name })
}

fn edit_unit(manager: TestClient, name: Str, changed: fn(UnitDetails) -> UnitDetails) {
  unit = unit_named(manager, name)
  details = details_of(unit)
  _ = manager.send(Server.units.update(unit.id, Edit.of(details, changed(details))))
}

fn details_of(unit: Unit) -> UnitDetails {
  UnitDetails {
    name: unit.name,
    capacity: unit.capacities.latest() else panic("it's been removed"),
  }
}

pub fn unit_named(person: TestClient, name: Str) -> Unit {
  plan_of(person).present_units().first_where(it => it.name == name)
    else panic("there's no such unit")
}

pub fn plan_of(person: TestClient) -> Plan { person.send(Server.overview.current()) }

// The output on each of these days of March, by the plan that the server sends.
pub fn planned_outputs(person: TestClient, first: Int, last: Int) -> List<Int> {
  days = march_days(first, last)
  schedule = plan_of(person).schedule(days)
  days.days().map(day => schedule.output(day))
}

pub fn shutdown_of(person: TestClient, id: Str) -> Shutdown {
  plan_of(person).shutdowns.first_where(it => it.id == id) else panic("it isn't in the plan")
}

// A job that's planned for these days of March, and could be done on any of the month's.
pub fn job_for(person: TestClient, unit_name: Str, first: Int, last: Int) -> Job {
  Job {
    title: "Service {unit_name}",
    unit_id: unit_named(person, unit_name).id,
    length: last - first + 1,
    earliest: date_of(march(1)),
    deadline: date_of(march(max(last, 31))),
    start: date_of(march(first)),
  }
}

pub fn request(engineer: TestClient, unit_name: Str, first: Int, last: Int) -> Text {
  engineer.send(Server.shutdowns.request(job_for(engineer, unit_name, first, last)))
}

// Requests a job whose window is just its own dates.
pub fn request_pinned(engineer: TestClient, unit_name: Str, first: Int, last: Int) -> Text {
  job = job_for(engineer, unit_name, first, last)
  engineer.send(Server.shutdowns.request(Job {
    ..job,
    earliest: job.start,
    deadline: date_of(march(last)),
  }))
}

pub fn move(engineer: TestClient, id: Str, first: Int) {
  revise(engineer, id, job => Job { ..job, start: date_of(march(first)) })
}

pub fn switch_unit(engineer: TestClient, id: Str, unit_name: Str) {
  revise(engineer, id, job => Job { ..job, unit_id: unit_named(engineer, unit_name).id })
}

pub fn revise(engineer: TestClient, id: Str, changed: fn(Job) -> Job) {
  Shutdown { job, status, .. } = shutdown_of(engineer, id)
  _ = engineer.send(Server.shutdowns.revise(id, Seen.of(status), Edit.of(job, changed(job))))
}

// The call that approves a shutdown, as this person sees it now.
pub fn approval(person: TestClient, id: Str) -> ExportCall<()> {
  seen = shutdown_of(person, id)
  schedule = plan_of(person).schedule(seen.job.days())
  Server.approvals.approve(Seen.of(seen), Seen.of(cost.quote(schedule, seen.job.outage()).loss))
}

// The call that approves a list of requests, as this person sees them now.
pub fn list_approval(person: TestClient, ids: [Text]) -> ExportCall<List<Outcome>> {
  current = plan_of(person)
  Server.approvals.approve_listed(ids.map(id => {
    seen = current.shutdown(id) else panic("it isn't in the plan")
    Listed.of(seen, cost.quote(current.schedule(seen.job.days()), seen.job.outage()).loss)
  }))
}

pub fn approved(
  manager: TestClient,
  engineer: TestClient,
  unit: Str,
  first: Int,
  last: Int,
) -> Text {
  id = request(engineer, unit, first, last)
  manager.send(approval(manager, id))
  id
}

pub fn times_approved(person: TestClient, id: Str) -> Int {
  person.send(Server.history.of_shutdown(id)).count(it => it.deed == :approved)
}

// Reports that a unit is down, and is expected to be through this day of March.
pub fn break_down(engineer: TestClient, unit_name: Str, last: Int) -> Text {
  unit_id = unit_named(engineer, unit_name).id
  engineer.send(Server.breakdowns.report(unit_id, "{unit_name} tripped", date_of(march(last))))
}

pub fn overrun(engineer: TestClient, job_id: Str, last: Int) -> Text {
  seen = Seen.of(shutdown_of(engineer, job_id))
  engineer.send(Server.breakdowns.report_overrun(seen, "Parts are late", date_of(march(last))))
}

pub fn breakdown_of(person: TestClient, id: Str) -> Breakdown {
  plan_of(person).breakdowns.first_where(it => it.id == id) else panic("it isn't in the plan")
}

pub type FollowUp = expect_through(Int) | back_in_service | take_back

// The call that follows up a breakdown, as this person sees it now.
pub fn follow_up_call(person: TestClient, id: Str, action: FollowUp) -> ExportCall<()> {
  seen = Seen.of(breakdown_of(person, id))
  match action {
    :expect_through(last) => Server.breakdowns.revise(seen, date_of(march(last)))
    :back_in_service => Server.breakdowns.back_in_service(seen)
    :take_back => Server.breakdowns.take_back(seen)
  }
}

pub fn follow_up(person: TestClient, id: Str, action: FollowUp) {
  person.send(follow_up_call(person, id, action))
}
