// A plant that's small enough to work out by hand, and jobs and plans on it, for any test to use.
import ./calendar { date_of, march, march_days }
import ./output { Outage, Schedule }
import ./plan { Plan }
import ./plant { Capacities, Unit, Volume }
import ./shutdown { Job, Shutdown, Status }

pub fn always(capacity: Volume) -> Capacities { Capacities { original: capacity } }

// Intake can pass 120, filtering 110 and salt removal 100. Demand is 70 on each day of March.
pub fn small_plant(outages: List<Outage>) -> Schedule {
  units: List<Unit> = [
    Unit { id: "pump a", stage: :intake, name: "Pump A", capacities: always(40) },
    Unit { id: "pump b", stage: :intake, name: "Pump B", capacities: always(40) },
    Unit { id: "pump c", stage: :intake, name: "Pump C", capacities: always(40) },
    Unit { id: "bank 1", stage: :filtering, name: "Bank 1", capacities: always(30) },
    Unit { id: "bank 2", stage: :filtering, name: "Bank 2", capacities: always(80) },
    Unit { id: "train 1", stage: :salt_removal, name: "Train 1", capacities: always(25) },
    Unit { id: "train 2", stage: :salt_removal, name: "Train 2", capacities: always(75) },
  ]

  Schedule { units, outages, demand: Map.of(march_days(1, 31).days(), day => (day, Volume(70))) }
}

pub fn outage(unit_id: Str, first: Int, last: Int) -> Outage {
  Outage { unit_id, days: march_days(first, last) }
}

// A job whose id is its unit's, and whose window is the whole of March.
pub fn job(unit_id: Str, first: Int, last: Int, status: Status) -> Shutdown {
  (earliest, deadline, start) = (date_of(march(1)), date_of(march(31)), date_of(march(first)))
  details = Job { title: "Service", unit_id, length: last - first + 1, earliest, deadline, start }
  Shutdown { id: unit_id, stage: :intake, job: details, status, revision: 0 }
}

pub fn plan_with(shutdowns: List<Shutdown>, today: Int = 1) -> Plan {
  plant = small_plant([])
  Plan {
    today: march(today),
    role: :observer,
    units: plant.units,
    demand: plant.demand,
    shutdowns,
    breakdowns: [],
  }
}
