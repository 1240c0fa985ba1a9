import ../../share/calendar { date_of, march }
import ../../share/samples { small_plant }
import ../../share/shutdown { Job, Status }

type DayOfMonth = Int where 1 <= it <= 9
data Booking { first: DayOfMonth, status: Status }

// Train 2 is too large to stop on any day, so each of these is worth a look while it can change.
fn Booking.saved(self, id: Str) -> Shutdown {
  (earliest, deadline, start) = (date_of(march(1)), date_of(march(31)), date_of(march(@first)))
  job = Job { title: "Service", unit_id: "train 2", length: 2, earliest, deadline, start }
  Shutdown { id, stage: :salt_removal, job, status: @status, revision: 0 }
}

test "jobs that are still ahead come first, and old ones only fill what's left of the eight" (
  bookings: List<Booking>,
  today: DayOfMonth,
) {
  var expected = List<Booking>()
  for day in today..=9 {
    expected.append(bookings.filter(it => it.first == day and it.status != :canceled))
  }

  for day in reverse 1..today {
    expected.append(bookings.filter(it => it.first == day and it.status is :requested | :declined))
  }

  expected.truncate(8)
  (plant, shutdowns) =
    (small_plant([]), List.filled_by(bookings.size, i => bookings[i].saved("{i}")))
  current = Plan {
    today: march(today),
    role: :manager,
    units: plant.units,
    demand: plant.demand,
    shutdowns,
    breakdowns: [],
  }

  expect first_prompts(current).map(it => (it.planned.job.days().first, it.planned.status))
    == expected.map(it => (march(it.first), it.status))
}
