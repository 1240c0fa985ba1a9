// The manager enters each day's demand. It's saved even if the approved plan then falls short,
// since hiding that wouldn't make the water.
import calls
import time
import server/backend { Tx }
import ../share/calendar { Day, horizon }
import ../share/plant { Volume }
import ../share/roles
import ../share/wording { day_text }
import ./access
import ./state { State }

// One cell's edit. `was` is what the manager saw there.
pub data DemandChange { day: Day, was: Volume?, volume: Volume }

export mutation set_days(
  edit db: State,
  edit tx: Tx,
  first: time.Date,
  last: time.Date,
  volume: Volume,
) {
  spec today = calendar.day_at(old tx.now)
  claim succeeds
    == (roles.with_rank(old tx.role) == :manager
      and today <= first.day_number() <= last.day_number() <= today + horizon)
  claim if succeeds {
    every day: Day {
      db.demand.row(day)
        == if first.day_number() <= day <= last.day_number() {
          some(volume)
        } else {
          old db.demand.row(day)
        }
    }
  }

  access.check_is_manager(tx, "enter demand")
  if last < first {
    fail calls.invalid("The last day can't be before the first.", field: "last")
  }

  for day in first.day_number()..=last.day_number() {
    invariant day == first.day_number()
      or (today <= first.day_number() and day - 1 <= today + horizon)

    check_is_open(tx, day)
    db.demand.put(day, volume)
  }
}

// Saves all of the changes or none of them.
export mutation change(edit db: State, edit tx: Tx, changes: List<DemandChange>) {
  access.check_is_manager(tx, "enter demand")

  spec today = calendar.day_at(tx.now)
  for cell in changes {
    invariant every day: Day {
      db.demand.row(day) == old db.demand.row(day)
        or (db.demand.row(day) is not none and today <= day <= today + horizon)
    }

    check_is_open(tx, cell.day)
    if db.demand.get(cell.day) != cell.was {
      fail calls.invalid(
        "Someone has just changed the demand for {day_text(cell.day)}. Look again."
      )
    }

    db.demand.put(cell.day, cell.volume)
  }
}

fn check_is_open(tx: Tx, day: Day) {
  today = calendar.day_at(tx.now)
  if day < today {
    fail calls.invalid(
      "Demand can't be changed for a day that has gone by, which is {day_text(today - 1)} or earlier."
    )
  }

  if day > today + horizon {
    fail calls.invalid("Demand can only be entered up to {day_text(today + horizon)}.")
  }
}
