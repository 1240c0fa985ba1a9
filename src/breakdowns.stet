// An engineer reports that one of their stage's units is down, and follows that up. Nothing here is
// refused for demand, since hiding a breakdown wouldn't make the water.
import calls
import time
import server/backend { Tx }
import ../share/breakdown { Account }
import ../share/calendar { Day, Span, horizon }
import ../share/wording { day_text }
import ./access
import ./history
import ./state { SavedBreakdown, State }

export mutation report(
  edit db: State,
  edit tx: Tx,
  unit_id: Text,
  account: Account,
  expected_last: time.Date,
) -> Text {
  unit = access.unit_to_report(db, tx, unit_id)
  today = calendar.day_at(tx.now)
  days = expected_days(today, expected_last, today)
  add(edit db, edit tx, SavedBreakdown { stage: unit.stage, unit_id, account, days })
}

fn add(edit db: State, edit tx: Tx, reported: SavedBreakdown) -> Text {
  if db.has_open_breakdown(reported.unit_id) {
    fail calls.invalid("That unit already has an open breakdown.")
  }

  id = tx.new_id()
  history.save_breakdown(edit db, edit tx, id, reported, :reported)
  id
}

fn expected_days(first: Day, expected_last: time.Date, today: Day) -> Span {
  (last, earliest) = (expected_last.day_number(), max(first, today))
  if last < earliest {
    fail calls.invalid("The last day can't be before {day_text(earliest)}.", field: "expected_last")
  }

  if last > today + horizon {
    last_day = day_text(today + horizon)
    fail calls.invalid("The plan only goes up to {last_day}.", field: "expected_last")
  }

  Span { first, last }
}
