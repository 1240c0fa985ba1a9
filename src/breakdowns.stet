// An engineer reports that one of their stage's units is down, and follows that up. Nothing here is
// refused for demand, since hiding a breakdown wouldn't make the water.
import calls { Seen }
import time
import server/backend { Tx }
import ../share/breakdown { Breakdown, Description, Standing }
import ../share/calendar { Day, Span, horizon }
import ../share/roles
import ../share/shutdown { Shutdown }
import ../share/wording { day_text }
import ./access
import ./history
import ./state { SavedBreakdown, State }

// Whether the user may report this unit down. Demand has no part in it.
spec fn may_report(db: State, tx: Tx, unit_id: Str, first: Day, last: Day) -> Bool {
  db.present_unit(unit_id) is some(unit)
    and roles.with_rank(tx.role).stage() == unit.stage
    and not db.has_open_breakdown(unit_id)
    and may_expect(tx, first, last)
}

spec fn may_expect(tx: Tx, first: Day, last: Day) -> Bool {
  today = calendar.day_at(tx.now)
  first <= last and today <= last <= today + horizon
}

spec fn may_follow_up(db: State, tx: Tx, seen: Breakdown) -> Bool {
  db.breakdowns.row(seen.id)?.with_id(seen.id) == seen
    and seen.standing == :open
    and roles.with_rank(tx.role).stage() == seen.stage
}

spec fn is_reported(
  db: State,
  id: Str,
  unit_id: Str,
  description: Str,
  first: Day,
  last: Day,
) -> Bool {
  db.breakdowns.row(id) is some(saved)
    and saved.standing == :open
    and saved.unit_id == unit_id
    and saved.description == description
    and (saved.days.first, saved.days.last) == (first, last)
}

spec fn ends_as(db: State, id: Str, standing: Standing, last: Day) -> Bool {
  db.breakdowns.row(id) is some(saved) and saved.standing == standing and saved.days.last == last
}

// So approvals stand, among other things.
spec fn changes_only(before: State, after: State, id: Text) -> Bool {
  after.breakdowns.differs_only_at(before.breakdowns, id)
    and identical(after.shutdowns, before.shutdowns)
}

// `account` is the name that callers send the description by.
export mutation report(
  edit db: State,
  edit tx: Tx,
  unit_id: Text,
  account: Description,
  expected_last: time.Date,
) -> Text {
  spec first = calendar.day_at(old tx.now)
  spec last = expected_last.day_number()
  claim succeeds == may_report(old db, old tx, unit_id, first, last)
  claim if succeeds {
    is_reported(db, result, unit_id, account, first, last) and changes_only(old db, db, result)
  }

  unit = access.unit_to_report(db, tx, unit_id)
  today = calendar.day_at(tx.now)
  days = expected_days(today, expected_last, today)
  add(edit db, edit tx, SavedBreakdown { stage: unit.stage, unit_id, description: account, days })
}

// It starts the day after the job's last, and stands whatever later happens to the job.
export mutation report_overrun(
  edit db: State,
  edit tx: Tx,
  seen: Seen<Shutdown>,
  account: Description,
  expected_last: time.Date,
) -> Text {
  spec job = seen.value.job
  spec first = job.start.day_number() + job.length
  spec last = expected_last.day_number()
  claim succeeds
    == ((old db).is_saved_as(seen.value)
      and roles.with_rank(old tx.role).stage() == seen.value.stage
      and seen.value.status == :approved
      and job.stops(job.unit_id, calendar.day_at(old tx.now))
      and may_report(old db, old tx, job.unit_id, first, last))
  claim if succeeds {
    is_reported(db, result, job.unit_id, account, first, last) and changes_only(old db, db, result)
  }

  (job_id, today) = (seen.value.id, calendar.day_at(tx.now))
  saved = access.own_shutdown(db, tx, job_id)
  seen.check_unchanged(saved.with_id(job_id))
  if saved.with_id(job_id).phase(today) != :under_way {
    fail calls.invalid("Only a job that's under way can overrun.")
  }

  unit_id = saved.job.unit_id
  unit = access.unit_to_report(db, tx, unit_id)
  days = expected_days(saved.job.days().last + 1, expected_last, today)
  add(edit db, edit tx, SavedBreakdown {
    stage: unit.stage,
    unit_id,
    description: account,
    overrun_of: job_id,
    days,
  })
}

fn add(edit db: State, edit tx: Tx, reported: SavedBreakdown) -> Text {
  if db.has_open_breakdown(reported.unit_id) {
    fail calls.invalid("That unit already has an open breakdown.")
  }

  history.add_breakdown(edit db, edit tx, reported)
}

// Changes the expected last day.
export mutation revise(
  edit db: State,
  edit tx: Tx,
  seen: Seen<Breakdown>,
  expected_last: time.Date,
) {
  spec last = expected_last.day_number()
  claim succeeds
    == (may_follow_up(old db, old tx, seen.value)
      and may_expect(old tx, seen.value.days.first, last))
  claim if succeeds { ends_as(db, seen.value.id, :open, last) }
  claim changes_only(old db, db, seen.value.id)

  saved = still_open(db, tx, seen)
  days = expected_days(saved.days.first, expected_last, calendar.day_at(tx.now))
  if days == saved.days { return }
  history.save_breakdown(
    edit db,
    edit tx,
    seen.value.id,
    SavedBreakdown { ..saved, days },
    :revised,
  )
}

// Makes today its last day down.
export mutation back_in_service(edit db: State, edit tx: Tx, seen: Seen<Breakdown>) {
  claim succeeds
    == (may_follow_up(old db, old tx, seen.value)
      and seen.value.days.first <= calendar.day_at(old tx.now))
  claim if succeeds {
    ends_as(db, seen.value.id, :back_in_service, calendar.day_at(old tx.now))
  }

  claim changes_only(old db, db, seen.value.id)

  (saved, today) = (still_open(db, tx, seen), calendar.day_at(tx.now))
  if not seen.value.can_return(today) {
    fail calls.invalid("This hasn't started yet, so it can only be taken back.")
  }

  days = Span { first: saved.days.first, last: today }
  closed = SavedBreakdown { ..saved, days, standing: :back_in_service }
  history.save_breakdown(edit db, edit tx, seen.value.id, closed, :back_in_service)
}

export mutation take_back(edit db: State, edit tx: Tx, seen: Seen<Breakdown>) {
  claim succeeds
    == (may_follow_up(old db, old tx, seen.value)
      and calendar.day_at(old tx.now) <= seen.value.days.first)
  claim if succeeds {
    ends_as(db, seen.value.id, :taken_back, seen.value.days.last)
  }

  claim changes_only(old db, db, seen.value.id)

  saved = still_open(db, tx, seen)
  if not seen.value.can_take_back(calendar.day_at(tx.now)) {
    fail calls.invalid("Its first day has gone by, so it can't be taken back.")
  }

  closed = SavedBreakdown { ..saved, standing: :taken_back }
  history.save_breakdown(edit db, edit tx, seen.value.id, closed, :taken_back)
}

// The breakdown that the engineer saw, if it's theirs to change and hasn't changed since.
fn still_open(db: State, tx: Tx, seen: Seen<Breakdown>) -> SavedBreakdown {
  saved = access.own_breakdown(db, tx, seen.value.id)
  if saved.standing != :open {
    fail calls.invalid("This breakdown has been closed, so it can't be changed.")
  }

  seen.check_unchanged(saved.with_id(seen.value.id))
  saved
}

fn expected_days(first: Day, expected_last: time.Date, today: Day) -> Span {
  (last, earliest) = (expected_last.day_number(), max(first, today))
  if last < earliest {
    fail calls.invalid("The last day can't be before {day_text(earliest)}.", field: "expected_last")
  }

  if last > today + horizon {
    last_day = day_text(today + horizon)
    fail calls.invalid("The plan only goes up to {last_day}.", field: "expected_last")
  }

  Span { first, last }
}
