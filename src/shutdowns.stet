// What an engineer does to their own stage's shutdowns.
import calls { Edit, Seen }
import server/backend { Tx }
import ../share/calendar { Day, horizon }
import ../share/shutdown { Deed, Job, Shutdown, Status }
import ../share/wording { day_text }
import ./access
import ./history
import ./state { SavedShutdown, State }

export mutation request(edit db: State, edit tx: Tx, job: Job) -> Text {
  unit = access.unit_to_stop(db, tx, job.unit_id)
  check_dates(job, calendar.day_at(tx.now))
  history.add(edit db, edit tx, SavedShutdown { stage: unit.stage, job })
}

// `status` is the one that the engineer saw, so they can't give up an approval without knowing.
export mutation revise(
  edit db: State,
  edit tx: Tx,
  id: Text,
  status: Seen<Status>,
  change: Edit<Job>,
) -> Job {
  saved = access.own_shutdown(db, tx, id)
  today = calendar.day_at(tx.now)
  check_can_change(saved.with_id(id), today)
  status.check_unchanged(
    saved.status,
    "This shutdown has just been {saved.status.name}. Look again.",
  )
  job = change.over(saved.job)
  _ = access.unit_to_stop(db, tx, job.unit_id)
  check_dates(job, today)

  deed = revision_kind(saved, job) else return job
  new_status: Status = if deed == :edited { saved.status } else { :requested }
  history.save(edit db, edit tx, id, SavedShutdown { ..saved, job, status: new_status }, deed)
  job
}

// Returns none if there's nothing to save.
fn revision_kind(saved: SavedShutdown, job: Job) -> Deed? {
  if job.outage() != saved.job.outage() { return :moved }
  if saved.status == :declined { return :asked_again }
  if job != saved.job { :edited } else { none }
}

export mutation cancel(edit db: State, edit tx: Tx, seen: Seen<Shutdown>) {
  id = seen.value.id
  saved = access.own_shutdown(db, tx, id)
  check_can_change(saved.with_id(id), calendar.day_at(tx.now))
  seen.check_unchanged(saved.with_id(id))
  history.save(edit db, edit tx, id, SavedShutdown { ..saved, status: :canceled }, :canceled)
}

// Makes today the last day. That can only add to output, so the approval stands.
export mutation end_early(edit db: State, edit tx: Tx, seen: Seen<Shutdown>) {
  id = seen.value.id
  saved = access.own_shutdown(db, tx, id)
  today = calendar.day_at(tx.now)
  seen.check_unchanged(saved.with_id(id))
  if not saved.with_id(id).can_end_early(today) {
    fail calls.invalid("Only a shutdown that's under way, with days still to come, can end early.")
  }

  job = Job { ..saved.job, length: today - saved.job.days().first + 1 }
  history.save(edit db, edit tx, id, SavedShutdown { ..saved, job }, :ended_early)
}

pub fn check_can_change(current: Shutdown, today: Day) {
  if current.status == :canceled { fail calls.invalid("This shutdown has been canceled.") }
  if current.has_begun(today) {
    fail calls.invalid("This shutdown has already begun, and days that have gone by can't change.")
  }
}

fn check_dates(job: Job, today: Day) {
  days = job.days()
  if days.first < today {
    fail calls.invalid("That start date has gone by.", field: "start")
  }

  if job.deadline.day_number() > today + horizon {
    last_day = day_text(today + horizon)
    fail calls.invalid("The plan only goes up to {last_day}.", field: "deadline")
  }

  if job.start < job.earliest or days.last > job.deadline.day_number() {
    fail calls.invalid("The job has to fit between its earliest start and its deadline.", "start")
  }
}
