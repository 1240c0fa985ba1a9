// What an engineer does to their own stage's shutdowns.
import calls { Edit, Seen }
import server/backend { Tx }
import ../share/calendar { Day, horizon }
import ../share/roles
import ../share/shutdown { Deed, Job, Shutdown, Status }
import ../share/wording { day_text }
import ./access
import ./history
import ./rules/shutdown_rules
import ./state { SavedShutdown, State }

// Whether the user may ask for this job. It needn't be one that could be approved.
spec fn may_ask_for(db: State, tx: Tx, job: Job) -> Bool {
  today = calendar.day_at(tx.now)
  db.present_unit(job.unit_id) is some(unit)
    and roles.with_rank(tx.role).stage() == unit.stage
    and shutdown_rules.is_inside_window(job)
    and today <= job.days().first
    and job.deadline.day_number() <= today + horizon
}

spec fn is_own_and_unchanged(db: State, tx: Tx, seen: Shutdown) -> Bool {
  db.is_saved_as(seen) and roles.with_rank(tx.role).stage() == seen.stage
}

export mutation request(edit db: State, edit tx: Tx, job: Job) -> Text {
  claim succeeds == may_ask_for(old db, old tx, job)
  claim if succeeds {
    db.has_saved(result, job, :requested) and db.shutdowns.differs_only_at(old db.shutdowns, result)
  }

  unit = access.unit_to_stop(db, tx, job.unit_id)
  check_dates(job, calendar.day_at(tx.now))
  history.add_shutdown(edit db, edit tx, SavedShutdown { stage: unit.stage, job })
}

// `status` is the one that the engineer saw, so they can't give up an approval without knowing.
export mutation revise(
  edit db: State,
  edit tx: Tx,
  id: Text,
  status: Seen<Status>,
  change: Edit<Job>,
) -> Job {
  claim if old db.shutdowns.row(id) is some(was) and change.over(was.job) returns wanted {
    is_allowed = is_own_and_unchanged(old db, old tx, Shutdown {
      ..was.with_id(id),
      status: status.value,
    })
      and was.with_id(id).can_change(calendar.day_at(old tx.now))
      and may_ask_for(old db, old tx, wanted)
    if is_allowed { succeeds and result == wanted } else { fails }
  }

  claim db.shutdowns.differs_only_at(old db.shutdowns, id)
  claim if succeeds and old db.shutdowns.row(id) is some(was) {
    keeps_approval = was.status == :approved
      and (was.job.unit_id, was.job.start, was.job.length)
        == (result.unit_id, result.start, result.length)
    db.has_saved(id, result, if keeps_approval { :approved } else { :requested })
  }

  saved = access.own_shutdown(db, tx, id)
  today = calendar.day_at(tx.now)
  check_can_change(saved.with_id(id), today)
  status.check_unchanged(
    saved.status,
    "This shutdown has just been {saved.status.name}. Look again.",
  )
  job = change.over(saved.job)
  _ = access.unit_to_stop(db, tx, job.unit_id)
  check_dates(job, today)

  deed = revision_kind(saved, job) else return job
  new_status: Status = if deed == :edited { saved.status } else { :requested }
  history.save_shutdown(
    edit db,
    edit tx,
    id,
    SavedShutdown { ..saved, job, status: new_status },
    deed,
  )
  job
}

// Returns none if there's nothing to save.
fn revision_kind(saved: SavedShutdown, job: Job) -> Deed? {
  if job.outage() != saved.job.outage() { return :moved }
  if saved.status == :declined { return :asked_again }
  if job != saved.job { :edited } else { none }
}

export mutation cancel(edit db: State, edit tx: Tx, seen: Seen<Shutdown>) {
  claim succeeds
    == (is_own_and_unchanged(old db, old tx, seen.value)
      and seen.value.can_change(calendar.day_at(old tx.now)))
  claim if succeeds { db.has_saved(seen.value.id, seen.value.job, :canceled) }
  claim db.shutdowns.differs_only_at(old db.shutdowns, seen.value.id)

  id = seen.value.id
  saved = access.own_shutdown(db, tx, id)
  check_can_change(saved.with_id(id), calendar.day_at(tx.now))
  seen.check_unchanged(saved.with_id(id))
  history.save_shutdown(
    edit db,
    edit tx,
    id,
    SavedShutdown { ..saved, status: :canceled },
    :canceled,
  )
}

// Makes today the last day. That can only add to output, so the approval stands.
export mutation end_early(edit db: State, edit tx: Tx, seen: Seen<Shutdown>) {
  claim succeeds
    == (is_own_and_unchanged(old db, old tx, seen.value)
      and seen.value.can_end_early(calendar.day_at(old tx.now)))
  claim if succeeds {
    db.shutdowns.row(seen.value.id) is some(ended)
      and ended.status == :approved
      and ended.job.days().last == calendar.day_at(old tx.now)
  }

  claim db.shutdowns.differs_only_at(old db.shutdowns, seen.value.id)

  id = seen.value.id
  saved = access.own_shutdown(db, tx, id)
  today = calendar.day_at(tx.now)
  seen.check_unchanged(saved.with_id(id))
  if not saved.with_id(id).can_end_early(today) {
    fail calls.invalid("Only a shutdown that's under way, with days still to come, can end early.")
  }

  job = Job { ..saved.job, length: today - saved.job.days().first + 1 }
  history.save_shutdown(edit db, edit tx, id, SavedShutdown { ..saved, job }, :ended_early)
}

pub fn check_can_change(current: Shutdown, today: Day) {
  if current.status == :canceled { fail calls.invalid("This shutdown has been canceled.") }
  if current.has_begun(today) {
    fail calls.invalid("This shutdown has already begun, and days that have gone by can't change.")
  }
}

fn check_dates(job: Job, today: Day) {
  days = job.days()
  if days.first < today {
    fail calls.invalid("That start date has gone by.", field: "start")
  }

  if job.deadline.day_number() > today + horizon {
    last_day = day_text(today + horizon)
    fail calls.invalid("The plan only goes up to {last_day}.", field: "deadline")
  }

  if job.start < job.earliest or days.last > job.deadline.day_number() {
    fail calls.invalid("The job has to fit between its earliest start and its deadline.", "start")
  }
}
