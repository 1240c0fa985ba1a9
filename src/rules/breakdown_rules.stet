// The rules on breakdowns and their history. `was` is a row as it was before the change, which is
// none for a new one, and `now` is the row after it.
import server/saved_state { Checks, Tx }
import ../../share/calendar { Day, horizon }
import ../../share/roles
import ../state { SavedBreakdown, SavedStep, State }

pub fn check_change(before: State, after: State, edit tx: Tx) {
  check_who_acts(before, after, edit tx)
  check_reports(before, after, edit tx)
  check_history(before, after, edit tx)

  if not tx.skips_proof {
    proved require if has_one_open_at_most(before) { has_one_open_at_most(after) }

    // Until one of its own stage's engineers closes the breakdown, a reported unit is down on each
    // day from its first, whichever day it has got to and whatever was expected.
    role = roles.with_rank(tx.role)
    proved require if before.is_valid() {
      every id: Text {
        if before.breakdowns.row(id) is some(was) and was.standing == :open {
          after.breakdowns.row(id) is some(now)
            and if now.standing == :open {
              every later: Day {
                every day in was.days.first..=later { after.is_broken(was.unit_id, day, later) }
              }
            } else {
              before.units.row(was.unit_id) is some(unit) and role.stage() == unit.stage
            }
        }
      }
    }
  }
}

fn check_who_acts(before: State, after: State, edit tx: Tx) {
  role = roles.with_rank(tx.role)

  by_own_stage = tx.keeps_rule(
    "engineers report and change only their own stage's breakdowns",
    after.breakdowns.all_changes(before.breakdowns, (_, was, now) => {
      now is some(saved)
        and role.stage() == saved.stage
        and (was is none or was?.stage == saved.stage)
    }),
  )
  proved require by_own_stage
}

fn check_reports(before: State, after: State, edit tx: Tx) {
  today = calendar.day_at(tx.now)

  closing_is_final = tx.keeps_rule(
    "a closed breakdown never changes",
    after.breakdowns.all_old_rows(before.breakdowns, saved => saved.standing == :open),
  )
  proved require closing_is_final

  report_stands = tx.keeps_rule(
    "a breakdown starts today or after its job, and stays as reported",
    after.breakdowns.all_changes(before.breakdowns, (_, was, now) => {
      saved = now else return false
      earlier = was else return is_fair_report(saved, before, today)
      keeps_report(earlier, saved)
    }),
  )
  proved require report_stands

  last_day_is_open = tx.keeps_rule(
    "a breakdown ends between today and the horizon",
    after.breakdowns.all_changes(before.breakdowns, (_, _, now) => {
      now is some(saved) and has_fair_days(saved, today)
    }),
  )
  proved require last_day_is_open
}

fn check_history(before: State, after: State, edit tx: Tx) {
  history_is_fixed = tx.keeps_rule(
    "history is never edited or removed",
    after.breakdown_history.all_old_rows(before.breakdown_history, _ => false),
  )
  proved require history_is_fixed

  is_recorded = tx.keeps_rule(
    "each change to a breakdown is in its history",
    after.breakdowns.all_changes(before.breakdowns, (id, _, _) => {
      after.breakdown_history.count_under(id) > before.breakdown_history.count_under(id)
    }),
  )
  proved require is_recorded

  entries_are_true = tx.keeps_rule(
    "a breakdown's history says who did what, and when",
    after.breakdown_history.all_changes(before.breakdown_history, ((id, _), _, now) => {
      now is some(entry)
        and entry.user_id == tx.user_id
        and entry.at == tx.now
        and describes(entry, before.breakdowns.get(id), after.breakdowns.get(id))
    }),
  )
  proved require entries_are_true
}

// What's true of the rows whoever saved them. It's inline so that the proof in `State.invariants`
// can see that it's enough for `are_valid`.
pub inline fn check_rows(before: State, after: State, edit checks: Checks) {
  has_unit = after.breakdowns.all_new_values(
    before.breakdowns,
    saved => (saved.standing == :open, saved.unit_id, saved.stage),
    ((is_open, unit_id, stage)) => not is_open or after.present_unit(unit_id)?.stage == stage,
  )
  checks.guard_rule("an open breakdown's unit is in its stage", has_unit)

  is_only_one = after.breakdowns.all_new_values(
    before.breakdowns,
    saved => (saved.standing == :open, saved.unit_id),
    ((is_open, unit_id)) => not is_open
      or after.breakdowns.count_by(it => it.open_on, unit_id) <= 1,
  )
  checks.guard_rule("a unit has one open breakdown at most", is_only_one)

  unit_stays = after.units.all_changes(before.units, (id, was, _) => {
    was is none
      or was?.stage == after.present_unit(id)?.stage
      or after.breakdowns.count_by(it => it.open_on, id) == 0
  })

  checks.guard_rule("a unit that has an open breakdown isn't removed", unit_stays)
}

// An open breakdown is on a unit that the plant has, and is filed under that unit's stage.
pub spec fn are_valid(db: State) -> Bool {
  every id: Text {
    if db.breakdowns.row(id) is some(saved) and saved.standing == :open {
      db.present_unit(saved.unit_id)?.stage == saved.stage
    }
  }
}

spec fn has_one_open_at_most(db: State) -> Bool {
  every id: Text {
    every other_id: Text {
      if db.breakdowns.row(id) is some(saved) and saved.standing == :open and other_id != id {
        not db.is_open_on(other_id, saved.unit_id)
      }
    }
  }
}

// A breakdown starts today, or else it's an overrun, and follows a job that's under way on its
// unit.
pub fn is_fair_report(reported: SavedBreakdown, before: State, today: Day) -> Bool {
  if reported.standing != :open { return false }
  job_id = reported.overrun_of else return reported.days.first == today
  before.shutdowns.get(job_id) is some(saved)
    and saved.status == :approved
    and saved.job.days().has(today)
    and saved.job.unit_id == reported.unit_id
    and reported.days.first == saved.job.days().last + 1
}

// Only its last day and its standing can change, and the revision has to go up.
pub fn keeps_report(was: SavedBreakdown, now: SavedBreakdown) -> Bool {
  now == SavedBreakdown { ..was, days: now.days, standing: now.standing, revision: now.revision }
    and now.days.first == was.days.first
    and now.revision > was.revision
}

// Whether a breakdown can be saved with these days today.
pub fn has_fair_days(now: SavedBreakdown, today: Day) -> Bool {
  match now.standing {
    :open => today <= now.days.last <= today + horizon
    :back_in_service => now.days.last == today
    :taken_back => today <= now.days.first
  }
}

// Whether an entry in a breakdown's history says truly how its row changed.
fn describes(entry: SavedStep, was: SavedBreakdown?, now: SavedBreakdown?) -> Bool {
  saved = now else return false
  if entry.days != saved.days { return false }
  earlier = was else return entry.step == :reported
  earlier.standing == :open and match entry.step {
    :reported => false
    :revised => saved.standing == :open and saved.days != earlier.days
    :back_in_service => saved.standing == :back_in_service
    :taken_back => saved.standing == :taken_back and saved.days == earlier.days
  }
}
