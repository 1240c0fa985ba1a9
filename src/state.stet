// What the server saves, and the rules that every change has to follow. Rows are held in memory,
// and each change is synced to a log on disk before the reply is sent.
import server/members
import server/saved_state
import server/store
import ../share/breakdown { Description, Breakdown, Standing, Step }
import ../share/calendar { Day, Span, horizon }
import ../share/model
import ../share/obstacle
import ../share/output { Schedule }
import ../share/plant { Capacities, Stage, Unit, UnitName, Volume }
import ../share/roles { Role }
import ../share/shutdown { Deed, Job, Shutdown, Status }
import ./past
import ./rules

// A form shows the message that follows each `where`.
pub type UserName = Text
  where not it.is_blank() and it.char_count() <= 100, "Enter a name of up to 100 characters."

pub data SavedUnit { stage: Stage, name: UnitName, capacities: Capacities }

pub SavedUnit is store.Row {
  version = 2

  // It counts as always having had the capacity that was saved.
  fn upgrade(take old: SavedUnitV1) -> SavedUnit {
    SavedUnit {
      stage: old.stage,
      name: old.name,
      capacities: Capacities { original: old.capacity },
    }
  }
}

// A unit as it was saved before capacities had dates.
data SavedUnitV1 { stage: Stage, name: UnitName, capacity: Volume }

pub SavedUnitV1 is store.Row

pub fn SavedUnit.added(stage: Stage, name: UnitName, capacity: Volume, today: Day) -> SavedUnit {
  SavedUnit { stage, name, capacities: Capacities {}.changed(today, capacity) }
}

pub fn SavedUnit.is_removed(self) -> Bool { @capacities.latest() is none }

pub fn SavedUnit.with_id(self, id: Str) -> Unit {
  Unit { id, stage: @stage, name: @name, capacities: @capacities }
}

pub data SavedShutdown { stage: Stage, job: Job, status: Status = :requested, revision: Int = 0 }

pub fn SavedShutdown.with_id(self, id: Str) -> Shutdown {
  Shutdown { id, stage: @stage, job: @job, status: @status, revision: @revision }
}

// A canceled shutdown is left out of this, so it doesn't keep its unit from being removed.
pub data ShutdownIndexes { unit: store.Index<Text> }

pub ShutdownIndexes is store.Indexes<Text, SavedShutdown> {
  fn add_keys(edit self, _id: Text, saved: SavedShutdown) {
    if saved.status != :canceled { @unit.add(saved.job.unit_id) }
  }
}

// `days` and `unit_id` are the shutdown's, just after the deed. The first release saved no unit.
pub data SavedEvent {
  at: Moment,
  user_id: Text,
  deed: Deed,
  days: Span,
  reason: Text,
  unit_id: Text? = none,
}

pub data SavedBreakdown {
  stage: Stage,
  unit_id: Text,
  description: Description,
  overrun_of: Text? = none,
  days: Span,
  standing: Standing = :open,
  revision: Int = 0,
}

pub SavedBreakdown is store.Row { description as "account" }

pub fn SavedBreakdown.with_id(self, id: Str) -> Breakdown {
  SavedBreakdown { stage, unit_id, description, overrun_of, days, standing, revision } = self
  Breakdown { id, stage, unit_id, description, overrun_of, days, standing, revision }
}

pub data BreakdownIndexes { open_on: store.Index<Text> }  // by unit id

pub BreakdownIndexes is store.Indexes<Text, SavedBreakdown> {
  fn add_keys(edit self, _id: Text, saved: SavedBreakdown) {
    if saved.standing == :open { @open_on.add(saved.unit_id) }
  }
}

// `days` are the breakdown's, just after the step.
pub data SavedStep { at: Moment, user_id: Text, step: Step, days: Span }

// Everyone who has been invited may see all of these rows, so no table is private.
pub type State {
  pub names: store.Table<Text, UserName> = store.Table(),   // by user id
  pub units: store.Table<Text, SavedUnit> = store.Table(),  // by id, with the removed ones
  pub demand: store.Table<Day, Volume> = store.Table(),
  pub shutdowns: store.Table<Text, SavedShutdown, store.InMemory, ShutdownIndexes> = store.Table(),
  pub history: store.Table<(Text, Text), SavedEvent> = store.Table(),  // by shutdown id, then age
  pub breakdowns: store.Table<Text, SavedBreakdown, store.InMemory, BreakdownIndexes> =
    store.Table(),
  pub breakdown_history: store.Table<(Text, Text), SavedStep> = store.Table(),  // by id, then age

  // The id of the manager who last invited each person who hasn't accepted, by that person's id.
  // Invitations from before this was recorded have no row.
  pub invited_by: store.Table<Text, Text> = store.Table(),
}

pub State is store.Tables

pub fn State.is_empty(self) -> Bool {
  @demand.size() == 0 and @units.all().values().all(unit => unit.is_removed())
}

// This is none if the unit has been removed.
pub fn State.present_unit(self, id: Str) -> SavedUnit? {
  unit = try @units.get(id)
  if unit.is_removed() { none } else { unit }
}

spec fn State.is_open_on(self, id: Str, unit_id: Str) -> Bool {
  @breakdowns.row(id) is some(saved) and saved.standing == :open and saved.unit_id == unit_id
}

pub fn State.has_open_breakdown(self, unit_id: Str) -> Bool {
  claim result == any id: Text { @is_open_on(id, unit_id) }

  @breakdowns.count_by(it => it.open_on, unit_id) > 0
}

pub fn State.unit_list(self) -> List<Unit> {
  claim result == @units.entries().map(((id, unit)) => unit.with_id(id))
  claim result.size == @units.size()
  claim every id: Text {
    if @units.row(id) is some(unit) { result.has(unit.with_id(id)) }
  }

  @units.all().to_list().map(((id, unit)) => unit.with_id(id))
}

pub spec fn State.has_saved(self, id: Str, job: Job, status: Status) -> Bool {
  @shutdowns.row(id) is some(saved) and saved.job == job and saved.status == status
}

pub spec fn State.is_saved_as(self, seen: Shutdown) -> Bool {
  @shutdowns.row(seen.id) is some(saved) and saved.with_id(seen.id) == seen
}

pub spec fn State.has_plant(self, units: [Unit], demand: Map<Day, Volume>) -> Bool {
  units == @units.entries().map(((id, unit)) => unit.with_id(id))
    and every day: Day { demand.get(day) == @demand.row(day) }
}

pub spec fn State.is_shut_down(self, unit_id: Str, day: Day) -> Bool {
  any id: Text {
    @shutdowns.row(id) is some(saved)
      and saved.status == :approved
      and saved.job.stops(unit_id, day)
  }
}

pub spec fn State.is_broken(self, unit_id: Str, day: Day, today: Day) -> Bool {
  any id: Text {
    @breakdowns.row(id) is some(saved) and saved.with_id(id).stops(unit_id, day, today)
  }
}

pub spec fn State.is_scheduled_as(self, schedule: Schedule, today: Day) -> Bool {
  @has_plant(schedule.units, schedule.demand) and every day: Day {
    every unit_id: Text {
      model.is_down(schedule, unit_id, day)
        == (@is_shut_down(unit_id, day) or @is_broken(unit_id, day, today))
    }
  }
}

pub fn State.breakdown_list(self) -> List<Breakdown> {
  claim every it in result {
    @breakdowns.row(it.id) is some(saved) and saved.with_id(it.id) == it
  }

  claim every id: Text {
    if @breakdowns.row(id) is some(saved) { result.has(saved.with_id(id)) }
  }

  @breakdowns.all().to_list().map(((id, saved)) => saved.with_id(id))
}

pub fn State.overdue_units(self, today: Day) -> List<Text> {
  claim every unit_id: Text {
    result.has(unit_id) == any id: Text {
      @is_open_on(id, unit_id) and @breakdowns.row(id) is some(saved) and saved.days.last < today
    }
  }

  breakdown.overdue_units(@breakdown_list(), today)
}

// The plant, with its breakdowns and everything that has been approved.
pub fn State.schedule(self, today: Day) -> Schedule {
  // An approval is judged by this, so it mustn't miss an approved shutdown, or count any other.
  claim every id: Text {
    if @shutdowns.row(id) is some(saved) and saved.status == :approved {
      result.outages.has(saved.job.outage())
    }
  }

  claim every outage in result.outages {
    any id: Text {
      (@shutdowns.row(id) is some(saved)
          and saved.status == :approved
          and saved.job.outage() == outage)
        or (@breakdowns.row(id) is some(broken)
          and broken.standing != :taken_back
          and broken.with_id(id).outage(today) == outage)
    }
  }

  claim @is_scheduled_as(result, today)
  claim every day: Day { result.demand.get(day) == @demand.row(day) }
  claim result.units == @unit_list()

  approved = @shutdowns.all().values().filter(saved => saved.status == :approved)
  broken = @breakdown_list().filter(it => it.counts()).map(it => it.outage(today))
  outages = approved.map(saved => saved.job.outage()) + broken
  Schedule { units: @unit_list(), outages, demand: @demand.all().to_map() }
}

pub spec fn State.is_valid(self) -> Bool { @has_valid_shutdowns() and @has_valid_breakdowns() }

// Who may change a shutdown goes by the stage that it's filed under, so that has to be its unit's.
// A canceled one may have outlasted its unit, and is never changed again.
spec fn State.has_valid_shutdowns(self) -> Bool {
  every id: Text {
    if @shutdowns.row(id) is some(saved) {
      rules.is_inside_window(saved.job)
        and (saved.status == :canceled or @present_unit(saved.job.unit_id)?.stage == saved.stage)
    }
  }
}

// An open breakdown is on a unit that the plant has, and is filed under that unit's stage.
spec fn State.has_valid_breakdowns(self) -> Bool {
  every id: Text {
    if @breakdowns.row(id) is some(saved) and saved.standing == :open {
      @present_unit(saved.unit_id)?.stage == saved.stage
    }
  }
}

spec fn State.has_one_open_at_most(self) -> Bool {
  every id: Text {
    every other_id: Text {
      if @breakdowns.row(id) is some(saved) and saved.standing == :open and other_id != id {
        not @is_open_on(other_id, saved.unit_id)
      }
    }
  }
}

spec fn State.is_on_own_unit(self, row: SavedShutdown?, role: Role) -> Bool {
  if row is some(saved) {
    @units.row(saved.job.unit_id) is some(unit) and role.stage() == unit.stage
  }
}

pub proof fn new_state_is_valid() { claim State {}.is_valid() }

pub const database = saved_state.Database<State>.new()

// Users sign in with an email address that they've shown is theirs. Their session is in a cookie.
pub const store_options: saved_state.Options = saved_state.Options {
  members: members.Options {
    token_transport: :cookie,
    names: :confirmed_emails,
    top_role: Role.manager.rank,  // so that a manager who leaves can be removed by another
  },
}

pub State is saved_state.Stored {
  keeps_members = true
  keeps_jobs = true
  staff_role = Role.manager.rank  // Only a manager may call an export that takes `Staff`.

  // This runs after every change. If a rule is broken, nothing is saved. Each `proved require` has
  // `stet prove` show that no mutation can break its rule.
  fn rules(before: State, after: State, edit tx: saved_state.Tx) {
    State { names, units, demand, shutdowns, history, breakdowns, breakdown_history, invited_by } =
      after
    role = roles.with_rank(tx.role)
    today = calendar.day_at(tx.now)

    only_own_name = names.all_changes(before.names, (member_id, _, _) => member_id == tx.user_id)
    tx.guard_rule("only the manager sets someone else's name", only_own_name or role == :manager)

    senders_are_managers = invited_by.all().values().all(id => {
      tx.members.get(id) is some(sender)
        and not sender.disabled
        and sender.role == Role.manager.rank
    })

    tx.guard_rule(
      "an invitation doesn't outlast its sender's being a manager",
      senders_are_managers,
    )

    manager_sets_units = units.all_changes(before.units, (_, _, _) => role == :manager)
    kept_units = tx.keeps_rule("only the manager changes the units", manager_sets_units)
    proved require kept_units

    stage_is_fixed = units.all_changes(
      before.units,
      (_, was, now) => was is none or now is none or was?.stage == now?.stage,
    )
    kept_stage = tx.keeps_rule("a unit never moves to another stage", stage_is_fixed)
    proved require kept_stage

    past_units_stay = units.all_changes(before.units, (_, was, now) => {
      rules.keeps_past_capacities(was, now, today)
    })

    kept_past_units = tx.keeps_rule("days that have gone by keep their units", past_units_stay)
    proved require kept_past_units

    removal_is_final = units.all_old_rows(before.units, unit => not unit.is_removed())
    kept_removal = tx.keeps_rule("a removed unit never changes again", removal_is_final)
    proved require kept_removal

    manager_sets_demand =
      demand.all_changes(before.demand, (day, _, _) => role == :manager and day >= today)
    kept_demand =
      tx.keeps_rule("only the manager enters demand, and not for the past", manager_sets_demand)
    proved require kept_demand

    // The warning of short days needs each day's demand, and looks no further than the horizon.
    demand_is_kept = demand.all_changes(before.demand, (day, _, now) => {
      now is not none and day <= today + horizon
    })

    kept_range = tx.keeps_rule("demand isn't cleared, or entered past the horizon", demand_is_kept)
    proved require kept_range

    is_loading_example = role == :manager and before.is_empty()
    own_stage = shutdowns.all_changes(
      before.shutdowns,
      (_, was, now) => rules.may_change(was, now, role) or (was is none and is_loading_example),
    )
    kept_own_stage = tx.keeps_rule("engineers change only their own stage's shutdowns", own_stage)
    proved require kept_own_stage

    manager_decides = shutdowns.all_changes(before.shutdowns, (_, was, now) => {
      role == :manager or not (now is some(saved) and rules.is_decision(was, saved, today))
    })

    kept_decisions = tx.keeps_rule("only the manager approves or declines", manager_decides)
    proved require kept_decisions

    status_in_order = shutdowns.all_changes(before.shutdowns, (_, was, now) => {
      earlier = was else return true
      now is some(saved) and rules.may_follow(earlier.status, saved.status)
    })

    kept_order =
      tx.keeps_rule("a canceled job stays so, and a declined one asks again", status_in_order)
    proved require kept_order

    dates_are_open = shutdowns.all_changes(before.shutdowns, (_, was, now) => {
      saved = now else return true
      rules.has_open_dates(was, saved, today)
    })

    kept_dates = tx.keeps_rule("a job is planned between today and the horizon", dates_are_open)
    proved require kept_dates

    demand_is_met = shutdowns.all_changes(before.shutdowns, (_, was, now) => {
      saved = now else return true
      not rules.is_new_approval(was, saved, today)
        or obstacle.unmet_demand(after.schedule(today), saved.job.days()) is none
    })

    kept_demand_met = tx.keeps_rule("no approval leaves output below demand", demand_is_met)
    proved require kept_demand_met

    past_is_fixed = shutdowns.all_changes(before.shutdowns, (_, was, now) => {
      rules.past_outage(was, today) == rules.past_outage(now, today)
    })

    kept_past = tx.keeps_rule("days that have gone by keep their shutdowns", past_is_fixed)
    proved require kept_past

    begun_stays = shutdowns.all_changes(before.shutdowns, (_, was, now) => {
      rules.respects_work_begun(was, now, today)
    })

    kept_begun = tx.keeps_rule("a shutdown that has begun can only be ended early", begun_stays)
    proved require kept_begun

    history_is_fixed = history.all_old_rows(before.history, _ => false)
      and breakdown_history.all_old_rows(before.breakdown_history, _ => false)
    kept_history = tx.keeps_rule("history is never edited or removed", history_is_fixed)
    proved require kept_history

    is_recorded = shutdowns.all_changes(before.shutdowns, (id, _, _) => {
      history.count_under(id) > before.history.count_under(id)
    })

    kept_record = tx.keeps_rule("each change to a shutdown is in its history", is_recorded)
    proved require kept_record

    entries_are_true = history.all_changes(before.history, ((id, _), _, entry) => {
      entry is some(event)
        and event.user_id == tx.user_id
        and event.at == tx.now
        and rules.describes(event, before.shutdowns.get(id), shutdowns.get(id))
    })

    kept_truth = tx.keeps_rule("the history says who did what, and when", entries_are_true)
    proved require kept_truth

    // Otherwise a job that was moved away and back would look as it did on an old screen.
    is_revised = shutdowns.all_changes(before.shutdowns, (_, was, now) => {
      earlier = was else return true
      now is some(saved) and saved.revision > earlier.revision
    })

    kept_revision = tx.keeps_rule("each change to a shutdown raises its revision", is_revised)
    proved require kept_revision

    own_breakdowns = breakdowns.all_changes(before.breakdowns, (_, was, now) => {
      now is some(saved)
        and role.stage() == saved.stage
        and (was is none or was?.stage == saved.stage)
    })

    kept_own_breakdowns =
      tx.keeps_rule("engineers report and change only their own stage's breakdowns", own_breakdowns)
    proved require kept_own_breakdowns

    closed_stays = breakdowns.all_old_rows(before.breakdowns, saved => saved.standing == :open)
    kept_closed = tx.keeps_rule("a closed breakdown never changes", closed_stays)
    proved require kept_closed

    report_stands = breakdowns.all_changes(before.breakdowns, (_, was, now) => {
      saved = now else return false
      earlier = was else return rules.is_fair_report(saved, before, today)
      rules.keeps_report(earlier, saved)
    })

    kept_report = tx.keeps_rule(
      "a breakdown starts today or after its job, and stays as reported",
      report_stands,
    )
    proved require kept_report

    days_are_fair = breakdowns.all_changes(before.breakdowns, (_, _, now) => {
      now is some(saved) and rules.has_fair_days(saved, today)
    })

    kept_days = tx.keeps_rule("a breakdown ends between today and the horizon", days_are_fair)
    proved require kept_days

    step_is_recorded = breakdowns.all_changes(before.breakdowns, (id, _, _) => {
      breakdown_history.count_under(id) > before.breakdown_history.count_under(id)
    })

    kept_steps = tx.keeps_rule("each change to a breakdown is in its history", step_is_recorded)
    proved require kept_steps

    steps_are_true = breakdown_history.all_changes(before.breakdown_history, ((id, _), _, now) => {
      now is some(entry)
        and entry.user_id == tx.user_id
        and entry.at == tx.now
        and rules.describes_step(entry, before.breakdowns.get(id), breakdowns.get(id))
    })

    kept_true_steps =
      tx.keeps_rule("a breakdown's history says who did what, and when", steps_are_true)
    proved require kept_true_steps

    // Only the tests that break a rule on purpose skip this. package.stet stops the server from it.
    if not tx.skips_proof {
      proved require if before.is_valid() { after.is_valid() }
      proved require if before.has_one_open_at_most() { after.has_one_open_at_most() }

      // Nothing changes the output, limiting stages or shortfall of a day that has gone by.
      proof past.rules_keep_the_past(before, after, today)
      proved require past.is_unchanged(before, after, today)

      // Until one of its own stage's engineers closes the breakdown, a reported unit is down on
      // each day from its first, whichever day it has got to and whatever was expected.
      proved require if before.is_valid() {
        every id: Text {
          if before.breakdowns.row(id) is some(was) and was.standing == :open {
            breakdowns.row(id) is some(now)
              and if now.standing == :open {
                every later: Day {
                  every day in was.days.first..=later { after.is_broken(was.unit_id, day, later) }
                }
              } else {
                before.units.row(was.unit_id) is some(unit) and role.stage() == unit.stage
              }
          }
        }
      }

      // No engineer stops another team's unit or frees it, whatever the job is filed under.
      proved require if before.is_valid() and role != :manager {
        every id: Text {
          (was, now) = (before.shutdowns.row(id), shutdowns.row(id))
          was == now or (before.is_on_own_unit(was, role) and before.is_on_own_unit(now, role))
        }
      }
    }
  }

  // A start runs this on all the rows, so the proofs can rely on `is_valid`, whatever saved them.
  fn invariants(before: State, after: State, edit checks: saved_state.Checks) {
    State { units, shutdowns, breakdowns, .. } = after
    has_unit = shutdowns.all_new_values(
      before.shutdowns,
      saved => (saved.status == :canceled, saved.job.unit_id, saved.stage),
      ((is_canceled, unit_id, stage)) => is_canceled or after.present_unit(unit_id)?.stage == stage,
    )
    checks.guard_rule("a shutdown's unit is in its stage", has_unit)

    unit_stays = units.all_changes(before.units, (id, was, _) => {
      was is none
        or was?.stage == after.present_unit(id)?.stage
        or shutdowns.count_by(it => it.unit, id) == 0
    })

    checks.guard_rule("a unit that has shutdowns stays in its stage", unit_stays)

    is_on_unit = breakdowns.all_new_values(
      before.breakdowns,
      saved => (saved.standing == :open, saved.unit_id, saved.stage),
      ((is_open, unit_id, stage)) => not is_open or after.present_unit(unit_id)?.stage == stage,
    )
    checks.guard_rule("an open breakdown's unit is in its stage", is_on_unit)

    is_only_one = breakdowns.all_new_values(
      before.breakdowns,
      saved => (saved.standing == :open, saved.unit_id),
      ((is_open, unit_id)) => not is_open or breakdowns.count_by(it => it.open_on, unit_id) <= 1,
    )
    checks.guard_rule("a unit has one open breakdown at most", is_only_one)

    broken_unit_stays = units.all_changes(before.units, (id, was, _) => {
      was is none
        or was?.stage == after.present_unit(id)?.stage
        or breakdowns.count_by(it => it.open_on, id) == 0
    })

    checks.guard_rule("a unit that has an open breakdown isn't removed", broken_unit_stays)

    fits = shutdowns.all_new_values(before.shutdowns, saved => saved.job, rules.is_inside_window)
    checks.guard_rule("a job's dates are inside its window", fits)
    proved require if before.is_valid() and checks.have_passed() { after.is_valid() }
  }
}
