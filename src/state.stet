// What the server saves. Rows are held in memory, and each change is synced to a log on disk before
// the reply is sent. The rules that every change has to follow are in rules/, by subject.
import server/members
import server/saved_state
import server/store
import ../share/breakdown { Breakdown, Description, Standing, Step }
import ../share/calendar { Day, Span }
import ../share/model
import ../share/output { Schedule }
import ../share/plant { Capacities, Stage, Unit, UnitName, Volume }
import ../share/roles { Role }
import ../share/shutdown { Deed, Job, Shutdown, Status }
import ./past
import ./rules/breakdown_rules
import ./rules/demand_rules
import ./rules/people_rules
import ./rules/shutdown_rules
import ./rules/unit_rules

part state_queries

// A form shows the message that follows each `where`.
pub type UserName = Text
  where not it.is_blank() and it.char_count() <= 100, "Enter a name of up to 100 characters."

pub data SavedUnit { stage: Stage, name: UnitName, capacities: Capacities }

pub SavedUnit is store.Row {
  version = 2

  // It counts as always having had the capacity that was saved.
  fn upgrade(take old: SavedUnitV1) -> SavedUnit {
    SavedUnit {
      stage: old.stage,
      name: old.name,
      capacities: Capacities { original: old.capacity },
    }
  }
}

// A unit as it was saved before capacities had dates.
data SavedUnitV1 { stage: Stage, name: UnitName, capacity: Volume }

pub SavedUnitV1 is store.Row

pub fn SavedUnit.added(stage: Stage, name: UnitName, capacity: Volume, today: Day) -> SavedUnit {
  SavedUnit { stage, name, capacities: Capacities {}.changed(today, capacity) }
}

pub fn SavedUnit.is_removed(self) -> Bool { @capacities.latest() is none }

pub fn SavedUnit.with_id(self, id: Str) -> Unit {
  Unit { id, stage: @stage, name: @name, capacities: @capacities }
}

pub data SavedShutdown { stage: Stage, job: Job, status: Status = :requested, revision: Int = 0 }

pub fn SavedShutdown.with_id(self, id: Str) -> Shutdown {
  Shutdown { id, stage: @stage, job: @job, status: @status, revision: @revision }
}

// A canceled shutdown is left out of this, so it doesn't keep its unit from being removed.
pub data ShutdownIndexes { unit: store.Index<Text> }

pub ShutdownIndexes is store.Indexes<Text, SavedShutdown> {
  fn add_keys(edit self, _id: Text, saved: SavedShutdown) {
    if saved.status != :canceled { @unit.add(saved.job.unit_id) }
  }
}

// `days` and `unit_id` are the shutdown's, just after the deed. The first release saved no unit.
pub data SavedEvent {
  at: Moment,
  user_id: Text,
  deed: Deed,
  days: Span,
  reason: Text,
  unit_id: Text? = none,
}

pub data SavedBreakdown {
  stage: Stage,
  unit_id: Text,
  description: Description,
  overrun_of: Text? = none,
  days: Span,
  standing: Standing = :open,
  revision: Int = 0,
}

pub SavedBreakdown is store.Row { description as "account" }

pub fn SavedBreakdown.with_id(self, id: Str) -> Breakdown {
  SavedBreakdown { stage, unit_id, description, overrun_of, days, standing, revision } = self
  Breakdown { id, stage, unit_id, description, overrun_of, days, standing, revision }
}

pub data BreakdownIndexes { open_on: store.Index<Text> }  // by unit id

pub BreakdownIndexes is store.Indexes<Text, SavedBreakdown> {
  fn add_keys(edit self, _id: Text, saved: SavedBreakdown) {
    if saved.standing == :open { @open_on.add(saved.unit_id) }
  }
}

// `days` are the breakdown's, just after the step.
pub data SavedStep { at: Moment, user_id: Text, step: Step, days: Span }

// Everyone who has been invited may see all of these rows, so no table is private.
pub type State {
  pub names: store.Table<Text, UserName> = store.Table(),   // by user id
  pub units: store.Table<Text, SavedUnit> = store.Table(),  // by id, with the removed ones
  pub demand: store.Table<Day, Volume> = store.Table(),
  pub shutdowns: store.Table<Text, SavedShutdown, store.InMemory, ShutdownIndexes> = store.Table(),
  pub history: store.Table<(Text, Text), SavedEvent> = store.Table(),  // by shutdown id, then age
  pub breakdowns: store.Table<Text, SavedBreakdown, store.InMemory, BreakdownIndexes> =
    store.Table(),
  pub breakdown_history: store.Table<(Text, Text), SavedStep> = store.Table(),  // by id, then age

  // The id of the manager who last invited each person who hasn't accepted, by that person's id.
  // Invitations from before this was recorded have no row.
  pub invited_by: store.Table<Text, Text> = store.Table(),
}

pub State is store.Tables

pub spec fn State.is_valid(self) -> Bool {
  shutdown_rules.are_valid(self) and breakdown_rules.are_valid(self)
}

pub proof fn new_state_is_valid() { claim State {}.is_valid() }

pub const database = saved_state.Database<State>.new()

// Users sign in with an email address that they've shown is theirs. Their session is in a cookie.
pub const store_options: saved_state.Options = saved_state.Options {
  members: members.Options {
    token_transport: :cookie,
    names: :confirmed_emails,
    top_role: Role.manager.rank,  // so that a manager who leaves can be removed by another
  },
}

pub State is saved_state.Stored {
  keeps_members = true
  keeps_jobs = true
  staff_role = Role.manager.rank  // Only a manager may call an export that takes `Staff`.

  // This runs after every change. If a rule is broken, nothing is saved. Each `proved require`,
  // here and in rules/, has `stet prove` show that no mutation can break its rule.
  fn rules(before: State, after: State, edit tx: saved_state.Tx) {
    // A new table won't compile until it's listed here, so give it its rules.
    State {
      names: _,
      invited_by: _,
      units: _,
      demand: _,
      shutdowns: _,
      history: _,
      breakdowns: _,
      breakdown_history: _,
    } = after

    people_rules.check_change(before, after, edit tx)
    unit_rules.check_change(before, after, edit tx)
    demand_rules.check_change(before, after, edit tx)
    shutdown_rules.check_change(before, after, edit tx)
    breakdown_rules.check_change(before, after, edit tx)

    // Only the tests that break a rule on purpose skip this. package.stet stops the server from it.
    if not tx.skips_proof {
      proved require if before.is_valid() { after.is_valid() }

      // Nothing changes the output, limiting stages or shortfall of a day that has gone by.
      today = calendar.day_at(tx.now)
      proof past.rules_keep_the_past(before, after, today)
      proved require past.is_unchanged(before, after, today)
    }
  }

  // A start runs this on all the rows, so the proofs can rely on `is_valid`, whatever saved them.
  fn invariants(before: State, after: State, edit checks: saved_state.Checks) {
    shutdown_rules.check_rows(before, after, edit checks)
    breakdown_rules.check_rows(before, after, edit checks)
    proved require if before.is_valid() and checks.have_passed() { after.is_valid() }
  }
}
