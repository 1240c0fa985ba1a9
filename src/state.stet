// What the server saves, and the rules that every change has to follow. Rows are held in memory,
// and each change is synced to a log on disk before the reply is sent.
import server/members
import server/saved_state
import server/store
import ../share/calendar { Day }
import ../share/plant { Stage, Unit, UnitName, Volume }
import ../share/roles { Role }

// A form shows the message that follows each `where`.
pub type UserName = Text
  where not it.is_blank() and it.char_count() <= 100, "Enter a name of up to 100 characters."

pub data SavedUnit { stage: Stage, name: UnitName, capacity: Volume }

pub fn SavedUnit.with_id(self, id: Str) -> Unit {
  Unit { id, stage: @stage, name: @name, capacity: @capacity }
}

// Everyone who has been invited may see all of these rows, so no table is private.
pub type State {
  pub names: store.Table<Text, UserName> = store.Table(),   // by user id
  pub units: store.Table<Text, SavedUnit> = store.Table(),  // by id
  pub demand: store.Table<Day, Volume> = store.Table(),
}

pub State is store.Tables

pub fn State.unit_list(self) -> List<Unit> {
  @units.all().to_list().map(((id, unit)) => unit.with_id(id))
}

pub const database = saved_state.Database<State>.new()

// Users sign in with an email address that they've shown is theirs. Their session is in a cookie.
pub const store_options: saved_state.Options = saved_state.Options {
  members: members.Options {
    token_transport: :cookie,
    names: :confirmed_emails,
    top_role: Role.manager.rank,  // so that a manager who leaves can be removed by another
  },
}

pub State is saved_state.Stored {
  keeps_members = true
  keeps_jobs = true
  staff_role = Role.manager.rank  // Only a manager may call an export that takes `Staff`.

  // This runs after every change. If a rule is broken, nothing is saved. Each `proved require` has
  // `stet prove` show that no mutation can break its rule.
  fn rules(before: State, after: State, edit tx: saved_state.Tx) {
    State { names, units, demand } = after
    role = roles.with_rank(tx.role)
    today = calendar.day_at(tx.now)

    only_own_name = names.all_changes(before.names, (member_id, _, _) => member_id == tx.user_id)
    tx.guard_rule("only the manager sets someone else's name", only_own_name or role == :manager)

    manager_sets_units = units.all_changes(before.units, (_, _, _) => role == :manager)
    kept_units = tx.keeps_rule("only the manager changes the units", manager_sets_units)
    proved require kept_units

    manager_sets_demand =
      demand.all_changes(before.demand, (day, _, _) => role == :manager and day >= today)
    kept_demand =
      tx.keeps_rule("only the manager enters demand, and not for the past", manager_sets_demand)
    proved require kept_demand
  }
}
