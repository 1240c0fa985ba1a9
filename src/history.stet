// Who did what to each shutdown and each breakdown.
import server/backend { Tx, User }
import ../share/breakdown { Step }
import ../share/calendar { Span }
import ../share/shutdown { Deed }
import ./access
import ./account
import ./state { SavedBreakdown, SavedEvent, SavedShutdown, SavedStep, State }

// `unit` is the latest name of the unit that the job was then on, if that was recorded.
pub data ShutdownEntry {
  key id: Text,
  at: Moment,
  person: Text,
  deed: Deed,
  days: Span,
  unit: Text?,
  reason: Text,
}

// No shutdown's history is shorter than it was, and it's longer if the shutdown has changed.
pub spec fn records_shutdown_changes(before: State, after: State) -> Bool {
  every id: Text {
    (had, has) = (before.history.count_in(:under(id)), after.history.count_in(:under(id)))
    has > had or (has == had and identical(after.shutdowns.row(id), before.shutdowns.row(id)))
  }
}

// Every shutdown is added by this and changed by `save_shutdown`, so that each deed is recorded.
pub fn add_shutdown(edit db: State, edit tx: Tx, added: SavedShutdown) -> Text {
  claim records_shutdown_changes(old db, db)

  id = tx.new_id()
  db.shutdowns.insert(id, added)
  db.history.insert((id, tx.new_id()), shutdown_event(tx, :requested, added, ""))
  id
}

pub fn save_shutdown(
  edit db: State,
  edit tx: Tx,
  id: Str,
  changed: SavedShutdown,
  deed: Deed,
  reason: Str = "",
) {
  claim records_shutdown_changes(old db, db)

  db.shutdowns.put(id, SavedShutdown { ..changed, revision: changed.revision + 1 })
  db.history.insert((id, tx.new_id()), shutdown_event(tx, deed, changed, reason))
}

fn shutdown_event(tx: Tx, deed: Deed, saved: SavedShutdown, reason: Str) -> SavedEvent {
  (days, unit_id) = (saved.job.days(), saved.job.unit_id)
  SavedEvent { at: tx.now, user_id: tx.user_id, deed, days, reason, unit_id }
}

// The newest comes first.
export query of_shutdown(user: User, db: State, id: Text) -> List<ShutdownEntry> {
  access.readable(db, user).history.all().under(id).reversed().map(row => {
    SavedEvent { at, user_id, deed, days, reason, unit_id } = row.value()
    unit = unit_id.map(it => db.units.get(it)?.name else panic("a removed unit keeps its row"))
    ShutdownEntry {
      id: row.key().1,
      at,
      person: account.name_of(db, user_id),
      deed,
      days,
      unit,
      reason,
    }
  })
}

// Every breakdown is added by this and changed by `save_breakdown`, so that each step is recorded.
pub fn add_breakdown(edit db: State, edit tx: Tx, added: SavedBreakdown) -> Text {
  id = tx.new_id()
  db.breakdowns.insert(id, added)
  record_step(edit db, edit tx, id, :reported, added.days)
  id
}

pub fn save_breakdown(edit db: State, edit tx: Tx, id: Str, changed: SavedBreakdown, step: Step) {
  db.breakdowns.put(id, SavedBreakdown { ..changed, revision: changed.revision + 1 })
  record_step(edit db, edit tx, id, step, changed.days)
}

fn record_step(edit db: State, edit tx: Tx, id: Str, step: Step, days: Span) {
  entry = SavedStep { at: tx.now, user_id: tx.user_id, step, days }
  db.breakdown_history.insert((id, tx.new_id()), entry)
}

pub data BreakdownEntry { key id: Text, at: Moment, person: Text, step: Step, days: Span }

// The newest comes first.
export query of_breakdown(user: User, db: State, id: Text) -> List<BreakdownEntry> {
  access.readable(db, user).breakdown_history.all().under(id).reversed().map(row => {
    SavedStep { at, user_id, step, days } = row.value()
    BreakdownEntry { id: row.key().1, at, person: account.name_of(db, user_id), step, days }
  })
}
