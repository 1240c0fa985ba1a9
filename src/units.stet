// The manager's list of the plant's units.
import calls { Edit, Seen }
import unicode
import server/backend { Tx }
import ../share/plant { Stage, Unit, UnitName, Volume }
import ./access
import ./state { SavedUnit, State }

// What can be changed about a unit. It never moves to another stage, since its shutdowns would then
// belong to another team.
pub data UnitDetails { name: UnitName, capacity: Volume }

export mutation add(edit db: State, edit tx: Tx, stage: Stage, details: UnitDetails) -> Text {
  access.check_is_manager(tx, "change the units")
  id = tx.new_id()
  check_name_is_free(db, details.name, id)
  db.units.insert(id, SavedUnit { stage, name: details.name, capacity: details.capacity })
  id
}

export mutation update(
  edit db: State,
  edit tx: Tx,
  id: Text,
  change: Edit<UnitDetails>,
) -> UnitDetails {
  unit = access.unit_to_change(db, tx, id)
  details = change.over(UnitDetails { name: unit.name, capacity: unit.capacity })
  check_name_is_free(db, details.name, id)
  db.units.put(id, SavedUnit { ..unit, name: details.name, capacity: details.capacity })
  details
}

export mutation remove(edit db: State, edit tx: Tx, seen: Seen<Unit>) {
  id = seen.value.id
  seen.check_unchanged(access.unit_to_change(db, tx, id).with_id(id))
  if db.shutdowns.count_by(it => it.unit, id) > 0 {
    fail calls.invalid("{seen.value.name} has shutdowns in the plan, so it can't be removed.")
  }

  db.units.remove(id)
}

fn check_name_is_free(db: State, name: Str, own_id: Str) {
  wanted = unicode.name_key(name)
  for row in db.units.all() {
    unit = row.value()
    if row.key() != own_id and unicode.name_key(unit.name) == wanted {
      fail calls.invalid("There's already a unit called {unit.name}.", field: "name")
    }
  }
}
