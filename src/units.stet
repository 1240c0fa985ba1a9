// The manager's list of the plant's units. Each change takes effect from today.
import calls { Edit, Seen }
import unicode
import server/backend { Tx }
import ../share/calendar { Day }
import ../share/plant { Stage, Unit, UnitName, Volume }
import ./access
import ./state { SavedUnit, State }

// What can be changed about a unit. It never moves to another stage, since its shutdowns would then
// belong to another team.
pub data UnitDetails { name: UnitName, capacity: Volume }

spec fn is_set_from_today(db: State, tx: Tx, id: Str, capacity: Volume?) -> Bool {
  db.units.row(id) is some(unit) and every day: Day {
    if day >= calendar.day_at(tx.now) { unit.capacities.on(day) == capacity }
  }
}

export mutation add(edit db: State, edit tx: Tx, stage: Stage, details: UnitDetails) -> Text {
  claim if succeeds {
    is_set_from_today(db, old tx, result, some(details.capacity))
  }

  claim if succeeds { db.units.differs_only_at(old db.units, result) }

  access.check_is_manager(tx, "change the units")
  id = tx.new_id()
  check_name_is_free(db, details.name, id)
  today = calendar.day_at(tx.now)
  db.units.insert(id, SavedUnit.added(stage, details.name, details.capacity, today))
  id
}

export mutation update(
  edit db: State,
  edit tx: Tx,
  id: Text,
  change: Edit<UnitDetails>,
) -> UnitDetails {
  claim if succeeds { is_set_from_today(db, old tx, id, some(result.capacity)) }
  claim db.units.differs_only_at(old db.units, id)

  unit = access.unit_to_change(db, tx, id)
  capacity = unit.capacities.latest() else panic("a removed unit can't be changed")
  details = change.over(UnitDetails { name: unit.name, capacity })
  check_name_is_free(db, details.name, id)
  capacities = unit.capacities.changed(calendar.day_at(tx.now), details.capacity)
  db.units.put(id, SavedUnit { ..unit, name: details.name, capacities })
  details
}

export mutation remove(edit db: State, edit tx: Tx, seen: Seen<Unit>) {
  claim if succeeds { is_set_from_today(db, old tx, seen.value.id, none) }
  claim db.units.differs_only_at(old db.units, seen.value.id)

  id = seen.value.id
  unit = access.unit_to_change(db, tx, id)
  seen.check_unchanged(unit.with_id(id))
  if db.shutdowns.count_by(it => it.unit, id) > 0 {
    fail calls.invalid("{seen.value.name} has shutdowns in the plan, so it can't be removed.")
  }

  if db.has_open_breakdown(id) {
    fail calls.invalid("{seen.value.name} has an open breakdown, so it can't be removed.")
  }

  capacities = unit.capacities.changed(calendar.day_at(tx.now), none)
  db.units.put(id, SavedUnit { ..unit, capacities })
}

fn check_name_is_free(db: State, name: Str, own_id: Str) {
  wanted = unicode.name_key(name)
  for row in db.units.all() {
    unit = row.value()
    if row.key() != own_id and not unit.is_removed() and unicode.name_key(unit.name) == wanted {
      fail calls.invalid("There's already a unit called {unit.name}.", field: "name")
    }
  }
}
