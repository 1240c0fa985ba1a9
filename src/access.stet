// Who may do what. Queries and mutations ask these functions, and don't test the user themselves.
// A mutation passes its transaction, since the rules in rules/ go by the role that's in that.
import calls
import server/backend { Tx, User }
import ../share/plant { Stage }
import ../share/roles
import ./state { SavedBreakdown, SavedShutdown, SavedUnit, State }

// Teams can only share a shadow if they can see each other's work, so everyone who is signed in may
// read the whole plan.
pub fn readable(db: State, _user: User) -> read State {
  from db

  db
}

// `deed` finishes the refusal's sentence.
pub fn check_is_manager(tx: Tx, deed: Str) {
  claim succeeds == (roles.with_rank(tx.role) == :manager)

  if roles.with_rank(tx.role) != :manager {
    fail calls.forbidden("Only the plant manager can {deed}.")
  }
}

pub fn unit_to_change(db: State, tx: Tx, id: Str) -> SavedUnit {
  check_is_manager(tx, "change the units")
  db.present_unit(id) else fail calls.not_found("That unit has been removed.")
}

fn check_is_engineer_of(tx: Tx, stage: Stage, deed: Str = "plan or change its shutdowns") {
  claim succeeds == (roles.with_rank(tx.role).stage() == stage)

  if roles.with_rank(tx.role).stage() != stage {
    fail calls.forbidden("Only an engineer of the {stage.label} stage can {deed}.")
  }
}

pub fn unit_to_stop(db: State, tx: Tx, id: Str) -> SavedUnit {
  unit = db.present_unit(id) else fail calls.not_found("That unit has been removed.")
  check_is_engineer_of(tx, unit.stage)
  unit
}

pub fn own_shutdown(db: State, tx: Tx, id: Str) -> SavedShutdown {
  saved = db.shutdowns.get(id) else fail calls.not_found("There's no such shutdown.")
  check_is_engineer_of(tx, saved.stage)
  saved
}

pub fn shutdown_to_decide(db: State, tx: Tx, id: Str) -> SavedShutdown {
  check_is_manager(tx, "approve or decline a shutdown")
  db.shutdowns.get(id) else fail calls.not_found("There's no such shutdown.")
}

pub fn unit_to_report(db: State, tx: Tx, id: Str) -> SavedUnit {
  unit = db.present_unit(id) else fail calls.not_found("That unit has been removed.")
  check_is_engineer_of(tx, unit.stage, "report its breakdowns")
  unit
}

pub fn own_breakdown(db: State, tx: Tx, id: Str) -> SavedBreakdown {
  saved = db.breakdowns.get(id) else fail calls.not_found("There's no such breakdown.")
  check_is_engineer_of(tx, saved.stage, "follow up its breakdowns")
  saved
}
