// The rules on people's names and invitations. They're checked on every save, and aren't proved.
import server/saved_state { Tx }
import ../../share/roles { Role }
import ../state { State }

pub fn check_change(before: State, after: State, edit tx: Tx) {
  only_own_name = after.names.all_changes(before.names, (id, _, _) => id == tx.user_id)
  tx.guard_rule(
    "only the manager sets someone else's name",
    only_own_name or roles.with_rank(tx.role) == :manager,
  )

  senders_are_managers = after.invited_by.all().values().all(id => {
    tx.members.get(id) is some(sender) and not sender.disabled and sender.role == Role.manager.rank
  })

  tx.guard_rule("an invitation doesn't outlast its sender's being a manager", senders_are_managers)
}
