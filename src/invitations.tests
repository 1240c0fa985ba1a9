// What becomes of a manager's invitations when they're disabled or demoted.
import calls { ExportCall }
import tasks
import server/scenarios { TestClient, checkpoint, kill, start }
import ../share/roles { Role }
import ./account { mailed_code, signed_in }
import ./main { play }
import ./people { id_of, invited, joins, names_listed }

// Returns the code in their link.
fn invite(sender: TestClient, name: Str, role: Role) -> Text {
  since = checkpoint()
  sender.send(Server.people.invite(name, "{name}@example.com", role))
  mailed_code(name, since)
}

type Removal = disable | demote

fn Removal.call(self, id: Str) -> ExportCall<()> {
  match self {
    :disable => Server.people.set_disabled(id, true)
    :demote => Server.people.set_role(id, :observer)
  }
}

fn Removal.undoing(self, id: Str) -> ExportCall<()> {
  match self {
    :disable => Server.people.set_disabled(id, false)
    :demote => Server.people.set_role(id, :manager)
  }
}

test "a manager's unaccepted invitations go when they do, for good" with scenarios {
  play(() => {
    ((ann, ann_id), first, removal) =
      (invited("ann", :manager), signed_in("manager"), each(Removal.all))
    (bo_code, cy_code) = (invite(ann, "bo", :manager), invite(ann, "cy", :observer))
    _ = invite(ann, "di", :observer)
    expect joins(cy_code)
    di_code = invite(first, "di", :observer)
    kill()
    start([])

    first.send(removal.call(ann_id))
    expect not joins(bo_code)
    expect names_listed(first) == ["Plant manager", "ann", "cy", "di"]
    expect signed_in("cy").send(Server.account.me()).name == "cy" and joins(di_code)

    first.send(removal.undoing(ann_id))
    expect not joins(bo_code) and joins(invite(first, "bo", :manager))
  })
}

type Sender = ann | al
type Guest = bo | cy

type Step =
  | invites(Sender, Guest)
  | accepts(Guest)
  | is_withdrawn(Guest)
  | is_removed(Sender, Removal)
  | is_restored(Sender)
  | restart

type Steps = List<Step> where it.size <= 10

test "a link works just if it's its guest's latest, and its sender has stayed a manager" (
  steps: Steps,
) with scenarios {
  set_time_limit(2m)
  play(() => {
    (first, ids) = (signed_in("manager"), Sender.all.map(it => invited(it.name, :manager).1))
    var removed = Map<Sender, Removal>(), joined = Set<Guest>(), codes = List<Text>()
    var open = Map<Guest, (Sender, Text)>()
    for step in [Step.invites(:ann, :bo)].list() + steps {
      match step {
        :invites(sender, guest) => if not removed.has(sender) and not joined.has(guest) {
          code = invite(signed_in(sender.name), guest.name, :manager)
          codes.push(code)
          open[guest] = (sender, code)
        }
        :accepts(guest) => if open.swap_remove(guest) is some((_, code)) {
          expect joins(code)
          codes.retain(it => it != code)
          joined.add(guest)
        }
        :is_withdrawn(guest) => if open.swap_remove(guest) is not none {
          first.send(Server.people.withdraw(id_of(first, guest.name)))
        }
        :is_removed(sender, removal) => if not removed.has(sender) {
          first.send(removal.call(ids[Int(sender)]))
          removed[sender] = removal
          open.retain((_, link) => link.0 != sender)
        }
        :is_restored(sender) => match removed.swap_remove(sender) {
          some(removal) => first.send(removal.undoing(ids[Int(sender)]))
          none => for removal in Removal.all { first.send(removal.undoing(ids[Int(sender)])) }
        }
        :restart => {
          kill()
          start([])
        }
      }

      listed = names_listed(first)
      for guest in Guest.all {
        expect listed.has(guest.name) == (open.has(guest) or joined.has(guest))
      }
    }

    for code in codes { expect joins(code) == open.any((_, link) => link.1 == code) }
  })
}

test "an invitation that's sent as its sender is removed doesn't outlast them" with scenarios {
  play(() => {
    ((ann, ann_id), first) = (invited("ann", :manager), signed_in("manager"))
    (inviting, removing) =
      (Server.people.invite("bo", "bo@example.com", :manager), each(Removal.all).call(ann_id))
    _ = simulate(
      only: [],
      () => tasks.all(() => ann.post_call(inviting), () => first.send(removing)),
    )
    expect names_listed(first) == ["Plant manager", "ann"]
  })
}

test "someone who accepts as their sender is removed either joins for good, or isn't listed"
    with scenarios {
  play(() => {
    ((ann, ann_id), first) = (invited("ann", :manager), signed_in("manager"))
    (code, removing) = (invite(ann, "bo", :manager), each(Removal.all).call(ann_id))
    (has_joined, _) =
      simulate(only: [], () => tasks.all(() => joins(code), () => first.send(removing)))
    expect names_listed(first).has("bo") == has_joined
  })
}

test "an invitation is withdrawn even if its guest has been disabled" with scenarios {
  play(() => {
    ((ann, ann_id), first) = (invited("ann", :manager), signed_in("manager"))
    _ = invite(ann, "bo", :manager)
    for id in [id_of(first, "bo"), ann_id] { first.send(Server.people.set_disabled(id, true)) }
    expect names_listed(first) == ["Plant manager", "ann"]
  })
}
