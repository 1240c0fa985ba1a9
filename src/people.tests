import tasks
import test_tabs
import server/scenarios { TestClient, anonymous, checkpoint }
import ../share/roles { Role }
import ./account { mailed_code, signed_in }
import ./main { play }
import ./people
import ./reset

// Returns someone whom the manager has invited, and their account's id.
pub fn invited(name: Str, role: Role = :observer) -> (TestClient, Text) {
  (manager, since) = (signed_in("manager"), checkpoint())
  manager.send(Server.people.invite(name, "{name}@example.com", role))
  anonymous().send(Server.reset.set_password(mailed_code(name, since), "a-password"))
  (signed_in(name), id_of(manager, name))
}

pub fn id_of(manager: TestClient, name: Str) -> Text {
  everyone = manager.send(Server.people.list())
  copy (everyone.first_where(it => it.email == "{name}@example.com") else panic("not listed")).id
}

// Uses a link, and says whether it worked.
pub fn joins(code: Str) -> Bool {
  anonymous().post_call(Server.reset.set_password(code, "a-password")).status() < 300
}

pub fn names_listed(manager: TestClient) -> List<Text> {
  manager.send(Server.people.list()).map(it => it.name)
}

test "the manager invites an engineer, moves them to another stage, and disables them"
    with scenarios, test_tabs {
  play(() => {
    (office, since) = (signed_in("manager").open_tab("/account"), checkpoint())
    office.click("Your menu")
    office.click("People")
    office.type("Their name", "ann")
    office.type("Their email", "ann@example.com")
    office.type("Their role", "intake_engineer")
    office.click("Invite")
    anonymous().send(Server.reset.set_password(mailed_code("ann", since), "a-password"))

    ann = signed_in("ann")
    expect ann.send(Server.account.me()).role == :intake_engineer
    office.click("Change ann@example.com")
    office.click("Filtering engineer")
    expect ann.send(Server.account.me()).role == :filtering_engineer
    office.click("Change ann@example.com")
    office.click("Disable")
    expect ann.send(Server.account.me()) fails e and e.kind is :signed_out
  })
}

test "an engineer can't invite anyone, or change an account" with scenarios {
  play(() => {
    ((ann, ann_id), (_, bo_id)) = (invited("ann", :salt_removal_engineer), invited("bo"))
    inviting = Server.people.invite("cy", "cy@example.com", :observer)
    expect ann.send(inviting) fails e and e.kind is :forbidden
    expect ann.send(Server.people.set_role(ann_id, :intake_engineer)) fails e
      and e.kind is :forbidden
    expect ann.send(Server.people.set_disabled(bo_id, true)) fails e and e.kind is :forbidden
  })
}

test "a manager can disable another, even the first, but not themselves" with scenarios {
  play(() => {
    ((ann, ann_id), first) = (invited("ann", :manager), signed_in("manager"))
    ann.send(Server.people.set_disabled(id_of(ann, "manager"), true))
    expect first.send(Server.people.list()) fails e and e.kind is :signed_out
    expect ann.send(Server.people.set_disabled(ann_id, true)) fails e and e.kind is :forbidden
  })
}

test "of two managers who demote each other at once, one is left" with scenarios {
  play(() => {
    ((ann, ann_id), (bo, bo_id)) = (invited("ann", :manager), invited("bo", :manager))
    (senders, targets) = ([ann, bo], [bo_id, ann_id])
    _ = simulate(only: [], () => {
      tasks.map_index(2, i => senders[i].post_call(Server.people.set_role(targets[i], :observer)))
    })

    expect senders.count(it => it.send(Server.account.me()).role == :manager) == 1
  })
}
