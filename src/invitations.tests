// What becomes of a manager's invitations when they're disabled or demoted.
import calls { ExportCall }
import server/scenarios { TestClient, anonymous, checkpoint, kill, start }
import ../share/roles { Role }
import ./account { mailed_code, signed_in }
import ./main { play }
import ./people { invited }
import ./reset

// Returns the code in their link.
fn invite(sender: TestClient, name: Str, role: Role) -> Text {
  since = checkpoint()
  sender.send(Server.people.invite(name, "{name}@example.com", role))
  mailed_code(name, since)
}

// Uses a link, and says whether it worked.
pub fn joins(code: Str) -> Bool {
  anonymous().post_call(Server.reset.set_password(code, "a-password")).status() < 300
}

pub fn names_listed(manager: TestClient) -> List<Text> {
  manager.send(Server.people.list()).map(it => it.name)
}

type Removal = disable | demote

fn Removal.call(self, id: Str) -> ExportCall<()> {
  match self {
    :disable => Server.people.set_disabled(id, true)
    :demote => Server.people.set_role(id, :observer)
  }
}

fn Removal.undoing(self, id: Str) -> ExportCall<()> {
  match self {
    :disable => Server.people.set_disabled(id, false)
    :demote => Server.people.set_role(id, :manager)
  }
}

test "a manager's unaccepted invitations go when they do, for good" with scenarios {
  play(() => {
    ((ann, ann_id), first, removal) =
      (invited("ann", :manager), signed_in("manager"), each(Removal.all))
    (bo_code, cy_code) = (invite(ann, "bo", :manager), invite(ann, "cy", :observer))
    _ = invite(ann, "di", :observer)
    expect joins(cy_code)
    di_code = invite(first, "di", :observer)
    kill()
    start([])

    first.send(removal.call(ann_id))
    expect not joins(bo_code)
    expect names_listed(first) == ["Plant manager", "ann", "cy", "di"]
    expect signed_in("cy").send(Server.account.me()).name == "cy" and joins(di_code)

    first.send(removal.undoing(ann_id))
    expect not joins(bo_code) and joins(invite(first, "bo", :manager))
  })
}
