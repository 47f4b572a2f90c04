import test_tabs
import server/scenarios { TestClient, anonymous, checkpoint }
import ./account { mailed_code, signed_in }
import ./bill_lists
import ./helpers/counties { anns_pipe }
import ./main { play }
import ./offers { agree_to, first_choice }
import ./people
import ./reset
import ./roles { Role }
import ./trench { finish_dig, open_trench }

// Returns someone whom the admin has invited, and their account's id.
pub fn invited(name: Str, role: Role = :homeowner) -> (TestClient, Text) {
  (admin, since) = (signed_in("admin"), checkpoint())
  admin.send(Server.people.invite(name, "{name}@example.com", role))
  anonymous().send(Server.reset.set_password(mailed_code(name, since), "a-password"))
  (signed_in(name), id_of(admin, name))
}

// Has the admin change someone's role, and signs them in again.
pub fn give_role(name: Str, role: Role) -> TestClient {
  admin = signed_in("admin")
  admin.send(Server.people.set_role(id_of(admin, name), role))
  signed_in(name)
}

fn id_of(staff: TestClient, name: Str) -> Text {
  everyone = staff.send(Server.people.list())
  copy (everyone.first_where(it => it.email == "{name}@example.com") else panic("not listed")).id
}

test "an admin invites someone as crew, demotes them, and disables them" with scenarios, test_tabs {
  play(() => {
    (office, since) = (signed_in("admin").open_tab("/account"), checkpoint())
    office.click("People")
    office.click("Invite someone")
    office.type("Their name", "ann")
    office.type("Their email", "ann@example.com")
    office.type("Their role", "crew")
    office.click("Invite")
    anonymous().send(Server.reset.set_password(mailed_code("ann", since), "a-password"))

    ann = signed_in("ann")
    expect ann.send(Server.people.list()).size == 2
    office.click("Change ann@example.com")
    office.click("Make homeowner")
    expect ann.send(Server.people.list()) fails e and e.kind is :forbidden
    office.click("Change ann@example.com")
    office.click("Disable")
    expect ann.send(Server.people.list()) fails e and e.kind is :signed_out
  })
}

test "inviting someone again corrects their name, and keeps their address" with scenarios {
  play(() => {
    signed_in("admin").send(Server.people.invite("Anne", "ann@example.com", :homeowner))
    me = invited("ann").0.send(Server.account.me())
    expect me.name == "ann" and me.email == "ann@example.com"
  })
}

test "the crew can't give a role, or change their equals or an admin" with scenarios {
  play(() => {
    ((ann, _), _) = (invited("ann", :crew), invited("bo", :crew))
    inviting = Server.people.invite("cy", "cy@example.com", :crew)
    expect ann.send(inviting) fails e and e.kind is :forbidden
    for person in ann.send(Server.people.list()) {
      expect ann.send(Server.people.set_disabled(person.id, true)) fails e and e.kind is :forbidden
    }
  })
}

test "an admin can disable another, even the first, but not themselves" with scenarios {
  play(() => {
    ((ann, ann_id), first) = (invited("ann", :admin), signed_in("admin"))
    ann.send(Server.people.set_disabled(id_of(ann, "admin"), true))
    expect first.send(Server.people.list()) fails e and e.kind is :signed_out
    expect ann.send(Server.people.set_disabled(ann_id, true)) fails e and e.kind is :forbidden
  })
}

test "a disabled homeowner's agreement stands, and is dug and billed" with scenarios {
  play(() => {
    ((_, ann, id), (crew, _)) = (anns_pipe(), invited("cruz", :crew))
    agree_to(ann, id)
    signing_in = Server.account.sign_in("ann@example.com", "a-password")
    crew.send(Server.people.set_disabled(id_of(crew, "ann"), true))
    expect anonymous().send(signing_in) fails e and e.message == "That account has been disabled."
    expect first_choice(ann, id) fails e and e.kind is :signed_out
    expect first_choice(crew, id) == :agreed
    open_trench(crew, id)
    finish_dig(crew, id)

    crew.send(Server.people.set_disabled(id_of(crew, "ann"), false))
    expect signed_in("ann").send(Server.bill_lists.mine()).totals.owed == 740
  })
}
