import test_tabs { open_tab }
import server/scenarios { TestClient, anonymous, checkpoint }
import ./account { address, mailed_code, sign_in_by_form, signed_in }
import ./main { play }
import ./people
import ./reset
import ./roles { Role }

// Returns someone whom the admin has invited, and their account's id. Their address is made from
// `name`, and others know them by that too, unless they have an `alias`.
pub fn invited(name: Str, role: Role = :member, alias: Str? = none) -> (TestClient, Text) {
  (admin, since) = (signed_in("admin"), checkpoint())
  admin.send(Server.people.invite(alias else name, address(name), role))
  anonymous().send(Server.reset.set_password(mailed_code(name, since), "a-password"))
  (signed_in(name), id_of(admin, name))
}

fn id_of(staff: TestClient, name: Str) -> Text {
  everyone = staff.send(Server.people.list())
  copy (everyone.first_where(it => it.email == address(name)) else panic("not listed")).id
}

test "an admin invites someone as staff, demotes them, and disables them"
    with scenarios, test_tabs {
  play(() => {
    (office, since) = (signed_in("admin").open_tab("/account"), checkpoint())
    office.click("People")
    office.type("Their name", "ann")
    office.type("Their email", "ann@example.com")
    office.type("Their role", "staff")
    office.click("Invite")
    anonymous().send(Server.reset.set_password(mailed_code("ann", since), "a-password"))

    ann = signed_in("ann")
    expect ann.send(Server.people.list()).size == 2
    office.click("Make ann@example.com member")
    expect ann.send(Server.people.list()) fails e and e.kind is :forbidden
    office.click("Disable ann@example.com")
    expect ann.send(Server.people.list()) fails e and e.kind is :signed_out
  })
}

test "a deleted invitation's link never works, even once its address is invited again"
    with scenarios, test_tabs {
  play(() => {
    (admin, refusal) = (signed_in("admin"), "This link has been used or has expired.")
    (inviting, before_first) = (Server.people.invite("Nia", address("Nia"), :member), checkpoint())
    admin.send(inviting)
    first = Server.reset.set_password(mailed_code("Nia", before_first), "a-password")
    office = admin.open_tab("/people")
    office.click("Delete nia@example.com")
    expect not office.screen().contains("nia@example.com")
    expect anonymous().send(first) fails e and e.message == refusal

    before_second = checkpoint()
    admin.send(inviting)
    tab = open_tab("/reset#{mailed_code("Nia", before_second)}", browser: "Nia's")
    expect anonymous().send(first) fails e and e.message == refusal
    tab.type("Password", "her-password")
    tab.click("Set password")
    tab.click("Sign in with it")
    sign_in_by_form(tab, "nia", "her-password")
    expect tab.is_visible("Sign out")
  })
}

test "staff can't give a role, or change their equals or an admin" with scenarios {
  play(() => {
    ((ann, _), _) = (invited("ann", :staff), invited("bo", :staff))
    inviting = Server.people.invite("cy", "cy@example.com", :staff)
    expect ann.send(inviting) fails e and e.kind is :forbidden
    for person in ann.send(Server.people.list()) {
      expect ann.send(Server.people.set_disabled(person.id, true)) fails e and e.kind is :forbidden
    }
  })
}

test "an admin can disable another, even the first, but not themselves" with scenarios {
  play(() => {
    ((ann, ann_id), first) = (invited("ann", :admin), signed_in("admin"))
    ann.send(Server.people.set_disabled(id_of(ann, "admin"), true))
    expect first.send(Server.people.list()) fails e and e.kind is :signed_out
    expect ann.send(Server.people.set_disabled(ann_id, true)) fails e and e.kind is :forbidden
  })
}
