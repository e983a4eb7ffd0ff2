import test_tabs { open_tab }
import server/scenarios { checkpoint }
import ./helpers/accounts { accept, id_of, invited, signed_in }
import ./helpers/mailbox { mailed_code }
import ./helpers/set_up { invite, overview_of, sam_and_cleo }
import ./main { play }
import ./people

test "an admin invites someone as staff, demotes them, and disables them"
    with scenarios, test_tabs {
  play(() => {
    (office, since) = (signed_in("admin").open_tab("/account"), checkpoint())
    office.click("People")
    office.click("Invite someone")
    office.type("Their name", "ann")
    office.type("Their email", "ann@example.com")
    office.type("Their role", "staff")
    office.click("Invite")
    accept(mailed_code("ann", since))

    ann = signed_in("ann")
    expect ann.send(Server.people.list()).size == 2
    for label in ["Change ann@example.com", "Make client"] { office.click(label) }
    expect ann.send(Server.people.list()) fails e and e.kind is :forbidden
    for label in ["Change ann@example.com", "Disable"] { office.click(label) }
    expect ann.send(Server.people.list()) fails e and e.kind is :signed_out
  })
}

test "staff can't give a role, or change their equals or an admin" with scenarios {
  play(() => {
    (ann, _) = (invited("ann", :staff), invited("bo", :staff))
    inviting = Server.people.invite("cy", "cy@example.com", :staff)
    expect ann.send(inviting) fails e and e.kind is :forbidden
    for person in ann.send(Server.people.list()) {
      expect ann.send(Server.people.set_disabled(person.id, true)) fails e and e.kind is :forbidden
    }
  })
}

test "an admin can disable another, even the first, but not themselves" with scenarios {
  play(() => {
    (ann, first) = (invited("ann", :admin), signed_in("admin"))
    ann.send(Server.people.set_disabled(id_of(ann, "admin"), true))
    expect first.send(Server.people.list()) fails e and e.kind is :signed_out
    expect ann.send(Server.people.set_disabled(id_of(ann, "ann"), true)) fails e
      and e.kind is :forbidden
  })
}

test "staff withdraw an invitation, but only one that hasn't been accepted"
    with scenarios, test_tabs {
  play(() => {
    (sam, _, id) = sam_and_cleo()
    code = invite(sam, id, "ivy")
    tab = sam.open_tab("/people")
    expect tab.is_visible("ivy@example.com")
    for label in ["Change ivy@example.com", "Withdraw invitation"] { tab.click(label) }
    expect not tab.is_visible("ivy@example.com")
    expect overview_of(sam, id).contacts.map(it => it.name) == ["cleo"]
    expect accept(code) fails e and e.message == "This link has been used or has expired."

    tab.click("Change cleo@example.com")
    expect tab.is_visible("Disable") and not tab.is_visible("Withdraw invitation")
  })
}
