import test_tabs { BrowserTab }
import server/scenarios { anonymous, checkpoint }
import ./helpers/accounts { expect_no_account, id_of, invited, mailed_code, signed_in }
import ./main { play }
import ./people
import ./reset

test "an admin invites someone as a manager, demotes them, and disables them"
    with scenarios, test_tabs {
  play(() => {
    (office, since) = (signed_in("admin").open_tab("/account"), checkpoint())
    office.click("People")
    office.type("Their name", "ann")
    office.type("Their email", "ann@example.com")
    office.type("Their role", "manager")
    office.click("Invite")
    anonymous().send(Server.reset.set_password(mailed_code("ann", since), "a-password"))

    ann = signed_in("ann")
    expect ann.send(Server.people.list()).size == 2
    office.click("Make ann@example.com trainee")
    expect ann.send(Server.people.list()) fails e and e.kind is :forbidden
    office.click("Disable ann@example.com")
    expect ann.send(Server.people.list()) fails e and e.kind is :signed_out
  })
}

test "a withdrawn invitation lets nobody in, even once its address is invited again"
    with scenarios, test_tabs {
  play(() => {
    manager = invited("ann", :manager)
    office = manager.open_tab("/people")
    old_code = invite_bo(office)
    office.click("Delete bo@example.com")
    expect not office.screen().contains("bo@example.com")
    expect anonymous().send(Server.reset.set_password(old_code, "a-password")) fails e
      and e.kind is :invalid
    expect_no_account("bo")

    new_code = invite_bo(office)
    expect anonymous().send(Server.reset.set_password(old_code, "a-password")) fails e
      and e.kind is :invalid
    anonymous().send(Server.reset.set_password(new_code, "a-password"))
    expect signed_in("bo").send(Server.account.my_name()) == "Bo"
  })
}

test "someone who was disabled before they accepted gets in by being invited again"
    with scenarios, test_tabs {
  play(() => {
    admin = signed_in("admin")
    office = admin.open_tab("/people")
    _ = invite_bo(office)
    for is_disabled in [true, false] {
      admin.send(Server.people.set_disabled(id_of(admin, "bo"), is_disabled))
    }

    anonymous().send(Server.reset.set_password(invite_bo(office), "a-password"))
    expect signed_in("bo").send(Server.account.my_name()) == "Bo"
  })
}

// Returns the code in his link.
fn invite_bo(office: BrowserTab) -> Text {
  since = checkpoint()
  office.type("Their name", "Bo")
  office.type("Their email", "bo@example.com")
  office.click("Invite")
  expect office.screen().contains("Bo (bo@example.com)")
  mailed_code("bo", since)
}

test "a manager can't give a role, or change their equals or an admin" with scenarios {
  play(() => {
    (ann, _) = (invited("ann", :manager), invited("bo", :manager))
    inviting = Server.people.invite("cy", "cy@example.com", :manager)
    expect ann.send(inviting) fails e and e.kind is :forbidden
    for person in ann.send(Server.people.list()) {
      expect ann.send(Server.people.set_disabled(person.id, true)) fails e and e.kind is :forbidden
    }
  })
}

test "an admin can disable another, even the first, but not themselves" with scenarios {
  play(() => {
    (ann, first) = (invited("ann", :admin), signed_in("admin"))
    ann.send(Server.people.set_disabled(id_of(ann, "admin"), true))
    expect first.send(Server.people.list()) fails e and e.kind is :signed_out
    ann_id = id_of(ann, "ann")
    expect ann.send(Server.people.set_disabled(ann_id, true)) fails e and e.kind is :forbidden
  })
}
