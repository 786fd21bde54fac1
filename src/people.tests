import test_tabs
import server/scenarios { anonymous, checkpoint }
import ./account
import ./actions { invited, joined, mailed_code, signed_in }
import ./club { club }
import ./main { admin_settings, play, play_with }
import ./people
import ./readings { id_by_email }
import ./reset

test "an admin invites a moderator, demotes them, and disables them" with scenarios, test_tabs {
  play(() => {
    (office, since) = (signed_in("admin").open_tab("/"), checkpoint())
    office.click("Admin")
    office.click("People")
    office.type("Their name", "ann")
    office.type("Their email", "ann@example.com")
    office.type("Their role", "moderator")
    office.click("Invite")
    anonymous().send(Server.reset.set_password(mailed_code("ann", since), "a-password"))

    ann = signed_in("ann")
    expect ann.send(Server.people.list()).size == 2
    office.click("Make ann@example.com member")
    expect ann.send(Server.people.list()) fails e and e.kind is :forbidden
    office.click("Disable ann@example.com")
    expect ann.send(Server.people.list()) fails e and e.kind is :signed_out
  })
}

test "a moderator can't give a role, or change their equals or an admin" with scenarios {
  play(() => {
    ((ann, _), _) = (invited("ann", :moderator), invited("bo", :moderator))
    inviting = Server.people.invite("cy", "cy@example.com", :moderator)
    expect ann.send(inviting) fails e and e.kind is :forbidden
    for person in ann.send(Server.people.list()) {
      expect ann.send(Server.people.set_disabled(person.id, true)) fails e and e.kind is :forbidden
    }
  })
}

test "an admin can disable another, even the first, but not themselves" with scenarios {
  play(() => {
    ((ann, ann_id), first) = (invited("ann", :admin), signed_in("admin"))
    ann.send(Server.people.set_disabled(id_by_email(ann, "admin"), true))
    expect first.send(Server.people.list()) fails e and e.kind is :signed_out
    expect ann.send(Server.people.set_disabled(ann_id, true)) fails e and e.kind is :forbidden
  })
}

test "nobody is invited under another account's name" with scenarios {
  play(() => {
    (admin, since) = (club().admin, checkpoint())
    expect admin.send(Server.people.invite(" BO ", "di@example.com", :member)) fails e
      and e.field == "name"
      and e.message == "Someone already has that name. Choose another."
    scenarios.wait(1m)
    expect admin.send(Server.people.list()).size == 4
    expect since.outgoing_calls("MAIL di@example.com").is_empty()
  })
}

test "inviting someone who has joined doesn't rename them" with scenarios {
  play(() => {
    it = club()
    expect it.admin.send(Server.people.invite("Zed", "ann@example.com", :member)) fails _
    expect it.ann.send(Server.account.my_name()) == "Ann"
  })
}

test "an invitation holds its name, and can be sent again under it" with scenarios {
  play(() => {
    admin = signed_in("admin")
    admin.send(Server.people.invite("Di", "di@example.com", :member))
    admin.send(Server.people.invite("Di", "di@example.com", :member))
    expect admin.send(Server.people.invite("Admin", "di@example.com", :member)) fails _

    namesake = Server.people.invite("Di", "other@example.com", :member)
    expect admin.send(namesake) fails _
    admin.send(Server.people.withdraw(id_by_email(admin, "di")))
    admin.send(namesake)
    expect admin.send(Server.people.list()).map(it => it.name).sorted() == ["Admin", "Di"]
  })
}

test "an admin who is added by the settings isn't refused, and both namesakes carry on"
    with scenarios {
  play_with([], () => {
    _ = joined("eve", shown_as: "Admin")
    for _ in 0..2 {
      scenarios.kill()
      scenarios.start(admin_settings)
      for name in ["admin", "eve"] {
        expect signed_in(name).send(Server.account.my_name()) == "Admin"
      }
    }
  })
}
