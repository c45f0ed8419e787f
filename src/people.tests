import json
import test_tabs { css, open_tab }
import server/scenarios { anonymous, becomes_true, checkpoint }
import ./account
import ./main { play }
import ./people
import ./reset
import ./roles { Role }
import ./board
import ./scenes/users { id_of, invited, join_by_form, joined, mailed_code, signed_in }

test "an admin invites someone as a manager, demotes them, and disables them"
    with scenarios, test_tabs {
  play(() => {
    (office, since) = (signed_in("admin").open_tab("/account"), checkpoint())
    office.click("People")
    office.type("Their name", "ann")
    office.type("Their email", "ann@example.com")
    office.type("Their role", "manager")
    office.click("Invite")
    anonymous().send(Server.reset.set_password(mailed_code("ann", since), "a-password"))

    ann = signed_in("ann")
    expect ann.send(Server.people.list()).size == 2
    office.click("Change ann@example.com")
    office.click("Make worker")
    expect ann.send(Server.people.list()) fails e and e.kind is :forbidden
    office.click("Change ann@example.com")
    office.click("Disable")
    office.click("Disable account")
    expect ann.send(Server.people.list()) fails e and e.kind is :signed_out
  })
}

test "a manager can't give a role, or change their equals or an admin" with scenarios {
  play(() => {
    ((ann, _), _) = (invited("ann", :manager), invited("bo", :manager))
    inviting = Server.people.invite("cy", "cy@example.com", :manager)
    expect ann.send(inviting) fails e and e.kind is :forbidden
    for person in ann.send(Server.people.list()) {
      expect ann.send(Server.people.set_disabled(person.id, true)) fails e and e.kind is :forbidden
    }
  })
}

test "a manager can't change a worker's role, even to a lower one" with scenarios {
  play(() => {
    ((mia, _), (_, bo_id)) = (invited("mia", :manager), invited("bo"))
    expect mia.send(Server.people.set_role(bo_id, each(Role.newcomer, Role.manager))) fails e
      and e.kind is :forbidden
  })
}

test "an admin can disable another, even the first, but not themselves" with scenarios {
  play(() => {
    ((ann, ann_id), first) = (invited("ann", :admin), signed_in("admin"))
    ann.send(Server.people.set_disabled(id_of(ann, "admin"), true))
    expect first.send(Server.people.list()) fails e and e.kind is :signed_out
    expect ann.send(Server.people.set_disabled(ann_id, true)) fails e and e.kind is :forbidden
  })
}

test "a newcomer sees the board once a manager lets them in" with scenarios, test_tabs {
  play(() => {
    newcomer = open_tab("/")
    join_by_form(newcomer, "bo")
    expect newcomer.is_visible("You're nearly in")
    invited("mia", :manager).0.open_tab("/people").click("Let bo@example.com in")
    expect becomes_true(15s, () => newcomer.is_visible("Shift board"))
  })
}

test "only a manager lets people in, and that never demotes anyone" with scenarios {
  play(() => {
    (admin, bo, (ann, _)) = (signed_in("admin"), joined("bo"), invited("ann"))
    letting_in = Server.people.let_in(id_of(admin, "bo"))
    expect bo.send(letting_in) fails e and e.kind is :forbidden
    expect ann.send(letting_in) fails e and e.kind is :forbidden
    expect bo.send(Server.board.upcoming()) fails e and e.kind is :forbidden

    (mia, mia_id) = invited("mia", :manager)
    admin.send(Server.people.let_in(mia_id))
    expect mia.send(Server.account.is_manager())
  })
}

// The page's own types would stop a bad name, so this calls the server directly.
test "a name has to be on one line, on joining and on being invited" with scenarios {
  play(() => {
    (name, status) = each(("Bar\nStay home", 400), ("Zoë O'Neil", 200))
    joining = json.fill(`{"name": ?, "email": "zoe@example.com", "password": "a-password"}`, name)
    expect anonymous().post("/_calls/account/join", joining).status() == status
    inviting = json.fill(`{"name": ?, "email": "zo@example.com", "role": "worker"}`, name)
    expect signed_in("admin").post("/_calls/people/invite", inviting).status() == status
  })
}

test "People numbers everyone who is named You, whatever their capitals" with scenarios, test_tabs {
  play(() => {
    (mia, _) = invited("Mia", :manager)
    mia.send(Server.people.invite("You", "yu@example.com", :worker))
    mia.send(Server.people.invite("YOU", "yoo@example.com", :worker))
    expect mia.open_tab("/people").texts(css("tbody tr > :first-child"))
      == ["Admin", "Mia", "You #1", "YOU #2"]
  })
}
