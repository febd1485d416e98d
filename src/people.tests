import test_tabs { css, open_tab }
import server/scenarios { TestClient, anonymous, checkpoint, wait }
import ./account { mailed_code, signed_in }
import ./main { play }
import ./people
import ./reset
import ./roles { Role }

// Returns someone whom the officer has invited, and their account's id.
pub fn invited(name: Str, role: Role = :outreach) -> (TestClient, Text) {
  (admin, since) = (signed_in("admin"), checkpoint())
  admin.send(Server.people.invite(name, "{name}@example.com", role))
  anonymous().send(Server.reset.set_password(mailed_code(name, since), "a-password"))
  (signed_in(name), id_of(admin, name))
}

fn id_of(staff: TestClient, name: Str) -> Text {
  everyone = staff.send(Server.people.list())
  copy (everyone.first_where(it => it.email == "{name}@example.com") else panic("not listed")).id
}

test "an officer invites another, demotes them, and disables them" with scenarios, test_tabs {
  play(() => {
    (office, since) = (signed_in("admin").open_tab("/account"), checkpoint())
    office.click("Staff")
    office.type("Their name", "ann")
    office.type("Their email", "ann@example.com")
    office.type("Their role", "officer")
    office.click("Invite")
    anonymous().send(Server.reset.set_password(mailed_code("ann", since), "a-password"))

    ann = signed_in("ann")
    expect ann.send(Server.people.list()).size == 2
    office.click("Make ann@example.com outreach staff")
    expect ann.send(Server.people.list()) fails e and e.kind is :forbidden
    office.click("Disable ann@example.com")
    expect ann.send(Server.people.list()) fails e and e.kind is :signed_out
  })
}

test "outreach staff can't invite anyone, give a role or disable an account" with scenarios {
  play(() => {
    ((ann, ann_id), (_, bo_id)) = (invited("ann"), invited("bo"))
    inviting = Server.people.invite("cy", "cy@example.com", :outreach)
    expect ann.send(inviting) fails e and e.kind is :forbidden
    expect ann.send(Server.people.set_role(ann_id, :officer)) fails e and e.kind is :forbidden
    expect ann.send(Server.people.set_disabled(bo_id, true)) fails e and e.kind is :forbidden
  })
}

test "an officer can disable another, even the first, but not themselves" with scenarios {
  play(() => {
    ((ann, ann_id), first) = (invited("ann", :officer), signed_in("admin"))
    ann.send(Server.people.set_disabled(id_of(ann, "admin"), true))
    expect first.send(Server.people.list()) fails e and e.kind is :signed_out
    expect ann.send(Server.people.set_disabled(ann_id, true)) fails e and e.kind is :forbidden
  })
}

// ## A former officer's invitations

// Returns the code in their link.
fn send_invitation(officer: TestClient, name: Str, role: Role) -> Text {
  since = checkpoint()
  officer.send(Server.people.invite(name, "{name}@example.com", role))
  mailed_code(name, since)
}

fn joins(code: Str) -> Bool {
  anonymous().send(Server.reset.set_password(code, "a-password")) catch e {
    expect e.code == "bad-link"
    return false
  }

  true
}

fn staff_names(officer: TestClient) -> List<Text> {
  officer.send(Server.people.list()).map(it => it.name)
}

test "disabling or demoting an officer deletes the invitations that they sent last"
    with scenarios, test_tabs {
  set_time_limit(2m)
  (dismissal, return_to_office) = each(
    ("Disable pat@example.com", "Enable pat@example.com"),
    ("Make pat@example.com outreach staff", "Make pat@example.com land officer"),
  )
  role = each(Role.all)
  play(() => {
    (admin, (pat, _)) = (signed_in("admin"), invited("pat", :officer))
    expect joins(send_invitation(pat, "kim", role))
    lees = send_invitation(pat, "lee", role)
    _ = send_invitation(pat, "max", role)
    maxs = send_invitation(admin, "max", role)

    tab = admin.open_tab("/staff")
    tab.click(dismissal)
    expect staff_names(admin) == ["Land officer", "pat", "kim", "max"]
    expect not tab.has_text(css("main"), "lee@example.com")
    expect signed_in("kim").send(Server.account.me()).name == "kim"
    expect joins(maxs) and not joins(lees)

    tab.click(return_to_office)
    wait(11m)  // A second link is never sent sooner.
    since = checkpoint()
    anonymous().send(Server.reset.send_link("lee@example.com"))
    wait(1m)
    expect since.outgoing_calls("MAIL").is_empty() and not joins(lees)
    expect staff_names(admin) == ["Land officer", "pat", "kim", "max"]
    expect joins(send_invitation(admin, "lee", role)) and not joins(lees)
  })
}
