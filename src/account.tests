import tasks
import test_tabs { BrowserTab, css, open_tab }
import server/scenarios { TestClient, anonymous, becomes_true, kill, start }
import ./helpers {
  authors, become, close_as, day, dee_and_ben, grazing, invited, lease_among, mailed_code, own_name,
  sign, sign_in_by_form, signed_in,
}
import ./leases
import ./main { play }
import ./owners { Card }
import ./people
import ./timeline
import ./reset

test "signing in takes the right password, which its owner can change" with scenarios, test_tabs {
  play(() => {
    (_, tab) = (invited("ann"), open_tab("/"))
    sign_in_by_form(tab, "ann", "a-wrong-one")
    expect tab.is_visible("Those details don't match an account.")
    sign_in_by_form(tab, "ann", "a-password")
    tab.visit("/account")
    tab.type("Current password", "a-password")
    tab.type("New password", "another-password")
    tab.click("Change password")
    expect tab.is_visible("Your password has been changed.")
  })
}

// ## Changing one's own name

fn save_name(tab: BrowserTab, name: Str) {
  tab.type("Your name", name)
  tab.click("Change name")
}

fn name_at_top(tab: BrowserTab) -> Text { tab.texts(css("header [href='/account']"))[0] }

fn staff(officer: TestClient) -> List<Text> {
  officer.send(Server.people.list()).map(it => "{it.name} {it.email} {it.role.name}")
}

const confirmation = "Your name has been changed."

test "a new name shows at once, and is on what's then recorded and approved"
    with scenarios, test_tabs {
  play(() => {
    tab = signed_in("admin").open_tab("/account")
    expect tab.value("Your name") == "Land officer" and not tab.is_visible(confirmation)
    save_name(tab, "Mary Elk")
    expect tab.is_visible(confirmation) and name_at_top(tab) == "Mary Elk"
    expect tab.value("Your name") == "Mary Elk"
    tab.click("Staff")
    expect tab.has_text(css("main li"), "Mary Elk (admin@example.com)")

    lease = lease_among(dee_and_ben)
    sign(lease, "Dee", on: "2026-12-01")
    close_as(lease, :approved)
    tab.visit("/leases/{lease.id}?tab=history")
    expect authors(tab) == ["Mary Elk", "Mary Elk", "Mary Elk"]
    tab.visit("/leases/{lease.id}/record")
    expect tab.has_text(css(".approval"), "Approved by Mary Elk on")
  })
}

test "outreach staff correct their name, and keep their address, password and role"
    with scenarios, test_tabs {
  play(() => {
    lease = lease_among(dee_and_ben)
    sign(lease, "Dee", on: "2026-12-01")
    since = scenarios.checkpoint()
    lease.officer.send(Server.people.invite("Rya Walker", "ray@example.com", :outreach))
    anonymous().send(Server.reset.set_password(mailed_code("ray", since), "a-password"))
    (office, tab) = (lease.officer.open_tab("/staff"), open_tab("/account"))
    sign_in_by_form(tab, "ray", "a-password")
    save_name(tab, "Ray Walker")
    tab.reload()
    expect name_at_top(tab) == "Ray Walker"
    expect becomes_true(15s, () => office.has_text(css("main"), "Ray Walker (ray@example.com)"))
    expect staff(lease.officer)
      == ["Land officer admin@example.com officer", "Ray Walker ray@example.com outreach"]

    tab.click("Sign out")
    sign_in_by_form(tab, "ray", "a-password")
    tab.visit("/leases/{lease.id}")
    tab.click("Record for Ben")
    tab.click("Reached, no new answer")
    tab.click("Save")
    tab.click("History")
    expect authors(tab) == ["Ray Walker", "Land officer", "Land officer"]
    proposing = Server.leases.propose(lease.tract_id, grazing(), day("2027-02-01"))
    expect signed_in("ray").send(proposing) fails e and e.kind is :forbidden
  })
}

test "a name that's blank or too long is refused, and any other is kept as typed"
    with scenarios, test_tabs {
  play(() => {
    officer = signed_in("admin")
    tab = officer.open_tab("/account")
    for refused in ["", "   ", "x".repeat(101)] {
      save_name(tab, refused)
      expect tab.texts(css(".field-error")) == ["Enter a name of up to 100 characters."]
      expect own_name(officer) == "Land officer" and not tab.is_visible(confirmation)
    }

    save_name(tab, "Land officer")
    expect tab.count(css(".field-error")) == 0 and not tab.is_visible(confirmation)
    expect own_name(officer) == "Land officer"
    for accepted in ["x".repeat(100), "ë".repeat(100), "Zoë O'Neil, Jr."] {
      save_name(tab, accepted)
      expect tab.is_visible(confirmation) and name_at_top(tab) == accepted
      expect own_name(officer) == accepted
    }

    save_name(tab, " ")
    expect not tab.is_visible(confirmation)
  })
}

test "the longest name stays on the record, and leaves room for Sign out"
    with scenarios, test_tabs {
  play(() => {
    lease = lease_among(dee_and_ben)
    sign(lease, "Dee", on: "2026-12-01")
    become(lease.officer, "W".repeat(100))
    close_as(lease, :approved)
    tab = lease.officer.open_tab("/leases/{lease.id}/record")
    for width in [1280, 1000, 800, 390] {
      tab.resize(width, 800)
      button = tab.bounding_box("Sign out")
      expect button.x + button.width <= F64(width)
        and not tab.overflows_horizontally(css(".record"))
    }
  })
}

test "the server refuses such a name too, whatever the page does" with scenarios {
  play(() => {
    officer = signed_in("admin")
    for (name, status) in [("", 400), ("   ", 400), ("x".repeat(101), 400), ("Mary", 200)] {
      expect own_name(officer) == "Land officer"
      body = `{"change": {"was": "Land officer", "now": "NAME"}}`.replace("NAME", name)
      expect officer.post("/_calls/account/change_name", body).status() == status
    }
  })
}

test "the first officer's new name lasts through a restart" with scenarios {
  play(() => {
    become(signed_in("admin"), "Mary Elk")
    kill()
    start([])
    expect staff(signed_in("admin")) == ["Mary Elk admin@example.com officer"]
  })
}

test "nobody changes a colleague's name, and nor does a visitor or someone who is disabled"
    with scenarios, test_tabs {
  play(() => {
    (officer, (ray, ray_id)) = (signed_in("admin"), invited("ray"))
    become(ray, "Ray Walker")
    (renaming_ray, renaming_officer) = (
      Server.account.change_name(Edit.of("Ray Walker", "Roy")),
      Server.account.change_name(Edit.of("Land officer", "Roy")),
    )
    expect officer.send(renaming_ray) fails e and e.code == "changed_elsewhere"
    expect ray.send(renaming_officer) fails e and e.code == "changed_elsewhere"
    expect anonymous().send(renaming_ray) fails e and e.kind is :signed_out
    inviting = Server.people.invite("Roy", each("ray@example.com", "RAY@example.com"), :officer)
    expect officer.send(inviting) fails e and e.code == "taken"

    tab = ray.open_tab("/account")
    tab.type("Your name", "Roy")
    tab.set_network(:late_request(2s))
    tab.click("Change name")
    officer.send(Server.people.set_disabled(ray_id, true))
    expect becomes_true(15s, () => tab.is_visible("Your session has ended."))
    expect ray.send(renaming_ray) fails e and e.kind is :signed_out
    expect officer.send(inviting) fails e and e.code == "taken"
    expect staff(officer)
      == ["Land officer admin@example.com officer", "Ray Walker ray@example.com outreach"]
  })
}

test "taking an owner's name leaves their card alone" with scenarios, test_tabs {
  play(() => {
    officer = signed_in("admin")
    id = officer.send(Server.owners.add(Card { name: "Ada Martin" }))
    become(officer, "Ada Martin")
    expect own_name(officer) == "Ada Martin"
    expect officer.send(Server.owners.one(id)) == Card { name: "Ada Martin" }
    expect officer.send(Server.timeline.renames_of(id)).is_empty()
    expect not officer.open_tab("/owners/{id}").screen().contains("renamed")
  })
}

test "of two changes to one name at once just one is saved, and a colleague's is too"
    with scenarios {
  play(() => {
    (officer, (ray, _)) = (signed_in("admin"), invited("ray"))
    replies = simulate(only: [], () => {
      tasks.map_index(3, i => match i {
        0 => ray.post_call(Server.account.change_name(Edit.of("ray", "Ray")))
        1 => ray.post_call(Server.account.change_name(Edit.of("ray", "Raymond")))
        else => officer.post_call(Server.account.change_name(Edit.of("Land officer", "Mary")))
      })
    })

    expect replies.map(reply => reply.status()).sorted() == [200, 200, 400]
    expect replies.count(reply => reply.contains("changed_elsewhere")) == 1
    expect own_name(ray) == if replies[0].status() == 200 { "Ray" } else { "Raymond" }
    expect own_name(officer) == "Mary"
  })
}
