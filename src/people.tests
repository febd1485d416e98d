import random
import tasks
import test_tabs { css }
import server/scenarios { TestClient, anonymous, checkpoint, kill, start, wait }
import ./account
import ./helpers { id_of, invited, mailed_code, signed_in }
import ./main { play }
import ./people
import ./reset
import ./roles { Role }

test "an officer invites another, demotes them, and disables them" with scenarios, test_tabs {
  play(() => {
    (office, since) = (signed_in("admin").open_tab("/account"), checkpoint())
    office.click("Staff")
    office.type("Their name", "ann")
    office.type("Their email", "ann@example.com")
    office.type("Their role", "officer")
    office.click("Invite")
    anonymous().send(Server.reset.set_password(mailed_code("ann", since), "a-password"))

    ann = signed_in("ann")
    expect ann.send(Server.people.list()).size == 2
    office.click("Make ann@example.com outreach staff")
    expect ann.send(Server.people.list()) fails e and e.kind is :forbidden
    office.click("Disable ann@example.com")
    expect ann.send(Server.people.list()) fails e and e.kind is :signed_out
  })
}

test "outreach staff can't invite anyone, give a role or disable an account" with scenarios {
  play(() => {
    ((ann, ann_id), (_, bo_id)) = (invited("ann"), invited("bo"))
    inviting = Server.people.invite("cy", "cy@example.com", :outreach)
    expect ann.send(inviting) fails e and e.kind is :forbidden
    expect ann.send(Server.people.set_role(ann_id, :officer)) fails e and e.kind is :forbidden
    expect ann.send(Server.people.set_disabled(bo_id, true)) fails e and e.kind is :forbidden
  })
}

test "an officer can disable another, even the first, but not themselves" with scenarios {
  play(() => {
    ((ann, ann_id), first) = (invited("ann", :officer), signed_in("admin"))
    ann.send(Server.people.set_disabled(id_of(ann, "admin"), true))
    expect first.send(Server.people.list()) fails e and e.kind is :signed_out
    expect ann.send(Server.people.set_disabled(ann_id, true)) fails e and e.kind is :forbidden
  })
}

test "an officer can still correct the name in an invitation that's unaccepted" with scenarios {
  play(() => {
    admin = signed_in("admin")
    for name in ["Rya", "Ray"] {
      admin.send(Server.people.invite(name, "ray@example.com", :outreach))
    }

    expect staff_names(admin) == ["Land officer", "Ray"]
  })
}

// ## A former officer's invitations

// Returns the code in their link.
fn send_invitation(officer: TestClient, name: Str, role: Role) -> Text {
  since = checkpoint()
  officer.send(Server.people.invite(name, "{name}@example.com", role))
  mailed_code(name, since)
}

fn joins(code: Str) -> Bool {
  anonymous().send(Server.reset.set_password(code, "a-password")) catch e {
    expect e.code == "bad-link"
    return false
  }

  true
}

fn staff_names(officer: TestClient) -> List<Text> {
  officer.send(Server.people.list()).map(it => it.name)
}

test "disabling or demoting an officer deletes the invitations that they sent last"
    with scenarios, test_tabs {
  set_time_limit(2m)
  (dismissal, return_to_office) = each(
    ("Disable pat@example.com", "Enable pat@example.com"),
    ("Make pat@example.com outreach staff", "Make pat@example.com land officer"),
  )
  role = each(Role.all)
  play(() => {
    (admin, (pat, _)) = (signed_in("admin"), invited("pat", :officer))
    expect joins(send_invitation(pat, "kim", role))
    lees = send_invitation(pat, "lee", role)
    _ = send_invitation(pat, "max", role)
    maxs = send_invitation(admin, "max", role)

    tab = admin.open_tab("/staff")
    tab.click(dismissal)
    expect staff_names(admin) == ["Land officer", "pat", "kim", "max"]
    expect not tab.has_text(css("main"), "lee@example.com")
    expect signed_in("kim").send(Server.account.me()).name == "kim"
    expect joins(maxs) and not joins(lees)

    tab.click(return_to_office)
    wait(11m)  // A second link is never sent sooner.
    since = checkpoint()
    anonymous().send(Server.reset.send_link("lee@example.com"))
    wait(1m)
    expect since.outgoing_calls("MAIL").is_empty() and not joins(lees)
    expect staff_names(admin) == ["Land officer", "pat", "kim", "max"]
    expect joins(send_invitation(admin, "lee", role)) and not joins(lees)
  })
}

test "an invitee who was disabled or given another role is deleted too" with scenarios {
  play(() => {
    (admin, (pat, pat_id)) = (signed_in("admin"), invited("pat", :officer))
    for name in ["lee", "max"] { _ = send_invitation(pat, name, :outreach) }
    admin.send(Server.people.set_disabled(id_of(admin, "lee"), true))
    admin.send(Server.people.set_role(id_of(admin, "max"), :officer))
    admin.send(Server.people.set_disabled(pat_id, true))
    expect staff_names(admin) == ["Land officer", "pat"]
  })
}

test "no invitation outlives a dismissal that races with its sending or acceptance" with scenarios {
  set_time_limit(2m)
  play(() => {
    (admin, (pat, pat_id)) = (signed_in("admin"), invited("pat", :officer))
    accepting = Server.reset.set_password(send_invitation(pat, "kim", :officer), "a-password")
    dismissing =
      each(Server.people.set_disabled(pat_id, true), Server.people.set_role(pat_id, :outreach))
    replies = simulate(only: [], () => {
      tasks.map_index(3, i => match i {
        0 => pat.post_call(Server.people.invite("lee", "lee@example.com", :officer))
        1 => anonymous().post_call(accepting)
        else => admin.post_call(dismissing)
      })
    })

    expect replies[2].status() == 200
    expect not admin.send(Server.people.list()).any(it => it.is_invited)
    expect staff_names(admin).has("kim") == (replies[1].status() == 200)
  })
}

const senders: [Str] = ["pat", "sky"]
const guests: [Str] = ["kim", "lee", "max"]

type Sender = Int where 0 <= it < 2
type Guest = Int where 0 <= it < 3

type Step =
  | invite(Sender, Guest, Role)
  | accept(Guest)
  | delete(Guest)
  | set_role(Sender, Role)
  | set_disabled(Sender, Bool)
  | crash

type Steps = List<Step> where it.size <= 16
type Place = outside | invited_by(Sender) | joined

// Takes the steps on the server and in a plain model. Then every link that's left is tried.
fn check_invitations(steps: [Step]) {
  play(() => {
    admin = signed_in("admin")
    ids = senders.map(name => invited(name, :officer).1)
    var is_officer = [true, true], is_enabled = [true, true]
    var places = List.filled(3, Place.outside), codes = List<Text?>.filled(3, none)
    for step in steps + [:accept(0), :accept(1), :accept(2)] {
      match step {
        :invite(sender, guest, role) => {
          if not is_officer[sender] or not is_enabled[sender] or places[guest] is :joined {
            continue
          }

          codes[guest] = send_invitation(signed_in(senders[sender]), guests[guest], role)
          places[guest] = :invited_by(sender)
        }
        :accept(guest) => if codes[guest].take() is some(code) {
          expect joins(code) == (places[guest] is :invited_by(_))
          if places[guest] is :invited_by(_) { places[guest] = :joined }
        }
        :delete(guest) => if places[guest] is :invited_by(_) {
          admin.send(Server.people.withdraw(id_of(admin, guests[guest])))
          places[guest] = :outside
        }
        :set_role(sender, role) => {
          admin.send(Server.people.set_role(ids[sender], role))
          is_officer[sender] = role is :officer
        }
        :set_disabled(sender, is_disabled) => {
          admin.send(Server.people.set_disabled(ids[sender], is_disabled))
          is_enabled[sender] = not is_disabled
        }
        :crash => {
          kill()
          start([])
        }
      }

      listed = staff_names(admin)
      for guest, name in guests {
        if places[guest] is :invited_by(by) and not (is_officer[by] and is_enabled[by]) {
          places[guest] = :outside
        }

        expect listed.has(name) == (places[guest] is not :outside)
      }
    }
  })
}

test "an invitation works just while its last sender has stayed an active officer" (steps: Steps)
    with scenarios {
  set_time_limit(2m)
  check_invitations(steps)
}

// Generated lists seldom send an invitation twice before they dismiss one of its senders.
test "that holds through a long run of invitations too" with scenarios {
  set_time_limit(2m)
  var rng = random.new(u64(each(0..4)))
  var steps = List<Step>()
  for _ in 0..6 {
    for _ in 0..4 {
      steps.push(:invite(rng.below(2), rng.below(3), Role.all[rng.below(2)]))
    }

    sender = rng.below(2)
    steps.push(
      if rng.below(2) == 0 { :set_role(sender, :outreach) } else { :set_disabled(sender, true) }
    )
    for either in 0..2 {
      steps += [:set_role(either, :officer), :set_disabled(either, false)]
    }

    others: [Step] = [:accept(rng.below(3)), :delete(rng.below(3)), :crash]
    steps.push(others[rng.below(3)])
  }

  check_invitations(steps)
}
