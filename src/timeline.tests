import calls { Edit, Seen }
import test_tabs { BrowserTab, css }
import server/scenarios { kill, start }
import ./closing
import ./helpers {
  add_tract, answer, authors, become, close_as, dee_and_ben, edit_card, edit_tract, five_owners,
  grazing, holding_of, invited, lease_among, open_lease, outlook, page_of, Proposal, propose_on,
  reopen, represent, ruth, sign, signed_in,
}
import ./main { play }
import ./records

test "a lease's history says who recorded what, and what has been set aside"
    with scenarios, test_tabs {
  play(() => {
    (lease, (ray, _)) = (lease_among(five_owners), invited("ray"))
    as_ray = Proposal { ..lease, officer: ray }
    answer(as_ray, "Ada", :agrees, on: "2027-02-20", note: "Signed form is on file.")
    lease.revise(grazing("$20"))
    answer(lease, "Ben", :declines)

    tab = open_lease(lease)
    tab.click("History")
    expect tab.texts(css(".timeline b")) == [
      "Ben: Declined",
      "Version 2 of the terms was issued",
      "Ada: Agreed",
      "Version 1 of the terms was issued",
    ]
    expect tab.texts(css(".timeline .badge")) == ["Set aside with version 1"]
    expect tab.texts(css(".byline"))[2].starts_with("ray · Mar 1, 2027")
    expect tab.is_visible("By phone on Feb 20, 2027") and tab.is_visible("Signed form is on file.")
  })
}

const issued = "Version 1 of the terms was issued"

fn open_history(lease: Proposal) -> BrowserTab {
  lease.officer.open_tab("/leases/{lease.id}?tab=history")
}

test "a consent keeps the name that it was given under, and the rename is shown"
    with scenarios, test_tabs {
  play(() => {
    (first, (pat, _)) =
      (lease_among([("Ada Elk", "2/3"), ("Ben", "1/3")]), invited("pat", :officer))
    sign(first, "Ada Elk", on: "2026-12-01")
    close_as(first, :approved)
    second = propose_on(first.officer, first.tract_id)
    id = holding_of(pat, first.tract_id, "Ada Elk").owner_id
    edit_card(pat, id, card => { card.name = "Ada Martin" })
    edit_card(pat, id, card => { card.contact.phone = "555-0199" })
    kill()
    start([])

    expect page_of(first).summary.ending == :approved and outlook(first) == "2/3 met"
    tab = open_history(first)
    expect tab.texts(css(".timeline b")) == [
      "Ada Elk was renamed Ada Martin",
      "Closed as approved",
      "Ada Elk (now Ada Martin): Agreed in writing",
      issued,
    ]
    byline = tab.texts(css(".byline"))[0]
    expect byline.starts_with("pat · Mar 1, 2027") and byline.contains("9:00")
    expect open_history(second).texts(css(".timeline b")) == [issued]

    tab.visit("/owners/{id}")
    expect tab.texts(css(".timeline b"))
      == ["Grazing: Agreed in writing", "Ada Elk was renamed Ada Martin"]
    expect tab.texts(css(".byline"))[1] == byline
    expect tab.is_visible("Recorded for Ada Elk (now Ada Martin)")
  })
}

type Which = Int where 0 <= it < 2
type Step = contact(owner: Which, lease: Which) | rename(owner: Which, spelling: Which) | revise
type Steps = List<Step> where it.size <= 12

// Gives the reports and the renames, oldest first.
fn names_in(items: [Item]) -> List<Text> {
  items.reversed().filter_map(item => match item.event {
    :renamed(_, was, now) => some("{was} to {now}")
    else => item.owner.map(name => "{name.then}, now {name.today}")
  })
}

// A line of a history. A rename's `text` is complete, and a report's is the name at the time.
data Told { owner: Which, lease: Which, text: Text, is_report: Bool }

test "each report keeps its name, however reports and renames follow each other" (steps: Steps)
    with scenarios {
  set_time_limit(2m)
  check_names(steps)
}

test "an owner is renamed and renamed back, with reports on two leases in between" with scenarios {
  check_names([
    :contact(0, 0), :contact(1, 0), :rename(0, 1), :contact(0, 1), :revise, :contact(0, 0),
    :rename(1, 1), :rename(0, 0), :rename(0, 0), :contact(0, 1), :contact(1, 1), :rename(0, 1),
  ])
}

fn check_names(steps: [Step]) {
  play(() => {
    first = lease_among(five_owners)
    (officer, spellings) = (first.officer, [["Ada", "Ada Elk"], ["Ben", "ben"]])
    both = [copy first, propose_on(officer, first.tract_id)]
    var names: List<Text> = ["Ada", "Ben"], told = List<Told>(), renames = List<(Which, Text)>()
    ids = names.map(name => holding_of(officer, first.tract_id, name).owner_id)
    for i, step in steps {
      match step {
        :contact(owner, lease) => {
          answer(both[lease], names[owner], :spoke)
          told.push(Told { owner, lease, text: names[owner], is_report: true })
        }
        :rename(owner, spelling) => {
          name = spellings[owner][spelling]
          edit_card(officer, ids[owner], card => { card.name = name })
          if name == names[owner] { continue }
          text = "{names[owner]} to {name}"
          renames.push((owner, text))
          for lease in 0..2 {
            if told.any(it => it.owner == owner and it.lease == lease) {
              told.push(Told { owner, lease, text, is_report: false })
            }
          }

          names[owner] = name
        }
        :revise => first.revise(grazing("${i}"))
      }
    }

    for which in 0..2 {
      expect names_in(officer.send(Server.timeline.of_lease(both[which].id)))
        == told.filter(it => it.lease == which).map(it => it.line(names))
      expect names_in(officer.send(Server.timeline.of_owner(ids[which])))
        == told.filter(it => it.owner == which and it.is_report).map(it => it.line(names))
      expect officer.send(Server.timeline.renames_of(ids[which]))
          .reversed()
          .map(it => "{it.was} to {it.now}")
        == renames.filter(it => it.0 == which).map(it => it.1)
    }
  })
}

fn Told.line(self, names: [Text]) -> Text {
  if @is_report { "{@text}, now {names[@owner]}" } else { @text }
}

test "a change to a tract's description shows in the history of each of its leases"
    with scenarios, test_tabs {
  play(() => {
    (officer, (pat, _)) = (signed_in("admin"), invited("pat", :officer))
    creek = add_tract(officer, "Creek", [("Dee", "2/3"), ("Ben", "1/3")])
    edit_tract(officer, creek, parcel => { parcel.location = "NE 1/4 Sec 14" })
    (approved, open) = (propose_on(officer, creek), propose_on(officer, creek))
    for lease in [copy approved, copy open] { sign(lease, "Dee") }
    close_as(approved, :approved)
    elsewhere = lease_among(dee_and_ben, tract: "Butte")
    sign(elsewhere, "Dee", on: "2026-12-01")
    approving = Server.closing.close(Seen.of(page_of(open).revision), :approved)

    for _ in 0..2 {
      edit_tract(pat, creek, parcel => { parcel.location = "NW 1/4 Sec 14" })
    }

    for lease in [copy approved, copy open] {
      tab = open_history(lease)
      expect tab.texts(css(".timeline .change"))
        == ["Legal description: from “NE 1/4 Sec 14” to “NW 1/4 Sec 14”"]
      expect tab.texts(css(".timeline b")).count(it => it == "The tract's details were changed")
        == 1
      expect tab.texts(css(".byline"))[0].starts_with("pat · Mar 1, 2027")
      expect page_of(lease).summary.version == 1 and outlook(lease) == "2/3 met"
    }

    expect open_history(elsewhere).texts(css(".timeline b")) == ["Dee: Agreed in writing", issued]
    expect officer.send(approving) fails e and e.code == "changed_elsewhere"
  })
}

test "the tract's form says when to ask again, and the history has each detail that changed"
    with scenarios, test_tabs {
  play(() => {
    lease = lease_among(dee_and_ben)
    sign(lease, "Dee", on: "2026-12-01")
    tab = lease.officer.open_tab("/tracts/{lease.tract_id}")
    tab.click("Edit tract")
    expect tab.has_text(css("dialog"), "its owners must be asked again, by a change of terms")
    tab.type("Name or number", "Butte")
    tab.type("Size in acres", "79.501")
    tab.click("Save")
    edit_tract(lease.officer, lease.tract_id, parcel => { parcel.acres = 79.502 })
    later = propose_on(lease.officer, lease.tract_id)

    expect open_history(lease).texts(css(".timeline .change")) == [
      "Size: from “79.501 acres” to “79.502 acres”",
      "Name or number: from “Creek” to “Butte”",
      "Size: from blank to “79.501 acres”",
    ]
    expect open_history(later).texts(css(".timeline b")) == [issued]
  })
}

// ## Staff who change their name

test "what was recorded or approved keeps the name that its author had then"
    with scenarios, test_tabs {
  play(() => {
    lease = lease_among(dee_and_ben)
    sign(lease, "Dee", on: "2026-12-01")
    (officer, dee) = (lease.officer, holding_of(lease.officer, lease.tract_id, "Dee").owner_id)
    close_as(lease, :approved)
    record = officer.send(Server.records.of_lease(lease.id))
    become(officer, "Mary Elk")
    edit_card(officer, dee, card => { card.name = "Dee Fox" })
    represent(lease, "Dee Fox", ruth(), "2026-12-20")
    become(officer, "Mary Martin")
    kill()
    start([])

    (first, second) = ("Land officer (now Mary Martin)", "Mary Elk (now Mary Martin)")
    expect authors(open_history(lease)) == [second, first, first, first]
    expect authors(officer.open_tab("/owners/{dee}")).sorted() == [first, second, second]
    expect officer.send(Server.records.of_lease(lease.id)) == record
    expect record?.approver?.name == "Land officer"

    reopen(lease)
    close_as(lease, :approved)
    expect officer.send(Server.records.of_lease(lease.id))?.approver?.name == "Mary Martin"
  })
}

type Turn = call(clerk: Which) | change_name(clerk: Which, name: Which)
type Turns = List<Turn> where it.size <= 12

// Both choose from the same two names, so they take each other's, and go back to their own.
fn check_authors(turns: [Turn]) {
  play(() => {
    (lease, choices) = (lease_among(five_owners), ["Land officer", "ray"])
    clerks = [lease.officer, invited("ray").0]
    var names: List<Which> = [0, 1], written: List<(Which, Which)> = [(0, 0)]
    for turn in turns {
      match turn {
        :call(clerk) => {
          answer(Proposal { ..lease, officer: clerks[clerk] }, "Ada", :spoke)
          written.push((clerk, names[clerk]))
        }
        :change_name(clerk, name) => {
          become(clerks[clerk], choices[name])
          names[clerk] = name
        }
      }
    }

    expected = written.map(((clerk, name)) => {
      if name == names[clerk] {
        "{choices[name]}"
      } else {
        "{choices[name]} (now {choices[names[clerk]]})"
      }
    })

    expect lease.officer.send(Server.timeline.of_lease(lease.id)).reversed().map(it => it.author)
      == expected
  })
}

test "each entry keeps its author's name, however they and changes of name follow each other" (
  turns: Turns,
) with scenarios {
  set_time_limit(2m)
  check_authors(turns)
}

test "taking a colleague's name and giving it back passes no entry off as theirs" with scenarios {
  check_authors([
    :call(1), :change_name(1, 0), :call(1), :call(0), :change_name(1, 0), :change_name(1, 1),
    :call(1),
  ])
}
