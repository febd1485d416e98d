import calls { Edit }
import test_tabs { css }
import server/scenarios { kill, start }
import ./leases { day, last_year, Proposal }
import ./main { play }
import ./owners { Card }
import ./people { invited }
import ./signing { Capacity, lease_among }
import ./state { Contact }
import ./timeline
import ./tracts { holding_of }

with scenarios

fn cal_and_ben() -> Proposal { lease_among([("Cal Elk", "2/3"), ("Ben", "1/3")]) }

// As a card that's drawn now has it.
pub fn representation_of(lease: Proposal, name: Str) -> Seen<Representation> {
  owner_id = holding_of(lease.officer, lease.tract_id, name).owner_id
  change_count = lease.officer.send(Server.timeline.appointments_of(owner_id)).size
  Seen.of(Representation { owner_id, change_count })
}

pub fn ruth(capacity: Capacity = :guardian) -> Representative {
  Representative { name: "Ruth Elk", capacity }
}

pub fn represent(lease: Proposal, name: Str, by: Representative?, month_and_day: Str) {
  (seen, from) = (representation_of(lease, name), last_year(month_and_day))
  lease.officer.send(match by {
    some(named) => Server.representatives.appoint(seen, named, from)
    none => Server.representatives.end(seen, from)
  })
}

test "an officer names, replaces and ends a representative, and the card keeps each change"
    with test_tabs {
  play(() => {
    (lease, (pat, _)) = (cal_and_ben(), invited("pat", :officer))
    id = holding_of(pat, lease.tract_id, "Cal Elk").owner_id
    tab = pat.open_tab("/owners/{id}")
    expect tab.is_visible("They have none, so only Cal Elk can sign.")
    changes = [
      ("Name a representative", "Ruth Elk", "guardian", "2026-12-01"),
      ("Replace the representative", "Sam Elk", "executor", "2026-12-10"),
    ]
    for (button, name, capacity, from) in changes {
      tab.click(button)
      tab.type("Their name", name)
      tab.type("They are", capacity)
      tab.type("From", from)
      tab.click("Save")
      expect tab.is_visible("Only {name}, as {capacity}, can sign for Cal Elk.")
    }

    tab.click("End the representation")
    tab.type("From", "2026-12-15")
    tab.click("Save")
    expect tab.is_visible("They have none, so only Cal Elk can sign.")

    was = Card { name: "Cal Elk" }
    now = Card { name: "Cal Martin", contact: Contact { phone: "555-0199" } }
    _ = pat.send(Server.owners.update(id, Edit.of(was, now)))
    kill()
    start([])
    card = invited("ray").0.open_tab("/owners/{id}")
    expect card.texts(css(".appointments li > div")) == [
      "The representation was ended from Dec 15, 2026",
      "Sam Elk was named executor from Dec 10, 2026",
      "Ruth Elk was named guardian from Dec 1, 2026",
    ]
    expect card.texts(css(".appointments .byline")).count(it => it.starts_with("pat · Mar 1, 2027"))
      == 3
    expect card.count(css(".representative button")) == 0
  })
}

test "outreach staff can't name or end a representative" {
  play(() => {
    lease = cal_and_ben()
    represent(lease, "Cal Elk", ruth(), "12-01")
    as_ray = Proposal { ..lease, officer: invited("ray").0 }
    expect represent(as_ray, "Cal Elk", each(some(ruth(:executor)), none), "12-02") fails e
      and e.message == "Only a land officer can change an owner's representative."
  })
}

test "a change can't be dated ahead, end nothing, or come from an old screen" {
  play(() => {
    lease = cal_and_ben()
    (officer, seen) = (lease.officer, representation_of(lease, "Cal Elk"))
    expect officer.send(Server.representatives.appoint(seen, ruth(), day("03-02"))) fails e
      and e.message == "That day hasn't come yet."
    expect represent(lease, "Cal Elk", none, "12-01") fails e
      and e.message == "This owner has no representative."

    represent(lease, "Cal Elk", ruth(), "12-01")
    expect officer.send(Server.representatives.end(seen, day("03-01"))) fails e
      and e.code == "changed_elsewhere"
    represent(lease, "Cal Elk", none, "12-15")
    expect represent(lease, "Cal Elk", none, "12-16") fails e
      and e.message == "This owner has no representative."
  })
}
