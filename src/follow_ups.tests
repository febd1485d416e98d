import test_tabs { css }
import server/scenarios
import ../share/fraction { fraction }
import ./helpers {
  answer, close_as, day, dee_and_ben, five_owners, grazing, lease_among, Proposal, reopen, standing,
  take_off,
}
import ./history
import ./main { play }
import ./shares

with scenarios

fn listed(lease: Proposal) -> List<Text> {
  lease.officer.send(Server.follow_ups.list()).map(it => "{it.name} on {it.day}")
}

test "follow-ups are listed soonest first, until the owner is contacted again" with test_tabs {
  play(() => {
    lease = lease_among(five_owners)
    for (name, due) in [
      ("Ada", "2027-03-05"), ("Ben", "2027-03-01"), ("Cal", "2027-02-20"), ("Dee", "2027-02-25"),
    ] {
      answer(lease, name, :spoke, on: "2027-02-10", follow_up: day(due))
    }

    answer(lease, "Cal", :agrees)
    tab = lease.officer.open_tab("/")
    expect tab.texts(css(".follow-ups .owner-name")) == ["Dee", "Ben", "Ada"]
    expect tab.texts(css(".follow-ups .badge"))
      == ["Overdue since Feb 25, 2027", "Today", "Mar 5, 2027"]

    tab.click("Follow up with Ben about Grazing")
    tab.click("Tried, no reply")
    tab.type("Follow up on", "2027-03-09")
    tab.click("Save")
    expect tab.texts(css("tbody tr"))[0].contains("Feb 10, 2027")
    expect tab.texts(css("tbody td:nth-child(5)"))[..3]
      == ["Mar 5, 2027", "Feb 25, 2027", "Mar 9, 2027"]
    tab.click("Leases")
    expect tab.texts(css(".follow-ups .owner-name")) == ["Dee", "Ada", "Ben"]
  })
}

test "a follow-up ends when its lease is closed or its terms change" {
  play(() => {
    lease = lease_among(five_owners)
    answer(lease, "Ada", :spoke, on: "2027-02-10", follow_up: day("2027-03-05"))
    if each(true, false) { close_as(lease, :dropped) } else { lease.revise(grazing("$20")) }
    expect listed(lease).is_empty()
  })
}

test "a follow-up is listed again once its lease is reopened, or its owner is put back" {
  play(() => {
    lease = lease_among(dee_and_ben)
    answer(lease, "Dee", :spoke, on: "2026-12-01", follow_up: day("2026-12-09"))
    close_as(lease, :dropped)
    expect listed(lease).is_empty()
    reopen(lease)
    expect listed(lease) == ["Dee on 2026-12-09"]
    expect reopen(lease) fails e and e.message == "This lease is already open."

    take_off(lease, "Dee")
    expect listed(lease).is_empty()
    lease.officer.send(Server.shares.add(lease.tract_id, "Dee", fraction("2/3")))
    expect listed(lease) == ["Dee on 2026-12-09"]
  })
}

test "writing up an older call doesn't cancel a follow-up" {
  play(() => {
    lease = lease_among(five_owners)
    answer(lease, "Ada", :spoke, on: "2027-02-10", follow_up: day("2027-03-05"))
    answer(lease, "Ada", :no_reply, on: "2027-02-03")
    expect listed(lease) == ["Ada on 2027-03-05"]
  })
}

data Call { day: Int, is_reached: Bool } where 5 <= day <= 12
type Calls = List<Call> where it.size <= 4

test "the last contact and the follow-up go by the calls' dates, in any order" (made: Calls) {
  set_time_limit(2m)
  play(() => {
    lease = lease_among(five_owners)
    answer(lease, "Ada", :spoke, on: "2027-02-10", follow_up: day("2027-03-05"))
    var last_day = 10
    for call in made {
      outcome: history.Outcome = if call.is_reached { :spoke } else { :no_reply }
      answer(lease, "Ada", outcome, on: "2027-02-{call.day.zero_pad(2)}")
      last_day = max(last_day, call.day)
    }

    expect standing(lease, "Ada").latest?.day == day("2027-02-{last_day}")
    expect listed(lease).is_empty() == made.any(it => it.day >= 10)
  })
}
