import test_tabs { css }
import server/scenarios
import ./helpers { answer, close_as, day, five_owners, grazing, lease_among, standing }
import ./history
import ./main { play }

with scenarios

test "follow-ups are listed soonest first, until the owner is contacted again" with test_tabs {
  play(() => {
    lease = lease_among(five_owners)
    for (name, due) in [
      ("Ada", "2027-03-05"), ("Ben", "2027-03-01"), ("Cal", "2027-02-20"), ("Dee", "2027-02-25"),
    ] {
      answer(lease, name, :spoke, on: "2027-02-10", follow_up: day(due))
    }

    answer(lease, "Cal", :agrees)
    tab = lease.officer.open_tab("/")
    expect tab.texts(css(".follow-ups .owner-name")) == ["Dee", "Ben", "Ada"]
    expect tab.texts(css(".follow-ups .badge"))
      == ["Overdue since Feb 25, 2027", "Today", "Mar 5, 2027"]

    tab.click("Follow up with Ben about Grazing")
    tab.click("Tried, no reply")
    tab.type("Follow up on", "2027-03-09")
    tab.click("Save")
    expect tab.texts(css("tbody tr"))[0].contains("Feb 10, 2027")
    expect tab.texts(css("tbody td:nth-child(5)"))[..3]
      == ["Mar 5, 2027", "Feb 25, 2027", "Mar 9, 2027"]
    tab.click("Leases")
    expect tab.texts(css(".follow-ups .owner-name")) == ["Dee", "Ada", "Ben"]
  })
}

test "a follow-up ends when its lease is closed or its terms change" {
  play(() => {
    lease = lease_among(five_owners)
    answer(lease, "Ada", :spoke, on: "2027-02-10", follow_up: day("2027-03-05"))
    if each(true, false) { close_as(lease, :dropped) } else { lease.revise(grazing("$20")) }
    expect lease.officer.send(Server.follow_ups.list()).is_empty()
  })
}

test "writing up an older call doesn't cancel a follow-up" {
  play(() => {
    lease = lease_among(five_owners)
    answer(lease, "Ada", :spoke, on: "2027-02-10", follow_up: day("2027-03-05"))
    answer(lease, "Ada", :no_reply, on: "2027-02-03")
    expect lease.officer.send(Server.follow_ups.list()).map(it => it.day) == [day("2027-03-05")]
  })
}

data Call { day: Int, is_reached: Bool } where 5 <= day <= 12
type Calls = List<Call> where it.size <= 4

test "the last contact and the follow-up go by the calls' dates, in any order" (made: Calls) {
  set_time_limit(2m)
  play(() => {
    lease = lease_among(five_owners)
    answer(lease, "Ada", :spoke, on: "2027-02-10", follow_up: day("2027-03-05"))
    var last_day = 10
    for call in made {
      outcome: history.Outcome = if call.is_reached { :spoke } else { :no_reply }
      answer(lease, "Ada", outcome, on: "2027-02-{call.day.zero_pad(2)}")
      last_day = max(last_day, call.day)
    }

    expect standing(lease, "Ada").latest?.day == day("2027-02-{last_day}")
    expect lease.officer.send(Server.follow_ups.list()).is_empty() == made.any(it => it.day >= 10)
  })
}
