// The form that “Record” opens. What the server accepts is tested in outreach.tests.
import test_tabs { BrowserTab, css }
import server/scenarios { becomes_true, wait }
import ./helpers {
  answer, day, dee_and_ben, five_owners, grazing, invited, lease_among, open_lease, outlook,
  progress, Proposal, standing,
}
import ./history { Outcome }
import ./main { play }
import ./timeline

with scenarios, test_tabs

fn choose_spoken_yes(tab: BrowserTab) {
  tab.click("Agrees")
  tab.click("No, not signed")
}

test "outreach staff record contacts and answers, and see who to ask next" {
  play(() => {
    lease = lease_among(five_owners)
    tab = invited("ray").0.open_tab("/leases/{lease.id}")
    expect tab.texts(css(".ask-next .owner-name")) == ["Ada", "Dee"]
    calls_made = [
      ("Ada", "Agrees"),
      ("Dee", "Agrees"),
      ("Ben", "Reached, no new answer"),
      ("Cal", "Tried, no reply"),
      ("Eve", "Declines"),
      ("Dee", "Withdraws consent"),
    ]
    for (name, outcome) in calls_made {
      tab.click("Record for {name}")
      if outcome == "Agrees" { choose_spoken_yes(tab) } else { tab.click(outcome) }
      tab.click("Save")
    }

    expect tab.texts(css("td .owner-name")) == ["Ada", "Dee", "Ben", "Cal", "Eve"]
    expect tab.texts(css("td .share b")) == ["1/3", "1/4", "1/6", "1/12", "1/12"]
    expect tab.texts(css("td .stance"))
      == ["Awaiting signature", "Withdrew", "Still deciding", "Not reached", "Declined"]
    expect tab.texts(css(".ask-next .owner-name")) == ["Ben", "Cal"]
    expect tab.texts(css(".ask-next .share")) == ["1/6", "1/12"]
    expect tab.is_visible("4 of 5 owners reached")
  })
}

test "no outcome is chosen for the person who records it" {
  play(() => {
    lease = lease_among(five_owners)
    tab = open_lease(lease)
    tab.click("Record what Ada said")
    tab.click("Save")
    expect tab.count(css("dialog .field-error")) == 1 and standing(lease, "Ada").latest is none
  })
}

test "a form that was opened before the terms changed can't be saved" {
  play(() => {
    lease = lease_among(five_owners)
    tab = open_lease(lease)
    tab.click("Record for Ada")
    choose_spoken_yes(tab)
    lease.revise(grazing("$20"))
    expect becomes_true(
      15s,
      () => tab.has_text(css("dialog"), "The terms changed while this was open."),
    )
    for _ in 0..2 {
      tab.click("Save")
      expect tab.has_text(css("dialog"), "nothing can be recorded against version 1")
    }

    tab.click("Cancel")
    tab.click("Record for Ada")
    choose_spoken_yes(tab)
    tab.click("Save")
    expect outlook(lease) == "0 within_reach Ada Dee"
    tab.click("They were answering version 2, issued Mar 1, 2027")
    tab.click("Save")
    expect outlook(lease) == "1/3 within_reach Dee"
  })
}

test "a form that arrives after a withdrawal doesn't count just because today's date was filled in" {
  play(() => {
    lease = lease_among(five_owners)
    answer(lease, "Ada", :agrees, on: "2027-02-10")
    answer(lease, "Ada", :withdraws, on: "2027-02-20")
    tab = open_lease(lease)
    tab.click("Record for Ada")
    choose_spoken_yes(tab)
    tab.type("How", "mail")
    tab.click("Save")
    expect standing(lease, "Ada").stance is :withdrew
  })
}

// No date can show which came first: it may be the form's default, or the day of the no.
test "whatever is on record, staff have to confirm a consent just when there's a no before it" {
  set_time_limit(5m)
  outcomes = [
    each(Outcome.agrees, Outcome.declines),
    each(Outcome.all),
    each(Outcome.spoke, Outcome.mistake),
  ]
  (date, shown) = each(("2027-02-20", "Feb 20, 2027"), ("2027-03-01", "Mar 1, 2027"))
  play(() => {
    lease = lease_among(five_owners)
    var has_said_no = false
    for outcome in outcomes {
      answer(lease, "Ada", outcome, on: date, note: "That was someone else.") catch _ { continue }
      if outcome is :declines | :withdraws { has_said_no = true }
    }

    before = standing(lease, "Ada").question.answer_count
    tab = open_lease(lease)
    tab.click("Record for Ada")
    choose_spoken_yes(tab)
    tab.click("Save")
    if has_said_no {
      expect standing(lease, "Ada").question.answer_count == before
      tab.click(
        "They agreed after the no that's recorded for {shown}, or that record was a mistake"
      )
      tab.click("Save")
    }

    ada = standing(lease, "Ada")
    expect ada.stance is :awaiting_signature and ada.question.answer_count == before + 1
  })
}

test "a colleague's answer has to be seen before another is saved over it" {
  play(() => {
    lease = lease_among(five_owners)
    tab = open_lease(lease)
    tab.click("Record for Ada")
    choose_spoken_yes(tab)
    answer(lease, "Ada", :declines)
    expect becomes_true(15s, () => tab.texts(css("dialog .stance")) == ["Declined"])
    tab.click(
      "They agreed after the no that's recorded for Mar 1, 2027, or that record was a mistake"
    )
    tab.click("Save")
    expect standing(lease, "Ada").stance is :declines
    tab.click("Save")
    expect standing(lease, "Ada").stance is :awaiting_signature
  })
}

test "an answer is recorded once, whatever the network does" {
  play(() => {
    lease = lease_among(five_owners)
    tab = open_lease(lease)
    tab.click("Record for Ada")
    choose_spoken_yes(tab)
    tab.set_network(each(:lost_request(1), :lost_reply(1), :repeat(5s)))
    tab.click("Save")
    wait(45s)
    expect standing(lease, "Ada").question.answer_count == 1 and not tab.is_visible("Save")
  })
}

// ## Signed forms

test "staff have to say whether a yes is signed, and where the form is filed" {
  play(() => {
    lease = lease_among([("Ada", "1/2"), ("Ben", "1/2")])
    tab = invited("ray").0.open_tab("/leases/{lease.id}")
    tab.click("Record for Ada")
    tab.click("Agrees")
    tab.click("Save")
    expect tab.count(css("dialog .field-error")) == 1

    tab.click("Yes, signed by Ada")
    tab.type("Signed on", "2026-12-01")
    for blank in ["", " \u{a0}"] {
      tab.type("Filed in", blank)
      tab.click("Save")
      expect tab.count(css("dialog .field-error")) == 1 and standing(lease, "Ada").latest is none
    }

    tab.type("Filed in", "Drawer 4")
    tab.click("Save")
    expect progress(lease) == "1/2 signed, 1/2 within_reach Ben"
    tab.click("Record for Ben")
    tab.click("Agrees")
    tab.click("No, not signed")
    tab.click("Save")
    expect tab.texts(css("td .stance")) == ["Signed", "Awaiting signature"]

    expect tab.texts(css(".verdict")) == ["Awaiting signatures"]
    expect tab.texts(css(".ask-next .owner-name")) == ["Ben"]
    expect tab.is_visible("The fewest signatures that would meet it")
    tab.click("History")
    expect tab.texts(css(".timeline b"))[..2] == ["Ben: Agreed", "Ada: Agreed in writing"]
    expect tab.is_visible("By mail on Dec 1, 2026")
    expect tab.texts(css(".signature")) == ["Signed on Dec 1, 2026 by Ada · Filed in Drawer 4"]
  })
}

test "a form that was filled in for a yes doesn't go with another outcome" {
  play(() => {
    lease = lease_among(dee_and_ben)
    tab = open_lease(lease)
    tab.click("Record for Dee")
    tab.click("Agrees")
    tab.click("Yes, signed by Dee")
    tab.type("Filed in", "Drawer 4")
    tab.click("Declines")
    tab.click("Save")
    expect standing(lease, "Dee").stance is :declines
  })
}

// ## The date

test "a date stays when a signed yes is corrected to a spoken one" {
  play(() => {
    lease = lease_among(dee_and_ben)
    tab = open_lease(lease)
    tab.click("Record for Dee")
    tab.click("Agrees")
    tab.type("When", "2026-12-01")
    tab.click("Yes, signed by Dee")
    expect tab.value("Signed on") == "2026-12-01"
    tab.click("No, not signed")
    tab.click("Save")
    expect standing(lease, "Dee").latest?.day == day("2026-12-01")
    answer(lease, "Dee", :withdraws, on: "2026-12-05")
    expect standing(lease, "Dee").stance is :withdrew
  })
}

test "the date on a form stays when the form turns out to say no" {
  play(() => {
    lease = lease_among(dee_and_ben)
    tab = open_lease(lease)
    tab.click("Record for Ben")
    expect tab.value("When") == "2027-03-01"
    tab.click("Agrees")
    tab.click("Yes, signed by Ben")
    expect tab.value("Signed on") == ""
    tab.type("Signed on", "2026-12-02")
    tab.click("Declines")
    tab.click("Save")
    saved = standing(lease, "Ben").latest else panic("it was saved")
    expect saved.outcome is :declines and saved.day == day("2026-12-02") and saved.signature is none
  })
}

// Each way of answering the questions in "Record", as the buttons to press.
fn choices(has_agreed: Bool) -> List<List<Str>> {
  var found: List<List<Str>> = [
    ["Tried, no reply"],
    ["Reached, no new answer"],
    ["Agrees", "Yes, signed by Dee"],
    ["Agrees", "No, not signed"],
    [if has_agreed { "Withdraws consent" } else { "Declines" }],
  ]
  if has_agreed { found.push(["Void a mistaken record"]) }
  found
}

fn open_record_for_dee(lease: Proposal, has_agreed: Bool) -> BrowserTab {
  if has_agreed { answer(lease, "Dee", :agrees, on: "2026-11-02") }
  tab = open_lease(lease)
  tab.click("Record for Dee")
  tab
}

test "until a date is entered, “When” is today and “Signed on” is blank" {
  has_agreed = each(false, true)
  play(() => {
    tab = open_record_for_dee(lease_among(dee_and_ben), has_agreed)
    for button in choices(has_agreed).flat_map(way => way) {
      tab.click(button)
      if button == "Yes, signed by Dee" {
        expect tab.value("Signed on") == ""
      } else if button != "Agrees" {
        expect tab.value("When") == "2027-03-01"
      }
    }
  })
}

test "whatever is chosen in “Record” before and after a date is entered, that date is saved" {
  set_time_limit(2m)
  has_agreed = each(false, true)
  ways = choices(has_agreed)
  first = each(0..ways.size)
  entered = each("2026-12-01", "2027-03-01")  // The second is today.
  play(() => {
    lease = lease_among(dee_and_ben)
    (tab, day_field) = (open_record_for_dee(lease, has_agreed), css("input[name=day]"))
    for button in ways[first] { tab.click(button) }
    tab.type(day_field, entered)
    tab.type("Follow up on", "2027-04-01")

    // This goes once through the other choices, so each of them is the last in some run.
    for step in 1..ways.size {
      for button in ways[(first + step) % ways.size] { tab.click(button) }
      expect tab.value(day_field) == entered
    }

    if tab.is_visible("Filed in") { tab.type("Filed in", "Drawer 4") }
    tab.type("Note", "A reason")
    tab.click("Save")
    expect lease.officer.send(Server.timeline.of_lease(lease.id))[0].event is :reported(_, saved)
      and "{saved.day}" == entered
      and saved.follow_up == day("2027-04-01")
  })
}
