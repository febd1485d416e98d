import calls { Seen }
import test_tabs { BrowserTab, css }
import server/scenarios
import ../share/fraction { fraction }
import ./helpers {
  answer, close_as, day, dee_and_ben, grazing, invited, lease_among, open_lease, progress, Proposal,
  propose_on, reopen, report, sign, standing, today,
}
import ./history { Outcome, Report }
import ./main { play }
import ./outreach { Paper, SignedForm }
import ./timeline

with scenarios

fn addressees(lease: Proposal) -> List<Text> {
  lease.officer.open_tab("/leases/{lease.id}/forms").texts(css(".addressee"))
}

test "staff have to say whether a yes is signed, and where the form is filed" with test_tabs {
  play(() => {
    lease = lease_among([("Ada", "1/2"), ("Ben", "1/2")])
    tab = invited("ray").0.open_tab("/leases/{lease.id}")
    tab.click("Record for Ada")
    tab.click("Agrees")
    tab.click("Save")
    expect tab.count(css("dialog .field-error")) == 1

    tab.click("Yes, signed by Ada")
    tab.type("Signed on", "2026-12-01")
    for blank in ["", " \u{a0}"] {
      tab.type("Filed in", blank)
      tab.click("Save")
      expect tab.count(css("dialog .field-error")) == 1 and standing(lease, "Ada").latest is none
    }

    tab.type("Filed in", "Drawer 4")
    tab.click("Save")
    expect progress(lease) == "1/2 signed, 1/2 within_reach Ben"
    tab.click("Record for Ben")
    tab.click("Agrees")
    tab.click("No, not signed")
    tab.click("Save")
    expect tab.texts(css("td .stance")) == ["Signed", "Awaiting signature"]

    expect tab.texts(css(".verdict")) == ["Awaiting signatures"]
    expect tab.texts(css(".ask-next .owner-name")) == ["Ben"]
    expect tab.is_visible("The fewest signatures that would meet it")
    tab.click("History")
    expect tab.texts(css(".timeline b"))[..2] == ["Ben: Agreed", "Ada: Agreed in writing"]
    expect tab.is_visible("By mail on Dec 1, 2026")
    expect tab.texts(css(".signature")) == ["Signed on Dec 1, 2026 by Ada · Filed in Drawer 4"]
  })
}

test "a form that was filled in for a yes doesn't go with another outcome" with test_tabs {
  play(() => {
    lease = lease_among(dee_and_ben)
    tab = open_lease(lease)
    tab.click("Record for Dee")
    tab.click("Agrees")
    tab.click("Yes, signed by Dee")
    tab.type("Filed in", "Drawer 4")
    tab.click("Declines")
    tab.click("Save")
    expect standing(lease, "Dee").stance is :declines
  })
}

test "a yes says whether it's signed, nothing else can be, and a caller can't make up a signature" {
  play(() => {
    lease = lease_among(dee_and_ben)
    (asked, form) = (
      Seen.of(standing(lease, "Dee").question),
      SignedForm { filed_in: "Drawer 4", signer_changes: 0 },
    )
    expect lease.officer.send(Server.outreach.record(asked, report(:agrees, "2026-12-01"))) fails e
      and e.message == "Say whether you hold a signed form."
    declined = report(:declines, "2026-12-01")
    expect lease.officer.send(Server.outreach.record(asked, declined, :signed(form))) fails e
      and e.message == "Only a consent is recorded with a signed form."

    signature = Signature {
      signer: Signer { name: "Ben" },
      filed_in: "Nowhere",
      share: fraction("1"),
    }

    lease.officer.send(
      Server.outreach.record(
        asked,
        Report { ..report(:agrees, "2026-12-01"), signature },
        :unsigned,
      )
    )
    expect standing(lease, "Dee").stance is :awaiting_signature
  })
}

test "a form may be older than a spoken yes, but not than a withdrawal" {
  play(() => {
    lease = lease_among(dee_and_ben)
    answer(lease, "Dee", :agrees, on: "2026-12-10")
    sign(lease, "Dee", on: "2026-12-05")
    expect progress(lease) == "2/3 signed, 2/3 met"
    for outcome in [Outcome.withdraws, :agrees] {
      expect answer(lease, "Dee", outcome, on: "2026-12-07") fails e
        and e.message == "They gave a later answer on 2026-12-10, which stands."
    }

    answer(lease, "Dee", :agrees, on: "2026-12-12")
    expect progress(lease) == "2/3 signed, 2/3 met"
    answer(lease, "Dee", :withdraws, on: "2026-12-15")
    expect progress(lease) == "0 signed, 0 out_of_reach"
    answer(lease, "Dee", :agrees, on: "2026-12-20")
    expect progress(lease) == "0 signed, 2/3 awaiting_signatures Dee"
    expect sign(lease, "Dee", on: "2026-12-05") fails e
      and e.message.contains("saying no on 2026-12-15")
    sign(lease, "Dee", on: "2026-12-21")
    expect progress(lease) == "2/3 signed, 2/3 met"
  })
}

test "of two signatures the last recorded stands, though the later date limits a withdrawal" {
  play(() => {
    lease = lease_among(dee_and_ben)
    sign(lease, "Dee", on: "2026-12-10", filed_in: "Drawer 1")
    sign(lease, "Dee", on: "2026-12-05", filed_in: "Drawer 2")
    signed = standing(lease, "Dee").signed else panic("she has signed")
    expect signed.day == day("2026-12-05") and signed.signature?.filed_in == "Drawer 2"
    expect answer(lease, "Dee", :withdraws, on: "2026-12-09") fails e
      and e.message.contains("2026-12-10")
    expect sign(lease, "Dee", on: "2026-10-31") fails e and e.message.contains("other wording")
  })
}

test "a lease can't be approved on spoken yeses, until enough of them are signed" with test_tabs {
  play(() => {
    lease = lease_among([("Ada", "1/3"), ("Cal", "1/4"), ("Ben", "1/4"), ("Dee", "1/6")])
    for name in ["Ada", "Ben", "Cal"] { answer(lease, name, :agrees, on: "2026-12-01") }
    expect progress(lease) == "0 signed, 5/6 awaiting_signatures Ada Ben"
    expect not open_lease(lease).is_visible("Close as approved")
    expect addressees(lease) == ["Ada", "Ben", "Cal", "Dee"]
    sign(lease, "Ada", on: "2026-12-01")
    expect progress(lease) == "1/3 signed, 5/6 awaiting_signatures Ben"
    expect close_as(lease, :approved) fails e and e.message.contains("isn't met by signed consents")
    sign(lease, "Cal", on: "2026-12-01")
    expect progress(lease) == "7/12 signed, 5/6 met" and addressees(lease) == ["Ben", "Dee"]
    close_as(lease, :approved)
  })
}

test "one signature for half is enough for at least half, on its own lease" {
  play(() => {
    first = lease_among([("Ada", "1/2"), ("Ben", "1/2")])
    var easier = grazing()
    easier.threshold.comparison = :at_least
    second = propose_on(first.officer, first.tract_id, terms: easier)
    sign(first, "Ada", on: "2026-12-01")
    expect progress(second) == "0 signed, 0 within_reach Ada"
    sign(second, "Ada", on: "2026-12-01")
    expect progress(second) == "1/2 signed, 1/2 met"
  })
}

test "a void, new terms or a withdrawal ends a signature, and nothing revives it" with test_tabs {
  play(() => {
    lease = lease_among(dee_and_ben)
    sign(lease, "Dee", on: "2026-12-01")
    answer(lease, "Dee", :mistake, on: "2026-12-01", note: "That was Ben's form.")
    answer(lease, "Dee", :agrees, on: "2026-12-01")
    expect progress(lease) == "0 signed, 2/3 awaiting_signatures Dee"

    sign(lease, "Dee", on: "2026-12-01")
    first_version = Seen.of(standing(lease, "Dee").question)
    lease.revise(grazing("$20"))
    answer(lease, "Dee", :agrees)
    expect progress(lease) == "0 signed, 2/3 awaiting_signatures Dee"
    paper = Paper.signed(SignedForm { filed_in: "Drawer 4", signer_changes: 0 })
    expect lease.officer.send(
      Server.outreach.record(first_version, report(:agrees, "2026-12-01"), paper)
    ) fails e and e.message.starts_with("The terms have changed")
    expect sign(lease, "Dee", on: "2026-12-01") fails e and e.message.contains("other wording")

    sign(lease, "Dee")
    close_as(lease, :dropped)
    expect progress(lease) == "2/3 signed, 2/3 met"
    expect sign(lease, "Ben") fails e and e.message.contains("has been closed")
    tab = lease.officer.open_tab("/owners/{standing(lease, "Dee").holding.owner_id}")
    tab.click("Record a withdrawal from Grazing on Creek")
    tab.click("Save the withdrawal")
    expect progress(lease) == "0 signed, 0 out_of_reach"
    reopen(lease)
    expect progress(lease) == "0 signed, 0 out_of_reach"
  })
}

test "a date stays when a signed yes is corrected to a spoken one" with test_tabs {
  play(() => {
    lease = lease_among(dee_and_ben)
    tab = open_lease(lease)
    tab.click("Record for Dee")
    tab.click("Agrees")
    tab.type("When", "2026-12-01")
    tab.click("Yes, signed by Dee")
    expect tab.value("Signed on") == "2026-12-01"
    tab.click("No, not signed")
    tab.click("Save")
    expect standing(lease, "Dee").latest?.day == day("2026-12-01")
    answer(lease, "Dee", :withdraws, on: "2026-12-05")
    expect standing(lease, "Dee").stance is :withdrew
  })
}

test "the date on a form stays when the form turns out to say no" with test_tabs {
  play(() => {
    lease = lease_among(dee_and_ben)
    tab = open_lease(lease)
    tab.click("Record for Ben")
    expect tab.value("When") == "2027-03-01"
    tab.click("Agrees")
    tab.click("Yes, signed by Ben")
    expect tab.value("Signed on") == ""
    tab.type("Signed on", "2026-12-02")
    tab.click("Declines")
    tab.click("Save")
    saved = standing(lease, "Ben").latest else panic("it was saved")
    expect saved.outcome is :declines and saved.day == day("2026-12-02") and saved.signature is none
  })
}

// Each way of answering the questions in "Record", as the buttons to press.
fn choices(has_agreed: Bool) -> List<List<Str>> {
  var found: List<List<Str>> = [
    ["Tried, no reply"],
    ["Reached, no new answer"],
    ["Agrees", "Yes, signed by Dee"],
    ["Agrees", "No, not signed"],
    [if has_agreed { "Withdraws consent" } else { "Declines" }],
  ]
  if has_agreed { found.push(["Void a mistaken record"]) }
  found
}

fn open_record_for_dee(lease: Proposal, has_agreed: Bool) -> BrowserTab {
  if has_agreed { answer(lease, "Dee", :agrees, on: "2026-11-02") }
  tab = open_lease(lease)
  tab.click("Record for Dee")
  tab
}

test "until a date is entered, “When” is today and “Signed on” is blank" with test_tabs {
  has_agreed = each(false, true)
  play(() => {
    tab = open_record_for_dee(lease_among(dee_and_ben), has_agreed)
    for button in choices(has_agreed).flat_map(way => way) {
      tab.click(button)
      if button == "Yes, signed by Dee" {
        expect tab.value("Signed on") == ""
      } else if button != "Agrees" {
        expect tab.value("When") == "2027-03-01"
      }
    }
  })
}

test "whatever is chosen in “Record” before and after a date is entered, that date is saved"
    with test_tabs {
  set_time_limit(2m)
  has_agreed = each(false, true)
  ways = choices(has_agreed)
  first = each(0..ways.size)
  entered = each("2026-12-01", "2027-03-01")  // The second is today.
  play(() => {
    lease = lease_among(dee_and_ben)
    (tab, day_field) = (open_record_for_dee(lease, has_agreed), css("input[name=day]"))
    for button in ways[first] { tab.click(button) }
    tab.type(day_field, entered)
    tab.type("Follow up on", "2027-04-01")

    // This goes once through the other choices, so each of them is the last in some run.
    for step in 1..ways.size {
      for button in ways[(first + step) % ways.size] { tab.click(button) }
      expect tab.value(day_field) == entered
    }

    if tab.is_visible("Filed in") { tab.type("Filed in", "Drawer 4") }
    tab.type("Note", "A reason")
    tab.click("Save")
    expect lease.officer.send(Server.timeline.of_lease(lease.id))[0].event is :reported(_, saved)
      and "{saved.day}" == entered
      and saved.follow_up == day("2027-04-01")
  })
}

// README.md tells staff to do this.
test "a withdrawal that arrives after a later yes goes in by a void, a decline and that yes" {
  play(() => {
    lease = lease_among(dee_and_ben)
    sign(lease, "Dee", on: "2026-12-01")
    answer(lease, "Dee", :agrees, on: "2026-12-10")
    expect answer(lease, "Dee", :withdraws, on: "2026-12-05") fails e
      and e.message.contains("later answer")
    answer(lease, "Dee", :mistake, note: "Her withdrawal came late.")
    answer(lease, "Dee", :declines, on: "2026-12-05")
    answer(lease, "Dee", :agrees, on: "2026-12-10")
    expect progress(lease) == "0 signed, 2/3 awaiting_signatures Dee"
    expect sign(lease, "Dee", on: "2026-12-01") fails e
      and e.message.contains("saying no on 2026-12-05")
  })
}
