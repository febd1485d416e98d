import calls { Seen }
import test_tabs { css }
import server/scenarios
import ../share/fraction { fraction }
import ./helpers {
  answer, close_as, day, dee_and_ben, grazing, lease_among, open_lease, progress, Proposal,
  propose_on, reopen, report, sign, standing,
}
import ./history { Outcome, Report }
import ./main { play }
import ./outreach { Paper, SignedForm }

with scenarios

fn addressees(lease: Proposal) -> List<Text> {
  lease.officer.open_tab("/leases/{lease.id}/forms").texts(css(".addressee"))
}

test "a yes says whether it's signed, nothing else can be, and a caller can't make up a signature" {
  play(() => {
    lease = lease_among(dee_and_ben)
    (asked, form) = (
      Seen.of(standing(lease, "Dee").question),
      SignedForm { filed_in: "Drawer 4", signer_changes: 0 },
    )
    expect lease.officer.send(Server.outreach.record(asked, report(:agrees, "2026-12-01"))) fails e
      and e.message == "Say whether you hold a signed form."
    declined = report(:declines, "2026-12-01")
    expect lease.officer.send(Server.outreach.record(asked, declined, :signed(form))) fails e
      and e.message == "Only a consent is recorded with a signed form."

    signature = Signature {
      signer: Signer { name: "Ben" },
      filed_in: "Nowhere",
      share: fraction("1"),
    }

    lease.officer.send(
      Server.outreach.record(
        asked,
        Report { ..report(:agrees, "2026-12-01"), signature },
        :unsigned,
      )
    )
    expect standing(lease, "Dee").stance is :awaiting_signature
  })
}

test "a form may be older than a spoken yes, but not than a withdrawal" {
  play(() => {
    lease = lease_among(dee_and_ben)
    answer(lease, "Dee", :agrees, on: "2026-12-10")
    sign(lease, "Dee", on: "2026-12-05")
    expect progress(lease) == "2/3 signed, 2/3 met"
    for outcome in [Outcome.withdraws, :agrees] {
      expect answer(lease, "Dee", outcome, on: "2026-12-07") fails e
        and e.message == "They gave a later answer on 2026-12-10, which stands."
    }

    answer(lease, "Dee", :agrees, on: "2026-12-12")
    expect progress(lease) == "2/3 signed, 2/3 met"
    answer(lease, "Dee", :withdraws, on: "2026-12-15")
    expect progress(lease) == "0 signed, 0 out_of_reach"
    answer(lease, "Dee", :agrees, on: "2026-12-20")
    expect progress(lease) == "0 signed, 2/3 awaiting_signatures Dee"
    expect sign(lease, "Dee", on: "2026-12-05") fails e
      and e.message.contains("saying no on 2026-12-15")
    sign(lease, "Dee", on: "2026-12-21")
    expect progress(lease) == "2/3 signed, 2/3 met"
  })
}

test "of two signatures the last recorded stands, though the later date limits a withdrawal" {
  play(() => {
    lease = lease_among(dee_and_ben)
    sign(lease, "Dee", on: "2026-12-10", filed_in: "Drawer 1")
    sign(lease, "Dee", on: "2026-12-05", filed_in: "Drawer 2")
    signed = standing(lease, "Dee").signed else panic("she has signed")
    expect signed.day == day("2026-12-05") and signed.signature?.filed_in == "Drawer 2"
    expect answer(lease, "Dee", :withdraws, on: "2026-12-09") fails e
      and e.message.contains("2026-12-10")
    expect sign(lease, "Dee", on: "2026-10-31") fails e and e.message.contains("other wording")
  })
}

test "a lease can't be approved on spoken yeses, until enough of them are signed" with test_tabs {
  play(() => {
    lease = lease_among([("Ada", "1/3"), ("Cal", "1/4"), ("Ben", "1/4"), ("Dee", "1/6")])
    for name in ["Ada", "Ben", "Cal"] { answer(lease, name, :agrees, on: "2026-12-01") }
    expect progress(lease) == "0 signed, 5/6 awaiting_signatures Ada Ben"
    expect not open_lease(lease).is_visible("Close as approved")
    expect addressees(lease) == ["Ada", "Ben", "Cal", "Dee"]
    sign(lease, "Ada", on: "2026-12-01")
    expect progress(lease) == "1/3 signed, 5/6 awaiting_signatures Ben"
    expect close_as(lease, :approved) fails e and e.message.contains("isn't met by signed consents")
    sign(lease, "Cal", on: "2026-12-01")
    expect progress(lease) == "7/12 signed, 5/6 met" and addressees(lease) == ["Ben", "Dee"]
    close_as(lease, :approved)
  })
}

test "one signature for half is enough for at least half, on its own lease" {
  play(() => {
    first = lease_among([("Ada", "1/2"), ("Ben", "1/2")])
    var easier = grazing()
    easier.threshold.comparison = :at_least
    second = propose_on(first.officer, first.tract_id, terms: easier)
    sign(first, "Ada", on: "2026-12-01")
    expect progress(second) == "0 signed, 0 within_reach Ada"
    sign(second, "Ada", on: "2026-12-01")
    expect progress(second) == "1/2 signed, 1/2 met"
  })
}

test "a void, new terms or a withdrawal ends a signature, and nothing revives it" with test_tabs {
  play(() => {
    lease = lease_among(dee_and_ben)
    sign(lease, "Dee", on: "2026-12-01")
    answer(lease, "Dee", :mistake, on: "2026-12-01", note: "That was Ben's form.")
    answer(lease, "Dee", :agrees, on: "2026-12-01")
    expect progress(lease) == "0 signed, 2/3 awaiting_signatures Dee"

    sign(lease, "Dee", on: "2026-12-01")
    first_version = Seen.of(standing(lease, "Dee").question)
    lease.revise(grazing("$20"))
    answer(lease, "Dee", :agrees)
    expect progress(lease) == "0 signed, 2/3 awaiting_signatures Dee"
    paper = Paper.signed(SignedForm { filed_in: "Drawer 4", signer_changes: 0 })
    expect lease.officer.send(
      Server.outreach.record(first_version, report(:agrees, "2026-12-01"), paper)
    ) fails e and e.message.starts_with("The terms have changed")
    expect sign(lease, "Dee", on: "2026-12-01") fails e and e.message.contains("other wording")

    sign(lease, "Dee")
    close_as(lease, :dropped)
    expect progress(lease) == "2/3 signed, 2/3 met"
    expect sign(lease, "Ben") fails e and e.message.contains("has been closed")
    tab = lease.officer.open_tab("/owners/{standing(lease, "Dee").holding.owner_id}")
    tab.click("Record a withdrawal from Grazing on Creek")
    tab.click("Save the withdrawal")
    expect progress(lease) == "0 signed, 0 out_of_reach"
    reopen(lease)
    expect progress(lease) == "0 signed, 0 out_of_reach"
  })
}

// README.md tells staff to do this.
test "a withdrawal that arrives after a later yes goes in by a void, a decline and that yes" {
  play(() => {
    lease = lease_among(dee_and_ben)
    sign(lease, "Dee", on: "2026-12-01")
    answer(lease, "Dee", :agrees, on: "2026-12-10")
    expect answer(lease, "Dee", :withdraws, on: "2026-12-05") fails e
      and e.message.contains("later answer")
    answer(lease, "Dee", :mistake, note: "Her withdrawal came late.")
    answer(lease, "Dee", :declines, on: "2026-12-05")
    answer(lease, "Dee", :agrees, on: "2026-12-10")
    expect progress(lease) == "0 signed, 2/3 awaiting_signatures Dee"
    expect sign(lease, "Dee", on: "2026-12-01") fails e
      and e.message.contains("saying no on 2026-12-05")
  })
}
