import test_tabs { BrowserTab, css }
import server/scenarios { becomes_true }
import ./helpers {
  answer, close_as, dee_and_ben, figures, grazing, holding_of, invited, lease_among, open_lease,
  Proposal, sign, take_off,
}
import ./main { play }

with scenarios, test_tabs

// As outreach staff see it.
fn open_card(lease: Proposal, name: Str) -> BrowserTab {
  owner_id = holding_of(lease.officer, lease.tract_id, name).owner_id
  invited("ray").0.open_tab("/owners/{owner_id}")
}

test "a withdrawal is recorded from the card, even on a dropped lease or off the tract" {
  set_time_limit(2m)
  (is_dropped, is_off) = (each(false, true), each(false, true))
  play(() => {
    lease = lease_among(dee_and_ben)
    sign(lease, "Dee", on: "2026-12-01")
    tab = open_card(lease, "Dee")
    var badges = List<Text>()
    if is_dropped {
      close_as(lease, :dropped)
      badges.push("Dropped")
    }

    if is_off {
      take_off(lease, "Dee")
      badges.push("Off the tract")
    }

    tab.reload()
    expect tab.texts(css(".consents .badge")) == badges
    tab.click("Record a withdrawal from Grazing on Creek")
    expect tab.is_visible("Follow up on") == badges.is_empty()
    tab.type("When", "2026-11-20")
    tab.click("Save the withdrawal")
    expect tab.has_text(css("dialog"), "They gave a later answer on 2026-12-01")
    tab.type("When", "2026-12-10")
    tab.click("Save the withdrawal")
    expect tab.is_visible("Recorded for Dee.") and tab.count(css(".consents, dialog")) == 0
    expect tab.texts(css(".timeline b"))
      == ["Grazing: Withdrew consent", "Grazing: Agreed in writing"]
    expect tab.is_visible("By phone on Dec 10, 2026")
    expect figures(lease) == if is_off and not is_dropped { "0 1/3 0 2/3" } else { "0 1/3 2/3 0" }
    expect open_lease(lease).has_text(css(".outlook"), "can still withdraw") == is_dropped
  })
}

test "a card offers each consent that can be withdrawn once, and no other" {
  play(() => {
    tracts = ["Creek", "Approved", "Revised", "Withdrawn", "Butte"]
    signed = tracts.map(tract => lease_among(dee_and_ben, tract: tract))
    for lease in signed { sign(lease, "Dee", on: "2026-12-01") }
    [creek, approved, revised, withdrawn, butte] = signed else panic("there are five")
    answer(creek, "Dee", :spoke)
    close_as(approved, :approved)
    revised.revise(grazing("$20"))
    answer(withdrawn, "Dee", :withdraws)
    for name in ["Dee", "Ben"] { answer(butte, name, :agrees) }
    expect open_card(creek, "Dee").texts(css(".consents small"))
      == ["Butte · Agreed on Mar 1, 2027", "Creek · Agreed on Dec 1, 2026"]
  })
}

test "staff are told if the lease was approved while they wrote up a withdrawal" {
  play(() => {
    lease = lease_among(dee_and_ben)
    sign(lease, "Dee", on: "2026-12-01")
    tab = open_card(lease, "Dee")
    tab.click("Record a withdrawal from Grazing on Creek")
    close_as(lease, :approved)
    expect becomes_true(15s, () => tab.count(css(".consents")) == 0)
    tab.click("Save the withdrawal")
    expect tab.has_text(css("dialog"), "This lease has been closed as approved.")
  })
}
