// Starts on a data folder that the last release without signatures wrote. Dee holds 2/3 of its one
// tract and Ben 1/3. She agreed by mail to two leases, and the first was approved.
import calls { Seen }
import test_tabs { css }
import server/scenarios { anonymous, checkpoint }
import ./account { authors, become, mailed_code, signed_in }
import ./closing { close_as }
import ./leases { Proposal }
import ./main { play_on }
import ./signing { on_paper, progress }
import ./standings { open_lease, page_of }
import ./reset

const first_log: [u8] = embed "../test/before_signatures/state.0"
const second_log: [u8] = embed "../test/before_signatures/state.1"
const log_end: [u8] = embed "../test/before_signatures/state.end"

test "earlier consents are unsigned, and an earlier approval stands but has no record"
    with scenarios, test_tabs {
  files: [(Str, [u8])] = [
    ("data/state.0", first_log),
    ("data/state.1", second_log),
    ("data/state.end", log_end),
  ]
  play_on(files, () => {
    officer = signed_in("admin")
    [second, first] = officer.send(Server.standings.list(none))
        .map(it => Proposal { officer, tract_id: it.tract_id, id: it.id })
      else panic("there are two leases")
    tab = open_lease(first)
    expect tab.texts(css(".verdict")) == ["Closed as approved"]
    expect tab.has_text(css(".outlook"), "approved before signatures were recorded here")
    tab.click("Reopen")
    expect tab.has_text(css("dialog"), "will be a draft") and not tab.screen().contains("discarded")
    tab.click("Cancel")
    tab.click("Paperwork")
    tab.click("Print the record of consent")
    expect tab.has_text(css("main"), "so it has no record of consent") and tab.is_disabled("Print")
    expect progress(second) == "0 signed, 2/3 awaiting_signatures Dee"
    expect open_lease(second).texts(css(".verdict")) == ["Awaiting signatures"]

    officer.send(Server.closing.reopen(Seen.of(page_of(first).revision)))
    expect progress(first) == "0 signed, 2/3 awaiting_signatures Dee"
    expect close_as(first, :approved) fails e and e.message.contains("isn't met")
    on_paper(first, "Dee")
    close_as(first, :approved)
    tab.reload()
    expect tab.has_text(css(".record"), "Approved by Land officer")
    expect not open_lease(first).has_text(css(".outlook"), "no record of consent")

    // Those entries are by the folder's own officer, whose password the test doesn't know.
    since = checkpoint()
    anonymous().send(Server.reset.send_link("former@example.com"))
    anonymous().send(Server.reset.set_password(mailed_code("former", since), "a-password"))
    become(signed_in("former"), "Mary Elk")
    tab.visit("/leases/{second.id}?tab=history")
    expect authors(tab) == ["Land officer (now Mary Elk)", "Land officer (now Mary Elk)"]
  })
}
