import calls { Seen }
import tasks
import test_tabs { css }
import server/scenarios { becomes_true, kill, start }
import ./helpers {
  answer, bar_pieces, five_owners, grazing, invited, lease_among, open_lease, outlook, page_of,
  propose_on, report, sign, standing,
}
import ./history { Outcome }
import ./main { play }
import ./pasting
import ./outreach

with scenarios

test "the outlook follows each answer" {
  play(() => {
    lease = lease_among(five_owners)
    expect outlook(lease) == "0 within_reach Ada Dee"
    answer(lease, "Dee", :declines)
    expect outlook(lease) == "0 within_reach Ada Ben Cal"
    for name in ["Ada", "Ben"] { sign(lease, name) }
    expect outlook(lease) == "1/2 within_reach Cal"
    sign(lease, "Eve")
    expect outlook(lease) == "7/12 met"
    answer(lease, "Ben", :withdraws)
    expect outlook(lease) == "5/12 needs_unlisted"
    answer(lease, "Cal", :declines)
    expect outlook(lease) == "5/12 out_of_reach"
  })
}

test "a change of terms sets every answer aside, and changing them back restores none" {
  play(() => {
    lease = lease_among(five_owners)
    for name in ["Ada", "Dee"] { answer(lease, name, :agrees) }
    answer(lease, "Ben", :declines)
    var easier = grazing()
    easier.threshold.comparison = :at_least
    lease.revise(each(easier, grazing("$20")))
    lease.revise(grazing())
    expect outlook(lease) == "0 within_reach Ada Dee"
    expect page_of(lease).owners.all(it => it.stance is :not_reached)
    expect standing(lease, "Ben").set_aside?.outcome == :declines
  })
}

test "an answer to one lease says nothing about another on the same tract" {
  play(() => {
    first = lease_among(five_owners)
    second = propose_on(first.officer, first.tract_id)
    for name in ["Ada", "Dee"] { answer(first, name, :agrees) }
    expect outlook(second) == "0 within_reach Ada Dee"
  })
}

test "of two answers that are recorded for one owner at once, only one is saved" {
  play(() => {
    (lease, (ray, _)) = (lease_among(five_owners), invited("ray"))
    asked = Seen.of(standing(lease, "Ada").question)
    senders = [(copy lease.officer, Outcome.agrees), (ray, Outcome.declines)]
    replies = simulate(only: [], () => {
      tasks.map_index(
        2,
        i => senders[i].0.post_call(Server.outreach.record(asked, report(senders[i].1), :unsigned)),
      )
    })

    expect replies.count(reply => reply.status() == 200) == 1
    expect (standing(lease, "Ada").stance is :awaiting_signature) == (replies[0].status() == 200)
  })
}

test "an answer is saved once, even if the server crashes and it's sent again" {
  play(() => {
    lease = lease_among(five_owners)
    call =
      Server.outreach.record(Seen.of(standing(lease, "Ada").question), report(:agrees), :unsigned)
    sender = lease.officer.with_header("idempotency-key", "ada-agrees")
    _ = simulate(() => sender.post_call(call))
    sender.send(call)
    kill()
    start([])
    expect standing(lease, "Ada").question.answer_count == 1
    expect outlook(lease) == "1/3 within_reach Dee"
  })
}

test "the figures can be read when the tract's denominator is as long as it may be" {
  play(() => {
    lease = lease_among([("Ada", "1/{"9".repeat(100)}")])
    answer(lease, "Ada", :agrees)
    expect "{page_of(lease).summary.tally.shortfall}" == "{"9".repeat(99)}7/1{"9".repeat(99)}8"
  })
}

// ## Through the page

test "a lease's screen and its card show the shares on each side" with test_tabs {
  play(() => {
    lease = lease_among(five_owners)
    for name in ["Ben", "Dee"] { sign(lease, name) }
    answer(lease, "Eve", :agrees)
    answer(lease, "Dee", :withdraws)
    tab = open_lease(lease)
    expect tab.texts(css(".stats dt"))
      == ["Signed", "Consenting", "Undecided", "No owner listed", "Declined or withdrew"]
    expect tab.texts(css(".stats dd")) == [
      "16.66%", "exactly 1/6", "25%", "exactly 1/4", "41.66%", "exactly 5/12", "8.33%",
      "exactly 1/12", "25%", "exactly 1/4",
    ]
    expect tab.is_visible(
      "It needs over 1/4 more of the tract. As few as 1 undecided owner could meet it."
    )

    tab.click("Leases")
    expect tab.texts(css(".lease-card .figures *"))
      == ["25% consenting · 16.66% signed", "needs more than 50%"]
    expect tab.is_visible("As few as 1 more owner could meet it.")
    expect bar_pieces(tab) == [
      "Signed: 1/6",
      "Awaiting signature: 1/12",
      "Undecided: 5/12",
      "No owner listed: 1/12",
      "Declined or withdrew: 1/4",
    ]
  })
}

test "the screen explains each verdict, as colleagues record answers" with test_tabs {
  play(() => {
    lease = lease_among(five_owners)
    tab = open_lease(lease)
    sign(lease, "Ada")
    steps: [(Outcome, Str, Str, Str)] = [
      (:agrees, "Dee", "Awaiting signatures", "Owners holding 7/12 of the tract consent, but only"),
      (
        :withdraws,
        "Ada",
        "Within reach",
        "It needs over 1/4 more of the tract. As few as 3 undecided",
      ),
      (
        :declines,
        "Cal",
        "Needs unlisted owners",
        "It depends on finding the owners of the other 1/12.",
      ),
      (
        :declines,
        "Eve",
        "Out of reach",
        "Owners holding 1/2 of the tract have declined or withdrawn.",
      ),
    ]
    for (outcome, name, verdict, sentence) in steps {
      answer(lease, name, outcome)
      expect becomes_true(15s, () => tab.has_text(css(".outlook"), sentence))
      expect tab.texts(css(".verdict")) == [verdict]
    }

    for name in ["Ada", "Dee"] { sign(lease, name) }
    answer(lease, "Ben", :agrees)
    expect becomes_true(
      15s,
      () => tab.has_text(css(".outlook"), "Owners holding 7/12 of the tract have signed."),
    )
    expect tab.texts(css(".verdict")) == ["Threshold met"]
  })
}

test "exactly half isn't more than half, and the lease's card says what comes next" with test_tabs {
  play(() => {
    lease = lease_among([("Ada", "1/2"), ("Ben", "1/3"), ("Cal", "1/6")])
    sign(lease, "Ada")
    tab = open_lease(lease)
    expect tab.is_visible(
      "Consent is exactly on the line, and has to pass it. As few as 1 undecided owner could meet it."
    )
    expect tab.texts(css(".ask-next .owner-name")) == ["Ben"]

    for name in ["Ben", "Cal"] { answer(lease, name, :declines) }
    tab.visit("/")
    expect tab.has_text(css(".lease-card"), "Those who declined or withdrew hold too much.")
    sign(lease, "Cal")
    tab.reload()
    expect tab.has_text(css(".lease-card"), "It's ready for a land officer to close.")
  })
}

test "a lease on a tract with no owners needs unlisted ones, and has no forms" with test_tabs {
  play(() => {
    lease = lease_among([])
    tab = open_lease(lease)
    expect tab.texts(css(".verdict")) == ["Needs unlisted owners"]
    expect tab.is_visible("This tract has no listed owners yet.")
    tab.visit("/")
    expect tab.has_text(css(".lease-card"), "The listed owners can't meet it alone.")
    tab.visit("/leases/{lease.id}/forms")
    expect tab.is_visible("Grazing is waiting on 0 owners.") and tab.is_disabled("Print")
  })
}

test "a lease shows the quickest way to reach each owner" with test_tabs {
  play(() => {
    lease = lease_among([])
    rows = """
      Ada, 1/4, 555-0101, ada@example.com, Box 1
      Ben, 1/4, , ben@example.com, Box 2
      Cal, 1/4, , , Box 3
      Dee, 1/4
      """
    lease.officer.send(Server.pasting.add_all(lease.tract_id, rows))
    tab = open_lease(lease)
    expect tab.texts(css("td .owner-name")) == ["Ada", "Ben", "Cal", "Dee"]
    expect tab.texts(css("td .owner-name + small"))
      == ["555-0101", "ben@example.com", "Mailing address only", "No contact details"]
  })
}

test "either list of the fewest says when it goes on, and none of it scrolls out of sight"
    with test_tabs {
  have_agreed = each(false, true)
  play(() => {
    names = List.filled_by(17, i => "Heir {i + 10}")
    lease = lease_among(names.map(name => (name[..], "1/17")))
    if have_agreed {
      for name in names { answer(lease, name, :agrees) }
    }

    tab = open_lease(lease)
    tab.resize(390, 800)
    expect tab.texts(css(".ask-next .owner-name")) == names[..5]
    expect tab.is_visible("Showing 5 of 9 owners")
    tab.click("Show all 9")
    expect tab.texts(css(".ask-next .owner-name")) == names[..9]
    (list, last) =
      (tab.bounding_box(css(".ask-next ol")), tab.bounding_box(css(".ask-next li:last-child")))
    expect last.y + last.height <= list.y + list.height + 1.0

    tab.visit("/")
    how = if have_agreed { " by signing" } else { "" }
    expect tab.is_visible("As few as 9 more owners could meet it{how}.")
  })
}

test "the bar draws each share to scale, and the threshold where it falls" with test_tabs {
  play(() => {
    lease = lease_among(five_owners)
    sign(lease, "Ben")
    answer(lease, "Eve", :agrees)
    answer(lease, "Dee", :declines)
    tab = open_lease(lease)
    bar = tab.bounding_box(css(".pieces"))

    // These are the left edges, in 24ths.
    edges: [(Str, List<F64>)] = [
      (".tone-signed", [0.0]),
      (".tone-awaiting", [4.0]),
      (".tone-needed", [6.0]),
      (".tone-undecided", [14.0]),
      (".tone-unlisted", [16.0]),
      (".tone-opposed", [18.0]),
      (".threshold", [12.0]),
    ]
    for (selector, expected) in edges {
      boxes = tab.bounding_boxes(css(".bar {selector}"))
      expect boxes.map(box => (24.0 * (box.x - bar.x) / bar.width).round()) == expected
    }
  })
}

test "five figures share one row evenly, and leave no gap in a narrower window" with test_tabs {
  play(() => {
    lease = lease_among(five_owners)

    // This removes the card beside them.
    if each(false, true) {
      for name in ["Ada", "Dee"] { sign(lease, name) }
    }

    tab = open_lease(lease)
    for width in [1280, 1100, 1000, 640, 390] {
      tab.resize(width, 800)
      whole = tab.bounding_box(css(".outlook .stats"))
      figures = tab.bounding_boxes(css(".outlook .stats > div"))
      expect figures.size == 5 and not tab.overflows_horizontally(css(".outlook"))
      for figure in figures {
        row = figures.filter(it => it.y == figure.y)
        expect row.all(it => (it.width - figure.width).abs() < 1.0)
        expect row.any(it => (it.x + it.width - whole.x - whole.width).abs() < 1.0)
        if width == 1280 { expect row.size == 5 }
      }
    }
  })
}
