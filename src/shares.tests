import tasks
import test_tabs { css }
import server/scenarios
import ../share/fraction { fraction }
import ./helpers { add_tract, bar_pieces, holding_of, invited, roster, signed_in }
import ./main { play }
import ./tracts

with scenarios

test "a share that doesn't fit is refused, and leaves no card behind" {
  play(() => {
    officer = signed_in("admin")
    creek = add_tract(officer, "Creek", [("Ben", "1/3"), ("Ada", "1/2")])
    expect officer.send(Server.shares.add(creek, "Cal", fraction("1/5"))) fails e
      and e.message.ends_with("leave only 1/6.")
    expect officer.send(Server.shares.add(creek, "ada", fraction("1/6"))) fails e
      and e.message.contains("already holds 1/2")
    expect roster(officer, creek) == ["Ada 1/2", "Ben 1/3"]
    expect officer.send(Server.owners.list()).size == 2
  })
}

test "of five thirds that are entered at once, exactly three are saved" {
  play(() => {
    simulate(only: [], () => {
      officer = signed_in("admin")
      creek = add_tract(officer, "Creek", [])
      replies = tasks.map_index(
        5,
        i => officer.post_call(Server.shares.add(creek, "Heir {i}", fraction("1/3"))),
      )
      expect replies.count(reply => reply.status() == 200) == 3
      expect officer.send(Server.tracts.one(creek)).listed == fraction("1")
    })
  })
}

test "a share isn't changed or removed from a screen that's out of date" {
  play(() => {
    officer = signed_in("admin")
    creek = add_tract(officer, "Creek", [("Ada", "1/2")])
    seen = holding_of(officer, creek, "Ada")
    half: Share = seen.share
    _ = officer.send(Server.shares.change(creek, seen.owner_id, Edit.of(half, fraction("1/4"))))
    expect officer.send(
      Server.shares.change(creek, seen.owner_id, Edit.of(half, fraction("1/8")))
    ) fails e and e.code == "changed_elsewhere"
    expect officer.send(Server.shares.remove(creek, Seen.of(seen))) fails e
      and e.code == "changed_elsewhere"
    expect roster(officer, creek) == ["Ada 1/4"]
  })
}

test "a common denominator can't grow without limit" {
  play(() => {
    officer = signed_in("admin")
    creek = add_tract(officer, "Creek", [("Ada", "1/1{"0".repeat(60)}")])
    expect officer.send(Server.shares.add(creek, "Ben", fraction("1/{"9".repeat(60)}"))) fails e
      and e.message.contains("over 100 digits")
  })
}

test "an officer adds, corrects and removes shares, and the figures follow" with test_tabs {
  play(() => {
    officer = signed_in("admin")
    tab = officer.open_tab(
      "/tracts/{add_tract(officer, "Creek", [("Ada", "1/8"), ("Ben", "1/2")])}"
    )
    tab.click("Add an owner")
    tab.type("Name", "Cal")
    for (typed, refusal) in [
      ("0.25", "Enter a fraction such as"),
      ("3/2", "no more than the whole"),
      ("1/2", "leave only 3/8"),
    ] {
      tab.type("Their share", typed)
      tab.click("Add owner")
      expect tab.has_text(css("dialog"), refusal)
    }

    tab.type("Their share", "2/8")
    tab.click("Add owner")
    expect tab.texts(css(".owner-name")) == ["Ben", "Cal", "Ada"]
    expect tab.texts(css(".share")) == ["1/2 50%", "1/4 25%", "1/8 12.50%"]
    expect tab.texts(css(".stats dd")) == ["3", "87.50%", "exactly 7/8", "12.50%", "exactly 1/8"]

    tab.click("Change Ben")
    tab.click("Correct the share")
    tab.type("Their share", "5/8")
    tab.click("Save")
    tab.click("Change Cal")
    tab.click("Take off this tract")
    tab.click("Take off")
    expect tab.texts(css(".stats dd")) == ["2", "75%", "exactly 3/4", "25%", "exactly 1/4"]
    expect bar_pieces(tab) == ["Ben: 5/8", "Ada: 1/8", "No owner listed: 1/4"]
  })
}

test "outreach staff see the shares, but can't change them" with test_tabs {
  play(() => {
    (creek, (ray, _)) = (add_tract(signed_in("admin"), "Creek", [("Ada", "1/2")]), invited("ray"))
    tab = ray.open_tab("/tracts/{creek}")
    expect tab.texts(css(".share")) == ["1/2 50%"]
    for button in ["Add an owner", "Change Ada", "Edit tract"] { expect not tab.is_visible(button) }
    for call in [
      Server.shares.add(creek, "Ray", fraction("1/2")),
      Server.shares.remove(creek, Seen.of(holding_of(ray, creek, "Ada"))),
    ] {
      expect ray.send(call) fails e
        and e.message == "Only a land officer can change who owns a tract."
    }
  })
}
