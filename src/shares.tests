import tasks
import server/scenarios
import ../share/fraction { fraction }
import ./account { signed_in }
import ./main { play }
import ./tracts { add_tract, holding_of, roster }

with scenarios

test "a share that doesn't fit is refused, and leaves no card behind" {
  play(() => {
    officer = signed_in("admin")
    creek = add_tract(officer, "Creek", [("Ben", "1/3"), ("Ada", "1/2")])
    expect officer.send(Server.shares.add(creek, "Cal", fraction("1/5"))) fails e
      and e.message.ends_with("leave only 1/6.")
    expect officer.send(Server.shares.add(creek, "ada", fraction("1/6"))) fails e
      and e.message.contains("already holds 1/2")
    expect roster(officer, creek) == ["Ada 1/2", "Ben 1/3"]
    expect officer.send(Server.owners.list()).size == 2
  })
}

test "of five thirds that are entered at once, exactly three are saved" {
  play(() => {
    simulate(only: [], () => {
      officer = signed_in("admin")
      creek = add_tract(officer, "Creek", [])
      replies = tasks.map_index(
        5,
        i => officer.post_call(Server.shares.add(creek, "Heir {i}", fraction("1/3"))),
      )
      expect replies.count(reply => reply.status() == 200) == 3
      expect officer.send(Server.tracts.one(creek)).listed == fraction("1")
    })
  })
}

test "a share isn't changed or removed from a screen that's out of date" {
  play(() => {
    officer = signed_in("admin")
    creek = add_tract(officer, "Creek", [("Ada", "1/2")])
    seen = holding_of(officer, creek, "Ada")
    half: Share = seen.share
    _ = officer.send(Server.shares.change(creek, seen.owner_id, Edit.of(half, fraction("1/4"))))
    expect officer.send(
      Server.shares.change(creek, seen.owner_id, Edit.of(half, fraction("1/8")))
    ) fails e and e.code == "changed_elsewhere"
    expect officer.send(Server.shares.remove(creek, Seen.of(seen))) fails e
      and e.code == "changed_elsewhere"
    expect roster(officer, creek) == ["Ada 1/4"]
  })
}

test "a common denominator can't grow without limit" {
  play(() => {
    officer = signed_in("admin")
    creek = add_tract(officer, "Creek", [("Ada", "1/1{"0".repeat(60)}")])
    expect officer.send(Server.shares.add(creek, "Ben", fraction("1/{"9".repeat(60)}"))) fails e
      and e.message.contains("over 100 digits")
  })
}
