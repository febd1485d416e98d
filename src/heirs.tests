// Passing a share to heirs, and the form that names them.
import calls { Seen }
import test_tabs { BrowserTab, css, role }
import server/scenarios
import ./helpers {
  add_tract, answer, five_owners, holding_of, lease_among, outlook, propose_on, roster, signed_in,
}
import ./main { play }
import ./owners
import ./shares
import ./texts { Name }

with scenarios

test "a share passes to heirs, but its owner's consent doesn't" with test_tabs {
  play(() => {
    lease = lease_among(five_owners)
    for name in ["Ada", "Dee"] { answer(lease, name, :agrees) }
    tab = lease.officer.open_tab("/tracts/{lease.tract_id}")
    tab.click("Change Ada")
    tab.click("Pass to heirs")
    for name in ["Fay", "Gus", "Dee"] {
      tab.type("Heirs", name)
      tab.press_in("Heirs", "enter")
    }

    expect tab.has_text(css("dialog"), "Each heir gets 1/9 of the tract.")
    tab.click("Divide equally")
    expect roster(lease.officer, lease.tract_id)
      == ["Dee 13/36", "Ben 1/6", "Fay 1/9", "Gus 1/9", "Cal 1/12", "Eve 1/12"]
    expect outlook(lease) == "13/36 within_reach Ben"
  })
}

test "a share needs heirs who are other people, each named once" {
  play(() => {
    officer = signed_in("admin")
    creek = add_tract(officer, "Creek", [("Ada", "1/2")])
    seen = Seen.of(holding_of(officer, creek, "Ada"))
    mistakes: [(List<Name>, Str)] = [
      ([], "at least one heir"),
      (["Ben", "ada"], "their own heir"),
      (["Ben", "ben"], "named twice"),
    ]
    for (heirs, reason) in mistakes {
      expect officer.send(Server.shares.pass_on(creek, seen, heirs)) fails e
        and e.message.contains(reason)
    }
  })
}

fn open_heirs_form(officer: scenarios.TestClient, tract_id: Str) -> BrowserTab {
  tab = officer.open_tab("/tracts/{tract_id}")
  tab.click("Change Ada")
  tab.click("Pass to heirs")
  tab
}

// Passes Ada's share on through the page, typing each heir's name and pressing Enter.
fn type_heirs(officer: scenarios.TestClient, tract_id: Str, names: [Str]) {
  tab = open_heirs_form(officer, tract_id)
  for name in names {
    tab.type("Heirs", name)
    tab.press_in("Heirs", "enter")
  }

  tab.click("Divide equally")
}

test "a new heir isn't swapped for someone with a longer name" with test_tabs {
  play(() => {
    officer = signed_in("admin")
    creek = add_tract(officer, "Creek", [("Ada", "1/2"), ("Rosemary Elk", "1/8")])
    type_heirs(officer, creek, ["Mary Elk"])
    expect roster(officer, creek) == ["Mary Elk 1/2", "Rosemary Elk 1/8"]
  })
}

test "an heir is whoever was typed, whatever else is in the contact book" with test_tabs {
  set_time_limit(2m)
  name =
    each("Ann", "Elk", "Ann Elk", "Joann Elk", "Ann Elkhorn", "Gus", "Ann Elk, Jr.", `Ann "Jo" Elk`)
  play(() => {
    officer = signed_in("admin")
    _ = add_tract(officer, "Butte", [
      ("Joann Elk", "1/4"), ("Ann Elkhorn", "1/4"), ("Ann Elk", "1/4"),
    ])
    _ = add_tract(officer, "Ridge", [("Joann Elk, Jr.", "1/4"), (`Joann "Jo" Elk`, "1/4")])
    creek = add_tract(officer, "Creek", [("Ada", "1/2")])
    is_quoted = name.has(',') and each(false, true)
    type_heirs(officer, creek, [if is_quoted { "\"{name}\"" } else { "{name}" }])
    expect roster(officer, creek) == ["{name} 1/2"]
  })
}

test "a comma is part of an heir's name" with test_tabs {
  play(() => {
    officer = signed_in("admin")
    creek = add_tract(officer, "Creek", [("Ada", "1/2"), ("Sam Elk", "1/4"), ("Ben", "1/4")])
    lease = propose_on(officer, creek)
    answer(lease, "Sam Elk", :agrees)
    type_heirs(officer, creek, ["Sam Elk, Jr.", "Elk, Mary"])
    expect roster(officer, creek) == ["Ben 1/4", "Elk, Mary 1/4", "Sam Elk 1/4", "Sam Elk, Jr. 1/4"]
    expect outlook(lease).starts_with("1/4 ")
    expect officer.send(Server.owners.list()).map(it => Text(it.card.name))
      == ["Ada", "Sam Elk", "Ben", "Sam Elk, Jr.", "Elk, Mary"]
  })
}

type Way = typed | key_by_key | pasted | left_in_the_field | pasted_together(separator: Str)

test "each name is one heir, however it's punctuated and however it's entered" with test_tabs {
  set_time_limit(5m)
  ways: [Way] = [
    :typed, :key_by_key, :pasted, :left_in_the_field,
    :pasted_together("\n"), :pasted_together("\r\n"), :pasted_together("\t"),
    :pasted_together("; "),
  ]
  way = ways[each(0..ways.size)]
  names = ["Elk, Mary", "Elk,Ann, III", "Sam Elk, Jr.", `Wi "Jo" O'Neil-Day, Sr.`]
  play(() => {
    officer = signed_in("admin")
    _ = add_tract(officer, "Butte", [("Sam Elk", "1/4"), ("Elk, Mary Ann", "1/4")])
    creek = add_tract(officer, "Creek", [("Ada", "1/2")])
    tab = open_heirs_form(officer, creek)
    if way is :pasted_together(separator) {
      tab.paste("Heirs", names.join(separator))
    } else {
      for name in names { enter_heir(tab, name, way) }
    }

    tab.click("Divide equally")
    expect roster(officer, creek) == names.map(name => "{name} 1/8")
    expect officer.send(Server.owners.list()).size == 3 + names.size
  })
}

fn enter_heir(tab: BrowserTab, name: Str, way: Way) {
  match way {
    :key_by_key => for key in name.chars { tab.press_in("Heirs", "{key}") }
    :pasted => tab.paste("Heirs", name)
    else => tab.type("Heirs", name)
  }

  if way is :left_in_the_field { tab.focus("Cancel") } else { tab.press_in("Heirs", "enter") }
}

test "heirs are picked, corrected and removed, and the form says whose answers count"
    with test_tabs {
  play(() => {
    officer = signed_in("admin")
    creek = add_tract(officer, "Creek", [("Ada", "1/2"), ("Sam Elk, Sr.", "1/4")])
    tab = open_heirs_form(officer, creek)
    expect tab.has_text(css("dialog"), "has already answered keeps that answer for their larger")
    tab.click("Divide equally")
    expect tab.has_text(css("dialog"), "Name at least one heir.")

    tab.type("Heirs", "Tȟa")
    tab.paste("Heirs", "šúŋke\nFay\n\nFay\nGsu\n{"x".repeat(101)}")
    tab.click("Divide equally")
    expect tab.has_text(css("dialog"), "Enter a name of up to 100 characters.")
    tab.press_in("Heirs", "backspace")
    tab.type("Heirs", "sam")
    if each(false, true) {
      tab.click(role(:option, "Sam Elk, Sr."))
    } else {
      for key in ["down", "enter"] { tab.press_in("Heirs", key) }
    }

    tab.click(heir_button(2, "Remove"))
    tab.click("Remove Fay")
    tab.click("Correct Gsu")
    expect tab.value("Heirs") == "Gsu"
    tab.type("Heirs", "Gus")
    expect tab.has_text(css("dialog"), "Each heir gets 1/6 of the tract.")
    tab.click("Divide equally")
    expect roster(officer, creek) == ["Sam Elk, Sr. 5/12", "Gus 1/6", "Tȟašúŋke 1/6"]
  })
}

test "of two heirs with the same name, neither is dropped" with test_tabs {
  is_pasted = each(true, false)
  play(() => {
    officer = signed_in("admin")
    creek = add_tract(officer, "Creek", [("Ada", "1/2")])
    tab = open_heirs_form(officer, creek)
    names: List<Text> = ["John Bird", "Mary Bird", "John Bird"]
    if is_pasted {
      tab.paste("Heirs", names.join("\n"))
    } else {
      for name in names { enter_heir(tab, name, :typed) }
    }

    expect tab.texts(css(".heirs .badge")) == names
    tab.click("Divide equally")
    expect tab.has_text(css("dialog"), "John Bird is named twice.")
    expect roster(officer, creek) == ["Ada 1/2"] and officer.send(Server.owners.list()).size == 1

    tab.click(heir_button(2, "Correct"))
    enter_heir(tab, "John Bird, Jr.", :typed)
    tab.click("Divide equally")
    expect roster(officer, creek) == ["John Bird 1/6", "John Bird, Jr. 1/6", "Mary Bird 1/6"]
  })
}

test "correcting one heir doesn't lose another who is still in the field" with test_tabs {
  play(() => {
    officer = signed_in("admin")
    creek = add_tract(officer, "Creek", [("Ada", "1/2")])
    tab = open_heirs_form(officer, creek)
    enter_heir(tab, "Fay", :typed)
    tab.type("Heirs", "Gus")
    tab.fire_event("Correct Fay", "click")  // This leaves the focus where it is.
    tab.click("Divide equally")
    expect roster(officer, creek) == ["Fay 1/4", "Gus 1/4"]
  })
}

// Two heirs' buttons may have the same label, so this goes by position.
fn heir_button(position: Int, verb: Str) -> Text {
  css(".heirs .badge:nth-child({position + 1}) [aria-label^={verb}]")
}

// With so few names, some are often the same. The last is another way to write the first.
table Relative | written: Str | person: Str {
  john         | "John Bird"  | "John Bird"
  mary         | "Mary Bird"  | "Mary Bird"
  john_again   | "johnbird"   | "John Bird"
}

type HeirStep =
  | enter(Relative, ending: Ending)
  | paste(Relative, Relative)
  | pick(Relative)
  | remove(position: u8)
  | correct(position: u8, to: Relative)

type Ending = by_enter | by_semicolon | by_leaving
type HeirSteps = List<HeirStep> where it.size <= 6

// Takes the step in the form, and in a plain list of who has been named.
fn take_step(tab: BrowserTab, edit named: List<Relative>, step: HeirStep) {
  match step {
    :enter(heir, ending) => {
      tab.type("Heirs", if ending is :by_semicolon { "{heir.written};" } else { heir.written })
      if ending is :by_enter { tab.press_in("Heirs", "enter") }
      if ending is :by_leaving { tab.focus("Cancel") }
      named.push(heir)
    }
    :paste(first, second) => {
      tab.paste("Heirs", "{first.written}\n{second.written}")
      named.extend([first, second])
    }
    :pick(heir) => if heir is not :john_again and not named.has(heir) {
      tab.type("Heirs", heir.written[..4])
      for key in ["down", "enter"] { tab.press_in("Heirs", key) }
      named.push(heir)
    }
    :remove(position) => if position < named.size {
      tab.press_in(heir_button(position, "Remove"), "enter")
      _ = named.remove(position)
    }
    :correct(position, to) => if position < named.size {
      tab.press_in(heir_button(position, "Correct"), "enter")
      expect tab.value("Heirs") == named.remove(position).written
      take_step(tab, edit named, :enter(to, :by_enter))
    }
  }
}

test "every heir who is named shows in the form and gets an equal part, or nothing changes" (
  steps: HeirSteps,
  is_last_left_in_field: Bool,
) with test_tabs {
  set_time_limit(5m)
  play(() => {
    officer = signed_in("admin")
    _ = add_tract(officer, "Butte", [("John Bird", "1/2"), ("Mary Bird", "1/2")])
    creek = add_tract(officer, "Creek", [("Ada", "1/2")])
    tab = open_heirs_form(officer, creek)
    var named = List<Relative>()
    for step in steps + [:enter(:john, :by_enter)] {
      take_step(tab, edit named, step)
      expect tab.texts(css(".heirs .badge")) == named.map(it => Text(it.written))
    }

    if is_last_left_in_field { tab.press_in("Heirs", "backspace") }
    tab.press_in("Divide equally", "enter")
    people = named.map(it => it.person).sorted()
    if Set.of(people).size < people.size {
      expect tab.has_text(css("dialog"), " is named twice.")
        and roster(officer, creek) == ["Ada 1/2"]
    } else {
      expect roster(officer, creek) == people.map(name => "{name} 1/{2 * people.size}")
    }
  })
}
