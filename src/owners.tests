import test_tabs { css }
import server/scenarios
import ./account { signed_in }
import ./main { play }
import ./people { invited }

with scenarios

test "an officer adds owners, who are listed by name, but not the same name twice" with test_tabs {
  play(() => {
    tab = signed_in("admin").open_tab("/owners")
    expect tab.has_text(css("main"), "The contact book is empty.")
    for name in ["Ben", "Ada", " ada"] {
      tab.click("Add an owner")
      tab.type("Name", name)
      tab.type("Phone", "555-0101")
      tab.click("Add owner")
    }

    expect tab.has_text(css("dialog"), "is already in the contact book")
    tab.click("Cancel")
    expect tab.texts(css(".owner-name")) == ["Ada", "Ben"]
  })
}

test "outreach staff can't add an owner" with test_tabs {
  play(() => {
    (ray, _) = invited("ray")
    expect not ray.open_tab("/owners").is_visible("Add an owner")
    expect ray.send(Server.owners.add(Card { name: "Ada" })) fails e
      and e.message == "Only a land officer can add an owner."
  })
}
