// Follows “One lease, from start to end” in README.md, and checks each figure that it quotes.
import test_tabs { BrowserTab, css, open_tab }
import server/scenarios { wait }
import ./helpers { sign_in_by_form, today }
import ./main { play }

type Choice = declines | spoken_yes | signed_form

// The owner and the choice, and then what's consenting and signed, the verdict and the fewest.
const steps: [(Str, Choice, Str)] = [
  ("Dee Fox", :declines, "0% | 0% | Within reach | Ada Elk, Ben Crow, Cal Bird"),
  ("Ada Elk", :spoken_yes, "33.33% | 0% | Within reach | Ben Crow, Cal Bird"),
  ("Ben Crow", :signed_form, "50% | 16.66% | Within reach | Cal Bird"),
  ("Cal Bird", :signed_form, "58.33% | 25% | Awaiting signatures | Ada Elk"),
  ("Ada Elk", :signed_form, "58.33% | 58.33% | Threshold met | "),
]

fn record(tab: BrowserTab, name: Str, choice: Choice) {
  tab.click("Record for {name}")
  tab.click(if choice is :declines { "Declines" } else { "Agrees" })
  if choice is :spoken_yes { tab.click("No, not signed") }
  if choice is :signed_form {
    tab.click("Yes, signed by {name}")
    tab.type("Filed in", "Drawer 4")
    tab.type("Signed on", today)
  }

  tab.click("Save")
}

fn shown(tab: BrowserTab) -> Text {
  [signed, consenting, ..] = tab.texts(css(".stats dd:not(.exact)")) else panic("it has figures")
  fewest = tab.texts(css(".ask-next .owner-name")).join(", ")
  "{consenting} | {signed} | {tab.texts(css(".verdict"))[0]} | {fewest}"
}

test "README.md's example runs as it's shown" with scenarios, test_tabs {
  set_time_limit(2m)
  play(() => {
    tab = open_tab("/")
    sign_in_by_form(tab, "admin", "a-password")
    tab.click("Your account")
    tab.type("Your name", "Mary Elk")
    tab.click("Change name")

    tab.click("Tracts")
    tab.click("Add a tract")
    tab.type("Name or number", "Creek")
    tab.click("Add tract")
    tab.click("Paste a list")
    tab.type("Rows", "Ada Elk, 1/3, 555-0101\nDee Fox, 1/4\nBen Crow, 1/6\nCal Bird, 1/12")
    wait(1s)
    expect tab.is_visible("This adds 4 owners, and leaves 1/6 of the tract with no owner listed.")
    tab.click("Add these owners")

    tab.click("Propose a lease")
    tab.type("Title", "Grazing")
    tab.type("Lessee", "Bar K Ranch")
    tab.type("Wording", "Up to 40 head.")
    tab.type("Share of the whole tract", "1/2")
    tab.click("Propose this lease")
    expect tab.is_visible(
      "It needs over 1/2 more of the tract. As few as 2 undecided owners could meet it."
    )
    expect shown(tab) == "0% | 0% | Within reach | Ada Elk, Dee Fox"

    for (name, choice, expected) in steps {
      record(tab, name, choice)
      expect shown(tab) == expected
    }

    tab.click("Close as approved")
    tab.click("Close it")
    tab.click("Paperwork")
    tab.click("Print the record of consent")
    expect tab.has_text(css(".approval"), "Approved by Mary Elk")
    expect tab.texts(css(".signed-owners .share")) == ["1/3", "1/6", "1/12", "7/12"]
  })
}
