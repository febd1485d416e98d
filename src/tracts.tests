import test_tabs { css }
import server/scenarios
import ./helpers { add_tract, edit_tract, signed_in }
import ./main { play }

with scenarios

test "two tracts can't have one name, and one with owners can't be deleted" {
  play(() => {
    officer = signed_in("admin")
    (creek, butte) =
      (add_tract(officer, "Creek", [("Ada", "1/2")]), add_tract(officer, "Butte", []))
    expect edit_tract(officer, butte, parcel => { parcel.name = "creek" }) fails e
      and e.message == "Another tract has that name."
    expect officer.send(Server.tracts.remove(creek)) fails e and e.message.contains("has owners")
    officer.send(Server.tracts.remove(butte))
    expect officer.send(Server.tracts.list()).map(it => it.id) == [creek]
  })
}

test "an officer adds, edits and deletes a tract" with test_tabs {
  play(() => {
    officer = signed_in("admin")
    _ = add_tract(officer, "Tract 10", [("Ada", "1/2"), ("Ben", "1/6")])
    tab = officer.open_tab("/tracts")
    tab.click("Add a tract")
    tab.type("Name or number", "Tract 9")
    tab.type("Size in acres", "79.5")
    tab.click("Add tract")
    tab.click("Edit tract")
    tab.type("Legal description", "Sec. 14")
    tab.click("Save")
    expect tab.is_visible("Sec. 14 · 79.5 acres")

    tab.visit("/tracts")
    expect tab.texts(css(".row-link")) == ["Tract 9", "Tract 10"]
    expect tab.texts(css(".share")) == ["0 0%", "2/3 66.66%"]
    tab.click("Tract 9")
    tab.click("Delete tract")
    tab.click("Delete")
    expect tab.texts(css(".row-link")) == ["Tract 10"]
  })
}
