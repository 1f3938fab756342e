// The next changeover has to start from the model that the open one leaves the line building.
import test_tabs { BrowserTab, css }
import ./helpers { complete, planned_changes, start }

with test_tabs

fn warning(tab: BrowserTab) -> List<Text> {
  tab.click("Plan")
  tab.texts(css(".alert", showing: "leaves the line building"))
}

fn about(model: Str) -> List<Text> {
  ["The open changeover leaves the line building {model}, but this plan starts from another model."]
}

test "Plan warns of the model that the open changeover leaves on the line, on paper too" {
  set_time_limit(120s)
  tab = start()
  tab.click("Next beat")
  expect warning(tab).is_empty()
  tab.click("Setups")
  tab.type("Change to", "Brook 7 kg Eco")
  expect planned_changes(tab).size == 3 and warning(tab) == about("Cascade 9 kg")
  tab.click("Line")
  complete(tab)
  tab.click("See the report")
  expect warning(tab) == about("Cascade 9 kg")
  tab.reload()
  expect warning(tab) == about("Cascade 9 kg")
  tab.set_printing(true)
  expect tab.is_visible(about("Cascade 9 kg")[0])
  tab.set_printing(false)
  tab.click("Setups")
  tab.type("Change from", "Cascade 9 kg")
  expect planned_changes(tab).size == 17 and warning(tab).is_empty()
}
