// A plan is right only if every station is set up for the model that it changes from.
import test_tabs { css }
import ./helpers { ready_cabinet, start }

with test_tabs

test "a station that an abandoned changeover has changed isn't passed over in silence" {
  tab = start()
  tab.click("Next beat")
  ready_cabinet(tab)
  for button in ["Abandon", "Abandon it", "Setups"] { tab.click(button) }
  tab.type("Change to", "Brook 7 kg Eco")
  tab.click("Line")
  expect tab.texts(css(".gantry small"))[0] == "No changes"
  expect tab.texts(css(".alert")) == [
    "An abandoned changeover made changes at Cabinet. This plan is right only if every station is set up for Brook 7 kg, so check that first.",
  ]
}
