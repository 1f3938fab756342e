// A field saves when it's left, and a lot can happen before that.
import test_tabs
import ./helpers { open_screen }

with test_tabs

test "a value that's typed outlasts a reload, even without Enter" {
  tab = open_screen("Setups")
  tab.type("Clinch force for Cascade 9 kg", "35 kN")
  tab.reload()
  expect tab.value("Clinch force for Cascade 9 kg") == "35 kN"
}
