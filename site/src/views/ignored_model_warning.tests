// What Plan says if it ignores the model that the open changeover leaves the line building.
import test_tabs { BrowserTab, css }
import ./helpers {
  complete, import_line, open_screen, packing, planned_changes, rename_models, start, start_line,
}

with test_tabs

fn warning_on_plan(tab: BrowserTab) -> List<Text> {
  tab.click("Plan")
  tab.texts(css(".alert", showing: "leaves the line building"))
}

fn about(model: Str) -> List<Text> {
  ["The open changeover leaves the line building {model}, but this plan starts from another model."]
}

test "Plan warns of the model that the open changeover leaves on the line, on paper too" {
  set_time_limit(120s)
  tab = start()
  tab.click("Next beat")
  expect warning_on_plan(tab).is_empty()
  tab.click("Setups")
  tab.type("Change to", "Brook 7 kg Eco")
  expect planned_changes(tab).size == 3 and warning_on_plan(tab) == about("Cascade 9 kg")
  tab.click("Line")
  complete(tab)
  tab.click("See the report")
  expect warning_on_plan(tab) == about("Cascade 9 kg")
  tab.reload()
  expect warning_on_plan(tab) == about("Cascade 9 kg")
  tab.set_printing(true)
  expect tab.is_visible(about("Cascade 9 kg")[0])
  tab.set_printing(false)
  tab.click("Setups")
  tab.type("Change from", "Cascade 9 kg")
  expect planned_changes(tab).size == 17 and warning_on_plan(tab).is_empty()
}

test "for every pair of models, Plan warns unless it's the open changeover's or follows it" {
  set_time_limit(120s)
  tab = start_line("A,B,C,D", packing)
  if each(false, true) { complete(tab) }

  // These are in the order of the import, so the open changeover is from the first to the second.
  var names: List<Text> = ["A", "B", "C", "D"]
  if each(false, true) {
    rename_models(tab, [("A", "E"), ("B", "A"), ("C", "B")])
    names = ["E", "A", "B", "D"]
  }

  for from in 0..3 {
    for to in 0..3 {
      if from == to { continue }
      tab.click("Setups")
      tab.type("Change to", names[3])
      tab.type("Change from", names[from])
      tab.type("Change to", names[to])
      expect warning_on_plan(tab)
        == if from == 1 or (from, to) == (0, 1) { [] } else { about(names[1]) }
    }
  }
}

test "models that are imported again are the same ones, and one that's gone is still named" {
  tab = start_line("A,B,C,D", packing)
  for (models, is_warned) in [("X,Y", true), ("A,B", false), ("B,X", false), ("A,X,B", true)] {
    import_line(tab, models, packing)
    expect warning_on_plan(tab) == if is_warned { about("B") } else { [] }
  }
}

test "a model that takes the name of one that's gone doesn't become it" {
  tab = start_line("A,B,C,D", packing)
  import_line(tab, each("A,C", "C,A"), packing)
  rename_models(tab, [("C", "B")])
  expect warning_on_plan(tab) == about("B")
}

test "a rehearsal raises no warning, and hides none about another tab's real changeover" {
  practice = open_screen("Line")
  for button in ["Watch a rehearsal", "Pause", "Setups"] { practice.click(button) }
  practice.type("Change to", "Brook 7 kg Eco")
  expect warning_on_plan(practice).is_empty()
  _ = start()
  practice.click("Setups")
  practice.type("Change to", "Cascade 9 kg")
  expect warning_on_plan(practice) == about("Brook 7 kg Eco")
}
