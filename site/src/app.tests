import test_tabs { css, open_tab }

with test_tabs

test "the first visit shows the sample line, and how much changes at each station" {
  tab = open_tab("/")
  expect tab.texts(css(".gantry strong"))
    == ["Cabinet", "Suspension", "Drum", "Motor", "Plumbing", "Door", "Controls", "Final test"]
  expect tab.texts(css(".gantry small")).join(", ")
    == "2 changes, 1 change, 3 changes, 2 changes, No changes, 3 changes, 3 changes, 2 changes"
}
