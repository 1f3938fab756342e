import test_tabs { css }
import ./helpers { enter, open_screen, plan_with, start }

with test_tabs

test "the plan separates fetching from changing, and leaves out what's the same" {
  tab = open_screen("Plan")
  expect tab.is_visible("The models differ in 16 of 25 items. Only those make steps.")
  expect tab.texts(css(".fetch .words"))[..3]
    == ["Fetch Base pallet nest PN-600", "Fetch Side panels 600 mm graphite", "Fetch Dampers 120 N"]
  expect tab.texts(css(".fit .words"))[3..6] == [
    "Swap Tub cradle TC-52 → TC-66",
    "Swap Counterweights 9.5 kg → 12 kg",
    "Set Bolt torque 24 Nm → 30 Nm",
  ]
  expect tab.count(css(".fetch .words")) == 11 and tab.count(css(".fit .words")) == 16
  expect tab.texts(css(".allowed"))[..4] == ["1 min 10 s", "30 s", "30 s", "3 min"]
  expect tab.texts(css(".time strong")).join(", ")
    == "2 beats, 1 beat, 5 beats, 2 beats, 0 beats, 4 beats, 2 beats, 3 beats"
  expect tab.texts(css(".time .badge"))
    == ["Will hold 3 beats", "Will hold 2 beats", "Will hold 1 beat"]
}

test "the chart gives the output that each gap loses, and a bar chooses its gap" {
  tab = open_screen("Plan")
  expect tab.texts(css(".bars strong")) == ["13", "8", "6", "5", "5", "6", "7", "8"]
  expect tab.is_visible("Expect the line to be held for 6 beats. A gap of 5 would keep it moving.")
  tab.click("Gap of 5: 5 lost, 0 held")
  expect tab.value("Empty slots") == "5"
  expect tab.is_visible("This is the smallest gap that should keep the line moving.")
  tab.type("Seconds per beat", "90")
  tab.press("enter")
  expect tab.is_visible("The line should keep moving, and a gap of 3 would be enough.")
}

test "the chart has the gap's group of eight, and advises no gap that's over the limit" {
  tab = plan_with(gap: 9)
  expect tab.texts(css(".bars small")) == List.filled_by(8, at => "Gap {9 + at}")
  expect tab.texts(css(".bars strong")) == List.filled_by(8, at => "{9 + at}")
  enter(tab, "Empty slots", "99")
  expect tab.texts(css(".bars small")) == ["Gap 97", "Gap 98", "Gap 99"]
  enter(tab, "Empty slots", "2")
  enter(tab, "Seconds per beat", "1")
  expect tab.texts(css(".advice")) == ["Expect the line to be held for 722 beats."]
}

test "the bars are drawn to scale" {
  tab = open_screen("Plan")
  heights = tab.bounding_boxes(css(".bar")).map(box => box.height)
  unit = (heights[0] + heights[1]) / 13.0
  expect heights[..6].map(height => (height / unit).round()) == [12.0, 1.0, 6.0, 2.0, 3.0, 3.0]
}

test "a gap or a beat that can't work is refused" {
  tab = open_screen("Plan")
  for field in ["Empty slots", "Seconds per beat"] {
    for typed in ["0", "", "two", "5000"] {
      tab.type(field, typed)
      tab.press("enter")
    }
  }

  tab.reload()
  expect tab.value("Empty slots") == "2" and tab.value("Seconds per beat") == "60"
}

test "a changeover that's under way keeps its gap" {
  tab = start()
  tab.click("Plan")
  expect tab.count(css(".alert")) == 0
  tab.click("Gap of 5: 5 lost, 0 held")
  expect tab.has_text(css(".alert"), "keeps the plan it started with")
  tab.click("Line")
  expect tab.is_visible("Gap of 2")
}

test "each step has room for a long word, such as Counterweights" {
  set_time_limit(120s)
  tab = open_screen("Plan")
  is_printing = each(true, false)
  tab.set_printing(is_printing)
  narrowest = if is_printing { 680 } else { 360 }
  for width in narrowest..=1280 by 40 {
    tab.resize(width, 1000)
    expect not tab.overflows_horizontally(css("html, td"))
    for box in tab.bounding_boxes(css(".words")) { expect box.width >= 120.0 }
  }
}
