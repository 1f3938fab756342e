// What a mouse can do or find out, a keyboard can too.
import test_tabs { css, role, wait }
import ./helpers { ready_cabinet, start }

with test_tabs

test "the keyboard can find out why a step is locked" {
  tab = start()
  tab.click("Next beat")
  tab.press_in("Fetch Side panels at Cabinet", "tab")
  wait(1s)
  expect tab.texts(role(:tooltip)) == ["Fetch it first."]
}

test "every tooltip is on something that Tab reaches" {
  tab = start()
  for _ in 0..3 { tab.press("n") }
  ready_cabinet(tab)
  tab.click(each("Line", "Report", "Plan", "Setups"))
  reached = css("[data-tip]:is(button, [tabindex='0'], label:has(input:enabled))")

  // An icon's tooltip only names the item's kind, which Setups has in words.
  expect tab.count(css("[data-tip]")) > 0
  expect tab.count(css("[data-tip]:not(.kind)")) == tab.count(reached)
}

test "the keyboard can read a station's beats from the timeline" {
  tab = start()
  for _ in 0..3 { tab.press("n") }
  tab.click("Report")
  tab.press_in("Print", "tab")
  wait(1s)
  expect tab.texts(role(:tooltip)) == ["Empty for 2 beats. Holding up the line for 1 beat."]
}

test "the step that has the focus is never hidden under the line's controls" {
  set_time_limit(120s)
  tab = start()
  tab.resize(each(360, 768, 1280), 600)
  tab.focus("Fetch Unbalance weight at Final test")
  for key in List.filled(17, "shift+tab") + List.filled(17, "tab") {
    tab.press(key)
    expect not tab.bounding_box(css(":focus")).overlaps(tab.bounding_box(css(".controls")))
  }
}
