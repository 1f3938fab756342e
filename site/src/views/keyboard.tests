// What a mouse can do or find out, a keyboard can too.
import test_tabs { role, wait }
import ./helpers { start }

with test_tabs

test "the keyboard can find out why a step is locked" {
  tab = start()
  tab.click("Next beat")
  tab.press_in("Fetch Side panels at Cabinet", "tab")
  wait(1s)
  expect tab.texts(role(:tooltip)) == ["Fetch it first."]
}
