// A tab that's been frozen can miss what another has saved, and go on showing what it had.
import test_tabs
import ./helpers { start, tally }

with test_tabs

test "a tick meant for one changeover doesn't land in another" {
  tab = start()
  tab.click("Next beat")
  saved = tab.stored(:unsent, "logbook") else panic("it wasn't saved")
  tab.store(:unsent, "logbook", saved.replace("Side panels", "Rear panel"), is_heard: false)
  tab.click("Fetch Side panels at Cabinet")
  expect not tab.is_checked("Fetch Rear panel at Cabinet") and tally(tab)[2] == "0 of 27"
}
