// Which screen is showing. Each browser tab remembers its own.
import json { Json }
import storage

pub table Screen | label: Str {
  setups         | "Setups"
  plan           | "Plan"
  line           | "Line"
  report         | "Report"
}

pub Screen is Json

live store = storage.slot("screen", Screen.line, area: :session)

pub live current = @store.value

pub fn show(screen: Screen) {
  @store.set(screen)
  Window.scroll("html", 0, 0)
}
