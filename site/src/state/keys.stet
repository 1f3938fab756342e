// The keyboard shortcuts of the screen that's showing.
import widgets/shortcuts { Command }
import ./floor
import ./planner
import ./screens { Screen }

type Action = call_beat | undo_entry | undo_edit | redo_edit

var listener = shortcuts.Listener()

fn commands(screen: Screen) -> List<Command<Action>> {
  match screen {
    :line => [
      Command { id: Action.call_beat, label: "Next beat", keys: "n" },
      Command { id: Action.undo_entry, label: "Undo", keys: "mod+z" },
    ]
    :setups => [
      Command { id: Action.undo_edit, label: "Undo", keys: "mod+z" },
      Command { id: Action.redo_edit, label: "Redo", keys: "mod+shift+z" },
    ]
    :plan | :report => []
  }
}

pub fn press(event: KeyEvent) {
  // A key that's held down would pile up beats that never happened.
  if event.repeat { return }
  pressed = @listener.press(event, commands(screens.current)) else return
  match pressed {
    :call_beat => floor.record(:beat)
    :undo_entry => floor.undo()
    :undo_edit => planner.undo_edit()
    :redo_edit => planner.redo_edit()
  }
}
