import icons { Icon }
import widgets/dialog
import widgets/tabs
import widgets/toasts
import widgets/tooltips
import ./rules/setups { Setups }
import ./state/floor
import ./state/keys
import ./state/planner
import ./state/screens { Screen }
import ./views/line_screen { LineScreen }
import ./views/plan_screen { PlanScreen }
import ./views/report_screen { ReportScreen }
import ./views/setups_screen { SetupsScreen }

// No button, key or task saves the logbook while a rehearsal is on.
claim before floor.save(_) { floor.rehearsal is none }

// Nothing puts another line in place of the setups until the planner has said yes.
claim before Setups.replace_with(_, _) { dialog.confirm returned true }

view Page() {
  <div on.keydown={keys.press(event)}>
    <header class="top-bar">
      <strong><Icon name={icons.washing_machine}/>"Changeover"</strong>
      <tabs.Tabs
        id="screens"
        aria-label="Screens"
        items={Screen.all}
        selected={screens.current}
        on.select={screens.show(value)}
      >
        view label(screen) { {screen.label} }
      </tabs.Tabs>
    </header>
    <main>
      <tabs.Panel id="screens" class="screen">
        <StorageWarnings/>
        match screens.current {
          :setups => <SetupsScreen/>
          :plan => <PlanScreen/>
          :line => <LineScreen/>
          :report => <ReportScreen/>
        }
      </tabs.Panel>
    </main>
    <dialog.ConfirmDialog/>
    <toasts.ToastList/>
    <tooltips.Tooltips/>
  </div>
}

view StorageWarnings() {
  if planner.readable_line is none {
    <p class="alert danger">"The saved setups couldn't be read, so this is the sample line."</p>
  }
  if floor.is_unreadable {
    <p class="alert danger">"The saved changeovers couldn't be read."</p>
  }
}
