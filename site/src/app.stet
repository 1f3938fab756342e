import widgets/dialog
import widgets/tooltips
import ./views/line_screen { LineScreen }

view Page() {
  <main class="screen"><LineScreen/></main>
  <dialog.ConfirmDialog/>
  <tooltips.Tooltips/>
}
