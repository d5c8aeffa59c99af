// A seed bank's console. The rules are in rules/, the saved game is in session.stet, and each part
// of the screen has a file in views/.
import widgets/dialog
import widgets/toasts
import widgets/tooltips
import ./views/horizon { Horizon }
import ./views/inspector { Inspector }
import ./views/masthead { Masthead }
import ./views/workbench { Workbench }

view Page() {
  <div class="console">
    <Masthead/>
    <div class="desk">
      <main>
        <Horizon/>
        <Workbench/>
      </main>
      <Inspector/>
    </div>
    <dialog.ConfirmDialog/>
    <toasts.ToastList/>
    <tooltips.Tooltips/>
  </div>
}
