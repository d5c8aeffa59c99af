// A seed bank's console. The rules are in rules/, the saved game is in session.stet, and each part
// of the screen has a file in views/.
import widgets/dialog
import widgets/shortcuts
import widgets/toasts
import widgets/tooltips
import ./commands
import ./session
import ./views/horizon { Horizon }
import ./views/inspector { Inspector }
import ./views/masthead { Masthead }
import ./views/popups { Popups }
import ./views/workbench { Workbench }

view Page() {
  var listener = shortcuts.Listener()

  // A key that's held down mustn't spend a decade.
  fn press(key: KeyEvent) {
    if not key.repeat and @listener.press(key, commands.available) is some(chosen) {
      commands.run(chosen)
    }
  }

  <div class="console" on.keydown={press(event)}>
    <Masthead/>
    <div class="desk">
      <main>
        if session.is_unreadable {
          <p class="alert warning" role="alert">
            "Your saved vault couldn't be read, so this is a new one."
          </p>
        }
        <Horizon/>
        <Workbench/>
      </main>
      <Inspector/>
    </div>
    <Popups/>
    <dialog.ConfirmDialog/>
    <toasts.ToastList/>
    <tooltips.Tooltips/>
  </div>
}
