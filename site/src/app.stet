// A seed bank's console. The rules are in rules/, the saved game is in session.stet, and each part
// of the screen has a file in views/.
import widgets/dialog
import widgets/toasts
import widgets/tooltips
import ./pace
import ./questions
import ./rules/game { Game }
import ./rules/lot { Lot }
import ./rules/vault { Vault }
import ./session
import ./views/horizon { Horizon }
import ./views/inspector { Inspector }
import ./views/masthead { Masthead }
import ./views/popups { Popups }
import ./views/workbench { Workbench }

// Whatever a handler does, the years turn only by way of `Game.close_year`, whose claims cover the
// whole turn. The audit's locked vault is played apart from the saved game.
claim never uses Vault.close_year except [Game.close_year, game.kept_by_nobody]
claim never uses Vault.open_year except [Game.close_year, Game.new, game.kept_by_nobody]

// A year is closed in one place, and only once the curator has been found not to be busy.
claim never uses session.close_year except [pace.close_year]
claim before session.close_year() { pace.is_busy() returned false }

// The save is only written by the function that first compares it with the game on the screen.
claim never uses Storage.set except [session.change_shown_game]

// No order is placed in the curator's name unless they've agreed to any cut that it makes.
claim never uses Lot.order except [Vault.place_order]

claim before Vault.place_order(_, id, purpose, seeds, author) {
  author == :console or questions.is_agreed(id, purpose, seeds) returned true
}

// Nor does a deposit or a recall of theirs throw away the better seed unless they've agreed to it.
claim never uses Lot.recall except [Vault.plan_recall]

claim before Vault.plan_recall(_, id, author) {
  author == :console or questions.is_swap_agreed(id, :recall) returned true
}

claim before Vault.plan_deposit(_, id, author) {
  author == :console or questions.is_swap_agreed(id, :deposit) returned true
}

view Page() {
  <div class="console" on.keydown={pace.press(event)}>
    <Masthead/>
    <div class="desk">
      <main>
        if session.is_unreadable {
          <p class="alert warning" role="alert">
            "Your saved vault couldn't be read, so this is a new one."
          </p>
        }
        <Horizon/>
        <Workbench/>
      </main>
      <Inspector/>
    </div>
    <Popups/>
    <dialog.ConfirmDialog/>
    <toasts.ToastList/>
    <tooltips.Tooltips/>
  </div>
}
