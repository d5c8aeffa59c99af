// The game that's being played, which is saved in the browser. Other files can read it, and can
// change it only by calling the functions here.
import storage
import widgets/toasts
import ./rules/game { Census, Game }
import ./rules/outage { Outage }
import ./rules/planner
import ./rules/vault { Vault }

live store = storage.slot("vault", Game(1))

pub live current = @store.value
pub live is_unreadable = @store.is_unreadable
pub live vault = @current.vault
pub live year = @vault.year
pub live is_over = @current.is_over()

// A failure that falls after the term is the next curator's.
pub live outage: Outage? = if @is_over { none } else { @vault.outage }

pub live forecasts = planner.forecast_all(@vault)
pub live census = Census.of(@forecasts)

// Every lot, with the lost ones last.
pub live by_urgency = planner.by_urgency(@forecasts) + @census.lost

// Each of the next three returns false if the change was dropped.
pub fn close_year() -> Bool { change_shown_game(saved => saved.close_year()) }

pub fn revise<E>(change: pure fn(edit Vault) fails E) -> ignorable Bool fails E {
  not @is_over and change_shown_game(saved => saved.revise(change))
}

pub fn start_over(number: Int) -> Bool {
  change_shown_game(saved => { saved = Game(number) })
}

// Another tab may have changed the plan, or moved on, without this one hearing of it. A change that
// was meant for the vault on the screen is then dropped, and the screen catches up. Otherwise it
// could cut into a reserve that looked whole, carry out orders that weren't shown, or erase years.
fn change_shown_game<E>(change: pure fn(edit Game) fails E) -> Bool fails E {
  shown = copy @current
  was_shown = @store.change(saved => {
    if saved != shown { return false }
    change(edit saved)
    true
  })

  if not was_shown {
    toasts.show("The vault had changed in another tab, so nothing was done.", kind: :warning)
  }

  was_shown
}
