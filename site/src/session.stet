// The game that's being played, which is saved in the browser. Other files can read it, and can
// change it only by calling the functions here.
import storage
import ./rules/game { Census, Game }
import ./rules/planner
import ./rules/vault { Vault }

live store = storage.slot("vault", Game(1))

pub live current = @store.value
pub live is_unreadable = @store.is_unreadable
pub live vault = @current.vault
pub live year = @vault.year
pub live is_over = @current.is_over()
pub live forecasts = planner.forecast_all(@vault)
pub live census = Census.of(@forecasts)

// Every lot, with the lost ones last.
pub live by_urgency = planner.by_urgency(@forecasts) + @census.lost

pub fn close_year() { change_shown_year(saved => saved.close_year()) }

pub fn revise<E>(change: pure fn(edit Vault) fails E) fails E {
  change_shown_year(saved => change(edit saved.vault))
}

// Another tab may have moved on without this one hearing of it. A change that was meant for the
// year on the screen is then dropped, and the screen catches up.
fn change_shown_year<E>(change: pure fn(edit Game) fails E) fails E {
  shown = copy (@current.luck, @year)
  @store.change(saved => {
    if (saved.luck, saved.vault.year) == shown and not saved.is_over() { change(edit saved) }
  })
}

pub fn start_over(number: Int) { @store.set(Game(number)) }
