// The game that's being played, which is saved in the browser. Other files can read it, and can
// change it only by calling the functions here.
import storage
import ./rules/game { Census, Game }
import ./rules/planner
import ./rules/vault { Vault }

live store = storage.slot("vault", Game(1))

pub live current = @store.value
pub live vault = @current.vault
pub live year = @vault.year
pub live is_over = @current.is_over()
pub live forecasts = planner.forecast_all(@vault)
pub live census = Census.of(@forecasts)

// Every lot, with the lost ones last.
pub live by_urgency = planner.by_urgency(@forecasts) + @census.lost

// If another tab has just closed the same year, the next one isn't closed unseen.
pub fn close_year() {
  shown = @year
  @store.change(saved => if saved.vault.year == shown { saved.close_year() })
}

pub fn revise<E>(change: pure fn(edit Vault) fails E) fails E {
  @store.change(saved => if not saved.is_over() { change(edit saved.vault) })
}

pub fn start_over(number: Int) { @store.set(Game(number)) }
