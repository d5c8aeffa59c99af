// Terms in vault 1 in which each year's plan is cleared, and only what's said is ordered. Freezer 1
// ages its lots by 5 years in 2037, 5 in 2048, 8 in 2056 and 6 in 2065.
import ../helpers { after_depositing, idle_until, red_fife }
import ./forecast { Forecast }
import ./game { Game }
import ./ledger { Event, Trial }

fn box_of(played: Game, id: Int) -> Forecast {
  played.vault.box_forecast(id) else panic("it has a box")
}

// Its age, its percentage and its years left.
fn figures(outlook: Forecast) -> (Int, Int, Int) {
  (outlook.age, outlook.percent.likely, outlook.years_left.likely)
}

fn events_in(played: Game, id: Int, year: Int) -> List<Event> {
  played.vault.lots[id].ledger.filter(line => line.year == year).map(line => line.event)
}

test "a box ages slowly, and no freezer failure touches it" {
  var played = after_depositing([red_fife])
  expect played.vault.lots[red_fife].seeds == 249
  for year in 2031..=2034 {
    idle_until(edit played, year)
    expect figures(box_of(played, red_fife)) == (35, 48, 19)
  }

  idle_until(edit played, 2038)
  expect figures(box_of(played, red_fife)) == (36, 45, 18)
  expect figures(played.vault.forecast(red_fife)) == (47, 23, 7)
}

test "a box's estimate goes by the later tests and sowings of its batch, and of no other" {
  var played = after_depositing([red_fife])
  played.vault.plan_test(red_fife, :standard, :curator)
  idle_until(edit played, 2032)
  expect events_in(played, red_fife, 2031) == [:tested(Trial { seeds: 50, sprouted: 40 })]
  expect (played.vault.forecast(red_fife).percent.likely, box_of(played, red_fife).percent.likely)
    == (77, 78)

  played.vault.plant(0, red_fife, played.vault.forecast(red_fife).percent.low)
  idle_until(edit played, 2033)
  expect events_in(played, red_fife, 2032)
    == [:sown(Trial { seeds: 58, sprouted: 47 }), :retired(141), :stored(424, :harvest)]
  before = box_of(played, red_fife)
  expect before.percent.likely == 80

  played.vault.plan_test(red_fife, :standard, :curator)
  idle_until(edit played, 2034)
  expect box_of(played, red_fife).percent.likely == 80
    and box_of(played, red_fife).life == before.life
}
