// Terms in vault 1 in which each year's plan is cleared, and only what's said is ordered. Freezer 1
// ages its lots by 5 years in 2037, 5 in 2048, 8 in 2056 and 6 in 2065.
import json
import ../helpers { Books, after_depositing, idle_until, record_deposit, red_fife, turkey_red }
import ./aging { Batch }
import ./forecast { Forecast }
import ./game { Game }
import ./ledger { Event, Trial }
import ./lot { Lot }
import ./vault { Vault }

fn box_of(played: Game, id: Int) -> Forecast {
  played.vault.box_forecast(id) else panic("it has a box")
}

// Its age, its percentage and its years left.
fn figures(outlook: Forecast) -> (Int, Int, Int) {
  (outlook.age, outlook.percent.likely, outlook.years_left.likely)
}

fn events_in(played: Game, id: Int, year: Int) -> List<Event> {
  played.vault.lots[id].ledger.filter(line => line.year == year).map(line => line.event)
}

test "a box ages slowly, and no freezer failure touches it" {
  var played = after_depositing([red_fife])
  expect played.vault.lots[red_fife].seeds == 249
  for year in 2031..=2034 {
    idle_until(edit played, year)
    expect figures(box_of(played, red_fife)) == (35, 48, 19)
  }

  idle_until(edit played, 2038)
  expect figures(box_of(played, red_fife)) == (36, 45, 18)
  expect figures(played.vault.forecast(red_fife)) == (47, 23, 7)
}

test "a box's estimate goes by the later tests and sowings of its batch, and of no other" {
  var played = after_depositing([red_fife])
  played.vault.plan_test(red_fife, :standard, :curator)
  idle_until(edit played, 2032)
  expect events_in(played, red_fife, 2031) == [:tested(Trial { seeds: 50, sprouted: 40 })]
  expect (played.vault.forecast(red_fife).percent.likely, box_of(played, red_fife).percent.likely)
    == (77, 78)

  played.vault.plant(0, red_fife, played.vault.forecast(red_fife).percent.low)
  idle_until(edit played, 2033)
  expect events_in(played, red_fife, 2032)
    == [:sown(Trial { seeds: 58, sprouted: 47 }), :retired(141), :stored(424, :harvest)]
  before = box_of(played, red_fife)
  expect before.percent.likely == 80

  played.vault.plan_test(red_fife, :standard, :curator)
  idle_until(edit played, 2034)
  expect box_of(played, red_fife).percent.likely == 80
    and box_of(played, red_fife).life == before.life
}

test "a recalled box becomes the lot, and then ages at the usual rate" {
  var played = after_depositing([red_fife], year: 2038)
  played.vault.plan_recall(red_fife, :curator)
  idle_until(edit played, 2039)
  expect events_in(played, red_fife, 2038) == [:retired(249), :stored(160, :arctic)]
  outlook = played.vault.forecast(red_fife)
  expect figures(outlook) == (37, 43, 17) and outlook.last_seen() is none
  expect played.vault.box_forecast(red_fife) is none
  expect played.vault.plan_recall(red_fife, :curator) fails :no_box

  idle_until(edit played, 2049)
  expect played.vault.forecast(red_fife).age == 37 + 10 + 5
}

test "a box comes back with the age that it had in that year, and misses that year's thaw" {
  (year, age) = each((2031, 35), (2033, 35), (2035, 36), (2037, 36))
  var played = after_depositing([red_fife], year: year)
  played.vault.plan_recall(red_fife, :curator)
  idle_until(edit played, year + 1)
  expect played.vault.forecast(red_fife).age == age + 1
}

test "a recall lapses if the lot gives a harvest, but not if the crop fails" {
  year = each(2033, 2034)
  var played = after_depositing([turkey_red], year: year)
  played.vault.plant(0, turkey_red, played.vault.forecast(turkey_red).percent.low)
  played.vault.plan_recall(turkey_red, :curator)
  played.close_year()
  (lot, events) = (played.vault.lots[turkey_red], events_in(played, turkey_red, year))
  if year == 2033 {
    expect events is [:sown(_), :retired(_), :stored(_, :harvest)]
    expect lot.boxed() == 160 and not lot.is_recalled
  } else {
    expect events is [:sown(_), :ruined(:voles), :retired(_), :stored(160, :arctic)]
    expect (lot.seeds, lot.boxed(), played.vault.forecast(turkey_red).age) == (160, 0, 11)
  }
}

test "a box brings back its own life, and the next harvest has a life that no batch has had" {
  var lot = Lot.collected(0, 2000, 500)
  record_deposit(edit lot, 2030)
  lot.restock(2031, 400, :harvest)
  lot.restock(2032, 160, :arctic)
  expect Batch.of(lot.ledger).generation == 1
  lot.restock(2033, 400, :harvest)
  expect Batch.of(lot.ledger).generation == 3
}

test "a new box is as old as the lot that it's taken from" {
  var played = after_depositing([turkey_red], year: 2038)
  played.vault.plan_deposit(turkey_red, :curator)
  idle_until(edit played, 2039)
  expect box_of(played, turkey_red).age == 23
}

test "the curator's deposit and recall each drop the other, and the console's drop neither" {
  var plan = after_depositing([turkey_red]).vault
  plan.plan_recall(turkey_red, :curator)
  expect plan.plan_deposit(turkey_red, :console) fails _
  plan.plan_deposit(turkey_red, :curator)
  expect plan.lots[turkey_red].is_being_deposited() and not plan.lots[turkey_red].is_recalled
  expect plan.plan_recall(turkey_red, :console) fails :being_deposited
  plan.plan_recall(turkey_red, :curator)
  expect plan.lots[turkey_red].is_recalled and plan.deposits_planned() == 0
  plan.clear_plan()
  expect not plan.lots[turkey_red].is_recalled
}

test "a saved plan loads with five deposits, but not with six" {
  var books = Books {}
  count = each(5, 6)
  for id in 1..=count { expect books.lots[id].order(:depositing, 160) }
  expect (json.try_decode<Vault>(json.encode(books)) is not none) == (count == 5)
}
