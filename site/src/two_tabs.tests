// Two browser tabs share one save, and either of them can miss the other's change.
import json
import test_tabs { BrowserTab, css, open_tab, role, wait }
import ./helpers {
  Books, accepted_until, game_of, nero_di_toscana, open_game, open_vault, record_deposit, red_fife,
  seed_of, sonora, text_at, year_shown,
}
import ./rules/game { Game }
import ./rules/lot { Lot }
import ./rules/outage { Outage }
import ./rules/requester { Request }

with test_tabs

test "two tabs share one vault, and neither loses the other's change" {
  first = open_vault()
  second = open_tab("/")
  first.click("Ship Turkey Red wheat")
  second.click("Plot A1")
  expect first.texts(css(".year-plan .count"))[..2] == ["1 of 7 plots", "1 of 2 requests"]
}

// The tab shows 2030, and has missed the years that another tab has played since.
fn open_behind_by(years: Int) -> BrowserTab {
  tab = open_game(Game(1))
  tab.store(:local, "vault", json.encode(accepted_until(1, 2030 + years)), is_heard: false)
  tab
}

test "a tab that has fallen behind doesn't close a year that it hasn't shown" {
  tab = open_behind_by(1)
  tab.click("Close the year")
  expect year_shown(tab) == "2031"
}

test "a tab that has fallen behind doesn't revise a year that it hasn't shown" {
  tab = open_behind_by(1)
  tab.click("Clear the plan")
  expect year_shown(tab) == "2031" and tab.count(css(".planted")) == 7
}

test "a tab that has fallen behind doesn't erase years that it hasn't warned of" {
  tab = open_behind_by(30)
  tab.click("New vault")
  tab.click("Open the vault")
  expect year_shown(tab) == "2060"
  expect tab.is_visible("You'll lose your 30 years of work in this one.")
  tab.click("Open the vault")
  expect year_shown(tab) == "2030"
}

test "a tab that has fallen behind doesn't let the years run" {
  tab = open_behind_by(1)
  tab.click("Let it run")
  wait(20s)
  expect year_shown(tab) == "2031" and tab.is_visible("Let it run")
}

// Each of these is the clicks that make one change to the vault in the next test.
const changes: List<List<Text>> = [
  ["Close the year"],
  ["Let it run"],
  ["New vault", "Open the vault"],
  ["Plot A1"],
  ["Don't regrow Nero di Toscana kale"],
  ["Test 20 seeds"],
  ["No test"],
  ["Ship Turkey Red wheat"],
  ["Ship Red Fife wheat", "Use the reserve"],
  ["Deposit", "Use the reserve"],
  ["Recall"],
  ["No deposit or recall"],
  ["Keep in the spare cabinet"],
  ["Don't rescue Sonora wheat"],
  ["Let the console fill the gaps"],
  ["Go back to its proposal"],
  ["Clear the plan"],
]

test "whatever is pressed in a tab that has fallen behind, it says so and leaves the save alone" {
  set_time_limit(2m)
  var books = Books { outage: Outage(0, 7) }
  books.lots[red_fife] = Lot.collected(red_fife, 1980, 460)
  record_deposit(edit books.lots[red_fife], 2029)
  var shown = game_of(books)
  shown.vault.plant(5, nero_di_toscana, 50)
  shown.vault.rescue(sonora)
  tab = open_game(shown)
  shown.close_year()
  missed = json.encode(shown)
  tab.store(:local, "vault", copy missed, is_heard: false)

  for control in each(changes) { tab.click(control) }
  expect tab.is_visible("The vault had changed in another tab, so nothing was done.")
  wait(20s)
  expect tab.stored(:local, "vault") == missed and year_shown(tab) == "2031"
}

// Red Fife has 300 seeds and a reserve of 160. Another tab has shipped 100, and this one missed it.
fn open_behind_on_the_plan() -> BrowserTab {
  request = Request { lot: red_fife, from: :chef }
  var ahead = game_of(Books { requests: [request] })
  tab = open_game(ahead)
  tab.click(seed_of(red_fife))
  ahead.vault.plan_shipment(request, :curator)
  tab.store(:local, "vault", json.encode(ahead), is_heard: false)
  tab
}

test "a tab that has missed an order doesn't cut into the reserve without asking" {
  tab = open_behind_on_the_plan()
  tab.click("Test 100 seeds")
  expect text_at(tab, ".shares") == "160 in reserve 40 spare 100 to test or ship"
  expect tab.is_visible("The vault had changed in another tab, so nothing was done.")
  tab.click("Test 100 seeds")
  expect tab.has_text(role(:dialog), "That leaves 100 seeds of Red Fife wheat")
}

test "a tab that has missed an order doesn't carry out a plan that it hasn't shown" {
  tab = open_behind_on_the_plan()
  tab.click("Close the year")
  expect year_shown(tab) == "2030" and tab.count(css(".letter.shipping")) == 1
  tab.click("Close the year")
  expect year_shown(tab) == "2031" and text_at(tab, ".stock h3") == "200 seeds"
}
