import json
import test_tabs { BrowserTab, css, open_blank_tab, open_tab, role, wait }
import ./helpers {
  Books, after_depositing, game_of, open_game, open_vault, red_fife, seed_of, text_at,
}
import ./rules/game { Game }
import ./rules/lot { Lot }
import ./rules/outage { Outage }
import ./rules/requester { Request }

with test_tabs

test "closing a year moves the calendar on, and a reload keeps it" {
  tab = open_tab("/")
  expect tab.texts(css(".calendar")) == ["2030 Year 1 of 50"]
  tab.click("Close the year")
  tab.reload()
  expect tab.texts(css(".calendar")) == ["2031 Year 2 of 50"]
}

test "the tally counts the seeds that are drawn" {
  tab = open_tab("/")
  drawn = ["secure", "fading", "critical", "lost"].map(
    status => tab.count(css(".seed[data-status={status}]"))
  )
  expect tab.texts(css(".tally dd")) == drawn.map(count => "{count}")
  expect drawn.sum() == 240
}

test "the hand-made vault's seeds stand where their years put them" {
  tab = open_vault()
  expect text_at(tab, ".tally") == "Secure 236 Fading 2 Critical 1 Lost 1"

  // The edge is at 764, and a year is 16 wide.
  for (id, place) in [(0, "(692px, 132px)"), (75, "(564px, 132px)"), (15, "(786px, 184px)")] {
    expect (tab.attribute(seed_of(id), "style") else "").contains(place)
  }

  expect tab.count(css(".seed.seen")) == 1
}

test "a saved vault that can't be read is reported, and the page still works" {
  tab = open_blank_tab()
  tab.store(:local, "vault", "\{\"luck\": 7")
  tab.visit("/")
  expect tab.is_visible("Your saved vault couldn't be read, so this is a new one.")
  tab.click("Close the year")
  expect text_at(tab, ".calendar .year") == "2031" and not tab.is_visible(css(".alert"))
}

test "a save with an impossible date is refused, and the page still works" {
  (written, edited) = each(
    (`"vault":{"year":2030,`, `"vault":{"year":1900,`),
    (`"vault":{"year":2030,`, `"vault":{"year":2029,`),
    (`"vault":{"year":2030,`, `"vault":{"year":2081,`),
    (`"id":0,"seeds":409,"ledger":[{"year":1996,`, `"id":0,"seeds":409,"ledger":[{"year":2031,`),
  )
  tab = open_blank_tab()
  tab.store(:local, "vault", json.encode(Game(1)).replace(written, edited))
  tab.visit("/")
  expect tab.is_visible("Your saved vault couldn't be read, so this is a new one.")
  tab.click("Close the year")
  expect text_at(tab, ".calendar .year") == "2031" and tab.is_visible(css(".decline"))
}

test "a save from the start, the middle or the end of a term loads, and plays out the same" {
  set_time_limit(2m)
  year = each(2030, 2055, 2080)
  var played = Game(1)
  while played.vault.year < year { played.close_year() }
  tab = open_game(played)
  expect text_at(tab, ".calendar .year") == "{year}" and not tab.is_visible(css(".alert"))
  for _ in year..2080 { tab.press("n") }
  expect text_at(tab, ".handover h2") == "You hand on 203 of 240 varieties"
}

test "a save whose deposit has been edited is refused, even if its count matches" {
  saved = json.encode(after_depositing([red_fife]))
  edited = saved
    .replace(`"deposited":160`, `"deposited":150`)
    .replace(`"id":0,"seeds":249,`, `"id":0,"seeds":259,`)
  expect edited.contains(`"deposited":150`) and edited.contains(`"id":0,"seeds":259,`)
  is_edited = each(false, true)
  tab = open_blank_tab()
  tab.store(:local, "vault", if is_edited { edited } else { saved })
  tab.visit("/")
  expect tab.is_visible("Your saved vault couldn't be read, so this is a new one.") == is_edited
}

test "two tabs share one vault, and neither loses the other's change" {
  first = open_vault()
  second = open_tab("/")
  first.click("Ship Turkey Red wheat")
  second.click("Plot A1")
  expect first.texts(css(".year-plan .count"))[..2] == ["1 of 7 plots", "1 of 2 requests"]
}

test "a tab that has fallen behind doesn't close a year that it hasn't shown" {
  tab = open_game(Game(1))
  var ahead = Game(1)
  ahead.close_year()
  tab.store(:local, "vault", json.encode(ahead), is_heard: false)
  tab.click("Close the year")
  expect text_at(tab, ".calendar .year") == "2031"
}

test "a tab that has fallen behind doesn't revise a year that it hasn't shown" {
  tab = open_game(Game(1))
  var ahead = Game(1)
  ahead.close_year()
  tab.store(:local, "vault", json.encode(ahead), is_heard: false)
  tab.click("Clear the plan")
  expect text_at(tab, ".calendar .year") == "2031" and tab.count(css(".planted")) == 7
}

// The tab shows 2030, and has missed the years that another tab has played since.
fn open_behind_by(years: Int) -> BrowserTab {
  tab = open_game(Game(1))
  var ahead = Game(1)
  for _ in 0..years { ahead.close_year() }
  tab.store(:local, "vault", json.encode(ahead), is_heard: false)
  tab
}

test "a tab that has fallen behind doesn't erase years that it hasn't warned of" {
  tab = open_behind_by(30)
  tab.click("New vault")
  tab.click("Open the vault")
  expect text_at(tab, ".calendar .year") == "2060"
  expect tab.is_visible("You'll lose your 30 years of work in this one.")
  tab.click("Open the vault")
  expect text_at(tab, ".calendar .year") == "2030"
}

test "a tab that has fallen behind doesn't let the years run" {
  tab = open_behind_by(1)
  tab.click("Let it run")
  wait(20s)
  expect text_at(tab, ".calendar .year") == "2031" and tab.is_visible("Let it run")
}

// Each of these is the clicks that make one change to the vault in the next test.
const changes: List<List<Text>> = [
  ["Close the year"],
  ["Let it run"],
  ["New vault", "Open the vault"],
  ["Plot A1"],
  ["Don't regrow Nero di Toscana kale"],
  ["Test 20 seeds"],
  ["No test"],
  ["Ship Turkey Red wheat"],
  ["Ship Red Fife wheat", "Use the reserve"],
  ["Deposit", "Use the reserve"],
  ["Recall"],
  ["No deposit or recall"],
  ["Keep in the spare cabinet"],
  ["Don't rescue Sonora wheat"],
  ["Let the console fill the gaps"],
  ["Go back to its proposal"],
  ["Clear the plan"],
]

test "whatever is pressed in a tab that has fallen behind, it says so and leaves the save alone" {
  set_time_limit(2m)
  var books = Books { outage: Outage(0, 7) }
  books.lots[0] = Lot.collected(0, 1980, 460)
  expect books.lots[0].order(:depositing, 160)
  _ = books.lots[0].carry_out(2029, 0, _ => 0)
  var shown = game_of(books)
  shown.vault.plant(5, 90, 50)
  shown.vault.rescue(2)
  tab = open_game(shown)
  shown.close_year()
  missed = json.encode(shown)
  tab.store(:local, "vault", copy missed, is_heard: false)

  for control in each(changes) { tab.click(control) }
  expect tab.is_visible("The vault had changed in another tab, so nothing was done.")
  wait(20s)
  expect tab.stored(:local, "vault") == missed and text_at(tab, ".calendar .year") == "2031"
}

// Red Fife has 300 seeds and a reserve of 160. Another tab has shipped 100, and this one missed it.
fn open_behind_on_the_plan() -> BrowserTab {
  request = Request { lot: 0, from: :chef }
  var ahead = game_of(Books { requests: [request] })
  tab = open_game(ahead)
  tab.click(seed_of(0))
  ahead.vault.plan_shipment(request, :curator)
  tab.store(:local, "vault", json.encode(ahead), is_heard: false)
  tab
}

test "a tab that has missed an order doesn't cut into the reserve without asking" {
  tab = open_behind_on_the_plan()
  tab.click("Test 100 seeds")
  expect text_at(tab, ".shares") == "160 in reserve 40 spare 100 to test or ship"
  expect tab.is_visible("The vault had changed in another tab, so nothing was done.")
  tab.click("Test 100 seeds")
  expect tab.has_text(role(:dialog), "That leaves 100 seeds of Red Fife wheat")
}

test "a tab that has missed an order doesn't carry out a plan that it hasn't shown" {
  tab = open_behind_on_the_plan()
  tab.click("Close the year")
  expect text_at(tab, ".calendar .year") == "2030" and tab.count(css(".letter.shipping")) == 1
  tab.click("Close the year")
  expect text_at(tab, ".calendar .year") == "2031" and text_at(tab, ".stock h3") == "200 seeds"
}

test "the game goes on while the browser can't save it" {
  tab = open_vault()
  tab.set_storage_full(true)
  tab.click(seed_of(1))
  tab.click("Test 20 seeds")
  tab.click("Ship Turkey Red wheat")
  tab.click("Close the year")
  tab.set_storage_full(false)
  tab.click("Clear the plan")
  tab.click("Close the year")
  tab.reload()
  tab.click(seed_of(1))
  expect text_at(tab, ".calendar .year") == "2032" and text_at(tab, ".stock h3") == "430 seeds"
}

test "every tab fits a phone" {
  set_time_limit(2m)
  var played = Game(1)
  for _ in 0..each(7, 50) { played.close_year() }
  tab = open_game(played, width: 360)
  for name in ["Yearbook", "Freezers", "Register", "This year"] {
    tab.click(name)
    expect not tab.overflows_horizontally(css("html"))
  }
}

// A seed's tooltip is also a jar's, a dot's is a line in the ledger, and a grower's is in the
// guide.
const repeated_tips = ".seed, .decline circle, .wish .grower"

test "whatever a tooltip tells the pointer, the keyboard can find out" {
  set_time_limit(2m)
  var played = Game(1)
  for _ in 0..7 { played.close_year() }
  tab = open_game(played)
  for name in ["This year", "Freezers", "Register", "Yearbook"] {
    tab.click(name)
    expect tab.count(css("[data-tip]:not(button, {repeated_tips}, .census .year)")) == 0
  }

  // The last bar is this year's, which the tally gives. The yearbook has each of the others.
  for bar in reverse 1..=7 {
    tip = tab.attribute(css(".census .year:nth-child({bar})"), "data-tip") else ""
    counts = tip.strip_prefix("{text_at(tab, ".yearbook h2")}: ") else panic("it's another year's")
    expect tab.has_text(css(".yearbook"), counts)
    if bar > 1 { tab.press_in("Earlier year", "enter") }
  }
}

test "a freezer failure is scrolled into view" {
  var played = Game(1)
  for _ in 0..6 { played.close_year() }
  tab = open_game(played)
  tab.scroll_by(css(".lab-plan"), 0.0, 2000.0)
  tab.press("n")
  wait(1s)
  expect 64.0 < tab.bounding_box(css(".alarm")).y < 500.0
}

test "random use never breaks the page" {
  set_time_limit(3m)
  open_tab("/").run_random_steps(60)
}
