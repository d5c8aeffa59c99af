import test_tabs { BrowserTab, css, wait }
import ./helpers { Books, open_game, open_vault, seed_of, text_at }
import ./rules/game { Game }
import ./rules/outage { Outage }

with test_tabs

fn year(tab: BrowserTab) -> Text { text_at(tab, ".calendar .year") }

test "the years run by until they're paused" {
  tab = open_game(Game(1))
  tab.click("Let it run")
  wait(2500ms)
  tab.click("Pause")
  wait(10s)
  expect year(tab) == "2033"
}

test "a freezer failure stops the run, and shows the alarm whichever tab was open" {
  tab = open_game(Game(1))
  tab.click("Yearbook")
  tab.click("Let it run")
  wait(1m)
  expect year(tab) == "2037" and tab.is_visible(css(".alarm"))
  tab.click("Let it run")
  expect year(tab) == "2038"
}

test "the run stops when the curator touches the plan, closes a year or looks away" {
  tab = open_vault()
  tab.click("Let it run")
  match each("plan", "lot", "close", "hide") {
    "plan" => tab.click("Clear the plan")
    "lot" => tab.click("No test")
    "close" => tab.click("Close the year")
    else => tab.hide()
  }

  stopped_in = year(tab)
  wait(10s)
  tab.show()
  expect year(tab) == stopped_in and tab.is_visible("Let it run")
}

test "the run stops at the end of the term" {
  tab = open_vault(books: Books { year: 2079 })
  tab.click("Let it run")
  wait(10s)
  expect year(tab) == "2080" and not tab.is_visible("Pause")
}

// Each of these is the clicks that open something over the page, in the next tests' vault.
const lists: List<List<Text>> = [
  ["Register", "Filter by Crop"],
  ["Register", "Filter by Status"],
  ["Register", "Columns"],
]

const dialogs: List<List<Text>> = [
  ["Find a variety"],
  ["How it works"],
  ["New vault"],
  ["Plant in A1"],
  ["Add a test"],
  ["Rescue a lot"],
  ["Ship Red Fife wheat"],
  [seed_of(0)],
]

// The window is narrow enough that a lot opens in a sheet.
fn open_under(clicks: [Text]) -> BrowserTab {
  tab = open_vault(books: Books { outage: Outage(0, 7) }, width: 1000)
  for control in clicks { tab.click(control) }
  tab
}

test "no letter spends a year under any list or dialog, wherever the focus has been moved" {
  set_time_limit(2m)
  tab = open_under(each(lists + dialogs))
  move = each("tab", "shift+tab")
  for _ in 0..10 {
    for letter in "abcdefghijklmnopqrstuvwxyz".chars { tab.press("{letter}") }
    expect year(tab) == "2030"
    tab.press(move)
  }

  wait(10s)
  expect year(tab) == "2030"
}

test "no key works the masthead's buttons under a list, though each does once it's shut" {
  set_time_limit(2m)
  tab = open_under(each(lists))
  (button, key) = (each("Close the year", "Let it run"), each("enter", "space", "n", "r"))
  tab.press_in(button, key)
  wait(10s)
  expect year(tab) == "2030"
  tab.press("escape")
  tab.press_in(button, key)
  expect year(tab) == "2031"
}
