import test_tabs { BrowserTab, css, wait }
import ./helpers { Books, open_game, open_vault, text_at }
import ./rules/game { Game }

with test_tabs

fn year(tab: BrowserTab) -> Text { text_at(tab, ".calendar .year") }

test "the years run by until they're paused" {
  tab = open_game(Game(1))
  tab.click("Let it run")
  wait(2500ms)
  tab.click("Pause")
  wait(10s)
  expect year(tab) == "2033"
}

test "a freezer failure stops the run, and shows the alarm whichever tab was open" {
  tab = open_game(Game(1))
  tab.click("Yearbook")
  tab.click("Let it run")
  wait(1m)
  expect year(tab) == "2037" and tab.is_visible(css(".alarm"))
  tab.click("Let it run")
  expect year(tab) == "2038"
}

test "the run stops when the curator touches the plan, closes a year or looks away" {
  tab = open_vault()
  tab.click("Let it run")
  match each("plan", "lot", "close", "hide") {
    "plan" => tab.click("Clear the plan")
    "lot" => tab.click("No test")
    "close" => tab.click("Close the year")
    else => tab.hide()
  }

  stopped_in = year(tab)
  wait(10s)
  tab.show()
  expect year(tab) == stopped_in and tab.is_visible("Let it run")
}

test "the run stops at the end of the term" {
  tab = open_vault(books: Books { year: 2079 })
  tab.click("Let it run")
  wait(10s)
  expect year(tab) == "2080" and not tab.is_visible("Pause")
}
