import test_tabs { BrowserTab, becomes_true, css, role, wait }
import ./helpers {
  Books, accepted_until, open_game, open_vault, pick, red_fife, seed_of, text_at, year_shown,
}
import ./rules/game { Game }
import ./rules/outage { Outage }

with test_tabs

const search = css(".register input[type=search]")

fn press_keys(tab: BrowserTab, word: Str) {
  for letter in word.chars { tab.press("{letter}") }
}

test "the years run by until they're paused" {
  tab = open_game(Game(1))
  tab.click("Let it run")
  wait(2500ms)
  tab.click("Pause")
  wait(10s)
  expect year_shown(tab) == "2033"
}

test "a freezer failure stops the run, and shows the alarm whichever tab was open" {
  tab = open_game(Game(1))
  tab.click("Yearbook")
  tab.click("Let it run")
  wait(1m)
  expect year_shown(tab) == "2037" and tab.is_visible(css(".alarm"))
  tab.click("Let it run")
  expect year_shown(tab) == "2038"
}

test "a freezer failure is scrolled into view" {
  tab = open_game(accepted_until(1, 2036))
  tab.scroll_by(css(".lab-plan"), 0.0, 2000.0)
  tab.press("n")
  wait(1s)
  expect 64.0 < tab.bounding_box(css(".alarm")).y < 500.0
}

test "the run stops when the curator touches the plan, closes a year or looks away" {
  tab = open_vault()
  tab.click("Let it run")
  match each("plan", "lot", "close", "hide") {
    "plan" => tab.click("Clear the plan")
    "lot" => tab.click("No test")
    "close" => tab.click("Close the year")
    else => tab.hide()
  }

  stopped_in = year_shown(tab)
  wait(10s)
  tab.show()
  expect year_shown(tab) == stopped_in and tab.is_visible("Let it run")
}

test "the run stops at the end of the term" {
  tab = open_vault(books: Books { year: 2079 })
  tab.click("Let it run")
  wait(10s)
  expect year_shown(tab) == "2080" and not tab.is_visible("Pause")
}

test "the keys close a year and find a variety, but not while a name is being typed" {
  tab = open_vault()
  tab.press("n")
  tab.press("/")
  pick(tab, "hana barley")
  expect text_at(tab, ".lot-sheet h2") == "Haná"
  tab.click("Register")
  tab.type(search, "onion")
  expect year_shown(tab) == "2031"
}

test "the years stand still while the guide is open" {
  tab = open_vault()
  tab.press("r")
  tab.click("How it works")
  tab.press("n")
  wait(10s)
  expect tab.is_visible(role(:dialog)) and year_shown(tab) == "2031"
}

test "typing a crop's name in one of the register's lists spends no years" {
  tab = open_game(Game(1))
  saved = tab.stored(:local, "vault")
  tab.click("Register")
  tab.click(each("Filter by Crop", "Filter by Status", "Columns"))
  press_keys(tab, "riceonion")
  wait(30s)
  expect year_shown(tab) == "2030" and tab.is_visible("Let it run")
  expect tab.stored(:local, "vault") == saved
}

test "the keys work again once a list is shut" {
  tab = open_game(Game(1))
  tab.click("Register")
  tab.click("Filter by Crop")
  tab.press("escape")
  tab.press(each("n", "r"))
  expect year_shown(tab) == "2031"
}

// Each of these is the clicks that open something over the page, in the next tests' vault.
const lists: List<List<Text>> = [
  ["Register", "Filter by Crop"],
  ["Register", "Filter by Status"],
  ["Register", "Columns"],
]

const dialogs_of_any_year: List<List<Text>> = [
  ["Find a variety"],
  ["How it works"],
  ["New vault"],
  ["Add a deposit"],
  [seed_of(red_fife)],
]

const dialogs: List<List<Text>> =
  dialogs_of_any_year + [["Plant in A1"], ["Add a test"], ["Rescue a lot"], ["Ship Red Fife wheat"]]

// The window is narrow enough that a lot opens in a sheet.
fn open_under(clicks: [Text]) -> BrowserTab {
  tab = open_vault(books: Books { outage: Outage(0, 7) }, width: 1000)
  for control in clicks { tab.click(control) }
  tab
}

test "neither n nor r spends a year under any list or dialog, wherever the focus has been moved" {
  set_time_limit(2m)
  tab = open_under(each(lists + dialogs))
  for move in ["tab", "tab", "shift+tab", "shift+tab", "shift+tab", "shift+tab", "shift+tab"] {
    for key in ["n", "r", move] { tab.press(key) }
  }

  wait(2s)
  expect year_shown(tab) == "2030"
}

test "no key works the masthead's buttons under a list, though each does once it's shut" {
  set_time_limit(2m)
  tab = open_under(each(lists))
  (button, key) = (each("Close the year", "Let it run"), each("enter", "space", "n", "r"))
  tab.press_in(button, key)
  wait(2s)
  expect year_shown(tab) == "2030"

  // On Let it run, Escape would only put its tooltip away.
  tab.press_in("Columns", "escape")
  tab.press_in(button, key)
  expect year_shown(tab) == "2031"
}

test "a click or a tap on the masthead shuts a list, and works" {
  set_time_limit(2m)
  tab = open_under(lists[0])
  button = each("Close the year", "Let it run")
  if each(false, true) { tab.tap(button) } else { tab.click(button) }
  expect year_shown(tab) == "2031"
}

test "r doesn't start a run again under the list that paused it" {
  tab = open_under(["Register", "Let it run", "Filter by Crop"])
  press_keys(tab, "carrot")
  wait(10s)
  expect year_shown(tab) == "2031" and tab.is_visible("Let it run")
}

test "the keys still work from a lot's switch, which takes no typing" {
  tab = open_vault(books: Books { outage: Outage(0, 7) })
  tab.press_in("Keep in the spare cabinet", each("n", "r"))
  expect year_shown(tab) == "2031"
}

test "neither a toast nor a tooltip stops the keys" {
  tab = open_under(["Let the console fill the gaps", "Let the console fill the gaps"])
  tab.hover("Let it run")
  wait(1s)
  expect tab.is_visible(css(".toast")) and tab.is_visible(role(:tooltip))
  tab.press(each("n", "r"))
  expect year_shown(tab) == "2031"
}

test "a run waits while a name is typed in the register, and goes on when it's started again" {
  tab = open_game(Game(1))
  tab.click("Register")
  tab.click("Let it run")
  expect becomes_true(10s, () => year_shown(tab) == "2036")
  tab.click(search)
  press_keys(tab, "ba")
  wait(2s)
  press_keys(tab, "rley")
  wait(30s)
  expect year_shown(tab) == "2036" and tab.is_visible("Let it run")
  expect tab.value(search) == "barley"

  tab.click("Let it run")
  wait(30s)
  expect year_shown(tab) == "2037" and text_at(tab, ".alarm h3") == "Freezer 1 has failed"
}

test "the Crop filter pauses a run, and shutting it doesn't start the run again" {
  tab = open_game(Game(1))
  for control in ["Register", "Let it run", "Filter by Crop"] { tab.click(control) }
  wait(30s)
  press_keys(tab, "onion")
  expect year_shown(tab) == "2031"
  tab.press("escape")
  wait(30s)
  expect year_shown(tab) == "2031" and tab.is_visible("Let it run")
}

test "a lot pauses a run when it opens in a sheet, but not in the side panel" {
  (width, has_sheet, stopped_in) = each((1000, true, "2031"), (1280, false, "2037"))
  tab = open_game(Game(1), width: width)
  tab.click("Let it run")
  tab.click(seed_of(red_fife))
  wait(30s)
  expect text_at(tab, ".lot-sheet h2") == "Red Fife" and tab.is_visible(role(:dialog)) == has_sheet
  expect year_shown(tab) == stopped_in
}

// The run has closed 2030, and is waiting to close 2031.
fn open_running(width: Int) -> BrowserTab {
  tab = open_vault(width: width)
  tab.click("Let it run")
  tab
}

fn stays_paused(tab: BrowserTab) -> Bool {
  wait(5s)
  year_shown(tab) == "2031" and tab.is_visible("Let it run")
}

test "any list or dialog pauses a run at once, even if it's shut before the next year is due" {
  set_time_limit(2m)
  tab = open_running(1000)
  for control in each(lists + dialogs_of_any_year) { tab.click(control) }
  wait(100ms)
  expect tab.is_visible("Let it run")
  tab.press("escape")
  expect stays_paused(tab)
}

// The button takes the focus as it's pressed, so nothing else changes when it's let go.
test "a list that's opened by a slow click pauses a run at once too" {
  set_time_limit(2m)
  tab = open_running(1280)
  tab.click("Register")
  tab.hover(each("Filter by Crop", "Columns"))
  tab.pointer_down()
  wait(100ms)
  tab.pointer_up()
  wait(100ms)
  expect tab.is_visible(css(".table-choices")) and tab.is_visible("Let it run")
}

test "a field pauses a run however it's entered, even if it's left before the next year is due" {
  set_time_limit(2m)
  tab = open_running(1280)
  tab.click("Register")
  field = each(search, "Rows per page")
  if each(false, true) { tab.click(field) } else { tab.focus(field) }
  wait(100ms)
  expect tab.is_visible("Let it run")
  tab.focus("Find a variety")
  expect stays_paused(tab)
}

test "a run pauses when a narrower window turns the side panel into a sheet" {
  tab = open_running(1280)
  tab.click(seed_of(red_fife))
  tab.resize(1000, 800)
  expect stays_paused(tab) and tab.is_visible(role(:dialog))
}

test "a run goes on through every tab, and beside a lot's panel" {
  tab = open_running(1280)
  for control in ["Yearbook", "Freezers", "Register", role(:button, "Red Fife"), "This year"] {
    tab.click(control)
  }

  wait(2500ms)
  expect year_shown(tab) == "2033" and tab.is_visible("Pause")
}

test "a double click closes one year, and a separate click the next" {
  tab = open_game(accepted_until(1, 2036))
  tab.double_click("Close the year")
  expect year_shown(tab) == "2037" and text_at(tab, ".alarm h3") == "Freezer 1 has failed"
  tab.click("Close the year")
  expect year_shown(tab) == "2038"
}

test "holding a key down closes only one year" {
  tab = open_vault()
  tab.key_down("n")
  tab.key_repeat("n")
  tab.key_up("n")
  expect year_shown(tab) == "2031"
}

test "two presses of a key close two years" {
  tab = open_game(accepted_until(1, 2036))
  key = each("n", "enter", "space")
  for _ in 0..2 { tab.press_in("Close the year", key) }
  expect year_shown(tab) == "2038"
}

// The first click can move another button under the pointer. A failure scrolls a phone's title row
// back into view, and the end of the term brings "Try another vault".
test "a double click does just what one click does, whatever that year brings" {
  set_time_limit(2m)
  (began_in, width) = each((2035, 1280), (2036, 360), (2037, 1280), (2079, 1280))
  tab = open_game(accepted_until(1, began_in), width: width)
  tab.scroll_by(css(".lab-plan"), 0.0, 2000.0)
  tab.double_click("Close the year")
  wait(500ms)
  expect year_shown(tab) == "{began_in + 1}" and not tab.is_visible(role(:dialog))
}

test "the second click of a double click can pause a run, but never starts one" {
  (began_in, was_running) = each((2030, false), (2036, false), (2030, true))
  tab = open_game(accepted_until(1, began_in))
  if was_running { tab.press("r") }
  tab.double_click(css(".run"))
  wait(10s)
  expect year_shown(tab) == "{began_in + 1}" and tab.is_visible("Let it run")
}
