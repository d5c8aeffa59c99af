import test_tabs { css, role, wait }
import ../helpers {
  after_depositing, idle_until, open_game, open_vault, plant, red_fife, text_at, turkey_red,
}
import ../rules/game { Game }

with test_tabs

test "the register starts with the lots that have least time, and shows their plans" {
  tab = open_vault()
  plant(tab, "B1", "red fife")
  tab.click("Test 20 seeds")
  tab.click("Register")
  expect tab.texts(css(".register tbody tr"))[..3] == [
    "Red Fife Wheat Critical 4 years left 18% 300 Test, Plot B1",
    "Nero di Toscana Kale Fading 10 years left 39% 400",
    "January King Cabbage Fading 12 years left 50% 420 2030",
  ]
}

test "a lot is found by searching, and opened" {
  tab = open_vault()
  tab.click("Register")
  tab.type(css(".register input[type=search]"), "bere")
  expect tab.texts(css(".register tbody tr")) == ["Bere Barley Lost given up 96% 10"]
  tab.click(role(:button, "Bere"))
  expect text_at(tab, ".lot-sheet h2") == "Bere"
}

test "typing a crop's name in one of the register's lists spends no years" {
  tab = open_game(Game(1))
  saved = tab.stored(:local, "vault")
  tab.click("Register")
  tab.click(each("Filter by Crop", "Filter by Status", "Columns"))
  for letter in "riceonion".chars { tab.press("{letter}") }
  wait(30s)
  expect text_at(tab, ".calendar .year") == "2030" and tab.is_visible("Let it run")
  expect tab.stored(:local, "vault") == saved
}

test "the keys work again once a list is shut" {
  tab = open_game(Game(1))
  tab.click("Register")
  tab.click("Filter by Crop")
  tab.press("escape")
  tab.press(each("n", "r"))
  expect text_at(tab, ".calendar .year") == "2031"
}

test "the register sorts by the year in which a box was sent, and shows deposits and recalls" {
  var played = after_depositing([turkey_red])
  played.vault.plan_deposit(red_fife, :curator)
  idle_until(edit played, 2032)
  played.vault.plan_recall(red_fife, :curator)
  played.vault.plan_deposit(turkey_red, :curator)
  tab = open_game(played)
  tab.click("Register")
  tab.click(css(".register th button", text: "Arctic"))
  expect tab.texts(css(".register .variety"))[..2] == ["Turkey Red", "Red Fife"]
  expect tab.texts(css(".register tbody td:nth-last-child(-n+2)"))[..6]
    == ["2030", "Deposit", "2031", "Recall", "", ""]
  tab.click(css(".register th button", text: "Arctic"))
  expect tab.texts(css(".register .variety"))[..2] == ["Red Fife", "Turkey Red"]
}
