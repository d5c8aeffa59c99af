import test_tabs { css }
import ../helpers { open_game, open_vault, pick, text_at }
import ../rules/game { Game }

with test_tabs

test "a test is added by name, can't be added twice, and is dropped" {
  tab = open_vault()
  tab.click("Add a test")
  pick(tab, "january")
  expect tab.texts(css(".dish")) == ["January King cabbage 50 seeds · expect 44–57%"]
  expect text_at(tab, ".lab-plan .count") == "1 of 18 dishes"

  tab.click("Add a test")
  pick(tab, "january")
  expect tab.is_visible("Already being tested")
  tab.click("Close")
  tab.click("Don't test January King cabbage")
  expect text_at(tab, ".lab-plan .count") == "0 of 18 dishes"
}

test "a full lab takes no more tests" {
  tab = open_game(Game(1))
  expect tab.count(css(".dish")) == 18 and not tab.is_visible("Add a test")
  tab.click("Test 20 seeds")
  expect tab.is_visible("All 18 dishes are in use. Drop another test first.")
}
