import test_tabs { BrowserTab, css, role }
import ../helpers { accepted_until, lot_named, open_game, open_vault, pick, seed_of, text_at }
import ../rules/game { Game }

with test_tabs

test "a test is added by name, can't be added twice, and is dropped" {
  tab = open_vault()
  tab.click("Add a test")
  pick(tab, "january")
  expect tab.texts(css(".dish")) == ["January King cabbage 50 seeds · expect 44–57%"]
  expect text_at(tab, ".lab-plan .count") == "1 of 18 dishes"

  tab.click("Add a test")
  pick(tab, "january")
  expect tab.is_visible("Already being tested")
  tab.click("Close")
  tab.click("Don't test January King cabbage")
  expect text_at(tab, ".lab-plan .count") == "0 of 18 dishes"
}

test "a full lab takes no more tests" {
  tab = open_game(Game(1))
  expect tab.count(css(".dish")) == 18 and not tab.is_visible("Add a test")
  tab.click("Test 20 seeds")
  expect tab.is_visible("All 18 dishes are in use. Drop another test first.")
}

// The plan is cleared, and the lot is picked under Add a test.
fn add_test_of(search: Str) -> BrowserTab {
  tab = open_game(Game(1))
  for control in ["Clear the plan", "Add a test"] { tab.click(control) }
  pick(tab, search)
  tab
}

test "a test that's added by name has 50 seeds if that many are spare, and otherwise 20" {
  (name, seeds, sample) = each(("Red Fife wheat", 409, 50), ("Chak-hao rice", 186, 20))
  tab = add_test_of(name)
  expect not tab.is_visible(role(:dialog))
  expect text_at(tab, ".dish").starts_with("{name} {sample} seeds ·")
  tab.click(seed_of(lot_named(name)))
  expect text_at(tab, ".stock h3") == "{seeds} seeds"
}

test "a test that's added by name has to be confirmed if it cuts into the reserve" {
  tab = add_test_of("Blue Cone wheat")
  expect tab.has_text(role(:dialog), "That leaves 157 seeds")
  expect tab.has_text(role(:dialog), "rises to 13% germination")
  if each(false, true) {
    tab.click("Use the reserve")
    expect text_at(tab, ".dish").starts_with("Blue Cone wheat 20 seeds ·")
  } else {
    tab.click("Keep the reserve")
    expect tab.count(css(".dish")) == 0
  }

  expect not tab.is_visible(role(:dialog))
}

test "a lot whose seeds are nearly all being shipped can't be picked for a test" {
  tab = open_game(accepted_until(5, 2035))
  tab.click("Ship Tom Thumb lettuce")
  expect tab.has_text(role(:dialog), "That leaves 5 seeds")
  for control in ["Use the reserve", css(".dish:first-child .icon"), "Add a test"] {
    tab.click(control)
  }

  pick(tab, "tom thumb lettuce")
  expect text_at(tab, "[role=option][aria-disabled=true] small") == "Too few seeds to test"
  expect text_at(tab, ".lab-plan .count") == "17 of 18 dishes"
}
