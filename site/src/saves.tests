// Loading and keeping the game. Those that earlier builds saved are in old_saves.tests.
import json
import test_tabs { css }
import ./helpers {
  accepted_until, after_depositing, open_game, open_save, open_vault, red_fife, seed_of, text_at,
  turkey_red, year_shown,
}
import ./rules/game { Game }

with test_tabs

test "a saved vault that can't be read is reported, and the page still works" {
  tab = open_save("\{\"luck\": 7")
  expect tab.is_visible("Your saved vault couldn't be read, so this is a new one.")
  tab.click("Close the year")
  expect year_shown(tab) == "2031" and not tab.is_visible(css(".alert"))
}

test "a save with an impossible date is refused, and the page still works" {
  (written, edited) = each(
    (`"vault":{"year":2030,`, `"vault":{"year":1900,`),
    (`"vault":{"year":2030,`, `"vault":{"year":2029,`),
    (`"vault":{"year":2030,`, `"vault":{"year":2081,`),
    (`"id":0,"seeds":409,"ledger":[{"year":1996,`, `"id":0,"seeds":409,"ledger":[{"year":2031,`),
  )
  tab = open_save(json.encode(Game(1)).replace(written, edited))
  expect tab.is_visible("Your saved vault couldn't be read, so this is a new one.")
  tab.click("Close the year")
  expect year_shown(tab) == "2031" and tab.is_visible(css(".decline"))
}

test "a save from the start, the middle or the end of a term loads, and plays out the same" {
  set_time_limit(2m)
  year = each(2030, 2055, 2080)
  tab = open_game(accepted_until(1, year))
  expect year_shown(tab) == "{year}" and not tab.is_visible(css(".alert"))
  for _ in year..2080 { tab.press("n") }
  expect text_at(tab, ".handover h2") == "You hand on 203 of 240 varieties"
}

test "a save whose deposit has been edited is refused, even if its count matches" {
  saved = json.encode(after_depositing([red_fife]))
  edited = saved
    .replace(`"deposited":160`, `"deposited":150`)
    .replace(`"id":0,"seeds":249,`, `"id":0,"seeds":259,`)
  expect edited.contains(`"deposited":150`) and edited.contains(`"id":0,"seeds":259,`)
  is_edited = each(false, true)
  tab = open_save(if is_edited { edited } else { saved })
  expect tab.is_visible("Your saved vault couldn't be read, so this is a new one.") == is_edited
}

test "the game goes on while the browser can't save it" {
  tab = open_vault()
  tab.set_storage_full(true)
  tab.click(seed_of(turkey_red))
  tab.click("Test 20 seeds")
  tab.click("Ship Turkey Red wheat")
  tab.click("Close the year")
  tab.set_storage_full(false)
  tab.click("Clear the plan")
  tab.click("Close the year")
  tab.reload()
  tab.click(seed_of(turkey_red))
  expect year_shown(tab) == "2032" and text_at(tab, ".stock h3") == "430 seeds"
}
