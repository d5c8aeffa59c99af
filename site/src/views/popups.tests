import test_tabs { css, role }
import ../helpers { Books, accepted_until, open_game, open_vault, pick, text_at, year_shown }
import ../rules/game { Game }

with test_tabs

test "a new vault warns of what will be lost, and follows its number" {
  tab = open_vault(books: Books { year: 2042 })
  tab.click("Yearbook")
  tab.click("New vault")
  expect tab.is_visible("You'll lose your 12 years of work in this one.")
  tab.click("Stay here")
  expect year_shown(tab) == "2042"

  tab.click("New vault")
  tab.type(css(".new-vault input"), "77")
  tab.click("Open the vault")
  shown = tab.texts(css("main"))
  expect shown == open_game(Game(77)).texts(css("main"))
}

test "a new vault warns that a finished term will be lost" {
  tab = open_vault(books: Books { year: 2080 })
  tab.click("Try another vault")
  expect tab.is_visible("You'll lose your 50 years of work in this one.")
}

test "a new vault warns just when the curator has done something in this one" {
  (year, is_revised) = (each(2030, 2031, 2079, 2080), each(false, true))
  var played = accepted_until(2, year)
  if is_revised { played.vault.clear_plot(0) }
  tab = open_game(played)
  tab.click("New vault")
  expect tab.is_visible(css(".new-vault .warning")) == (year > 2030 or is_revised)
}

test "a new vault warns of changes to the first plan, until they're undone" {
  tab = open_game(Game(1))
  for control in ["Clear the plan", "New vault"] { tab.click(control) }
  expect text_at(tab, ".new-vault .warning") == "You'll lose your changes to the plan in this one."
  for control in ["Stay here", "Go back to its proposal", "New vault"] { tab.click(control) }
  expect tab.is_visible(css(".new-vault")) and not tab.is_visible(css(".new-vault .warning"))
}

test "a new vault takes the place of a finished one, or of a save that can't be read" {
  tab = open_vault(books: Books { year: 2080 })
  if each(false, true) { tab.store(:local, "vault", "[]") }
  tab.click("New vault")
  tab.type(css(".new-vault input"), each("1", "2"))
  tab.click("Open the vault")
  tab.reload()
  expect year_shown(tab) == "2030" and not tab.is_visible(css(".alert"))
}

test "a vault's number has to be in range" {
  tab = open_vault(books: Books { year: 2042 })
  tab.click("New vault")
  tab.type(css(".new-vault input"), each("", "0", "100000", "seven"))
  tab.click("Open the vault")
  expect tab.is_visible(role(:dialog)) and year_shown(tab) == "2042"
}

test "a list of lots offers its first 60, and a name finds the rest" {
  tab = open_vault()
  tab.click("Find a variety")
  offered = tab.texts(css("[role=option] b"))
  expect offered.size == 60 and not offered.has("Bere barley")
  pick(tab, "bere")
  expect text_at(tab, ".lot-sheet h2") == "Bere"
}

test "the guide explains deposits and recalls" {
  tab = open_vault()
  tab.click("How it works")
  expect tab.has_text(css(".guide"), "Up to 5 lots a year can each deposit a box of one reserve")
  expect tab.has_text(css(".guide"), "If the lot gives a harvest that year, the box stays.")
}

test "the guide explains double shipments" {
  tab = open_vault()
  tab.click("How it works")
  expect tab.has_text(
    css(".guide"),
    "If 49% or less of a lot would sprout, its shipment has twice what was asked",
  )
}
