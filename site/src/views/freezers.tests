import test_tabs { css }
import ../helpers { Books, after_depositing, open_game, open_vault, red_fife, text_at }
import ../rules/outage { Outage }

with test_tabs

test "a jar shows how much seed a lot has, and opens it" {
  tab = open_vault()
  tab.click("Freezers")
  expect tab.count(css(".jar")) == 240

  // A jar of cabbage holds 1,280 seeds.
  jar = "January King cabbage: 420 seeds, 12 years left"
  expect tab.attribute(jar, "data-status") == "fading"
  expect (tab.attribute(css(".jar[aria-label^=January] i"), "style") else "").contains("33%")
  tab.click(jar)
  expect text_at(tab, ".lot-sheet h2") == "January King"
}

test "only the freezer that has failed is marked" {
  tab = open_vault(books: Books { outage: Outage(2, 7) })
  tab.click("Freezers")
  expect tab.texts(css(".freezer header span")) == ["−18 °C", "−18 °C", "Failed", "−18 °C"]
  expect tab.has_text(css(".note"), "spare cabinet")
  expect tab.texts(css(".failed .tag")) == ["Pea", "Beet", "Chard", "Onion"]
}

test "no freezer is marked once the term is over" {
  tab = open_vault(books: Books { year: 2080, outage: Outage(2, 7) })
  tab.click("Freezers")
  expect tab.count(css(".failed")) == 0 and not tab.has_text(css(".note"), "spare cabinet")
}

test "just the jars that have a box are marked, and say so" {
  tab = open_game(after_depositing([red_fife], year: 2038))
  tab.click("Freezers")
  expect tab.count(css(".jar .boxed")) == 1
  expect tab.attribute(css(".jar:has(.boxed)"), "aria-label")
    == "Red Fife wheat: 249 seeds, 7 years left, with a box in the Arctic"
}
