import test_tabs { BrowserTab, css }
import ../helpers { Books, open_game, open_vault, plant, red_fife, sample_lots, seed_of, sonora }
import ../rules/game { Game }
import ../rules/lot { Lot }
import ../rules/outage { Outage }

with test_tabs

fn counts(tab: BrowserTab) -> List<Text> { tab.texts(css(".year-plan .count")) }

test "the console fills the gaps round the curator's choices, and spares the reserve" {
  tab = open_vault()
  plant(tab, "A1", "brandywine")
  tab.click("Let the console fill the gaps")
  expect tab.texts(css(".planted b"))[..3] == ["Brandywine", "Red Fife", "Nero di Toscana"]
  expect tab.texts(css(".letter.shipping .lot-label b")) == ["Turkey Red wheat"]
}

test "the console gives no plot or rescue to a lot whose seeds have all been promised" {
  var lots = sample_lots()
  lots[red_fife] = Lot.collected(red_fife, 1980, 150)
  tab = open_vault(books: Books { lots, outage: Outage(0, 7) })
  tab.click("Ship Red Fife wheat")
  tab.click("Use the reserve")
  tab.click("Let the console fill the gaps")
  expect tab.texts(css(".planted b"))[0] == "Nero di Toscana"
  expect counts(tab)[..2] == ["10 of 10 places", "7 of 7 plots"]
  expect not tab.has_text(css(".cabinet"), "Red Fife")
}

test "a plan is cleared, and the proposal is brought back" {
  tab = open_game(Game(1))
  proposal = tab.texts(css(".year-plan"))
  tab.click("Clear the plan")
  expect counts(tab)
    == ["0 of 7 plots", "0 of 4 requests", "0 of 18 dishes", "0 of 5 deposits, 0 recalls"]
  plant(tab, "A1", "brandywine")
  tab.click("Go back to its proposal")
  expect tab.texts(css(".year-plan")) == proposal
}

test "a revised plan is still there after a reload" {
  tab = open_vault()
  plant(tab, "B1", "brandywine")
  tab.click("Ship Turkey Red wheat")
  tab.click(seed_of(sonora))
  tab.click("Deposit")
  tab.reload()
  expect counts(tab)
    == ["1 of 7 plots", "1 of 2 requests", "0 of 18 dishes", "1 of 5 deposits, 0 recalls"]
}
