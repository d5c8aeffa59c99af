import test_tabs { BrowserTab, css }
import ../helpers {
  Books, after_depositing, bere, game_of, nero_di_toscana, open_game, open_vault, record_shipment,
  record_test, red_fife, seed_of, sonora, text_at, turkey_red,
}
import ../rules/catalog
import ../rules/game { Census }
import ../rules/lot { Lot }
import ../rules/planner

with test_tabs

// It's 2031, and last year's results have been written into the ledgers by hand.
fn open_after_a_year() -> BrowserTab {
  var books = Books { year: 2031 }
  record_test(edit books.lots[red_fife], 2030, 100, 0)
  record_test(edit books.lots[turkey_red], 2030, 20, 20)
  expect books.lots[sonora].order(:shipping(:school), 30)
  _ = books.lots[sonora].carry_out(2030, 44, _ => 41)
  books.lots[sonora].restock(2030, 512, :harvest)
  _ = books.lots[3].carry_out(2030, 50, _ => 45)
  books.lots[3].lose_crop(2030, :hail)
  _ = books.lots[nero_di_toscana].carry_out(2030, 80, _ => 39)
  books.lots[bere].restock(2030, 160, :grower(:savers))
  books.lots[200].thaw(2030, 6)
  books.lots[201].thaw(2030, 6)

  var played = game_of(books)
  played.censuses.insert(0, Census.of(planner.forecast_all(game_of(Books {}).vault)))
  open_game(played)
}

test "the briefing sums up last year" {
  expect text_at(open_after_a_year(), ".briefing")
    == "In 2030: 1 of 3 sowings gave new seed. Given up: Red Fife wheat. Bere barley came back from a seed savers' club. See the results"
}

test "the yearbook has each sowing, shipment and loss" {
  tab = open_after_a_year()
  tab.click("See the results")
  expect tab.texts(css(".sowings li")) == [
    "Sonora wheat 41 of 44 came up. 512 new seeds.",
    "Marquis wheat 45 of 50 came up. Flattened by hail.",
    "Nero di Toscana kale 39 of 80 came up. It needed 40.",
  ]
  expect tab.texts(css(".shipments li")) == ["Sonora wheat 30 seeds to a school"]
  expect tab.texts(css(".given-up b")) == ["Red Fife wheat"]
  expect tab.texts(css(".sent-back li")) == ["Bere barley Saved by a seed savers' club"]
  expect tab.is_visible("Freezer 4 failed, and 2 lots thawed")
}

test "a shipment is written up with the seeds that went, whatever was asked" {
  var books = Books { year: 2031 }
  record_shipment(edit books.lots[sonora], 2030, 60, :school)
  var played = game_of(books)
  played.censuses.push(played.censuses[0])
  tab = open_game(played)
  tab.click("Yearbook")
  expect tab.texts(css(".shipments li")) == ["Sonora wheat 60 seeds to a school"]
}

test "the dishes show every seed, with the worst surprise first" {
  tab = open_after_a_year()
  tab.click("Yearbook")
  expect tab.texts(css(".result")) == [
    "Red Fife wheat 0 of 100 sprouted 0%, expected 18%",
    "January King cabbage 50 of 100 sprouted 50%, expected 50%",
    "Turkey Red wheat 20 of 20 sprouted 100%, expected 96%",
  ]
  expect (tab.count(css(".petri ellipse")), tab.count(css(".petri .sprout"))) == (220, 70)
  expect tab.texts(css(".result .danger")) == ["0%, expected 18%"]
}

test "the yearbook starts empty, turns back, and opens again at each new year" {
  tab = open_vault(books: Books { lots: catalog.all_lots.map(id => Lot.collected(id, 2029, 500)) })
  tab.click("Yearbook")
  expect tab.has_text(css(".yearbook"), "Close your first year")
  tab.click("Close the year")
  tab.click("Close the year")
  expect text_at(tab, ".yearbook h2") == "2031" and tab.is_disabled("Later year")
  tab.click("Earlier year")
  expect tab.is_visible("Nothing was sown, tested or shipped.") and tab.is_disabled("Earlier year")
  tab.click("Close the year")
  expect text_at(tab, ".yearbook h2") == "2032"
}

test "the census has a bar for each year so far" {
  tab = open_after_a_year()
  tab.click("Yearbook")
  expect tab.attribute(css(".census .year:first-child"), "data-tip")
    == "2030: 236 secure, 2 fading, 1 critical, 1 lost"
  expect (tab.attribute(css(".census .year:first-child i:first-child"), "style") else "").contains(
    "98.3%"
  )
  expect tab.count(css(".census .to-come")) == 49
}

test "a year's census can be read without a pointer" {
  tab = open_after_a_year()
  tab.click("Yearbook")
  expect tab.is_visible("It began with 236 secure, 2 fading, 1 critical, 1 lost.")
}

test "the yearbook lists deposits and returns, but not a recall that lapsed" {
  set_time_limit(2m)
  (year, returns) = each((2033, 0), (2034, 1))
  tab = open_game(after_depositing([turkey_red], year: year))
  tab.click(seed_of(turkey_red))
  for control in ["Plot A1", "Recall", "Close the year", "Yearbook"] { tab.click(control) }
  line = "Turkey Red wheat A box of 160 seeds"
  expect tab.texts(css(".returns li")) == List<Text>.filled(returns, line)
  expect not tab.is_visible(css(".deposits"))
  for _ in 2030..year { tab.click("Earlier year") }
  expect tab.texts(css(".deposits li")) == [line] and not tab.is_visible(css(".returns"))
}
