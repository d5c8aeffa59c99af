import test_tabs { css }
import ../helpers {
  Books, accepted_until, after_depositing, bere, idle_until, january_king, lot_named, open_game,
  open_vault, percents_now, record_shipment, red_fife, sample_lots, seed_of, text_at,
}
import ../rules/lot { Lot }
import ../rules/requester { Requester }

with test_tabs

test "the most urgent lot is shown until another is chosen" {
  tab = open_vault()
  expect text_at(tab, ".lot-sheet header") == "Red Fife Wheat · Freezer 1 · seed of 1980"
  expect tab.texts(css(".outlook > div"))
    == ["Would sprout 18% 1 to 64%, untested", "Critical 4 years left could be none at all"]

  tab.click(seed_of(january_king))
  expect text_at(tab, ".lot-sheet header") == "January King Cabbage · Freezer 2 · seed of 2010"
  expect tab.texts(css(".outlook > div"))
    == ["Would sprout 50% 44 to 57%, seen in 2030", "Fading 12 years left could be 9 to 15"]
}

test "the time that's left is put into words, from decades down to none" {
  (number, year, name, time_left, range) = each(
    (1, 2030, "Turkey Red wheat", "40+ years left", "could be as few as 21"),
    (1, 2030, "Coco de Paimpol bean", "40+ years left", "safe for decades"),
    (5, 2035, "Tom Thumb lettuce", "last chance", "could be 0 to 1"),
    (1, 2045, "Marquis wheat", "given up", "almost surely past recovery"),
  )
  tab = open_game(accepted_until(number, year))
  tab.click(seed_of(lot_named(name)))
  expect tab.texts(css(".lot-sheet > .outlook > div:last-child dd")) == [time_left, range]
}

test "the chart draws the test, the estimate and the point of no recovery where they belong" {
  tab = open_vault()
  tab.click(seed_of(january_king))

  // The chart runs from 2010 to 2050, so this year and 50% are both in its middle.
  expect tab.texts(css(".decline .tick")) == ["2010", "2020", "2030", "2040", "2050"]
  expect ["cx", "cy"].map(name => tab.attribute(css(".decline circle"), name) else "")
    == ["182", "76"]
  expect tab.attribute(css(".decline .today"), "x1") == "182"
  expect percents_now(tab, ".likely") == [50] and percents_now(tab, ".band") == [57, 44]
  expect tab.attribute(css(".decline .brink"), "y1") == "121"
}

test "on a phone a lot opens in a sheet, which can be closed" {
  tab = open_vault(width: 390)
  expect not tab.is_visible(css(".lot-sheet"))
  tab.click(seed_of(red_fife))
  expect text_at(tab, "dialog h2") == "Red Fife"
  tab.click("Close")
  expect not tab.is_visible(css(".lot-sheet"))
}

test "the stock is divided into the reserve and what's spare, and the ledger adds up to it" {
  tab = open_vault()
  tab.click(seed_of(january_king))
  expect text_at(tab, ".stock") == "420 seeds 320 in reserve 100 spare 0 to test or ship"
  expect tab.bounding_boxes(css(".stock .bar i")).map(box => box.width) is [held, spare, ordered]
    and (held / spare).is_near(3.2, 0.05)
    and ordered == 0.0
  expect tab.texts(css(".ledger tbody td"))
    == ["2030", "Tested, 50 sprouted", "−100", "420", "2010", "Collected", "+520", "520"]

  tab.click(seed_of(bere))
  expect text_at(tab, ".stock") == "10 seeds 10 of a 160 reserve 0 spare 0 to test or ship"
  expect text_at(tab, ".outlook > div:last-child") == "Lost given up too few seeds to regrow"
}

test "a long ledger shows every line" {
  var lots = sample_lots()
  for year in 1990..2020 { lots[red_fife].thaw(year, 1) }
  tab = open_vault(books: Books { lots })
  tab.click(seed_of(red_fife))
  expect tab.count(css(".ledger tbody tr")) == 31
}

test "the ledger says what each kind of line was, and what it left" {
  var lots = sample_lots()
  edit lot = lots[red_fife]
  expect lot.order(:testing, 20) and lot.order(:shipping(:savers), 60)
  _ = lot.carry_out(2020, 100, seeds => seeds / 4)
  lot.thaw(2020, 6)
  lot.lose_crop(2020, :voles)
  lot.restock(2021, 160, :grower(:savers))
  _ = lot.carry_out(2022, 45, _ => 41)
  lot.restock(2022, 512, :harvest)
  tab = open_vault(books: Books { lots })
  tab.click(seed_of(red_fife))
  expect tab.texts(css(".ledger tbody td")).chunks(4).map(cells => cells.join(" | ")).reversed()
    == [
      "1980 | Collected | +300 | 300",
      "2020 | Tested, 5 sprouted | −20 | 280",
      "2020 | Sent to a seed savers' club | −60 | 220",
      "2020 | Sown, 25 came up | −100 | 120",
      "2020 | Thawed, aged 6 years |  | 120",
      "2020 | Eaten by voles |  | 120",
      "2021 | Old seed retired | −120 | 0",
      "2021 | Sent back by a seed savers' club | +160 | 160",
      "2022 | Sown, 41 came up | −45 | 115",
      "2022 | Old seed retired | −115 | 0",
      "2022 | Harvested | +512 | 512",
    ]
}

// Red Fife was sent to a grower in 2030, which left it too few seeds to regrow.
fn after_last_shipment(to: Requester, year: Int) -> Books {
  var lots = sample_lots()
  lots[red_fife] = Lot.collected(red_fife, 2029, to.seeds + 10)
  record_shipment(edit lots[red_fife], 2030, to.seeds, to)
  Books { year, lots, requests: [] }
}

test "a grower isn't said to keep a variety alive once it's too late to send any back" {
  tab = open_vault(books: after_last_shipment(:farmers, 2050))
  tab.click(seed_of(red_fife))
  expect not tab.is_visible(css(".lot-sheet .grower"))
  tab.click("Close the year")
  expect text_at(tab, ".stock h3") == "10 seeds"
}

test "a lost lot comes back in just the years for which its sheet promises that" {
  set_time_limit(2m)
  (to, year) = (each(Requester.all), each(2031, 2048, 2049, 2050, 2051))
  tab = open_vault(books: after_last_shipment(to, year))
  tab.click(seed_of(red_fife))
  promises = tab.texts(css(".lot-sheet .grower"))
  tab.click("Close the year")
  has_come_back = text_at(tab, ".stock h3") == "160 seeds"
  expect has_come_back == not promises.is_empty()

  // The promise names its last year, and is gone just when that year has been closed.
  if promises is [promise] {
    expect promise.ends_with(" {year}.") == not tab.is_visible(css(".lot-sheet .grower"))
  }
}

test "a recalled lot's chart follows the box, and marks the tests of the seed that stayed home" {
  var played = after_depositing([red_fife], year: 2038)
  played.vault.plan_test(red_fife, :standard, :curator)
  played.vault.plan_recall(red_fife, :curator)
  idle_until(edit played, 2039)
  played.vault.plan_test(red_fife, :small, :curator)
  idle_until(edit played, 2040)
  tab = open_game(played)
  tab.click(seed_of(red_fife))
  expect percents_now(tab, ".likely") == [played.vault.forecast(red_fife).percent.likely]
  expect tab.count(css(".decline circle")) == 2
  tip = tab.attribute(css(".decline .stayed-home"), "data-tip") else ""
  expect tip.starts_with("2038: ") and tip.ends_with("of the seed that stayed home")
}
