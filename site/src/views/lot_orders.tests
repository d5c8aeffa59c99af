import test_tabs { css, open_tab, role }
import ../helpers {
  Books, after_depositing, bere, lot_named, nero_di_toscana, open_game, open_vault, plant,
  record_deposit, red_fife, sample_lots, seed_of, text_at, turkey_red,
}
import ../rules/lot { Lot }
import ../rules/requester { Request }

with test_tabs

// Red Fife is the first lot shown, and its reserve is 160.
fn with_red_fife(seeds: Size) -> Books {
  var lots = sample_lots()
  lots[red_fife] = Lot.collected(red_fife, 1970, seeds)
  Books { lots }
}

test "each size of test takes the seeds that its button and its dish show" {
  seeds = each(20, 50, 100)
  tab = open_vault()
  tab.click(seed_of(turkey_red))
  tab.click("Test {seeds} seeds")
  expect text_at(tab, ".dish").starts_with("Turkey Red wheat {seeds} seeds ·")
  tab.click("Close the year")
  expect text_at(tab, ".stock h3") == "{500 - seeds} seeds"
}

test "a test is set aside, resized, and subtracted when the year closes" {
  tab = open_vault()
  tab.click(seed_of(red_fife))
  tab.click("Test 100 seeds")
  tab.click("Test 20 seeds")
  expect text_at(tab, ".stock") == "300 seeds 160 in reserve 120 spare 20 to test or ship"
  expect tab.texts(css(".dish")) == ["Red Fife wheat 20 seeds · expect 1–64%"]
  tab.click("Close the year")
  expect text_at(tab, ".stock h3") == "280 seeds"
  expect tab.texts(css(".ledger tbody td"))[2..4] == ["−20", "280"]
}

test "a test that leaves just the reserve needs no warning" {
  tab = open_vault(books: with_red_fife(180))
  tab.click("Test 20 seeds")
  expect text_at(tab, ".shares") == "160 in reserve 0 spare 20 to test or ship"
}

test "a test that cuts into the reserve has to be confirmed" {
  tab = open_vault(books: with_red_fife(180))
  tab.click("Test 100 seeds")
  expect tab.has_text(role(:dialog), "That leaves 80 seeds of Red Fife wheat, short of the 160")
  expect tab.has_text(role(:dialog), "rises to 25% germination")
  tab.click("Keep the reserve")
  expect tab.count(css(".dish")) == 0

  tab.click("Test 100 seeds")
  tab.click("Use the reserve")
  expect text_at(tab, ".shares") == "80 of a 160 reserve 0 spare 100 to test or ship"
  tab.click("No test")
  expect tab.count(css(".dish")) == 0
}

test "the warning for an open-pollinated crop goes by its larger reserve and stand" {
  (seeds, warning) = each(
    (419, "319 seeds of Nero di Toscana kale, short of the 320 kept for regrowing. Its point"),
    (140, "40 seeds of Nero di Toscana kale, short of the 320 kept for regrowing. That's too few"),
  )
  var lots = sample_lots()
  lots[nero_di_toscana] = Lot.collected(nero_di_toscana, 2005, seeds)
  tab = open_vault(books: Books { lots })
  tab.click(seed_of(nero_di_toscana))
  tab.click("Test 100 seeds")
  expect tab.has_text(role(:dialog), warning)
}

test "the console withdraws its shipment when the curator tests the seeds that were spare" {
  var books = Books { requests: [Request { lot: red_fife, from: :chef }] }
  expect books.lots[red_fife].propose(:shipping(:chef), 50)
  tab = open_vault(books: books)
  tab.click("Test 100 seeds")
  expect text_at(tab, ".shares") == "160 in reserve 40 spare 100 to test or ship"
  expect tab.is_visible(
    "The console has withdrawn its shipment of Red Fife wheat, to spare the reserve."
  )
}

test "a test can't have more seeds than there are" {
  tab = open_vault()
  tab.click(seed_of(bere))
  tab.click("Test 20 seeds")
  expect tab.is_visible("There aren't enough seeds of Bere barley for that.")
}

test "a lot is planted, moved and taken out from its own sheet" {
  tab = open_vault()
  expect text_at(tab, ".pollination")
    == "It takes 20 plants to save it, and it can have any neighbor."
  tab.click("Plot A1")
  tab.click("Plot B2")
  expect text_at(tab, ".regrow small") == "160 seeds in B2" and tab.count(css(".planted")) == 1
  tab.click("Plot B2")
  expect tab.count(css(".planted")) == 0 and tab.is_disabled("Plot D2")
}

test "the plots beside a relative are ruled out, but the relative can be replaced" {
  tab = open_vault()
  plant(tab, "A1", "january")
  tab.click(seed_of(nero_di_toscana))
  expect text_at(tab, ".pollination")
    == "It takes 40 plants to save it, with no other cabbage or kale next door."
  expect tab.texts(css(".ruled-out:enabled")) == ["A2", "B1", "B2"]
  tab.click("Plot B2")
  expect tab.is_visible("Nero di Toscana kale would cross with the January King cabbage next door.")
  tab.click("Plot A1")
  expect tab.texts(css(".planted b")) == ["Nero di Toscana"]
  expect tab.is_visible("January King cabbage has lost its plot.")
}

test "a plot shows the seeds that are left for it, and that's what is sown" {
  tab = open_vault(books: with_red_fife(180))
  tab.click("Plot A1")
  tab.click("Test 100 seeds")
  tab.click("Use the reserve")
  expect tab.has_text(css(".planted"), "80 seeds")
    and text_at(tab, ".regrow small") == "80 seeds in A1"
  tab.click("Close the year")
  tab.click("Yearbook")
  expect tab.has_text(css(".sowings"), " of 80 came up.")
}

test "a deposit is set aside, and the next year's panel has the box" {
  tab = open_vault()
  tab.click(seed_of(turkey_red))
  expect tab.is_disabled("Recall") and not tab.is_visible(css(".in-arctic"))
  tab.click("Deposit")
  expect text_at(tab, ".shares") == "160 in reserve 180 spare 160 to test or ship"
  tab.click("No deposit or recall")
  expect text_at(tab, ".shares") == "160 in reserve 340 spare 0 to test or ship"
  tab.click("Deposit")
  tab.click("Close the year")
  expect text_at(tab, ".in-arctic h3") == "In the Arctic 160 seeds, sent in 2030"
  expect tab.texts(css(".ledger tbody td"))[..4] == ["2030", "Sent to the Arctic", "−160", "340"]
}

test "a box that's better than the lot is recalled with no question" {
  tab = open_game(after_depositing([red_fife], year: 2038))
  tab.click(seed_of(red_fife))
  expect tab.texts(css(".lot-sheet .figure")) == ["23%", "7 years left", "45%", "18 years left"]
  tab.click("Recall")
  expect not tab.is_visible(role(:dialog))
  tab.click("Close the year")
  expect tab.texts(css(".lot-sheet .figure")) == ["43%", "17 years left"]
  expect tab.has_text(css(".outlook"), "untested")
  expect tab.texts(css(".ledger tbody td"))[..8]
    == ["2038", "Back from the Arctic", "+160", "160", "2038", "Old seed retired", "−249", "0"]
}

test "a deposit that would discard a better box has to be confirmed, and drops the recall" {
  tab = open_game(after_depositing([turkey_red], year: 2038))
  tab.click(seed_of(turkey_red))
  tab.click("Recall")
  tab.click("Deposit")
  expect tab.has_text(role(:dialog), "The old box of Turkey Red wheat likely has 43 years left")
  expect tab.has_text(role(:dialog), "would replace it likely has 32 years left")
  tab.click("Keep the box")
  expect tab.attribute("Recall", "aria-pressed") == "true"

  tab.click("Deposit")
  tab.click("Replace the box")
  expect tab.attribute("Recall", "aria-pressed") == "false"
  expect tab.is_visible("The recall of Turkey Red wheat has been dropped.")
  tab.click("Close the year")
  expect tab.texts(css(".ledger tbody td"))[..8]
    == ["2038", "Sent to the Arctic", "−160", "233", "2038", "Old box discarded", "", "393"]
  expect text_at(tab, ".in-arctic h3") == "In the Arctic 160 seeds, sent in 2038"
}

// Red Fife's box is of 1970, and the lot has been regrown since.
fn with_old_box() -> Books {
  var books = with_red_fife(500)
  record_deposit(edit books.lots[red_fife], 2029)
  books.lots[red_fife].restock(2029, 500, :harvest)
  books
}

test "a recall that would retire better seed has to be confirmed, and drops the deposit" {
  tab = open_vault(books: with_old_box())
  tab.click(seed_of(red_fife))
  tab.click("Deposit")
  tab.click("Recall")
  expect tab.has_text(role(:dialog), "The lot of Red Fife wheat likely has 53 years left")
  expect tab.has_text(role(:dialog), "would replace it is likely past recovery")
  tab.click("Keep the lot")
  expect tab.attribute("Deposit", "aria-pressed") == "true"

  tab.click("Recall")
  tab.click("Replace the lot")
  expect tab.attribute("Deposit", "aria-pressed") == "false"
  expect tab.is_visible("The deposit of Red Fife wheat has been dropped.")
}

test "neither choice is questioned while the box and the lot have the same years left" {
  tab = open_game(after_depositing([turkey_red]))
  tab.click(seed_of(turkey_red))
  for choice in ["Recall", "Deposit"] {
    tab.click(choice)
    expect tab.attribute(choice, "aria-pressed") == "true"
  }
}

test "a deposit that costs both a better box and the reserve needs a yes to each" {
  tab = open_game(after_depositing([red_fife], year: 2038))
  tab.click(seed_of(red_fife))
  tab.click("Deposit")
  tab.click("Replace the box")
  expect tab.has_text(role(:dialog), "That leaves 89 seeds of Red Fife wheat")
  is_accepted = each(false, true)
  tab.click(if is_accepted { "Use the reserve" } else { "Keep the reserve" })
  expect tab.attribute("Deposit", "aria-pressed") == "{is_accepted}"
}

test "a yes doesn't count if another tab has changed the lot meanwhile" {
  first = open_vault(books: with_old_box())
  first.click(seed_of(red_fife))
  first.click("Recall")
  open_tab("/").click("Close the year")
  first.click("Replace the lot")
  expect first.is_visible("The vault changed while you were deciding, so nothing was done.")
  expect first.attribute("Recall", "aria-pressed") == "false"
}

test "a deposit that the lot hasn't the seeds for is refused before either question is asked" {
  tab = open_game(after_depositing([red_fife], year: 2038))
  tab.click(seed_of(red_fife))
  expect text_at(tab, ".stock h3") == "249 seeds"
  for control in ["Test 100 seeds", "Use the reserve", "Deposit"] { tab.click(control) }
  expect tab.is_visible("There aren't enough seeds of Red Fife wheat for that.")
  expect not tab.is_visible(role(:dialog))
  expect tab.texts(css(".shares li"))[0] == "149 of a 160 reserve"
}

test "each plot's tip says what pressing it would do, or why the lot can't go there" {
  tab = open_tab("/")
  tab.click(seed_of(lot_named("Walla Walla onion")))
  expect ["A1", "A2", "B1", "D2"].map(plot => tab.attribute("Plot {plot}", "data-tip") else "") == [
    "Replace Tinawon rice",
    "Take out of A2",
    "Would cross with Ailsa Craig onion",
    "Not funded this year",
  ]
  tab.click("Plot A2")
  expect tab.attribute("Plot A2", "data-tip") == "Plant in A2"
  expect text_at(tab, ".field-plan .count") == "6 of 7 plots"
}
