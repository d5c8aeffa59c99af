import test_tabs { BrowserTab, css, role }
import ../helpers {
  Books, accepted_until, after_depositing, lot_named, open_game, open_vault, pick, record_deposit,
  red_fife, seed_of, sonora, text_at,
}
import ../rules/catalog { all_lots }
import ../rules/game { Game }
import ../rules/lot { Lot }

with test_tabs

test "a deposit is added by name, can't be added twice, and is dropped" {
  tab = open_vault()
  expect not tab.is_visible("Add a recall")
  tab.click("Add a deposit")
  pick(tab, "turkey red")
  expect tab.texts(css(".deposits .lot-label"))
    == ["Turkey Red wheat Deposit 160 seeds · 40+ years left"]
  expect text_at(tab, ".arctic-plan .count") == "1 of 5 deposits, 0 recalls"

  tab.click("Add a deposit")
  pick(tab, "turkey red")
  expect tab.is_visible("Already being deposited")
  pick(tab, "bere")
  expect tab.is_visible("Too few seeds for a box")
  tab.click("Close")
  tab.click("Don't deposit Turkey Red wheat")
  expect text_at(tab, ".arctic-plan .count") == "0 of 5 deposits, 0 recalls"
}

test "a recall is added by name, for a lot with a box, and is dropped" {
  tab = open_game(after_depositing([red_fife], year: 2038))
  tab.click("Add a recall")
  expect tab.texts(css("[role=option] b"))[0] == "Red Fife wheat"
  pick(tab, "sonora")
  expect tab.is_visible("No box in the Arctic")
  pick(tab, "red fife")
  tab.reload()
  expect tab.texts(css(".recalls .lot-label")) == ["Red Fife wheat Recall · box: 18 years left"]
  expect text_at(tab, ".arctic-plan .count") == "0 of 5 deposits, 1 recall"
  tab.click(each("Don't recall Red Fife wheat", "Clear the plan"))
  expect text_at(tab, ".arctic-plan .count") == "0 of 5 deposits, 0 recalls"
}

test "a lot that's given up can be recalled" {
  var books = Books {}
  books.lots[sonora] = Lot.collected(sonora, 2029, 160)
  record_deposit(edit books.lots[sonora], 2029)
  tab = open_vault(books: books)
  expect tab.attribute(seed_of(sonora), "data-status") == "lost"
  tab.click("Add a recall")
  pick(tab, "sonora")
  expect not tab.is_visible(role(:dialog))
  tab.click("Close the year")
  expect tab.attribute(seed_of(sonora), "data-status") == "secure"
}

test "a new vault has five deposits beside its other plans, and refuses a sixth" {
  set_time_limit(2m)
  tab = open_game(Game(1))
  expect tab.texts(css(".year-plan .count"))[2..]
    == ["18 of 18 dishes", "5 of 5 deposits, 0 recalls"]
  tab.click(seed_of(sonora))
  tab.click("Deposit")
  expect tab.is_visible("Only 5 boxes can go to the Arctic in a year. Drop another deposit first.")
  tab.click("Add a deposit")
  pick(tab, "sonora")
  expect tab.is_visible("Only 5 boxes can go in a year")
  tab.click("Close")

  tab.click("Close the year")
  expect tab.has_text(css(".request-desk"), "Goodwill goes from 51 to")
  tab.click("Yearbook")
  sent = [
    ("Forellenschluss lettuce", 396),
    ("Red Wethersfield onion", 704),
    ("Paille des Vertus onion", 908),
    ("Connecticut Field pumpkin", 906),
    ("Jaune du Doubs carrot", 785),
  ]
  expect tab.texts(css(".deposits b")) == sent.map(it => "{it.0}")
  for (name, seeds) in sent {
    tab.click(seed_of(lot_named(name)))
    expect text_at(tab, ".stock h3") == "{seeds} seeds"
    expect text_at(tab, ".in-arctic h3").ends_with("sent in 2030")
  }
}

test "a deposit is warned of, withdraws the console's orders and is refused as a shipment is" {
  set_time_limit(2m)
  tab = open_game(Game(1))
  tab.click("Don't deposit Forellenschluss lettuce")
  tab.click("Add a deposit")
  pick(tab, "bere")
  expect tab.has_text(role(:dialog), "That leaves 67 seeds of Bere barley")
  tab.click("Use the reserve")
  expect tab.is_visible("The console has withdrawn its test of Bere barley, to spare the reserve.")
  expect not tab.has_text(css(".lab-plan"), "Bere") and tab.has_text(css(".deposits"), "Bere")

  tab.click("Clear the plan")
  tab.click("Add a deposit")
  pick(tab, "sonora")
  tab.click(seed_of(lot_named("Blue Cone wheat")))
  for control in ["Test 20 seeds", "Use the reserve", "Deposit"] { tab.click(control) }
  expect tab.is_visible("There aren't enough seeds of Blue Cone wheat for that.")
  expect tab.texts(css(".deposits b")) == ["Sonora wheat"]
}

test "the console withdraws its deposit when the curator needs the seeds, and says so" {
  var books = Books {}
  books.lots[red_fife] = Lot.collected(red_fife, 1980, 320)
  expect books.lots[red_fife].propose(:depositing, 160)
  tab = open_vault(books: books)
  tab.click("Test 20 seeds")
  expect tab.is_visible(
    "The console has withdrawn its deposit of Red Fife wheat, to spare the reserve."
  )
}

fn withdrawals(tab: BrowserTab, name: Str) -> Text {
  ["shipment", "test", "deposit"]
    .filter(
      noun => tab.is_visible(
        "The console has withdrawn its {noun} of {name}, to spare the reserve."
      )
    )
    .join(" and ")
}

test "a deposit that leaves room for the console's shipment costs only its test" {
  tab = open_game(accepted_until(1, 2035))
  tab.click("Don't deposit Danvers carrot")
  tab.click(seed_of(lot_named("Howden pumpkin")))
  expect text_at(tab, ".stock") == "710 seeds 320 in reserve 290 spare 100 to test or ship"
  tab.click("Deposit")
  expect withdrawals(tab, "Howden pumpkin") == "test"
  expect text_at(tab, ".shares") == "320 in reserve 20 spare 370 to test or ship"
  expect tab.has_text(css(".request-desk .heading"), "to 70, which funds 9 plots next year.")
}

test "the console keeps its shipment if that fits, and then its test if that does" {
  (number, name, seeds, withdrawn, spare) = each(
    (37, "Turkey Red wheat", 488, "test", 48),
    (138, "Jaune du Doubs carrot", 708, "shipment", 18),
    (43, "Pentland Brig kale", 675, "shipment and test", 35),
  )
  tab = open_game(Game(number))
  tab.click(css(".deposits li:first-child .icon"))
  tab.click(seed_of(lot_named(name)))
  tab.click("Deposit")
  expect text_at(tab, ".stock h3") == "{seeds} seeds"
  expect withdrawals(tab, name) == withdrawn
  expect tab.texts(css(".shares li"))[1] == "{spare} spare"
}

test "filling the gaps and going back to the proposal bring both deposits and recalls" {
  tab = open_game(after_depositing([red_fife], year: 2041))
  tab.click(each("Let the console fill the gaps", "Go back to its proposal"))
  expect text_at(tab, ".arctic-plan .count") == "5 of 5 deposits, 1 recall"
  tab.click("Clear the plan")
  expect text_at(tab, ".arctic-plan .count") == "0 of 5 deposits, 0 recalls"
}

test "every box in the vault can be recalled in one year" {
  set_time_limit(2m)
  var lots = all_lots.map(id => Lot.collected(id, 2029, 320))
  for edit lot in lots {
    record_deposit(edit lot, 2029)
    lot.recall()
  }

  tab = open_vault(books: Books { lots })
  expect text_at(tab, ".arctic-plan .count") == "0 of 5 deposits, 240 recalls"
  tab.click("Close the year")
  expect not tab.is_visible("Add a recall")
  tab.click("Yearbook")
  expect tab.count(css(".returns li")) == 240
}
