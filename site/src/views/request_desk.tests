import test_tabs { BrowserTab, css, open_tab, role }
import ../helpers {
  Books, accepted_until, bere, lot_named, nero_di_toscana, open_game, open_vault, red_fife,
  sample_lots, seed_of, text_at, turkey_red,
}
import ../rules/lot { Lot }
import ../rules/requester { Request, Requester }

with test_tabs

test "each request says what it would cost, and what it would earn" {
  tab = open_vault()
  expect tab.texts(css(".letter .wish")) == [
    "A farmers' co-op wants 150 seeds to bring it back to the fields. They'll keep it alive. We send 300, as only 18% would sprout.",
    "A chef wants 50 seeds to revive a forgotten flavor.",
  ]
  expect tab.texts(css(".letter footer")) == ["160 from reserve Ship +5", "Seeds to spare Ship +3"]
}

test "shipments raise next year's goodwill and plots by just what was promised" {
  tab = open_vault()
  expect text_at(tab, ".request-desk .heading")
    == "Ship 0 of 2 requests Goodwill goes from 45 to 36, which funds 6 plots next year."
  tab.click("Ship Turkey Red wheat")
  tab.click("Ship Red Fife wheat")
  tab.click("Use the reserve")
  expect text_at(tab, ".request-desk .heading")
    == "Ship 2 of 2 requests Goodwill goes from 45 to 44, which funds 7 plots next year."

  tab.click("Close the year")
  expect tab.has_text(css(".request-desk .heading"), "Goodwill goes from 44 to")
  expect tab.count(css(".unfunded")) == 3
  tab.click(seed_of(red_fife))
  expect tab.texts(css(".ledger tbody tr"))[..2]
    == ["2030 Sent back by a farmers' co-op +160 160", "2030 Sent to a farmers' co-op −300 0"]
  expect tab.is_visible("A farmers' co-op is keeping it alive to the end of 2049.")
}

test "the curator is asked when it's only the extra seed that cuts into the reserve" {
  tab = open_vault(books: Books { requests: [Request { lot: red_fife, from: :university }] })
  tab.click("Ship Red Fife wheat")
  expect tab.has_text(role(:dialog), "That leaves 60 seeds of Red Fife wheat")
  (answer, shares) = each(
    ("Keep the reserve", "160 in reserve 140 spare 0 to test or ship"),
    ("Use the reserve", "60 of a 160 reserve 0 spare 240 to test or ship"),
  )
  tab.click(answer)
  expect text_at(tab, ".shares") == shares
}

test "a second press takes a shipment back" {
  tab = open_vault()
  tab.click("Ship Turkey Red wheat")
  tab.click("Ship Turkey Red wheat")
  tab.click("Close the year")
  tab.click(seed_of(turkey_red))
  expect text_at(tab, ".stock h3") == "500 seeds"
}

test "a request for more than the lot has can't be shipped" {
  tab = open_vault(books: Books { requests: [Request { lot: bere, from: :school }] })
  expect tab.is_disabled("Ship Bere barley") and tab.is_visible("Too few seeds")
}

test "a year with no requests says so" {
  expect open_vault(books: Books { requests: [] }).is_visible("Nobody has written this year.")
}

test "the console withdraws its test when the curator ships the seeds that were spare" {
  var books = Books {}
  expect books.lots[red_fife].propose(:testing, 50)
  tab = open_vault(books: books)
  tab.click("Ship Red Fife wheat")
  tab.click("Use the reserve")
  expect tab.count(css(".dish")) == 0
  expect tab.is_visible(
    "The console has withdrawn its test of Red Fife wheat, to spare the reserve."
  )
}

test "an answer about the reserve doesn't count once another tab has closed the year" {
  tab = open_vault()
  tab.click("Ship Red Fife wheat")
  expect tab.is_visible(role(:dialog))
  open_tab("/").click("Close the year")
  tab.click("Use the reserve")
  expect tab.is_visible("The vault changed while you were deciding, so nothing was done.")
}

test "whoever asks, the seeds in the letter are the seeds in the ledger" {
  (from, who, seeds) = each(
    (Requester.school, "a school", 30),
    (Requester.chef, "a chef", 50),
    (Requester.university, "a university", 120),
    (Requester.breeder, "a plant breeder", 200),
    (Requester.savers, "a seed savers' club", 60),
    (Requester.farmers, "a farmers' co-op", 150),
  )
  tab = open_vault(books: Books { requests: [Request { lot: turkey_red, from }] })
  expect text_at(tab, ".wish b") == "{seeds} seeds"
  tab.click("Ship Turkey Red wheat")
  tab.click("Close the year")
  tab.click(seed_of(turkey_red))
  expect tab.texts(css(".ledger tbody td"))[..4]
    == ["2030", "Sent to {who}", "−{seeds}", "{500 - seeds}"]
  tab.click("Yearbook")
  expect tab.texts(css(".shipments li")) == ["Turkey Red wheat {seeds} seeds to {who}"]
}

test "a request for an open-pollinated crop is measured against its larger reserve" {
  tab = open_vault(books: Books { requests: [Request { lot: nero_di_toscana, from: :university }] })
  expect text_at(tab, ".letter footer") == "160 from reserve Ship +5"
}

test "an answer about the reserve doesn't count once another tab has taken more of the lot" {
  tab = open_vault()
  tab.click("Ship Red Fife wheat")
  other = open_tab("/")
  other.click("Test 100 seeds")
  tab.click("Use the reserve")
  expect tab.is_visible("The vault changed while you were deciding, so nothing was done.")
  expect text_at(other, ".shares") == "160 in reserve 40 spare 100 to test or ship"
}

const club_wants =
  "A seed savers' club wants 60 seeds to share among its members. They'll keep it alive."

test "the console ships double of the weak onion, in one line, and still sows it" {
  (tab, onion) = (open_tab("/"), lot_named("Walla Walla onion"))
  expect tab.texts(css(".letter.shipping .wish")).filter(it => it.contains("We send"))
    == ["{club_wants} We send 120, as only 23% would sprout."]
  tab.click(seed_of(onion))
  expect text_at(tab, ".shares") == "320 in reserve 545 spare 120 to test or ship"
  expect tab.is_visible("320 seeds in A2")

  tab.click("Close the year")
  lines = tab.texts(css(".ledger tbody tr"))
  expect lines.size == 5 and lines[2].ends_with("came up −320 545")
  expect [lines[0], lines[1], lines[3]] == [
    "2030 Harvested +724 724",
    "2030 Old seed retired −545 0",
    "2030 Sent to a seed savers' club −120 865",
  ]
  expect tab.has_text(css(".request-desk .heading"), "Goodwill goes from 51 to")
  expect tab.is_visible("A seed savers' club is keeping it alive to the end of 2049.")
  tab.click("Yearbook")
  expect tab.texts(css(".shipments li")) == [
    "Oaxacan Green maize 120 seeds to a university",
    "Walla Walla onion 120 seeds to a seed savers' club",
    "Small Sugar pumpkin 200 seeds to a plant breeder",
  ]
}

test "a letter tells of the extra seed before the curator ships it, and that many go" {
  tab = open_tab("/")
  tab.click("Clear the plan")
  expect tab.texts(css(".wish"))[2] == "{club_wants} We send 120, as only 23% would sprout."
  tab.click("Ship Walla Walla onion")
  expect not tab.is_visible(role(:dialog))
  tab.click(seed_of(lot_named("Walla Walla onion")))
  expect text_at(tab, ".shares") == "320 in reserve 545 spare 120 to test or ship"

  tab.click("Close the year")
  expect text_at(tab, ".stock h3") == "865 seeds"
  expect tab.has_text(css(".request-desk .heading"), "Goodwill goes from 38 to")
  tab.click("Yearbook")
  expect tab.texts(css(".shipments li")) == ["Walla Walla onion 120 seeds to a seed savers' club"]
}

const breeder_wants = "A plant breeder wants 200 seeds to breed for drier summers."
const breeder_gets_double = "{breeder_wants} We send 400, as only 18% would sprout."

fn open_weak_wheat(seeds: Size) -> BrowserTab {
  var lots = sample_lots()
  lots[red_fife] = Lot.collected(red_fife, 1980, seeds)
  tab = open_vault(books: Books { lots, requests: [Request { lot: red_fife, from: :breeder }] })
  tab.click(seed_of(red_fife))
  tab
}

test "a lot that's short of double sends what was asked, for the same goodwill" {
  (seeds, letter, left) = each((600, breeder_gets_double, 200), (380, breeder_wants, 180))
  tab = open_weak_wheat(seeds)
  expect text_at(tab, ".wish") == letter
  tab.click("Ship Red Fife wheat")
  expect text_at(tab, ".wish") == letter
  tab.click("Close the year")
  expect text_at(tab, ".stock h3") == "{left} seeds"
  expect tab.has_text(css(".request-desk .heading"), "Goodwill goes from {36 + 8} to")
}

test "a weak lot that's short of what was asked can't be shipped" {
  tab = open_weak_wheat(190)
  expect tab.is_disabled("Ship Red Fife wheat") and text_at(tab, ".wish") == breeder_wants
}

test "a letter follows the curator's other orders until its shipment is planned" {
  tab = open_weak_wheat(410)
  expect text_at(tab, ".wish") == breeder_gets_double
  tab.click("Test 20 seeds")
  expect text_at(tab, ".wish") == breeder_wants
  tab.click("Ship Red Fife wheat")
  tab.click("No test")
  expect text_at(tab, ".wish") == breeder_wants
  expect text_at(tab, ".shares") == "160 in reserve 50 spare 200 to test or ship"
}

test "where the console holds back the extra seed to spare a reserve, the curator can send it" {
  tab = open_weak_wheat(500)
  tab.click("Let the console fill the gaps")
  expect text_at(tab, ".shipping .wish") == breeder_wants
  expect text_at(tab, ".letter footer") == "Seeds to spare Ship +8"
  tab.click("Ship Red Fife wheat")
  expect text_at(tab, ".letter footer") == "60 from reserve Ship +8"
  tab.click("Ship Red Fife wheat")
  tab.click("Use the reserve")
  expect text_at(tab, ".shipping .wish") == breeder_gets_double
}

test "a letter gives the part of its shipment that comes from the reserve, before and after it goes" {
  (number, year, name, seeds, part) = each(
    (5, 2035, "Tom Thumb lettuce", 65, 60),
    (5, 2064, "Thousand Headed kale", 176, 60),
    (1, 2030, "Chak-hao rice", 186, 124),
  )
  tab = open_game(accepted_until(number, year))
  letter = ".letter:has([aria-label=\"Ship {name}\"])"
  expect text_at(tab, letter).starts_with("{name} {seeds} seeds")
  expect text_at(tab, "{letter} footer small") == "{part} from reserve"
  tab.click("Ship {name}")
  tab.click("Use the reserve")
  expect text_at(tab, "{letter}.shipping footer small") == "{part} from reserve"
}

test "the curator's shipment is double though the lot's sowing goes short, after a warning" {
  tab = open_game(accepted_until(5, 2035))
  tab.click(seed_of(lot_named("Tom Thumb lettuce")))
  tab.click("Ship Tom Thumb lettuce")
  expect tab.has_text(role(:dialog), "That leaves 5 seeds of Tom Thumb lettuce")
  expect tab.has_text(role(:dialog), "That's too few to regrow it.")
  (answer, sown) = each(("Keep the reserve", 65), ("Use the reserve", 5))
  tab.click(answer)
  expect text_at(tab, ".regrow small").starts_with("{sown} seeds in")
}
