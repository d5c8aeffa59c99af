import test_tabs { css, open_tab, role }
import ../helpers { Books, open_vault, seed_of, text_at }
import ../rules/requester { Request, Requester }

with test_tabs

test "each request says what it would cost, and what it would earn" {
  tab = open_vault()
  expect tab.texts(css(".letter .wish")) == [
    "A farmers' co-op wants 150 seeds to bring it back to the fields. They'll keep it alive.",
    "A chef wants 50 seeds to revive a forgotten flavor.",
  ]
  expect tab.texts(css(".letter footer")) == ["10 from reserve Ship +5", "Seeds to spare Ship +3"]
}

test "shipments raise next year's goodwill and plots by just what was promised" {
  tab = open_vault()
  expect text_at(tab, ".request-desk .heading")
    == "Ship 0 of 2 requests Goodwill goes from 45 to 36, which funds 6 plots next year."
  tab.click("Ship Turkey Red wheat")
  tab.click("Ship Red Fife wheat")
  tab.click("Use the reserve")
  expect text_at(tab, ".request-desk .heading")
    == "Ship 2 of 2 requests Goodwill goes from 45 to 44, which funds 7 plots next year."

  tab.click("Close the year")
  expect tab.has_text(css(".request-desk .heading"), "Goodwill goes from 44 to")
  expect tab.count(css(".unfunded")) == 3
  tab.click(seed_of(0))
  expect tab.texts(css(".ledger tbody tr"))[..2]
    == ["2030 Sent back by a farmers' co-op +160 160", "2030 Sent to a farmers' co-op −300 0"]
  expect tab.is_visible("A farmers' co-op is keeping it alive to the end of 2049.")
}

test "the curator is asked when it's only the extra seed that cuts into the reserve" {
  tab = open_vault(books: Books { requests: [Request { lot: 0, from: :university }] })
  tab.click("Ship Red Fife wheat")
  expect tab.has_text(role(:dialog), "That leaves 60 seeds of Red Fife wheat")
  (answer, shares) = each(
    ("Keep the reserve", "160 in reserve 140 spare 0 to test or ship"),
    ("Use the reserve", "60 of a 160 reserve 0 spare 240 to test or ship"),
  )
  tab.click(answer)
  expect text_at(tab, ".shares") == shares
}

test "a second press takes a shipment back" {
  tab = open_vault()
  tab.click("Ship Turkey Red wheat")
  tab.click("Ship Turkey Red wheat")
  tab.click("Close the year")
  tab.click(seed_of(1))
  expect text_at(tab, ".stock h3") == "500 seeds"
}

test "a request for more than the lot has can't be shipped" {
  tab = open_vault(books: Books { requests: [Request { lot: 15, from: :school }] })
  expect tab.is_disabled("Ship Bere barley") and tab.is_visible("Too few seeds")
}

test "a year with no requests says so" {
  expect open_vault(books: Books { requests: [] }).is_visible("Nobody has written this year.")
}

test "the console withdraws its test when the curator ships the seeds that were spare" {
  var books = Books {}
  expect books.lots[0].propose(:testing, 50)
  tab = open_vault(books: books)
  tab.click("Ship Red Fife wheat")
  tab.click("Use the reserve")
  expect tab.count(css(".dish")) == 0
  expect tab.is_visible(
    "The console has withdrawn its test of Red Fife wheat, to spare the reserve."
  )
}

test "an answer about the reserve doesn't count once another tab has closed the year" {
  tab = open_vault()
  tab.click("Ship Red Fife wheat")
  expect tab.is_visible(role(:dialog))
  open_tab("/").click("Close the year")
  tab.click("Use the reserve")
  expect tab.is_visible("The vault changed while you were deciding, so nothing was done.")
}

test "whoever asks, the seeds in the letter are the seeds in the ledger" {
  (from, who, seeds) = each(
    (Requester.school, "a school", 30),
    (Requester.chef, "a chef", 50),
    (Requester.university, "a university", 120),
    (Requester.breeder, "a plant breeder", 200),
    (Requester.savers, "a seed savers' club", 60),
    (Requester.farmers, "a farmers' co-op", 150),
  )
  tab = open_vault(books: Books { requests: [Request { lot: 1, from }] })
  expect text_at(tab, ".wish b") == "{seeds} seeds"
  tab.click("Ship Turkey Red wheat")
  tab.click("Close the year")
  tab.click(seed_of(1))
  expect tab.texts(css(".ledger tbody td"))[..4]
    == ["2030", "Sent to {who}", "−{seeds}", "{500 - seeds}"]
  tab.click("Yearbook")
  expect tab.texts(css(".shipments li")) == ["Turkey Red wheat {seeds} seeds to {who}"]
}

test "a request for an open-pollinated crop is measured against its larger reserve" {
  tab = open_vault(books: Books { requests: [Request { lot: 90, from: :university }] })
  expect text_at(tab, ".letter footer") == "40 from reserve Ship +5"
}

test "an answer about the reserve doesn't count once another tab has taken more of the lot" {
  tab = open_vault()
  tab.click("Ship Red Fife wheat")
  other = open_tab("/")
  other.click("Test 100 seeds")
  tab.click("Use the reserve")
  expect tab.is_visible("The vault changed while you were deciding, so nothing was done.")
  expect text_at(other, ".shares") == "160 in reserve 40 spare 100 to test or ship"
}
