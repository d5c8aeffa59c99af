// Games that earlier builds saved, which must go on loading and playing. Each file in old_saves/ is
// just what its build wrote, with every proposal accepted. Today's console can't make them again,
// so never edit one.
import codec
import json
import sha256
import test_tabs { css }
import ./helpers { lot_named, open_save, seed_of, text_at, year_shown }
import ./rules/game { Game }

with test_tabs

// Vault 1 in 2055. Its lots have no `is_recalled`.
const before_the_arctic: Str = embed "old_saves/before_the_arctic.json"

// A new vault 1, which ships just the 60 seeds that were asked of the weak Walla Walla onion.
const before_doubling: Str = embed "old_saves/before_doubling.json"

// Vault 22 in 2041, where the console has both recalled and rescued Marrow Stem kale.
const with_a_recalled_lot_rescued: Str = embed "old_saves/with_a_recalled_lot_rescued.json"

test "the old saves are still just as their builds wrote them" {
  saves = [before_the_arctic, before_doubling, with_a_recalled_lot_rescued]
  expect saves.map(saved => codec.hex(sha256.sha256(saved))) == [
    "2d5bf249656fe86e76a3363a071cf41066f27fbca9b8389bd53ac65422912e8d",
    "dad39e399272bb564221323eec3741fd634b4b9279382d33348babba4c8e2b9a",
    "03d9411051f1f7926e39c3ed8bda75c5ede005b26a0be632d6cd19db71221e3a",
  ]
}

fn saved_again(saved: Str) -> Text {
  json.encode(json.try_decode<Game>(saved) else panic("it should load"))
}

test "an old save loses nothing as it's read, and gains only that no lot is recalled" {
  expect saved_again(before_the_arctic).replace(`,"is_recalled":false`, "") == before_the_arctic
  for saved in [before_doubling, with_a_recalled_lot_rescued] { expect saved_again(saved) == saved }
}

test "a save from before the Arctic loads with its plan and no boxes, and plays to the end" {
  set_time_limit(2m)
  tab = open_save(before_the_arctic)
  expect year_shown(tab) == "2055" and not tab.is_visible(css(".alert"))
  expect (tab.count(css(".dish")), tab.count(css(".planted"))) == (18, 7)
  expect text_at(tab, ".arctic-plan .count") == "0 of 5 deposits, 0 recalls"
  expect not tab.is_visible("Add a recall")
  for _ in 2055..2080 { tab.press("n") }
  expect text_at(tab, ".calendar") == "2080 Your term is over"

  // It's compared with today's console, which has had the Arctic all term.
  expect tab.texts(css(".scores dd")) is [_, "203", "24"]
}

test "a save from before weak seed went double ships as it planned, unless it's proposed afresh" {
  (is_proposed_afresh, shipped) = each((false, 60), (true, 120))
  tab = open_save(before_doubling)
  if is_proposed_afresh {
    tab.click("Go back to its proposal")
  } else {
    tab.click("Let the console fill the gaps")
  }

  tab.click(seed_of(lot_named("Walla Walla onion")))
  expect text_at(tab, ".shares") == "320 in reserve {665 - shipped} spare {shipped} to test or ship"
  expect tab.has_text(css(".letters"), "We send") == is_proposed_afresh

  tab.click("Close the year")
  expect tab.texts(css(".ledger tbody tr"))
    .has("2030 Sent to a seed savers' club −{shipped} {985 - shipped}")
  tab.click("Yearbook")
  expect tab.texts(css(".shipments li"))[1]
    == "Walla Walla onion {shipped} seeds to a seed savers' club"
}

test "a save is refused if a planned shipment is neither what was asked nor twice that" {
  seeds = each(30, 59, 60, 61, 90, 120, 121, 180, 240)
  expect before_doubling.split_text(`"seeds":60,"author"`).list().size == 2
  tab = open_save(before_doubling.replace(`"seeds":60,"author"`, "\"seeds\":{seeds},\"author\""))
  expect tab.is_visible("Your saved vault couldn't be read, so this is a new one.")
    == (seeds != 60 and seeds != 120)
}

test "a save in which the console rescued a recalled lot keeps that plan" {
  tab = open_save(with_a_recalled_lot_rescued)
  tab.click("Let the console fill the gaps")
  expect tab.texts(css(".cabinet .lot-label b"))[1] == "Marrow Stem kale"
  expect tab.is_visible("The console has nothing to add.")
  expect tab.stored(:local, "vault") == with_a_recalled_lot_rescued
}
