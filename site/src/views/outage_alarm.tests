import test_tabs { BrowserTab, css, role }
import ../helpers {
  Books, accepted_until, january_king, lot_named, nero_di_toscana, open_game, open_vault, pick,
  plant, record_deposit, seed_of, text_at,
}
import ../rules/lot { Lot }
import ../rules/outage { Outage }

with test_tabs

// Freezer 2 has the cabbage with 12 years left, and the kale with 10.
fn open_outage(years: Size) -> BrowserTab { open_vault(books: Books { outage: Outage(1, years) }) }

test "the alarm names the lots that the thaw would finish" {
  expect not open_outage(9).is_visible(css(".doomed"))
  expect text_at(open_outage(10), ".doomed")
    == "Likely to be past recovery if left: Nero di Toscana kale"

  tab = open_outage(12)
  expect text_at(tab, ".alarm h3") == "Freezer 2 has failed"
  expect tab.has_text(css(".doomed"), "Nero di Toscana kale, January King cabbage")
  plant(tab, "A1", "nero di")
  tab.click("Rescue a lot")
  pick(tab, "january")
  expect not tab.is_visible(css(".doomed"))
}

test "a rescued lot ages one year, and one that's left ages by the thaw too" {
  tab = open_outage(7)
  tab.click(seed_of(january_king))
  tab.click("Keep in the spare cabinet")
  expect tab.texts(css(".cabinet .lot-label")) == ["January King cabbage 12 years left"]
  tab.click("Close the year")

  expect not tab.is_visible(css(".alarm"))
  expect text_at(tab, ".outlook .toned") == "11 years left"
  tab.click(seed_of(nero_di_toscana))
  expect text_at(tab, ".outlook .toned") == "2 years left"
  expect tab.is_visible("Thawed, aged 7 years")
}

test "only the failed freezer's lots are offered, and the cabinet takes ten" {
  tab = open_outage(7)
  expect not tab.is_visible("Keep in the spare cabinet")
  for _ in 0..10 {
    tab.click("Rescue a lot")
    expect not tab.has_text(css("[role=listbox]"), "wheat")
    tab.press("enter")
  }

  expect text_at(tab, ".alarm .count") == "10 of 10 places" and not tab.is_visible("Rescue a lot")
  tab.click(seed_of(60))
  tab.click("Keep in the spare cabinet")
  expect tab.is_visible("The spare cabinet is full. Take another lot out first.")
  expect not tab.is_checked("Keep in the spare cabinet")

  tab.click("Don't rescue January King cabbage")
  tab.click("Keep in the spare cabinet")
  expect tab.is_checked("Keep in the spare cabinet")
}

test "a lot's own switch takes it out of the cabinet, and leaves the others there" {
  tab = open_outage(7)
  for id in [january_king, nero_di_toscana] {
    tab.click(seed_of(id))
    tab.click("Keep in the spare cabinet")
  }

  tab.click("Keep in the spare cabinet")
  expect tab.texts(css(".cabinet .lot-label b")) == ["January King cabbage"]
}

test "the alarm doesn't name a lot that its box is going to replace" {
  var books = Books { outage: Outage(1, 10) }
  books.lots[nero_di_toscana] = Lot.collected(nero_di_toscana, 2005, 720)
  record_deposit(edit books.lots[nero_di_toscana], 2029)
  tab = open_vault(books: books)
  expect tab.has_text(css(".doomed"), "Nero di Toscana kale")
  tab.click(seed_of(nero_di_toscana))
  tab.click("Recall")
  expect not tab.is_visible(css(".doomed"))
}

test "a recalled lot's place goes to the next most urgent, and both are saved" {
  tab = open_game(accepted_until(22, 2041))
  expect tab.texts(css(".recalls b")) == ["Marrow Stem kale"]
  expect tab.texts(css(".cabinet .lot-label b")) == [
    "Ostfriesische Palme kale", "Brunswick cabbage", "Pentland Brig kale", "Winnigstadt cabbage",
    "Late Flat Dutch cabbage", "Cuor di Bue cabbage", "Westland Winter kale",
    "Mammoth Red Rock cabbage", "Galega kale", "Baltic Red kale",
  ]
  expect not tab.is_visible(css(".doomed"))

  tab.click("Close the year")
  tab.click(seed_of(lot_named("Baltic Red kale")))
  expect tab.texts(css(".outlook .toned"))[0] == "8 years left"
  tab.click(seed_of(lot_named("Marrow Stem kale")))
  expect text_at(tab, ".stock h3") == "320 seeds"
  expect text_at(tab, ".outlook .toned") == "6 years left"
}

test "the curator can rescue a recalled lot, and the console leaves it its place and its recall" {
  tab = open_game(accepted_until(22, 2041))
  tab.click("Don't rescue Baltic Red kale")
  tab.click("Rescue a lot")
  pick(tab, "marrow stem")
  tab.click("Let the console fill the gaps")
  expect tab.texts(css(".cabinet .lot-label b"))[9] == "Marrow Stem kale"
  expect tab.texts(css(".recalls b")) == ["Marrow Stem kale"]
}

test "a lot that's recalled when it has a place in the cabinet keeps that place, with no notice" {
  tab = open_game(accepted_until(1, 2037))
  cabinet = tab.texts(css(".cabinet .lot-label b"))
  expect cabinet.has("May Queen lettuce")
  tab.click("Add a recall")
  pick(tab, "may queen")
  expect not tab.is_visible(role(:dialog)) and not tab.is_visible(css(".toast"))
  expect text_at(tab, ".alarm .count") == "10 of 10 places"
  tab.click("Let the console fill the gaps")
  expect tab.is_visible("The console has nothing to add.")
  expect tab.texts(css(".cabinet .lot-label b")) == cabinet

  tab.click("Add a recall")
  pick(tab, "may queen")
  expect text_at(tab, "[role=option][aria-disabled=true] small") == "Already being recalled"
  for control in ["Close", "Close the year", seed_of(lot_named("May Queen lettuce"))] {
    tab.click(control)
  }

  expect text_at(tab, ".stock h3") == "160 seeds"
  [back, retired, tested] = tab.texts(css(".ledger tbody tr")).filter(it => it.starts_with("2037"))
    else panic("2037 should have three lines")
  expect tested.starts_with("2037 Tested") and tested.ends_with("−50 329")
  expect (retired, back) == ("2037 Old seed retired −329 0", "2037 Back from the Arctic +160 160")
}
