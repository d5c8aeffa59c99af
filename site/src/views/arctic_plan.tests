import test_tabs { css, role }
import ../helpers {
  Books, after_depositing, open_game, open_vault, pick, red_fife, seed_of, text_at,
}
import ../rules/lot { Lot }

with test_tabs

test "a deposit is added by name, can't be added twice, and is dropped" {
  tab = open_vault()
  expect not tab.is_visible("Add a recall")
  tab.click("Add a deposit")
  pick(tab, "turkey red")
  expect tab.texts(css(".deposits .lot-label"))
    == ["Turkey Red wheat Deposit 160 seeds · 40+ years left"]
  expect text_at(tab, ".arctic-plan .count") == "1 of 5 deposits, 0 recalls"

  tab.click("Add a deposit")
  pick(tab, "turkey red")
  expect tab.is_visible("Already being deposited")
  pick(tab, "bere")
  expect tab.is_visible("Too few seeds for a box")
  tab.click("Close")
  tab.click("Don't deposit Turkey Red wheat")
  expect text_at(tab, ".arctic-plan .count") == "0 of 5 deposits, 0 recalls"
}

test "a recall is added by name, for a lot with a box, and is dropped" {
  tab = open_game(after_depositing([red_fife], year: 2038))
  tab.click("Add a recall")
  expect tab.texts(css("[role=option] b"))[0] == "Red Fife wheat"
  pick(tab, "sonora")
  expect tab.is_visible("No box in the Arctic")
  pick(tab, "red fife")
  tab.reload()
  expect tab.texts(css(".recalls .lot-label")) == ["Red Fife wheat Recall · box: 18 years left"]
  expect text_at(tab, ".arctic-plan .count") == "0 of 5 deposits, 1 recall"
  tab.click(each("Don't recall Red Fife wheat", "Clear the plan"))
  expect text_at(tab, ".arctic-plan .count") == "0 of 5 deposits, 0 recalls"
}

test "a lot that's given up can be recalled" {
  var books = Books {}
  books.lots[2] = Lot.collected(2, 2029, 160)
  expect books.lots[2].order(:depositing, 160)
  _ = books.lots[2].carry_out(2029, 0, _ => 0)
  tab = open_vault(books: books)
  expect tab.attribute(seed_of(2), "data-status") == "lost"
  tab.click("Add a recall")
  pick(tab, "sonora")
  expect not tab.is_visible(role(:dialog))
  tab.click("Close the year")
  expect tab.attribute(seed_of(2), "data-status") == "secure"
}
