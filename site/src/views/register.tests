import test_tabs { BrowserTab, css, role }
import ../helpers {
  Books, after_depositing, game_of, idle_until, lot_named, open_game, open_vault, plant, red_fife,
  sample_lots, text_at, turkey_red,
}
import ../rules/game { Game }
import ../rules/lot { Lot }
import ../rules/requester { Request }

with test_tabs

test "the register starts with the lots that have least time, and shows their plans" {
  tab = open_vault()
  plant(tab, "B1", "red fife")
  tab.click("Test 20 seeds")
  tab.click("Register")
  expect tab.texts(css(".register tbody tr"))[..3] == [
    "Red Fife Wheat Critical 4 years left 18% 300 Test, Plot B1",
    "Nero di Toscana Kale Fading 10 years left 39% 400",
    "January King Cabbage Fading 12 years left 50% 420 2030",
  ]
}

test "a lot is found by searching, and opened" {
  tab = open_vault()
  tab.click("Register")
  tab.type(css(".register input[type=search]"), "bere")
  expect tab.texts(css(".register tbody tr")) == ["Bere Barley Lost given up 96% 10"]
  tab.click(role(:button, "Bere"))
  expect text_at(tab, ".lot-sheet h2") == "Bere"
}

test "the register sorts by the year in which a box was sent, and shows deposits and recalls" {
  var played = after_depositing([turkey_red])
  played.vault.plan_deposit(red_fife, :curator)
  idle_until(edit played, 2032)
  played.vault.plan_recall(red_fife, :curator)
  played.vault.plan_deposit(turkey_red, :curator)
  tab = open_game(played)
  tab.click("Register")
  tab.click(css(".register th button", text: "Arctic"))
  expect tab.texts(css(".register .variety"))[..2] == ["Turkey Red", "Red Fife"]
  expect tab.texts(css(".register tbody td:nth-last-child(-n+2)"))[..6]
    == ["2030", "Deposit", "2031", "Recall", "", ""]
  tab.click(css(".register th button", text: "Arctic"))
  expect tab.texts(css(".register .variety"))[..2] == ["Red Fife", "Turkey Red"]
}

// Whether every plan is whole, and ends before the lot's panel begins.
fn shows_whole_plans(tab: BrowserTab) -> Bool {
  edge = tab.bounding_box(css(".inspector")).x
  tab.bounding_boxes(css(".register .plan")).all(cell => cell.x + cell.width < edge)
    and not tab.overflows_horizontally(css(".register .plan, .register :has(> table)"))
}

test "the onion's whole plan can be read in a window 1,100 wide" {
  tab = open_game(Game(1), width: 1100)
  tab.click("Register")
  expect tab.texts(css(".register tbody tr"))[1]
    == "Walla Walla Onion Critical 2 years left 23% 985 Ship, Plot A2"
  expect shows_whole_plans(tab)
}

test "the longest plan can be read beside the longest name, wherever the lot's panel is docked" {
  set_time_limit(2m)
  request = Request { lot: lot_named("Forellenschluss lettuce"), from: :chef }
  var lots = sample_lots()
  lots[request.lot] = Lot.collected(request.lot, 1997, 1000)
  var played = game_of(Books { lots, requests: [request] })
  played.vault.plan_test(request.lot, :small, :curator)
  played.vault.plan_shipment(request, :curator)
  played.vault.plan_deposit(request.lot, :curator)
  played.vault.plant(0, request.lot, 10)
  tab = open_game(played)
  tab.click("Register")
  expect tab.texts(css(".register tbody tr"))[0]
    == "Forellenschluss Lettuce Critical may be too late 1% 1000 Test, Ship, Deposit, Plot A1"
  for width in [1100, 1249, 1250, 1600] {
    tab.resize(width, 800)
    expect shows_whole_plans(tab)
  }
}
