import test_tabs { css }
import ../desk { Tab }
import ../helpers {
  Books, accepted_until, after_depositing, cleared_until, game_of, idle_until, lot_named, open_game,
  open_vault, percents_now, record_deposit, record_shipment, red_fife, seed_of, sonora, text_at,
  turkey_red,
}
import ../rules/aging { to_percent }
import ../rules/catalog { all_lots, full_name_of }
import ../rules/game { Census, kept_by_console, kept_by_nobody }
import ../rules/lot { Lot }
import ../rules/outage { Outage }
import ../rules/requester { Requester }

with test_tabs

test "a curator who changes nothing ties with the console" {
  tab = open_game(accepted_until(1, 2079))
  expect not tab.is_visible(css(".decline .truth"))
  tab.click("Close the year")

  expect text_at(tab, ".calendar") == "2080 Your term is over"
  expect tab.texts(css(".scores dd"))
    == [kept_by_console(1), kept_by_console(1), kept_by_nobody(1)].map(kept => "{kept}")
  expect tab.has_text(css(".handover"), "That's just what the console would have kept")
  expect tab.is_visible(css(".decline .truth")) and not tab.is_visible(css(".orders"))
}

test "the audit counts what's really left, and says when each loss was known" {
  var lots = all_lots.map(id => Lot.collected(id, 2080, 500))
  lots[3] = Lot.collected(3, 2080, 5)
  lots[20] = Lot.collected(20, 1700, 500)
  var played = game_of(Books { year: 2080, lots, requests: [] })
  final = copy played.censuses[0]
  played.censuses =
    List.filled_by(51, i => Census { ..final, lost: if i < 12 or i == 20 { [] } else { [3] } })
  tab = open_game(played)

  expect text_at(tab, ".handover h2") == "You hand on 238 of 240 varieties"
  expect tab.has_text(css(".handover"), "That's {238 - kept_by_console(1)} more than the console")
  expect tab.texts(css(".gone li"))
    == ["Marquis wheat Given up in 2050", "Maris Otter barley Slipped away unnoticed"]
  tab.click(seed_of(20))
  expect text_at(tab, ".audit") == "The audit found that 0% would sprout, and it's past recovery."
  tab.click(seed_of(21))
  expect text_at(tab, ".audit") == "The audit found that 96% would sprout, so it can be regrown."
}

test "a lot that was given up before the term began didn't slip away unnoticed" {
  played = accepted_until(415, 2080)
  expect played.censuses[0].lost == [lot_named("Cracoviensis lettuce")]
  expect open_game(played).texts(css(".gone li")).has("Cracoviensis lettuce Given up in 2029")
}

test "the chart's dotted line is the truth, and not the estimate" {
  played = game_of(Books { year: 2080, lots: all_lots.map(id => Lot.collected(id, 2050, 500)) })
  tab = open_game(played)
  tab.click(seed_of(sonora))
  truth = to_percent(played.luck.germination_of(played.vault.lots[sonora], 2080))
  expect percents_now(tab, ".truth") == [truth] and percents_now(tab, ".likely") != [truth]
}

fn screens_of(books: Books) -> List<Text> {
  tab = open_vault(books: books)
  var screens = List<Text>()
  for name in Tab.all {
    tab.click(name.label)
    screens.push(tab.screen())
  }

  screens
}

test "nothing on the page tells of the requests or the failure that 2080 would have brought" {
  set_time_limit(2m)
  expect screens_of(Books { year: 2080, outage: Outage(0, 7) })
    == screens_of(Books { year: 2080, requests: [] })
}

// Few terms end with a lot past recovery and a grower's promise at stake. The vaults in the next
// three tests were found by playing many, so that each case is seen at the end of a real term.
test "a variety that's alive only with a grower is handed on, and listed apart" {
  set_time_limit(2m)
  tab = open_game(accepted_until(6, 2080))
  expect text_at(tab, ".handover h2") == "You hand on 167 of 240 varieties"
  expect tab.texts(css(".scores dd")) == ["167", "167", "20"]
  expect tab.texts(css(".handover h3")) == ["Alive only with a grower", "Past recovery"]
  expect tab.texts(css(".handover .count")) == ["1", "73"]
  expect tab.count(css(".gone li")) == 73 and not tab.has_text(css(".gone"), "Tarbais bean")
  expect tab.texts(css(".with-grower li"))
    == ["Tarbais bean A seed savers' club, to the end of 2083"]

  tab.click(css(".with-grower button"))
  expect text_at(tab, ".stock h3") == "170 seeds"
  expect text_at(tab, ".audit")
    == "The audit found that 10% would sprout, and the vault's own seed is past recovery."
}

test "a grower's promise counts if it runs to the end of 2080" {
  set_time_limit(2m)
  tab = open_game(accepted_until(650, 2080))
  expect text_at(tab, ".handover h2") == "You hand on 197 of 240 varieties"
  expect tab.texts(css(".with-grower li"))
    .any(line => line.starts_with("Roveja pea") and line.ends_with("to the end of 2080"))
}

test "a grower's promise doesn't count if it ended with 2079" {
  set_time_limit(2m)
  played = accepted_until(414, 2080)
  expect played.vault.lots[lot_named("Westland Winter kale")].last_grower() is some((_, 2079))
  tab = open_game(played)
  expect text_at(tab, ".handover h2") == "You hand on 172 of 240 varieties"
  expect tab.texts(css(".handover h3")) == ["Past recovery"]
  expect tab.has_text(css(".gone"), "Westland Winter kale")
}

test "whoever was sent a variety, and whenever, the audit agrees with the lot's panel" {
  set_time_limit(2m)
  (to, left) = (each(Requester.all), each(5, 500))
  years = [2060, 2061, 2062, 2079]
  var lots = all_lots.map(id => Lot.collected(id, 2079, 500))
  for id, year in years {
    lots[id] = Lot.collected(id, year, to.seeds + left)
    record_shipment(edit lots[id], year, to.seeds, to)
  }

  tab = open_vault(books: Books { year: 2080, lots, requests: [] })
  (gone, with_grower) = (tab.texts(css(".gone b")), tab.texts(css(".with-grower b")))
  expect text_at(tab, ".handover h2") == "You hand on {240 - gone.size} of 240 varieties"
  for id, year in years {
    tab.click(seed_of(id))
    is_kept = tab.is_visible(css(".lot-sheet .grower"))
    is_past_recovery = tab.has_text(css(".audit"), "past recovery")
    expect (is_kept, is_past_recovery) == (to.is_grower and year > 2060, left == 5)
    expect gone.has(full_name_of(id)) == (is_past_recovery and not is_kept)
    expect with_grower.has(full_name_of(id)) == (is_past_recovery and is_kept)
  }
}

test "a recalled box is audited as the lot" {
  set_time_limit(2m)
  var played = after_depositing([red_fife], year: 2038)
  played.vault.plan_recall(red_fife, :curator)
  idle_until(edit played, 2080)
  tab = open_game(played)
  tab.click(seed_of(red_fife))
  expect text_at(tab, ".audit") == "The audit found that 13% would sprout, so it can be regrown."
  expect tab.texts(css(".scores dd")) is ["25", _, "24"]
  expect tab.texts(css(".handover h3")) == ["Past recovery"]
}

test "a variety is handed on by its box, just if the box is recoverable" {
  set_time_limit(2m)
  lettuce = lot_named("Deer Tongue lettuce")
  tab = open_game(after_depositing([turkey_red, lettuce], year: 2080))
  expect text_at(tab, ".handover h2") == "You hand on 25 of 240 varieties"
  expect tab.texts(css(".handover .heading :is(h3, .count)"))
    == ["Safe in the Arctic", "1", "Past recovery", "215"]
  expect tab.texts(css(".in-arctic li")) == ["Turkey Red wheat 160 seeds, sent in 2030"]
  expect tab.has_text(css(".gone"), "Deer Tongue") and not tab.has_text(css(".gone"), "Turkey Red")

  tab.click(seed_of(turkey_red))
  expect text_at(tab, ".audit").ends_with(
    "own seed is past recovery. Of its box in the Arctic, 57% would sprout, so that can be regrown."
  )
  tab.click(seed_of(lettuce))
  expect text_at(tab, ".audit").ends_with(
    "it's past recovery. Of its box in the Arctic, 8% would sprout, and that's past recovery."
  )
}

test "a variety with a box and a grower is listed once, and not at all if its lot is recoverable" {
  set_time_limit(2m)
  var lots = all_lots.map(id => Lot.collected(id, 2079, 500))

  // Each sends 150 seeds to a grower and 160 to the Arctic. The last one's seed is long dead.
  for id, (year, seeds) in [(2079, 500), (2079, 315), (1700, 500)] {
    lots[id] = Lot.collected(id, year, seeds)
    record_shipment(edit lots[id], 2079, 150, :farmers)
    record_deposit(edit lots[id], 2079)
  }

  tab = open_vault(books: Books { year: 2080, lots, requests: [] })
  expect text_at(tab, ".handover h2") == "You hand on 240 of 240 varieties"
  expect tab.texts(css(".in-arctic b")) == ["Turkey Red wheat"]
  expect tab.texts(css(".with-grower b")) == ["Sonora wheat"]
}

test "a curator who clears every plan ties with a locked door, far behind the console" {
  set_time_limit(2m)
  briefing = text_at(open_game(cleared_until(1, 2031)), ".briefing")
  expect briefing.starts_with("In 2030: nothing was sown.")

  tab = open_game(cleared_until(1, 2080))
  expect text_at(tab, ".handover h2") == "You hand on 24 of 240 varieties"
  expect tab.has_text(
    css(".handover"),
    "That's 179 fewer than the console would have kept without you.",
  )
  expect tab.texts(css(".scores dd")) == ["24", "203", "24"]
  expect text_at(tab, ".handover .heading:has(p)")
    == "Past recovery 216 The console's own count was 130."
}
