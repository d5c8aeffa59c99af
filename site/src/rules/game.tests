test "a game lasts fifty years, and then has no plan" {
  var game = Game(1)
  for _ in 0..60 { game.close_year() }
  expect game.vault.year == 2080 and game.censuses.size == 51
  expect all_lots.all(id => game.vault.planned_use(id) == 0)
  for census in game.censuses { expect Status.all.sum(status => census.count(status)) == 240 }
}

test "the console does far better than nobody" {
  number = each(1, 2)
  expect kept_by_nobody(number) < 50 and kept_by_console(number) > 160
}

test "a game reads back as it was saved" {
  var game = Game(1)
  for _ in 0..20 { game.close_year() }
  expect json.try_decode<Game>(json.encode(game)) == game
}

test "a saved game whose count doesn't match its ledger isn't loaded" {
  game = Game(1)
  count = `"id":0,"seeds":`
  expect json.encode(game).contains(count)
  expect json.try_decode<Game>(json.encode(game).replace(count, "{count}1")) is none
}
