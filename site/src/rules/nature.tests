import ../helpers { nero_di_toscana }

test "the same number gives the same lots, and another gives others" {
  lots_of =
    [1, 1, 2].map(number => List.filled_by(20, id => Nature { number }.inherited_lot(id, 2030)))
  expect lots_of[0] == lots_of[1] and lots_of[0] != lots_of[2]
}

test "every lot can still be regrown when the curator arrives" {
  nature = Nature { number: each(0..20) }
  for id in 0..lot_count {
    expect nature.is_recoverable(nature.inherited_lot(id, 2030), 2030)
  }
}

test "seeds sprout about as often as their true germination says" {
  nature = Nature { number: 3 }
  lot = Lot.collected(0, 2000, 10_000)
  var seedbed = nature.seedbed(lot, 2030)
  expected = nature.germination_of(lot, 2030) * 10_000.0
  expect F64(seedbed.sprout(10_000)).is_near(expected, 150.0)
}

test "wheat needs 20 plants for a harvest, and gains nothing from more than 40" {
  (nature, year) = (Nature { number: 3 }, each(2030..2060))
  expect nature.harvest(0, year, 19) == :too_thin
  expect nature.harvest(0, year, 20) != :too_thin
  expect nature.harvest(0, year, 40) == nature.harvest(0, year, 150)
  if nature.harvest(0, year, 40) is :gathered(seeds) { expect 320 <= seeds <= 640 }
}

test "kale is open-pollinated, so it needs 40 plants, and gains nothing from more than 80" {
  (nature, kale, year) = (Nature { number: 3 }, nero_di_toscana, each(2030..2060))
  expect nature.harvest(kale, year, 39) == :too_thin
  expect nature.harvest(kale, year, 40) != :too_thin
  expect nature.harvest(kale, year, 80) == nature.harvest(kale, year, 300)
  if nature.harvest(kale, year, 80) is :gathered(seeds) { expect 640 <= seeds <= 1280 }
}

test "about one crop in twelve is ruined" {
  nature = Nature { number: 3 }
  ruined =
    List.filled_by(10, i => all_lots.count(id => nature.harvest(id, 2030 + i, 80) is :ruined(_)))
  expect 160 <= ruined.sum() <= 230
}

test "one freezer fails in every eight years" {
  (nature, start) = (Nature { number: each(0..20) }, each(0, 8, 40))
  failures = List.filled_by(8, i => nature.outage(start + i) is not none)
  expect failures.count(it => it) == 1 and not failures[0] and not failures[1]
}

test "any of the four freezers can fail, and it costs from 5 to 12 years" {
  failures =
    List.filled_by(800, years_in => Nature { number: 3 }.outage(years_in)).filter_map(it => it)
  for freezer in 0..4 { expect failures.any(failure => failure.freezer == freezer) }
  expect (failures.map(it => it.years).min(), failures.map(it => it.years).max())
    == (some(5), some(12))
}

test "each lot, and each batch of it, ages at a rate of its own" {
  nature = Nature { number: 3 }
  lives = all_lots.flat_map(id => [1, 2, 3].map(generation => "{nature.life_of(id, generation)}"))
  expect Set.of(lives).size == 720

  var lot = Lot.collected(0, 1990, 500)
  lot.restock(2000, 500, :harvest)
  expect nature.germination_of(lot, 2030) == germination(nature.life_of(0, 2), 30)
}
