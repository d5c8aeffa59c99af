import random
import ../helpers { record_test }

// Wheat's typical life is 34 years, and it was stored in 2000.
fn wheat(seeds: Size = 900) -> Lot { Lot.collected(0, 2000, seeds) }

test "an untested lot is taken to be typical of its crop" {
  forecast = Forecast.of(wheat(), 2034)
  expect forecast.percent == Spread { low: 8, likely: 50, high: 80 }

  // The curve reaches 12.5% at 34 * (1 + ln(7) / 3.2) = 54.7 years of age.
  expect forecast.years_left.likely == 20
}

test "a status goes by the years that are likely left" {
  statuses = [2039, 2040, 2049, 2050, 2097, 2098].map(year => Forecast.of(wheat(), year).status())
  expect statuses == [:secure, :fading, :fading, :critical, :critical, :lost]
}

test "a test narrows the estimate, and moves it toward what sprouted" {
  var lot = wheat()
  record_test(edit lot, 2020, 100, 30)
  percent = Forecast.of(lot, 2020).percent
  expect 30 <= percent.likely <= 32 and percent.high - percent.low <= 13
}

test "a sowing tells as much as a test of the same seeds" {
  var tested = wheat(), sown = wheat()
  record_test(edit tested, 2020, 100, 30)
  _ = sown.carry_out(2020, 100, _ => 30)
  expect Forecast.of(sown, 2025).percent == Forecast.of(tested, 2025).percent
}

test "a lot where nothing sprouts is given up, however young it is" {
  year = each(2001, 2020, 2400)
  var lot = wheat()
  record_test(edit lot, year, 100, 0)
  expect Forecast.of(lot, year + 14).status() == :lost
}

test "a lot with too few seeds for a stand is lost, however well they sprout" {
  expect Forecast.of(wheat(seeds: 20), 2000).status() == :lost
  expect Forecast.of(wheat(seeds: 30), 2000).status() != :lost
}

test "the truth is inside the range about eight times in ten" {
  var rng = random.new(7), inside = 0
  for _ in 0..1000 {
    life = life_at(:wheat, rng.normal())
    var lot = wheat()
    for year in [2010, 2025] {
      chance = germination(life, year - 2000)
      record_test(edit lot, year, 50, List.filled_by(50, _ => rng.chance(chance)).count(it => it))
    }

    estimate = Forecast.of(lot, 2030).life
    if estimate.low <= life <= estimate.high { inside += 1 }
  }

  expect 770 <= inside <= 830
}
