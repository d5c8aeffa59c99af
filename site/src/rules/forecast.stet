// What the console believes about a lot. It goes only by the lot's ledger, and what's usual for the
// crop. It weighs a range of possible lives by how well each explains the sprouts that were seen.
import ./aging { ArcticBox, Batch, germination, life_at, recovery_line, to_percent, years_above }
import ./crop { Crop }
import ./ledger { Entry, Trial }
import ./lot { Lot }

// A lot is critical with fewer years left than this, and fading with fewer than the next.
pub const critical_years = 5
pub const fading_years = 15

pub table Status | label: Str {
  secure         | "Secure"
  fading         | "Fading"
  critical       | "Critical"
  lost           | "Lost"
}

// Eight times in ten, the truth is between `low` and `high`.
pub data Spread<T> { low: T, likely: T, high: T }

pub data Forecast {
  batch: Batch,
  age: Int,
  line: F64,
  life: Spread<F64>,
  percent: Spread<Int>,
  years_left: Spread<Int>,
}

pub fn Forecast.of(lot: Lot, year: Int) -> Forecast {
  forecast_for(lot.crop(), Batch.of(lot.ledger), lot.seeds, year)
}

// How a lot's box would stand if it were home this year.
pub fn Forecast.of_box(lot: Lot, year: Int) -> Forecast? {
  box = try ArcticBox.of(lot.ledger)
  forecast_for(lot.crop(), box.at_home(year), box.seeds, year)
}

fn forecast_for(crop: Crop, take batch: Batch, seeds: Size, year: Int) -> Forecast {
  age = batch.age_in(year)
  line = recovery_line(crop, seeds)
  life = estimate_life(crop, batch)
  percent = each_life(life, years => to_percent(germination(years, age)))
  years_left = each_life(life, years => years_above(line, years, age))
  Forecast { batch, age, line, life, percent, years_left }
}

// A lot is given up only when even the hopeful end of its estimate is past recovery.
pub fn Forecast.status(self) -> Status {
  if @years_left.high < 0 { return :lost }
  if @years_left.likely < critical_years { return :critical }
  if @years_left.likely < fading_years { :fading } else { :secure }
}

pub fn Forecast.last_seen(self) -> Int? { @batch.observations.last()?.year }

// The percentage that would most likely sprout in a year, going by these lines of a ledger.
pub fn expected_percent(crop: Crop, entries: [Entry], year: Int) -> Int {
  batch = Batch.of(entries)
  to_percent(germination(estimate_life(crop, batch).likely, batch.age_in(year)))
}

fn each_life(life: Spread<F64>, measure: fn(F64) -> Int) -> Spread<Int> {
  Spread { low: measure(life.low), likely: measure(life.likely), high: measure(life.high) }
}

// The lives that are weighed, in standard deviations from the usual one.
const step = 0.1
const candidates: List<F64> = List.filled_by(81, i => F64(i - 40) * step)

// A tenth of a normal distribution lies beyond this many standard deviations.
const last_tenth = 1.2816

fn estimate_life(crop: Crop, batch: Batch) -> Spread<F64> {
  if batch.observations.is_empty() {
    (low, high) = (life_at(crop, -last_tenth), life_at(crop, last_tenth))
    return Spread { low, likely: life_at(crop, 0.0), high }
  }

  seen = batch.observations.map(it => (it.age, it.trial))
  scores = candidates.map(it => log_likelihood(life_at(crop, it), seen) - it * it / 2.0)

  // The best score is subtracted first, so that the weights can't all round to zero.
  best = scores.max() else panic("there are always candidates")
  weights = scores.map(score => (score - best).exp())
  Spread {
    low: life_at(crop, quantile(weights, 0.1)),
    likely: life_at(crop, quantile(weights, 0.5)),
    high: life_at(crop, quantile(weights, 0.9)),
  }
}

fn log_likelihood(life: F64, seen: [(Int, Trial)]) -> F64 {
  var total = 0.0
  for (age, trial) in seen {
    chance = max(germination(life, age), F64.smallest_normal())
    total += F64(trial.sprouted) * chance.ln()
      + F64(trial.seeds - trial.sprouted) * (1.0 - chance).ln()
  }

  total
}

// The point that this share of the weight lies below, if each weight is spread over its step.
fn quantile(weights: [F64], share: F64) -> F64 {
  var to_go = weights.sum() * share
  for i, weight in weights {
    if weight > to_go { return candidates[i] + (to_go / weight - 0.5) * step }
    to_go -= weight
  }

  panic("the share must be less than 1")
}
