// How seed ages. Germination follows an S-curve: it holds up for years, and then falls quickly. A
// batch's `life` is the age at which half of it is dead, and nobody is told what that is.
import ./crop { Crop }
import ./ledger { Entry, Trial }

// The log-odds that a fresh seed sprouts, which comes to 96%.
const fresh_vigor = 3.2

// How widely lives vary within a crop, as the standard deviation of their logarithm.
pub const life_spread = 0.45

// The life of a batch that's this many standard deviations longer-lived than is usual for its crop.
pub fn life_at(crop: Crop, deviations: F64) -> F64 {
  F64(crop.typical_life) * (life_spread * deviations).exp()
}

// The share of the seeds that will sprout, from 0 to 1.
pub fn germination(life: F64, age: Int) -> F64 {
  1.0 / (1.0 + (-fresh_vigor * (1.0 - F64(age) / life)).exp())
}

pub fn to_percent(share: F64) -> Int { (share * 100.0).round().to_int_clamped(0, 100) }

// The point of no recovery: the germination below which a plot can't raise enough plants. It's
// higher for a lot that hasn't the seed to fill a plot, and is 1 if no germination would do.
pub fn recovery_line(crop: Crop, seeds: Int) -> F64 {
  if seeds <= crop.least_stand() { return 1.0 }
  F64(crop.least_stand()) / F64(min(seeds, crop.reserve()))
}

// How many more years seed of this age stays above a line. It's 0 in the last year that it does,
// and -1 from then on.
pub fn years_above(line: F64, life: F64, age: Int) -> Int {
  if germination(life, age) < line { return -1 }
  age_at_line = life * (1.0 - (line / (1.0 - line)).ln() / fresh_vigor)
  (age_at_line - F64(age)).floor().to_int_clamped(0, 999)
}

pub data Thaw { year: Int, years: Size }
pub data Observation { year: Int, trial: Trial, is_sowing: Bool }

// The seed that's in a lot now, and all that has been seen of it since it was stored.
pub data Batch {
  generation: Int,
  since: Int,
  thaws: List<Thaw> = [],
  observations: List<Observation> = [],
}

pub fn Batch.of(ledger: [Entry]) -> Batch {
  var batch = Batch { generation: 0, since: 0 }
  for entry in ledger {
    year = entry.year
    match entry.event {
      :stored(_, _) => batch = Batch { generation: batch.generation + 1, since: year }
      :tested(trial) => batch.observations.push(Observation { year, trial, is_sowing: false })
      :sown(trial) => batch.observations.push(Observation { year, trial, is_sowing: true })
      :thawed(years) => batch.thaws.push(Thaw { year, years })
      :shipped(_, _) | :retired(_) | :ruined(_) | :deposited(_) | :discarded(_) => {}
    }
  }

  batch
}

// Tests and sowings are done in spring, and freezers thaw in summer, so a thaw shows a year later.
pub fn Batch.age_in(self, year: Int) -> Int {
  year - @since + @thaws.filter(thaw => thaw.year < year).sum(thaw => thaw.years)
}
