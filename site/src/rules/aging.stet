// How seed ages. Germination follows an S-curve: it holds up for years, and then falls quickly. A
// batch's `life` is the age at which half of it is dead, and nobody is told what that is.
import ./crop { Crop }
import ./ledger { Entry, Trial }

// The log-odds that a fresh seed sprouts, which comes to 96%.
const fresh_vigor = 3.2

// How widely lives vary within a crop, as the standard deviation of their logarithm.
pub const life_spread = 0.45

// The life of a batch that's this many standard deviations longer-lived than is usual for its crop.
pub fn life_at(crop: Crop, deviations: F64) -> F64 {
  F64(crop.typical_life) * (life_spread * deviations).exp()
}

// The share of the seeds that will sprout, from 0 to 1.
pub fn germination(life: F64, age: Int) -> F64 {
  1.0 / (1.0 + (-fresh_vigor * (1.0 - F64(age) / life)).exp())
}

pub fn to_percent(share: F64) -> Int { (share * 100.0).round().to_int_clamped(0, 100) }

// The point of no recovery: the germination below which a plot can't raise enough plants. It's
// higher for a lot that hasn't the seed to fill a plot, and is 1 if no germination would do.
pub fn recovery_line(crop: Crop, seeds: Int) -> F64 {
  if seeds <= crop.least_stand() { return 1.0 }
  F64(crop.least_stand()) / F64(min(seeds, crop.reserve()))
}

// How many more years seed of this age stays above a line. It's 0 in the last year that it does,
// and -1 from then on.
pub fn years_above(line: F64, life: F64, age: Int) -> Int {
  if germination(life, age) < line { return -1 }
  age_at_line = life * (1.0 - (line / (1.0 - line)).ln() / fresh_vigor)
  (age_at_line - F64(age)).floor().to_int_clamped(0, 999)
}

// It takes this many years in the Arctic to age a seed by one.
const arctic_slowness = 4

pub data Thaw { year: Int, years: Size }

// `age` is how old the seeds in the trial were.
pub data Observation { year: Int, age: Int, trial: Trial, is_sowing: Bool }

// A time in the Arctic. `age` is how old the seed was when it was sent.
pub data Stay { sent: Int, age: Int, back: Int }

// Some seed of one harvest or collection, and all that has been seen of that since it was stored.
pub data Batch {
  generation: Int,
  since: Int,
  thaws: List<Thaw> = [],
  stays: List<Stay> = [],
  observations: List<Observation> = [],
}

// The seed that's in a lot now.
pub fn Batch.of(ledger: [Entry]) -> Batch { Holdings.of(ledger).home }

// Tests and sowings are done in spring, and freezers thaw in summer, so a thaw shows a year later.
pub fn Batch.age_in(self, year: Int) -> Int {
  thaws = @thaws.filter(thaw => thaw.year < year)
  stay = @stays.last_where(it => it.sent <= year)
    else return year - @since + thaws.sum(thaw => thaw.years)

  back = min(stay.back, year)
  at_home = year - back + thaws.filter(thaw => thaw.year > back).sum(thaw => thaw.years)
  stay.age + (back - stay.sent).ceil_div(arctic_slowness) + at_home
}

// `batch` is the seed as it left, along with all that has been seen of it at home since.
pub data ArcticBox { sent: Int, seeds: Size, batch: Batch }

pub fn ArcticBox.of(ledger: [Entry]) -> ArcticBox? { Holdings.of(ledger).box }

// Its seed, if it were brought home in this year.
pub fn ArcticBox.at_home(self, year: Int) -> Batch {
  claim result.generation == @batch.generation and result.observations == @batch.observations
  claim if @sent <= year and result.age_in(year) returns age {
    age == @batch.age_in(@sent) + (year - @sent + 3) / 4
  }

  // It's never younger than it left, then or afterwards.
  claim every later: Int {
    if @sent <= year <= later and result.age_in(later) returns age { age >= @batch.age_in(@sent) }
  }

  stay = Stay { sent: @sent, age: @batch.age_in(@sent), back: year }
  Batch { ..@batch, stays: @batch.stays + [stay] }
}

// A variety's seed, at home and in the Arctic, as far as its ledger has been read. `generations`
// counts the times that it has had fresh seed.
data Holdings { home: Batch, box: ArcticBox? = none, generations: Int = 0 }

fn Holdings.of(ledger: [Entry]) -> Holdings {
  var holdings = Holdings { home: Batch { generation: 0, since: 0 } }
  for entry in ledger { holdings.read(entry) }
  holdings
}

fn Holdings.read(edit self, entry: Entry) {
  // A box is sent as the lot stands, and comes back as that same seed, once.
  claim match entry.event {
    :deposited(seeds) => @box == ArcticBox { sent: entry.year, seeds, batch: old @home }
    :stored(_, :arctic) =>
      @box is none and old @box is some(box) and @home == box.at_home(entry.year)
    :discarded(_) => @box is none
    else => is_same_box(old @box, @box)
  }

  // No line makes the seed at home younger, unless it puts other seed in its place.
  claim every later: Int {
    if entry.event is not :stored(_, _)
        and (old @home).age_in(later) returns was
        and @home.age_in(later) returns now {
      now >= was and @home.generation == old @home.generation
    }
  }

  year = entry.year
  match entry.event {
    :stored(_, :arctic) => {
      box = @box.take() else panic("a lot's ledger brings back only a box that it has sent")
      @home = box.at_home(year)
    }
    :stored(_, _) => {
      @generations += 1
      @home = Batch { generation: @generations, since: year }
    }
    :tested(trial) => @observe(year, trial, is_sowing: false)
    :sown(trial) => @observe(year, trial, is_sowing: true)
    :thawed(years) => @home.thaws.push(Thaw { year, years })
    :deposited(seeds) => @box = ArcticBox { sent: year, seeds, batch: @home }
    :discarded(_) => @box = none
    :shipped(_, _) | :retired(_) | :ruined(_) => {}
  }
}

// Whether nothing has changed but what has been seen of it.
spec fn is_same_box(before: ArcticBox?, after: ArcticBox?) -> Bool {
  match (before, after) {
    (some(was), some(now)) => (now.sent, now.seeds, now.batch.generation)
        == (was.sent, was.seeds, was.batch.generation)
      and now.batch.age_in(now.sent) == was.batch.age_in(was.sent)
    else => before == after
  }
}

// A trial at home tells of the box too, for as long as they're of one batch.
fn Holdings.observe(edit self, year: Int, trial: Trial, is_sowing: Bool) {
  seen = Observation { year, age: @home.age_in(year), trial, is_sowing }
  @home.observations.push(seen)
  if edit @box is some(box) and box.batch.generation == @home.generation {
    box.batch.observations.push(seen)
  }
}
