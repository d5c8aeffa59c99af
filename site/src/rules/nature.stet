// What really happens to the seeds, which the curator and the console can only guess at. Every
// answer follows from one number, so a reload changes nothing, and two curators of the same vault
// meet the same luck.
import random { Rng }
import ./aging { ArcticBox, Batch, germination, life_at, recovery_line }
import ./catalog { LotId, all_lots, crop_of, freezer_count, lot_count }
import ./ledger { Mishap }
import ./lot { Lot }
import ./outage { Outage }
import ./requester { Request, Requester }

const mishap_chance = 0.08
const requests_a_year = 4
const years_per_outage = 8

pub data Nature { number: Int }

pub type Harvest = gathered(seeds: Size) | ruined(Mishap) | too_thin

type Topic = founding | life | sprouting | harvest | requests | outage

// Each question has dice of its own, so that asking one doesn't change the answer to another.
fn Nature.dice(self, topic: Topic, when: Int, lot: LotId = 0) -> Rng {
  random.stream(@number, (Int(topic) * 10_000 + when) * lot_count + lot)
}

// Every batch that's harvested ages at a rate of its own.
pub fn Nature.life_of(self, id: LotId, generation: Int) -> F64 {
  var dice = @dice(:life, generation, id)
  life_at(crop_of(id), dice.normal())
}

pub fn Nature.germination_of(self, lot: Lot, year: Int) -> F64 {
  batch = Batch.of(lot.ledger)
  germination(@life_of(lot.id, batch.generation), batch.age_in(year))
}

pub fn Nature.is_recoverable(self, lot: Lot, year: Int) -> Bool {
  @germination_of(lot, year) >= recovery_line(lot.crop(), lot.seeds)
}

pub fn Nature.box_germination(self, lot: Lot, year: Int) -> F64? {
  batch = (try ArcticBox.of(lot.ledger)).at_home(year)
  germination(@life_of(lot.id, batch.generation), batch.age_in(year))
}

pub fn Nature.has_recoverable_box(self, lot: Lot, year: Int) -> Bool {
  @box_germination(lot, year) is some(share) and share >= recovery_line(lot.crop(), lot.boxed())
}

// A lot's seeds in one spring, each with the same chance of sprouting.
pub type Seedbed { chance: F64, dice: Rng }

pub fn Nature.seedbed(self, lot: Lot, year: Int) -> Seedbed {
  Seedbed { chance: @germination_of(lot, year), dice: @dice(:sprouting, year, lot.id) }
}

pub fn Seedbed.sprout(edit self, seeds: Size) -> Size {
  var sprouted = 0
  for _ in 0..seeds {
    if @dice.chance(@chance) { sprouted += 1 }
  }

  sprouted
}

// A plot is thinned to a full stand, which yields from two to four times the reserve.
pub fn Nature.harvest(self, id: LotId, year: Int, plants: Size) -> Harvest {
  claim (result == :too_thin) == (plants < crop_of(id).least_stand())

  // Even the thinnest harvest can fill a plot again.
  spec reserve = crop_of(id).reserve()
  claim if result is :gathered(seeds) {
    reserve <= seeds <= 4 * reserve and (plants < crop_of(id).full_stand() or seeds >= 2 * reserve)
  }

  crop = crop_of(id)
  if plants < crop.least_stand() { return :too_thin }
  var dice = @dice(:harvest, year, id)
  if dice.chance(mishap_chance) { return :ruined(Mishap.all[dice.below(Mishap.all.size)]) }
  :gathered(min(plants, crop.full_stand()) * dice.between(800, 1600) / 100)
}

// No two of a year's requests are for the same lot.
pub fn Nature.requests(self, year: Int) -> List<Request> {
  claim every later in 0..result.size {
    every earlier in 0..later { result[earlier].lot != result[later].lot }
  }

  var dice = @dice(:requests, year)
  lots = dice.sample(all_lots, requests_a_year)
  prove every i in 0..lot_count { all_lots[i] == i }
  requesters = dice.sample(Requester.all, requests_a_year)
  List.filled_by(requests_a_year, i => Request { lot: lots[i], from: requesters[i] })
}

// One freezer fails in every eight years, though never in the first two of them.
pub fn Nature.outage(self, years_in: Int) -> Outage? {
  var dice = @dice(:outage, years_in / years_per_outage)
  if years_in % years_per_outage != dice.between(2, years_per_outage - 1) { return none }
  Outage(dice.below(freezer_count), dice.between(5, 12))
}

// A lot as the last curator left it. It's still alive, though it may be old or small, and it may
// never have been tested.
pub fn Nature.inherited_lot(self, id: LotId, year: Int) -> Lot {
  claim result.id == id and result.orders.is_empty() and result.has_no_line_after(year - 1)

  var dice = @dice(:founding, 0, id)
  crop = crop_of(id)
  oldest = min(@life_of(id, 1), F64(crop.typical_life)) * 1.45
  age = (oldest * dice.float()).to_int_clamped(1, 60)
  var lot = Lot.collected(id, year - age, crop.reserve() * dice.between(100, 400) / 100)
  if dice.chance(0.5) and lot.propose(:testing, 50) {
    tested_in = year - 1 - dice.below(min(age, 12))
    var seedbed = @seedbed(lot, tested_in)
    _ = lot.carry_out(tested_in, 0, seeds => seedbed.sprout(seeds))
  }

  lot
}
