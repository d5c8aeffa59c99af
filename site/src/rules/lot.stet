// One variety's seed: how much there is, where the rest went, and what this year's plan will take.
// This file has the lot, the rules that it always keeps, and what can be asked of it.
import json { Json }
import ./catalog { LotId, crop_of }
import ./crop { Crop }
import ./ledger { Entry, Event, Mishap, Source, Trial, Withdrawal }
import ./requester { Requester, years_grown_on }

part lot_planning, lot_year, lot_claims

pub type Purpose = testing | shipping(Requester) | depositing
pub type Author = console | curator

// Seeds that are set aside, and leave the lot when the year is closed.
pub data Order { purpose: Purpose, seeds: Size, author: Author } where seeds >= 1

pub type Lot {
  pub readonly id: LotId,
  pub readonly seeds: Size,
  pub readonly ledger: List<Entry>,
  pub readonly orders: List<Order>,
  // Whether this year's plan is to bring its box back.
  pub readonly is_recalled: Bool = false,
}
  // The count is always just what the ledger adds up to.
  claim @seeds == @ledger.sum(Entry.change)
  // No line is dated before the one above it.
  claim every line in 1..@ledger.size { @ledger[line - 1].year <= @ledger[line].year }
  // A box has exactly one reserve, whether it's sent, discarded or brought back.
  claim every line in @ledger { line.fits_box(crop_of(@id).reserve()) }
  // After every line the Arctic has one box or none, so each box that's sent leaves once at most.
  // allow(slow-guard): a ledger gains only a few lines a year.
  claim every lines in 0..=@ledger.size {
    boxed = @ledger[..lines].sum(Entry.arctic_change)
    boxed == 0 or boxed == crop_of(@id).reserve()
  }

  claim every order in @orders {
    if order.purpose == :depositing { order.seeds == crop_of(@id).reserve() }
  }

  // A recall needs a box, and never goes with a deposit.
  claim if @is_recalled {
    @ledger.sum(Entry.arctic_change) > 0 and every order in @orders { order.purpose != :depositing }
  }

  // No seed is promised twice.
  claim @orders.sum(seeds_of) <= @seeds
  // The page shows one order for each purpose, so no second one can hide behind it.
  // allow(slow-guard): there are only eight purposes, and the test stops at the first repeat.
  claim every later, order in @orders {
    every earlier in 0..later { @orders[earlier].purpose != order.purpose }
  }

  // If the console has any order on a lot, then all its orders together leave the reserve whole.
  claim if @orders.any(order => order.author == :console) {
    @seeds - @orders.sum(seeds_of) >= crop_of(@id).reserve()
  }

  // A line that has been written is never changed or removed.
  claim every method { @id == old @id and @ledger.starts_with(old @ledger) }

pub Lot is Json

fn seeds_of(order: Order) -> Size { order.seeds }

pub fn Lot.collected(id: LotId, year: Int, seeds: Size) -> Lot {
  Lot { id, seeds, ledger: [Entry { year, event: :stored(seeds, :collection) }], orders: [] }
}

pub fn Lot.crop(self) -> Crop { crop_of(@id) }

pub fn Lot.has_no_line_after(self, year: Int) -> Bool { @ledger.all(line => line.year <= year) }

// The seeds that are in the Arctic. The ledger is the only record of them.
pub fn Lot.boxed(self) -> Int {
  claim result == @in_arctic()

  @ledger.sum(Entry.arctic_change)
}

pub fn Lot.has_box(self) -> Bool { @boxed() > 0 }

// The seeds that this year's tests, shipments and deposit will take.
pub fn Lot.set_aside(self) -> Int { @orders.sum(seeds_of) }

// The seeds that neither an order nor the reserve has a claim on.
pub fn Lot.spare(self) -> Int { max(0, @seeds - @set_aside() - @crop().reserve()) }

// Whether its orders leave enough seed for a harvest, if all of it came up.
pub fn Lot.has_seeds_to_sow(self) -> Bool { @seeds - @set_aside() >= @crop().least_stand() }

// The seeds that a planting will get, since it's served after the orders.
pub fn Lot.sowing(self, wanted: Size) -> Size {
  // It gets all that it wants, or else all that's left.
  claim result <= wanted and result + @set_aside() <= @seeds
  claim result == wanted or result + @set_aside() == @seeds

  // A planting never goes short of seed because of something that the console did.
  claim if @orders.any(order => order.author == :console) and wanted <= @crop().reserve() {
    result == wanted
  }

  min(wanted, @seeds - @set_aside())
}

pub fn Lot.order_for(self, purpose: Purpose) -> Order? {
  @orders.first_where(order => order.purpose == purpose)
}

pub fn Lot.is_being_deposited(self) -> Bool { @order_for(:depositing) is not none }

// The grower who was last sent this variety, and the last year at whose end they'll still have it.
// The year of the shipment is the first of their 20.
pub fn Lot.last_grower(self) -> (Requester, Int)? {
  spec last = @ledger.last_where(entry => entry.event is :shipped(_, to) and to.is_grower)
  claim (result is none) == (last is none)
  claim if result is some((grower, until)) and last is some(entry) {
    entry.event is :shipped(_, to) and to == grower and until == entry.year + 19
  }

  for entry in reverse @ledger {
    if entry.event is :shipped(_, to) and to.is_grower {
      return (to, entry.year + years_grown_on - 1)
    }
  }

  none
}
