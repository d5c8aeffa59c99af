// The seed bank's books, and its plan for the year. Nothing here says how the seeds really are, so
// the console can be given all of it.
import json { Json }
import ./aging { ArcticBox }
import ./catalog { LotId, crop_of, lot_count }
import ./field { Field, Planting, Plot, plot_count }
import ./forecast { Forecast }
import ./ledger { Withdrawal }
import ./lot { Author, Lot, Order, Purpose }
import ./nature { Nature }
import ./outage { Outage }
import ./requester { Request, Requester, next_goodwill, plots_funded, weak_percent }

pub const first_year = 2030
const first_goodwill = 45

// The tests that the lab can run in a year.
pub const dish_count = 18

// The boxes that can be sent to the Arctic in a year.
pub const most_deposits = 5

pub table Sample | seeds: Size {
  small          | 20
  standard       | 50
  large          | 100
}

pub type Refusal =
  | too_few_seeds
  | needs_reserve
  | no_dish_free
  | too_many_deposits
  | no_box
  | being_deposited
  | not_requested
  | not_funded
  | cabinet_full
  | would_cross(neighbor: LotId)

pub type Vault {
  pub readonly year: Int,
  pub readonly lots: List<Lot>,
  pub readonly field: Field,
  pub readonly goodwill: Size,
  pub readonly requests: List<Request> = [],
  pub readonly outage: Outage? = none,
} where lots.size == lot_count
  claim every id, lot in @lots { lot.id == id }
  claim every lot in @lots { lot.has_no_line_after(@year) }
  claim every plot in plots_funded(@goodwill)..plot_count { @field.plots[plot] is none }
  // A shipment always answers one of this year's requests, with the number of seeds that it asks
  // for, or twice that.
  claim every lot in @lots {
    every order in lot.orders {
      if order.purpose is :shipping(to) {
        (order.seeds == to.seeds or order.seeds == 2 * to.seeds)
          and @requests.has(Request { lot: lot.id, from: to })
      }
    }
  }

  claim @lots.count(lot => lot.order_for(:testing) is not none) <= dish_count
  claim @lots.count(lot => lot.is_being_deposited()) <= most_deposits
  // Planning only promises seeds. None leaves or arrives, except at the turn of the year.
  claim every method except [close_year, open_year] { @has_books_of(old self) }
  claim every method {
    every id in 0..lot_count { @lots[id].ledger.starts_with(old @lots[id].ledger) }
  }

pub Vault is Json

// Whether two vaults differ in nothing but their plans for the year.
pub spec fn Vault.has_books_of(self, other: Vault) -> Bool {
  (@year, @goodwill, @requests) == (other.year, other.goodwill, other.requests)
    and every id in 0..lot_count {
      @lots[id].seeds == other.lots[id].seeds and @lots[id].ledger == other.lots[id].ledger
    }
}

pub fn Vault.inherited(nature: Nature) -> Vault {
  claim result.year == first_year and every lot in result.lots { lot.orders.is_empty() }

  lots = List.filled_by(lot_count, id => nature.inherited_lot(id, first_year))
  var vault = Vault { year: first_year, lots, field: Field.empty(), goodwill: first_goodwill }
  vault.open_year(nature)
  vault
}

pub fn Vault.forecast(self, id: LotId) -> Forecast { Forecast.of(@lots[id], @year) }

pub fn Vault.box_of(self, id: LotId) -> ArcticBox? { ArcticBox.of(@lots[id].ledger) }

pub fn Vault.box_forecast(self, id: LotId) -> Forecast? { Forecast.of_box(@lots[id], @year) }

// The grower who's keeping a variety to the end of this year or later, and the last such year.
pub fn Vault.grower_of(self, id: LotId) -> (Requester, Int)? {
  (grower, until) = try @lots[id].last_grower()
  if @year <= until { (grower, until) } else { none }
}

pub fn Vault.plots(self) -> Size { plots_funded(@goodwill) }

pub fn Vault.shipment_for(self, request: Request) -> Order? {
  @lots[request.lot].order_for(:shipping(request.from))
}

// The goodwill that next year will begin with, if this plan is carried out.
pub fn Vault.goodwill_to_come(self) -> Size {
  // It goes by who is answered, and never by how many seeds they get.
  spec answered = @requests.filter(request => @shipment_for(request) is not none)
  claim result == @goodwill * 4 / 5 + answered.sum(request => request.from.goodwill)

  next_goodwill(@goodwill, @requests.filter(request => @shipment_for(request) is not none))
}

pub fn Vault.dishes_used(self) -> Size { @lots.count(lot => lot.order_for(:testing) is not none) }

pub fn Vault.deposits_planned(self) -> Size { @lots.count(lot => lot.is_being_deposited()) }

// The seeds that this year's planting will take from a lot.
pub fn Vault.sowing(self, id: LotId) -> Size { @lots[id].sowing(@field.seeds_wanted(id)) }

// The seeds that the whole of this year's plan will take from a lot.
pub fn Vault.planned_use(self, id: LotId) -> Int { @lots[id].set_aside() + @sowing(id) }

pub spec fn Vault.planned_withdrawals(self, id: LotId) -> [Withdrawal] {
  @lots[id].planned_withdrawals(@year, @sowing(id))
}

// A lot that's being tested already can keep its dish.
pub fn Vault.has_dish_for(self, id: LotId) -> Bool {
  @lots[id].order_for(:testing) is not none or @dishes_used() < dish_count
}

pub fn Vault.plan_test(edit self, id: LotId, sample: Sample, author: Author) {
  claim succeeds
    == ((old self).has_dish_for(id) and can_give(old @lots[id], :testing, sample.seeds, author))
  claim if succeeds {
    @lots[id].order_for(:testing) == Order { purpose: :testing, seeds: sample.seeds, author }
  }

  claim @lots[id].keeps_other_orders(old @lots[id], :testing)
  claim if succeeds { differ_only_in_lot(old self, self, id) } else { identical(self, old self) }

  if not @has_dish_for(id) { fail Refusal.no_dish_free }
  @place_order(id, :testing, sample.seeds, author)
}

// The seeds that a shipment would have if it were planned now. Weak seed is sent double, if the
// author can have that many.
pub fn Vault.shipment_size(self, request: Request, author: Author) -> Size {
  (lot, double) = (@lots[request.lot], 2 * request.from.seeds)
  has_enough = match author {
    :console => lot.spare() >= double
    :curator => lot.left_after(:shipping(request.from), double) >= 0
  }

  if has_enough and @forecast(request.lot).percent.likely <= weak_percent {
    double
  } else {
    request.from.seeds
  }
}

pub fn Vault.plan_shipment(edit self, request: Request, author: Author) {
  spec purpose = Purpose.shipping(request.from)
  spec asked = request.from.seeds
  spec is_double = (old self).forecast(request.lot).percent.likely < 50
    and can_give(old @lots[request.lot], purpose, 2 * asked, author)
  spec seeds = if is_double { 2 * asked } else { asked }

  // Whether a request can be answered goes by what was asked, however weak the seed is.
  claim succeeds
    == (old @requests.has(request) and can_give(old @lots[request.lot], purpose, asked, author))
  claim if succeeds { @shipment_for(request) == Order { purpose, seeds, author } }

  // It has the seeds that its author could have been told of beforehand.
  claim if succeeds { seeds == (old self).shipment_size(request, author) }
  claim @lots[request.lot].keeps_other_orders(old @lots[request.lot], purpose)
  claim if succeeds {
    differ_only_in_lot(old self, self, request.lot)
  } else {
    identical(self, old self)
  }

  if not @requests.has(request) { fail Refusal.not_requested }
  @place_order(request.lot, :shipping(request.from), @shipment_size(request, author), author)
}

pub fn Vault.has_room_to_deposit(self, id: LotId) -> Bool {
  @lots[id].is_being_deposited() or @deposits_planned() < most_deposits
}

pub fn Vault.plan_deposit(edit self, id: LotId, author: Author) {
  spec box = Order { purpose: :depositing, seeds: crop_of(id).reserve(), author }
  claim succeeds
    == ((old self).has_room_to_deposit(id)
      and can_give(old @lots[id], :depositing, box.seeds, author))
  claim if succeeds {
    @lots[id].order_for(:depositing) == box and not @lots[id].is_recalled
  }

  claim @lots[id].keeps_other_orders(old @lots[id], :depositing)
  claim if succeeds { differ_only_in_lot(old self, self, id) } else { identical(self, old self) }

  if not @has_room_to_deposit(id) { fail Refusal.too_many_deposits }
  @place_order(id, :depositing, crop_of(id).reserve(), author)
}

// The curator's recall takes the place of a deposit, and the console's gives way to one.
pub fn Vault.plan_recall(edit self, id: LotId, author: Author) {
  claim succeeds
    == (old @lots[id].has_box() and (author == :curator or not old @lots[id].is_being_deposited()))
  claim if succeeds {
    @lots[id].is_recalled
      and @lots[id].orders == (old @lots[id].orders).filter(order => order.purpose != :depositing)
  }

  claim if author == :console { @lots[id].orders == old @lots[id].orders }
  claim if succeeds { differ_only_in_lot(old self, self, id) } else { identical(self, old self) }

  if not @lots[id].has_box() { fail Refusal.no_box }
  if author == :console and @lots[id].is_being_deposited() { fail Refusal.being_deposited }
  @lots[id].recall()
}

pub fn Vault.cancel_recall(edit self, id: LotId) {
  claim not @lots[id].is_recalled and @lots[id].orders == old @lots[id].orders
  claim differ_only_in_lot(old self, self, id)

  @lots[id].cancel_recall()
}

// The console can have the seeds above the reserve. The curator can have any that they haven't
// promised to something else.
spec fn can_give(lot: Lot, purpose: Purpose, seeds: Size, author: Author) -> Bool {
  match author {
    :console =>
      lot.is_open_to(purpose) and lot.seeds - lot.set_aside() - seeds >= lot.crop().reserve()
    :curator => lot.left_after(purpose, seeds) >= 0
  }
}

spec fn differ_only_in_lot(before: Vault, after: Vault, id: LotId) -> Bool {
  after.field == before.field
    and after.outage == before.outage
    and every other in 0..lot_count { other == id or after.lots[other] == before.lots[other] }
}

fn Vault.place_order(edit self, id: LotId, purpose: Purpose, seeds: Size, author: Author) {
  proved require match purpose {
    :testing => @has_dish_for(id)
    :shipping(to) =>
      (seeds == to.seeds or seeds == 2 * to.seeds) and @requests.has(Request { lot: id, from: to })
    :depositing => seeds == crop_of(id).reserve() and @has_room_to_deposit(id)
  }

  claim @lots[id].keeps_other_orders(old @lots[id], purpose)

  match author {
    :console => if not @lots[id].propose(purpose, seeds) { fail Refusal.needs_reserve }
    :curator => if not @lots[id].order(purpose, seeds) { fail Refusal.too_few_seeds }
  }

  // Only a new test takes another dish.
  prove purpose == :testing
    or @lots[id].order_for(:testing) is none
    or old @lots[id].order_for(:testing) is not none

  // And only a new deposit takes another of the year's boxes.
  prove purpose == :depositing
    or not @lots[id].is_being_deposited()
    or old @lots[id].is_being_deposited()
}

pub fn Vault.cancel(edit self, id: LotId, purpose: Purpose) {
  claim @lots[id].order_for(purpose) is none and differ_only_in_lot(old self, self, id)
  claim @lots[id].orders == (old @lots[id].orders).filter(order => order.purpose != purpose)

  @lots[id].cancel(purpose)
}

// Fails with the reason, if a lot can't go in a plot.
pub fn Vault.check_planting(self, plot: Plot, id: LotId) {
  if plot >= @plots() { fail Refusal.not_funded }
  if not @lots[id].has_seeds_to_sow() { fail Refusal.too_few_seeds }
  if @field.clash(plot, id) is some(neighbor) { fail Refusal.would_cross(neighbor) }
}

// `percent` is the share of the seeds that are expected to sprout.
pub fn Vault.plant(edit self, plot: Plot, id: LotId, percent: Int) {
  claim succeeds
    == (plot < old @plots()
      and old @lots[id].seeds - old @lots[id].set_aside() >= crop_of(id).least_stand()
      and old @field.clash(plot, id) is none)
  claim if succeeds { @field.lot_in(plot) == id }

  // A plot never goes to a lot that would sow too few seeds for a harvest.
  claim if succeeds { @sowing(id) >= crop_of(id).least_stand() }
  claim if succeeds {
    @field.seeds_wanted(id) == crop_of(id).sowing(percent)
  } else {
    identical(self, old self)
  }

  claim @lots == old @lots and @outage == old @outage
  claim every other in 0..plot_count {
    other == plot
      or (old @field).lot_in(other) == id
      or @field.plots[other] == (old @field).plots[other]
  }

  @check_planting(plot, id)
  _ = @field.plant(plot, Planting { lot: id, seeds: crop_of(id).sowing(percent) })
}

pub fn Vault.clear_plot(edit self, plot: Plot) {
  claim @field.plots[plot] is none and @lots == old @lots and @outage == old @outage
  claim every other in 0..plot_count {
    other == plot or @field.plots[other] == (old @field).plots[other]
  }

  @field.clear(plot)
}

// The years by which a freezer failure will age a lot, if this plan is carried out.
pub fn Vault.thaw_of(self, id: LotId) -> Size { @outage?.thaw_of(id) else 0 }

pub fn Vault.rescue(edit self, id: LotId) {
  claim succeeds == (@thaw_of(id) == 0)
  claim differ_only_in_thaw(old self, self, id)

  if edit @outage is some(failure) and not failure.rescue(id) { fail Refusal.cabinet_full }
}

pub fn Vault.leave_to_thaw(edit self, id: LotId) {
  claim if old @outage is some(failure) and failure.affects(id) { @thaw_of(id) == failure.years }
  claim differ_only_in_thaw(old self, self, id)

  if edit @outage is some(failure) { failure.leave(id) }
}

spec fn differ_only_in_thaw(before: Vault, after: Vault, id: LotId) -> Bool {
  after.field == before.field
    and after.lots == before.lots
    and every other in 0..lot_count { other == id or after.thaw_of(other) == before.thaw_of(other) }
}

pub fn Vault.clear_plan(edit self) {
  claim every id in 0..lot_count { @planned_use(id) == 0 and not @lots[id].is_recalled }

  @outage = @outage.map(failure => Outage(failure.freezer, failure.years))
  for edit lot in @lots { lot.cancel_all() }
  @field = Field.empty()
}

// Carries out the plan, and leaves the next year with none.
pub fn Vault.close_year(edit self, nature: Nature) {
  // Each lot gives up just the seeds that the plan showed, and its ledger says so.
  claim every id in 0..lot_count {
    @lots[id].used() == old @lots[id].used() + (old self).planned_use(id)
  }

  // Each test, shipment, deposit and sowing gets a true line of its own.
  claim every id in 0..lot_count {
    @lots[id].withdrawals() == old @lots[id].withdrawals() + (old self).planned_withdrawals(id)
  }

  // A lot's count falls by just those seeds, unless a harvest or its recalled box takes its place.
  // A harvest does just when nature gives one, and a recalled box just when there's no harvest.
  claim every id in 0..lot_count {
    has_outcome(old @lots[id], @lots[id], old @year, (old self).sowing(id), nature)
  }

  // If the console took anything from a lot that wasn't sown, that lot can still fill a plot.
  claim every id, lot in old @lots {
    if lot.orders.any(order => order.author == :console) and (old self).sowing(id) == 0 {
      @lots[id].seeds >= crop_of(id).reserve()
    }
  }

  claim @year == old @year + 1 and @goodwill == old @goodwill_to_come()
  claim every lot in @lots {
    lot.orders.is_empty() and not lot.is_recalled and lot.has_no_line_after(old @year)
  }

  goodwill = @goodwill_to_come()
  for edit lot in @lots {
    pass_year(edit lot, @year, @field.seeds_wanted(lot.id), @outage?.thaw_of(lot.id) else 0, nature)
  }

  @field = Field.empty()
  @goodwill = goodwill
  @requests = []
  @outage = none
  @year += 1
}

// Whether a lot ends the year with what nature gave for the plants that came up, or else with its
// recalled box, or else with the old seed that wasn't used. Only a deposit or a return changes what
// the Arctic has.
spec fn has_outcome(before: Lot, after: Lot, year: Int, sown: Int, nature: Nature) -> Bool {
  boxed = if before.is_being_deposited() { before.crop().reserve() } else { before.in_arctic() }
  if sown > 0 and nature.harvest(after.id, year, after.last_stand()) is :gathered(seeds) {
    after.seeds == seeds and after.was_just_harvested(year) and after.in_arctic() == boxed
  } else if before.is_recalled {
    has_come_back(before, after, year)
  } else {
    after.seeds == before.seeds - before.set_aside() - sown and after.in_arctic() == boxed
  }
}

// Whether a lot was recalled, and now has just the seeds that were in its box.
pub spec fn has_come_back(before: Lot, after: Lot, year: Int) -> Bool {
  before.is_recalled and after.seeds == before.in_arctic() and after.was_just_recalled(year)
}

// Brings the new year's news. Nobody asks for a variety that has been given up.
pub fn Vault.open_year(edit self, nature: Nature) {
  proved require first_year <= @year
  proved require every lot in @lots { lot.orders.is_empty() and lot.has_no_line_after(@year - 1) }
  claim every id in 0..lot_count { @lots[id].used() == old @lots[id].used() }
  claim every id in 0..lot_count { is_opened(old @lots[id], @lots[id], @year) }
  claim (@year, @goodwill, @field) == old (@year, @goodwill, @field)

  for edit lot in @lots { ask_grower(edit lot, @year) }
  @requests = nature.requests(@year).filter(request => @forecast(request.lot).status() != :lost)
  @outage = nature.outage(@year - first_year)
}

// If the console has given a lot up and a grower still has its variety, a full reserve takes the
// place of its seed. Any other lot is left as it was.
spec fn is_opened(before: Lot, after: Lot, year: Int) -> Bool {
  if before.last_grower() is some((grower, until))
      and year - 1 <= until
      and Forecast.of(before, year).status() == :lost {
    after.was_just_sent_back(year - 1)
      and after.ledger.last()?.event == :stored(after.seeds, :grower(grower))
      and after.has_same_uses(before)
      and after.in_arctic() == before.in_arctic()
      and after.orders.is_empty()
  } else {
    after == before
  }
}

// If a lot is lost as `year` opens, a grower who had the variety at the end of the year before
// sends back enough to regrow it.
fn ask_grower(edit lot: Lot, year: Int) {
  proved require first_year <= year and lot.has_no_line_after(year - 1)
  claim is_opened(old lot, lot, year) and lot.has_no_line_after(year - 1)

  (grower, last_year) = lot.last_grower() else return
  if year - 1 <= last_year and Forecast.of(lot, year).status() == :lost {
    lot.restock(year - 1, lot.crop().reserve(), :grower(grower))
  }
}

fn pass_year(edit lot: Lot, year: Int, wanted: Size, thaw: Size, nature: Nature) {
  proved require lot.has_no_line_after(year)
  claim lot.has_no_line_after(year)
  spec taken = old lot.set_aside() + old lot.sowing(wanted)
  claim lot.id == old lot.id and lot.used() == old lot.used() + taken
  claim lot.orders.is_empty() and not lot.is_recalled
  claim lot.withdrawals()
    == old lot.withdrawals() + old lot.planned_withdrawals(year, lot.sowing(wanted))
  claim has_outcome(old lot, lot, year, old lot.sowing(wanted), nature)

  is_sown = lot.sowing(wanted) > 0
  var seedbed = nature.seedbed(lot, year)
  plants = lot.carry_out(year, wanted, seeds => seedbed.sprout(seeds))
  if thaw > 0 { lot.thaw(year, thaw) }
  if is_sown {
    match nature.harvest(lot.id, year, plants) {
      :gathered(seeds) => lot.restock(year, seeds, :harvest)
      :ruined(mishap) => lot.lose_crop(year, mishap)
      :too_thin => {}
    }
  }

  if lot.is_recalled { lot.restock(year, lot.boxed(), :arctic) }
}
