// One variety's seed: how much there is, where the rest went, and what this year's plan will take.
import json { Json }
import ./catalog { LotId, crop_of }
import ./crop { Crop }
import ./ledger { Entry, Event, Mishap, Source, Trial, Withdrawal }
import ./requester { Requester, years_grown_on }

pub type Purpose = testing | shipping(Requester) | depositing
pub type Author = console | curator

// Seeds that are set aside, and leave the lot when the year is closed.
pub data Order { purpose: Purpose, seeds: Size, author: Author } where seeds >= 1

pub type Lot {
  pub readonly id: LotId,
  pub readonly seeds: Size,
  pub readonly ledger: List<Entry>,
  pub readonly orders: List<Order>,
  // Whether this year's plan is to bring its box back.
  pub readonly is_recalled: Bool = false,
}
  // The count is always just what the ledger adds up to.
  claim @seeds == @ledger.sum(Entry.change)
  // No line is dated before the one above it.
  claim every line in 1..@ledger.size { @ledger[line - 1].year <= @ledger[line].year }
  // A box has exactly one reserve, whether it's sent, discarded or brought back.
  claim every line in @ledger { line.fits_box(crop_of(@id).reserve()) }
  // After every line the Arctic has one box or none, so each box that's sent leaves once at most.
  // allow(slow-guard): a ledger gains only a few lines a year.
  claim every lines in 0..=@ledger.size {
    boxed = @ledger[..lines].sum(Entry.arctic_change)
    boxed == 0 or boxed == crop_of(@id).reserve()
  }

  claim every order in @orders {
    if order.purpose == :depositing { order.seeds == crop_of(@id).reserve() }
  }

  // A recall needs a box, and never goes with a deposit.
  claim if @is_recalled {
    @ledger.sum(Entry.arctic_change) > 0 and every order in @orders { order.purpose != :depositing }
  }

  // No seed is promised twice.
  claim @orders.sum(seeds_of) <= @seeds
  // The page shows one order for each purpose, so no second one can hide behind it.
  // allow(slow-guard): there are only eight purposes, and the test stops at the first repeat.
  claim every later, order in @orders {
    every earlier in 0..later { @orders[earlier].purpose != order.purpose }
  }

  // If the console has any order on a lot, then all its orders together leave the reserve whole.
  claim if @orders.any(order => order.author == :console) {
    @seeds - @orders.sum(seeds_of) >= crop_of(@id).reserve()
  }

  // A line that has been written is never changed or removed.
  claim every method { @id == old @id and @ledger.starts_with(old @ledger) }

pub Lot is Json

fn seeds_of(order: Order) -> Size { order.seeds }

pub fn Lot.collected(id: LotId, year: Int, seeds: Size) -> Lot {
  Lot { id, seeds, ledger: [Entry { year, event: :stored(seeds, :collection) }], orders: [] }
}

pub fn Lot.crop(self) -> Crop { crop_of(@id) }

pub fn Lot.has_no_line_after(self, year: Int) -> Bool { @ledger.all(line => line.year <= year) }

// The seeds that are in the Arctic. The ledger is the only record of them.
pub fn Lot.boxed(self) -> Int {
  claim result == @in_arctic()

  @ledger.sum(Entry.arctic_change)
}

// The same for claims, where a sum can't overflow.
pub spec fn Lot.in_arctic(self) -> Int { @ledger.sum(Entry.arctic_change) }

pub fn Lot.has_box(self) -> Bool { @boxed() > 0 }

// The seeds that this year's tests, shipments and deposit will take.
pub fn Lot.set_aside(self) -> Int { @orders.sum(seeds_of) }

// The seeds that neither an order nor the reserve has a claim on.
pub fn Lot.spare(self) -> Int { max(0, @seeds - @set_aside() - @crop().reserve()) }

// Whether its orders leave enough seed for a harvest, if all of it came up.
pub fn Lot.has_seeds_to_sow(self) -> Bool { @seeds - @set_aside() >= @crop().least_stand() }

// The seeds that a planting will get, since it's served after the orders.
pub fn Lot.sowing(self, wanted: Size) -> Size {
  // It gets all that it wants, or else all that's left.
  claim result <= wanted and result + @set_aside() <= @seeds
  claim result == wanted or result + @set_aside() == @seeds

  // A planting never goes short of seed because of something that the console did.
  claim if @orders.any(order => order.author == :console) and wanted <= @crop().reserve() {
    result == wanted
  }

  min(wanted, @seeds - @set_aside())
}

// All the seeds that have ever gone into tests, plantings, shipments and deposits.
pub spec fn Lot.used(self) -> Int { @ledger.sum(Entry.used) }

// Whether the last thing that happened to the lot was that this year's harvest was stored, with
// enough seed to fill a plot.
pub spec fn Lot.was_just_harvested(self, year: Int) -> Bool {
  @seeds >= @crop().reserve() and @ledger.last() == Entry { year, event: :stored(@seeds, :harvest) }
}

// Whether it was that a grower sent back a full reserve, at the end of this year.
pub spec fn Lot.was_just_sent_back(self, year: Int) -> Bool {
  @seeds == @crop().reserve()
    and @ledger.last() is some(line)
    and line.year == year
    and line.event is :stored(_, :grower(_))
}

// Whether it was that its box came back at the end of this year, and left none behind.
pub spec fn Lot.was_just_recalled(self, year: Int) -> Bool {
  @in_arctic() == 0 and @ledger.last() == Entry { year, event: :stored(@seeds, :arctic) }
}

// The plants that came up when the lot was last sown, going by its ledger.
pub spec fn Lot.last_stand(self) -> Size { @ledger.flat_map(Entry.stands).last() else 0 }

// Each test, planting, shipment and deposit that the ledger records, in order.
pub spec fn Lot.withdrawals(self) -> [Withdrawal] { @ledger.flat_map(Entry.withdrawals) }

// Those that a plan calls for: one for each order, and then the sowing, if there is one.
pub spec fn Lot.planned_withdrawals(self, year: Int, sown: Int) -> [Withdrawal] {
  @orders.map(order => withdrawal_for(order, year))
    + if sown > 0 { [Withdrawal { year, seeds: sown, to: :plot }] } else { [] }
}

spec fn withdrawal_for(order: Order, year: Int) -> Withdrawal {
  match order.purpose {
    :testing => Withdrawal { year, seeds: order.seeds, to: :dish }
    :shipping(to) => Withdrawal { year, seeds: order.seeds, to: :requester(to) }
    :depositing => Withdrawal { year, seeds: order.seeds, to: :arctic }
  }
}

// Whether two ledgers record the same tests, plantings, shipments and deposits.
pub spec fn Lot.has_same_uses(self, other: Lot) -> Bool {
  @used() == other.used()
    and @withdrawals() == other.withdrawals()
    and @last_stand() == other.last_stand()
}

pub fn Lot.order_for(self, purpose: Purpose) -> Order? {
  @orders.first_where(order => order.purpose == purpose)
}

pub fn Lot.is_being_deposited(self) -> Bool { @order_for(:depositing) is not none }

// The grower who was last sent this variety, and the last year at whose end they'll still have it.
// The year of the shipment is the first of their 20.
pub fn Lot.last_grower(self) -> (Requester, Int)? {
  spec last = @ledger.last_where(entry => entry.event is :shipped(_, to) and to.is_grower)
  claim (result is none) == (last is none)
  claim if result is some((grower, until)) and last is some(entry) {
    entry.event is :shipped(_, to) and to == grower and until == entry.year + 19
  }

  for entry in reverse @ledger {
    if entry.event is :shipped(_, to) and to.is_grower {
      return (to, entry.year + years_grown_on - 1)
    }
  }

  none
}

// The console's way to set seeds aside. It can only have spare ones, and never drops a recall.
pub fn Lot.propose(edit self, purpose: Purpose, seeds: Size) -> Bool {
  require seeds >= 1 and (purpose != :depositing or seeds == @crop().reserve())
  claim result == (old @is_open_to(purpose) and seeds <= old @spare())
  claim @is_recalled == old @is_recalled
  claim if result {
    @orders == old @orders + [Order { purpose, seeds, author: :console }]
  }

  claim if not result { identical(self, old self) }

  if not @is_open_to(purpose) or seeds > @spare() { return false }
  @orders.push(Order { purpose, seeds, author: :console })
  true
}

// Whether an order for this purpose would take the place of nothing that's planned.
pub fn Lot.is_open_to(self, purpose: Purpose) -> Bool {
  @order_for(purpose) is none and not (purpose == :depositing and @is_recalled)
}

// What would be left if the curator ordered these seeds, which is negative if there aren't enough.
// The console's orders aren't counted, since they give way.
pub fn Lot.left_after(self, purpose: Purpose, seeds: Size) -> Int {
  @seeds - seeds - @curators_other_orders(purpose).sum(seeds_of)
}

// The part of an order of the curator's that the reserve would give, if the lot has the seeds.
pub fn Lot.taken_from_reserve(self, purpose: Purpose, seeds: Size) -> Int {
  // It's just what the reserve would lose, so it's never more than the order or the lot has.
  spec without = @left_after(purpose, 0)
  claim if seeds <= without {
    result == min(without, @crop().reserve()) - min(without - seeds, @crop().reserve())
  }

  (@crop().reserve() - @left_after(purpose, seeds)).clamp(0, seeds)
}

fn Lot.curators_other_orders(self, purpose: Purpose) -> List<Order> {
  @orders.filter(order => order.purpose != purpose and order.author == :curator)
}

// Whether the orders for other purposes are as they were. The curator's all stay, and one of the
// console's has gone only if it would cut into the reserve, beside the orders that there are now.
pub spec fn Lot.keeps_other_orders(self, before: Lot, purpose: Purpose) -> Bool {
  others = before.orders.filter(order => order.purpose != purpose)
  room = @seeds - @orders.sum(seeds_of) - @crop().reserve()
  (every order in others {
    @orders.has(order) or (order.author == :console and order.seeds > room)
  }) and every order in @orders { order.purpose == purpose or others.has(order) }
}

// The curator's way to set seeds aside, in place of any order for the same purpose. It may cut into
// the reserve, and the console's orders give way to it. Returns false if there aren't enough.
pub fn Lot.order(edit self, purpose: Purpose, seeds: Size) -> Bool {
  require seeds >= 1 and (purpose != :depositing or seeds == @crop().reserve())
  claim result == (old @left_after(purpose, seeds) >= 0)
  claim if result {
    @order_for(purpose) == Order { purpose, seeds, author: :curator }
  }

  claim @keeps_other_orders(old self, purpose)
  claim @is_recalled == (old @is_recalled and not (result and purpose == :depositing))

  // The reserve is cut into just when `left_after` warned that it would be, and by that much.
  claim if result {
    min(@seeds - @set_aside(), @crop().reserve())
      == min(old @left_after(purpose, seeds), @crop().reserve())
  }

  claim if not result { identical(self, old self) }

  if @left_after(purpose, seeds) < 0 { return false }
  @orders = @orders_kept_beside(purpose, seeds) + [Order { purpose, seeds, author: :curator }]
  if purpose == :depositing { @is_recalled = false }
  true
}

// The console's orders take turns at what the curator's leave above the reserve, and each stays if
// it still fits.
fn Lot.orders_kept_beside(self, purpose: Purpose, seeds: Size) -> List<Order> {
  spec others = @orders.filter(order => order.purpose != purpose)
  spec offered = @left_after(purpose, seeds) - @crop().reserve()
  spec unused = @seeds - seeds - result.sum(seeds_of) - @crop().reserve()
  claim is_selection(result, others, unused) and min(unused, 0) == min(offered, 0)
  claim every order in result { order.author == :curator or unused >= 0 }

  var kept = @orders.filter(order => order.purpose != purpose)
  var room = @left_after(purpose, seeds) - @crop().reserve()
  var queue = kept.filter(order => order.author == :console)
  spec unsorted = queue
  queue.sort_by(order => turn_of(order.purpose))

  // The queue has each of the console's orders once, and the rest of `kept` is the curator's.
  proof permutation_sum(queue, unsorted, seeds_of)
  proof permutation_distinct(queue, unsorted, order => order.purpose)
  proof filter_sum(kept, order => order.author == :console, seeds_of)
  prove kept.filter(order => not (order.author == :console)) == @curators_other_orders(purpose)
  prove @orders.all_distinct(order => order.purpose)
  prove kept.all_distinct(order => order.purpose)
  prove unsorted.all_distinct(order => order.purpose)

  for at, order in queue {
    invariant is_selection(kept, others, room) and min(room, 0) == min(offered, 0)
    invariant room - queue[at..].sum(seeds_of)
      == @seeds - seeds - kept.sum(seeds_of) - @crop().reserve()
    invariant every later in at..queue.size { kept.has(queue[later]) }
    invariant every it in kept { it.author == :curator or room >= 0 or queue[at..].has(it) }

    if order.seeds <= room {
      room -= order.seeds
    } else {
      _ = kept.remove(kept.find(order) else panic("each order has one turn"))
    }
  }

  kept
}

// Whether `kept` has each of these orders once, apart from any of the console's that has no room.
spec fn is_selection(kept: [Order], orders: [Order], room: Int) -> Bool {
  (every order in orders {
    kept.has(order) or (order.author == :console and order.seeds > room)
  })
    and (every order in kept { orders.has(order) })
    and kept.all_distinct(order => order.purpose)
}

table turn_of(purpose: Purpose) -> Int {
  :shipping(_) => 1
  :testing     => 2
  :depositing  => 3
}

pub fn Lot.cancel(edit self, purpose: Purpose) {
  claim @order_for(purpose) is none
  claim @orders == (old @orders).filter(order => order.purpose != purpose)

  @orders = @orders.filter(order => order.purpose != purpose)
}

// Plans to bring the box back, in place of any deposit.
pub fn Lot.recall(edit self) {
  require @has_box()

  @cancel(:depositing)
  @is_recalled = true
}

pub fn Lot.cancel_recall(edit self) { @is_recalled = false }

pub fn Lot.cancel_all(edit self) {
  @orders = []
  @is_recalled = false
}

// Takes out the seeds for this year's orders, and then those for its planting, if any are wanted.
// `sprout` says how many of a number of seeds come up. Returns how many plants the plot has.
pub fn Lot.carry_out(edit self, year: Int, wanted: Size, sprout: fn(Size) -> Size) -> Size {
  proved require @has_no_line_after(year)
  claim @has_no_line_after(year)
  spec taken = old @set_aside() + old @sowing(wanted)
  claim @seeds == old @seeds - taken
  claim @used() == old @used() + taken
  claim @orders.is_empty() and @id == old @id and @is_recalled == old @is_recalled
  claim @withdrawals() == old @withdrawals() + old @planned_withdrawals(year, @sowing(wanted))
  claim if old @sowing(wanted) > 0 { result == @last_stand() }
  claim @in_arctic() == if old @is_being_deposited() { @crop().reserve() } else { old @in_arctic() }

  sown = @sowing(wanted)
  var entries = List<Entry>()
  for at, order in @orders {
    // The lines so far stand for the orders so far, one by one and in total.
    invariant entries.sum(Entry.used) == @orders[..at].sum(seeds_of)
    invariant entries.sum(Entry.change) == -@orders[..at].sum(seeds_of)
    invariant entries.flat_map(Entry.withdrawals)
      == @orders[..at].map(it => withdrawal_for(it, year))
    invariant every entry in entries { entry.year == year and entry.fits_box(@crop().reserve()) }
    invariant @in_arctic() + entries.sum(Entry.arctic_change)
      == if @orders[..at].any(it => it.purpose == :depositing) {
        @crop().reserve()
      } else {
        @in_arctic()
      }

    invariant every lines in 0..=entries.size {
      boxed = @in_arctic() + entries[..lines].sum(Entry.arctic_change)
      boxed == 0 or boxed == @crop().reserve()
    }

    if order.purpose == :depositing and @has_box() {
      entries.push(Entry { year, event: :discarded(@boxed()) })
    }

    event: Event = match order.purpose {
      :testing => :tested(Trial { seeds: order.seeds, sprouted: sprout(order.seeds) })
      :shipping(to) => :shipped(order.seeds, to)
      :depositing => :deposited(order.seeds)
    }

    entries.push(Entry { year, event })
  }

  plants = if sown > 0 { sprout(sown) } else { 0 }
  if sown > 0 {
    entries.push(Entry { year, event: :sown(Trial { seeds: sown, sprouted: plants }) })
  }

  @seeds -= @set_aside() + sown
  @ledger.append(entries)
  @orders = []
  plants
}

// New seed takes the place of the old, so that a lot is always of one age. Any recall lapses.
pub fn Lot.restock(edit self, year: Int, seeds: Size, source: Source) {
  proved require @has_no_line_after(year)
  proved require source != :arctic or 0 < seeds == @in_arctic()
  claim not @is_recalled and @in_arctic() == if source == :arctic { 0 } else { old @in_arctic() }
  claim @has_no_line_after(year)
  claim @seeds == seeds and @orders.is_empty() and @has_same_uses(old self)
  spec retired = if old @seeds > 0 { [Entry { year, event: :retired(old @seeds) }] } else { [] }
  claim @ledger == old @ledger + retired + [Entry { year, event: :stored(seeds, source) }]

  if @seeds > 0 { @ledger.push(Entry { year, event: :retired(@seeds) }) }
  @ledger.push(Entry { year, event: :stored(seeds, source) })
  @seeds = seeds
  @orders = []
  @is_recalled = false
}

pub fn Lot.thaw(edit self, year: Int, years: Size) {
  proved require @has_no_line_after(year)
  claim @has_no_line_after(year)
  claim @seeds == old @seeds and @orders == old @orders and @has_same_uses(old self)
  claim @in_arctic() == old @in_arctic() and @is_recalled == old @is_recalled

  @ledger.push(Entry { year, event: :thawed(years) })
}

pub fn Lot.lose_crop(edit self, year: Int, mishap: Mishap) {
  proved require @has_no_line_after(year)
  claim @has_no_line_after(year)
  claim @seeds == old @seeds and @orders == old @orders and @has_same_uses(old self)
  claim @in_arctic() == old @in_arctic() and @is_recalled == old @is_recalled

  @ledger.push(Entry { year, event: :ruined(mishap) })
}
