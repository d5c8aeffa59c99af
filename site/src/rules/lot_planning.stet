// Adding to a lot's plan for the year, and taking away. This promises seeds, and moves none.
part of lot

// The console's way to set seeds aside. It can only have spare ones, and never drops a recall.
pub fn Lot.propose(edit self, purpose: Purpose, seeds: Size) -> Bool {
  require seeds >= 1 and (purpose != :depositing or seeds == @crop().reserve())
  claim result == (old @is_open_to(purpose) and seeds <= old @spare())
  claim @is_recalled == old @is_recalled
  claim if result {
    @orders == old @orders + [Order { purpose, seeds, author: :console }]
  }

  claim if not result { identical(self, old self) }

  if not @is_open_to(purpose) or seeds > @spare() { return false }
  @orders.push(Order { purpose, seeds, author: :console })
  true
}

// Whether an order for this purpose would take the place of nothing that's planned.
pub fn Lot.is_open_to(self, purpose: Purpose) -> Bool {
  @order_for(purpose) is none and not (purpose == :depositing and @is_recalled)
}

// What would be left if the curator ordered these seeds, which is negative if there aren't enough.
// The console's orders aren't counted, since they give way.
pub fn Lot.left_after(self, purpose: Purpose, seeds: Size) -> Int {
  @seeds - seeds - @curators_other_orders(purpose).sum(seeds_of)
}

// The part of an order of the curator's that the reserve would give, if the lot has the seeds.
pub fn Lot.taken_from_reserve(self, purpose: Purpose, seeds: Size) -> Int {
  // It's just what the reserve would lose, so it's never more than the order or the lot has.
  spec without = @left_after(purpose, 0)
  claim if seeds <= without {
    result == min(without, @crop().reserve()) - min(without - seeds, @crop().reserve())
  }

  (@crop().reserve() - @left_after(purpose, seeds)).clamp(0, seeds)
}

fn Lot.curators_other_orders(self, purpose: Purpose) -> List<Order> {
  @orders.filter(order => order.purpose != purpose and order.author == :curator)
}

// The curator's way to set seeds aside, in place of any order for the same purpose. It may cut into
// the reserve, and the console's orders give way to it. Returns false if there aren't enough.
pub fn Lot.order(edit self, purpose: Purpose, seeds: Size) -> Bool {
  require seeds >= 1 and (purpose != :depositing or seeds == @crop().reserve())
  claim result == (old @left_after(purpose, seeds) >= 0)
  claim if result {
    @order_for(purpose) == Order { purpose, seeds, author: :curator }
  }

  claim @keeps_other_orders(old self, purpose)
  claim @is_recalled == (old @is_recalled and not (result and purpose == :depositing))

  // The reserve is cut into just when `left_after` warned that it would be, and by that much.
  claim if result {
    min(@seeds - @set_aside(), @crop().reserve())
      == min(old @left_after(purpose, seeds), @crop().reserve())
  }

  claim if not result { identical(self, old self) }

  if @left_after(purpose, seeds) < 0 { return false }
  @orders = @orders_kept_beside(purpose, seeds) + [Order { purpose, seeds, author: :curator }]
  if purpose == :depositing { @is_recalled = false }
  true
}

// The orders that stay when the curator places one. Their own all do, and then the console's take
// turns, and each stays if it still leaves the reserve whole.
fn Lot.orders_kept_beside(self, purpose: Purpose, seeds: Size) -> List<Order> {
  spec others = @orders.filter(order => order.purpose != purpose)
  spec reserve = @crop().reserve()
  spec left_in_the_end = @seeds - seeds - result.sum(seeds_of)
  claim keeps_all_that_fit(others, result, left_in_the_end - reserve)
  claim result.all_distinct(order => order.purpose)

  // The reserve stays whole unless the curator's own orders cut into it, and then only theirs stay.
  spec cuts_reserve = @left_after(purpose, seeds) < reserve
  claim if cuts_reserve {
    left_in_the_end == @left_after(purpose, seeds) and every it in result { it.author == :curator }
  } else {
    left_in_the_end >= reserve
  }

  var kept = @orders.filter(order => order.purpose != purpose)
  var left = @left_after(purpose, seeds)

  // No two orders have one purpose, so withdrawing one can't be mistaken for another.
  prove @orders.all_distinct(order => order.purpose)

  queue = consoles_queue(kept)
  for at, order in queue {
    // `left` is what would remain if all the orders that are still waiting were withdrawn.
    invariant left == @seeds - seeds - kept.sum(seeds_of) + queue[at..].sum(seeds_of)
    invariant every later in at..queue.size { kept.has(queue[later]) }

    // The claims above hold of the orders that have had their turn.
    invariant keeps_all_that_fit(others, kept, left - reserve)
      and kept.all_distinct(it => it.purpose)
    invariant if cuts_reserve { left == @left_after(purpose, seeds) } else { left >= reserve }
    invariant every it in kept {
      it.author == :curator or not cuts_reserve or queue[at..].has(it)
    }

    if left - order.seeds >= @crop().reserve() {
      left -= order.seeds
    } else {
      _ = kept.remove(kept.find(order) else panic("each order has one turn"))
    }
  }

  kept
}

// The console's orders among these, each of them once, in the order of their turns.
fn consoles_queue(orders: [Order]) -> List<Order> {
  proved require orders.all_distinct(order => order.purpose)
  claim every order in orders { order.author == :curator or result.has(order) }
  claim every order in result { order.author == :console and orders.has(order) }
  claim result.all_distinct(order => order.purpose)
  spec curators = orders.filter(order => not (order.author == :console))
  claim result.sum(seeds_of) + curators.sum(seeds_of) == orders.sum(seeds_of)

  var queue = orders.filter(order => order.author == :console)
  queue.sort_by(order => turn_of(order.purpose))
  queue
}

table turn_of(purpose: Purpose) -> Int {
  :shipping(_) => 1
  :testing     => 2
  :depositing  => 3
}

pub fn Lot.cancel(edit self, purpose: Purpose) {
  claim @order_for(purpose) is none
  claim @orders == (old @orders).filter(order => order.purpose != purpose)

  @orders = @orders.filter(order => order.purpose != purpose)
}

// Plans to bring the box back, in place of any deposit.
pub fn Lot.recall(edit self) {
  require @has_box()

  @cancel(:depositing)
  @is_recalled = true
}

pub fn Lot.cancel_recall(edit self) { @is_recalled = false }

pub fn Lot.cancel_all(edit self) {
  @orders = []
  @is_recalled = false
}
