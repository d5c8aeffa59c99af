// The words in which claims speak of a lot. None of this is ever run.
part of lot

// The same as `boxed`, with a sum that can't overflow.
pub spec fn Lot.in_arctic(self) -> Int { @ledger.sum(Entry.arctic_change) }

// All the seeds that have ever gone into tests, plantings, shipments and deposits.
pub spec fn Lot.used(self) -> Int { @ledger.sum(Entry.used) }

// Whether the last thing that happened to the lot was that this year's harvest was stored, with
// enough seed to fill a plot.
pub spec fn Lot.was_just_harvested(self, year: Int) -> Bool {
  @seeds >= @crop().reserve() and @ledger.last() == Entry { year, event: :stored(@seeds, :harvest) }
}

// Whether it was that a grower sent back a full reserve, at the end of this year.
pub spec fn Lot.was_just_sent_back(self, year: Int) -> Bool {
  @seeds == @crop().reserve()
    and @ledger.last() is some(line)
    and line.year == year
    and line.event is :stored(_, :grower(_))
}

// Whether it was that its box came back at the end of this year, and left none behind.
pub spec fn Lot.was_just_recalled(self, year: Int) -> Bool {
  @in_arctic() == 0 and @ledger.last() == Entry { year, event: :stored(@seeds, :arctic) }
}

// The plants that came up when the lot was last sown, going by its ledger.
pub spec fn Lot.last_stand(self) -> Size { @ledger.flat_map(Entry.stands).last() else 0 }

// Each test, planting, shipment and deposit that the ledger records, in order.
pub spec fn Lot.withdrawals(self) -> [Withdrawal] { @ledger.flat_map(Entry.withdrawals) }

// Those that a plan calls for: one for each order, and then the sowing, if there is one.
pub spec fn Lot.planned_withdrawals(self, year: Int, sown: Int) -> [Withdrawal] {
  @orders.map(order => withdrawal_for(order, year))
    + if sown > 0 { [Withdrawal { year, seeds: sown, to: :plot }] } else { [] }
}

spec fn withdrawal_for(order: Order, year: Int) -> Withdrawal {
  match order.purpose {
    :testing => Withdrawal { year, seeds: order.seeds, to: :dish }
    :shipping(to) => Withdrawal { year, seeds: order.seeds, to: :requester(to) }
    :depositing => Withdrawal { year, seeds: order.seeds, to: :arctic }
  }
}

// Whether two ledgers record the same tests, plantings, shipments and deposits.
pub spec fn Lot.has_same_uses(self, other: Lot) -> Bool {
  @used() == other.used()
    and @withdrawals() == other.withdrawals()
    and @last_stand() == other.last_stand()
}

// The rule on withdrawing orders. Nothing is added, the curator's all stay, and one of the
// console's goes only if it's more than the `room` that the rest leave above the reserve.
spec fn keeps_all_that_fit(planned: [Order], kept: [Order], room: Int) -> Bool {
  (every order in planned {
    kept.has(order) or (order.author == :console and order.seeds > room)
  }) and every order in kept { planned.has(order) }
}

// Whether a change to the order for one purpose has treated the others by that rule.
pub spec fn Lot.keeps_other_orders(self, before: Lot, purpose: Purpose) -> Bool {
  keeps_all_that_fit(
    before.orders.filter(order => order.purpose != purpose),
    @orders.filter(order => order.purpose != purpose),
    @seeds - @orders.sum(seeds_of) - @crop().reserve(),
  )
}
