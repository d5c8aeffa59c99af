// What the turn of the year does to a lot. Only these move its seeds, or add to its ledger.
part of lot

// Takes out the seeds for this year's orders, and then those for its planting, if any are wanted.
// `sprout` says how many of a number of seeds come up. Returns how many plants the plot has.
pub fn Lot.carry_out(edit self, year: Int, wanted: Size, sprout: fn(Size) -> Size) -> Size {
  proved require @has_no_line_after(year)
  claim @has_no_line_after(year)
  spec taken = old @set_aside() + old @sowing(wanted)
  claim @seeds == old @seeds - taken
  claim @used() == old @used() + taken
  claim @orders.is_empty() and @id == old @id and @is_recalled == old @is_recalled
  claim @withdrawals() == old @withdrawals() + old @planned_withdrawals(year, @sowing(wanted))
  claim if old @sowing(wanted) > 0 { result == @last_stand() }
  claim @in_arctic() == if old @is_being_deposited() { @crop().reserve() } else { old @in_arctic() }

  sown = @sowing(wanted)
  var entries = List<Entry>()
  for at, order in @orders {
    // The lines so far stand for the orders so far, one by one and in total.
    invariant entries.sum(Entry.used) == @orders[..at].sum(seeds_of)
    invariant entries.sum(Entry.change) == -@orders[..at].sum(seeds_of)
    invariant entries.flat_map(Entry.withdrawals)
      == @orders[..at].map(it => withdrawal_for(it, year))
    invariant every entry in entries { entry.year == year and entry.fits_box(@crop().reserve()) }
    invariant @in_arctic() + entries.sum(Entry.arctic_change)
      == if @orders[..at].any(it => it.purpose == :depositing) {
        @crop().reserve()
      } else {
        @in_arctic()
      }

    invariant every lines in 0..=entries.size {
      boxed = @in_arctic() + entries[..lines].sum(Entry.arctic_change)
      boxed == 0 or boxed == @crop().reserve()
    }

    if order.purpose == :depositing and @has_box() {
      entries.push(Entry { year, event: :discarded(@boxed()) })
    }

    event: Event = match order.purpose {
      :testing => :tested(Trial { seeds: order.seeds, sprouted: sprout(order.seeds) })
      :shipping(to) => :shipped(order.seeds, to)
      :depositing => :deposited(order.seeds)
    }

    entries.push(Entry { year, event })
  }

  plants = if sown > 0 { sprout(sown) } else { 0 }
  if sown > 0 {
    entries.push(Entry { year, event: :sown(Trial { seeds: sown, sprouted: plants }) })
  }

  @seeds -= @set_aside() + sown
  @ledger.append(entries)
  @orders = []
  plants
}

// New seed takes the place of the old, so that a lot is always of one age. Any recall lapses.
pub fn Lot.restock(edit self, year: Int, seeds: Size, source: Source) {
  proved require @has_no_line_after(year)
  proved require source != :arctic or 0 < seeds == @in_arctic()
  claim not @is_recalled and @in_arctic() == if source == :arctic { 0 } else { old @in_arctic() }
  claim @has_no_line_after(year)
  claim @seeds == seeds and @orders.is_empty() and @has_same_uses(old self)
  spec retired = if old @seeds > 0 { [Entry { year, event: :retired(old @seeds) }] } else { [] }
  claim @ledger == old @ledger + retired + [Entry { year, event: :stored(seeds, source) }]

  if @seeds > 0 { @ledger.push(Entry { year, event: :retired(@seeds) }) }
  @ledger.push(Entry { year, event: :stored(seeds, source) })
  @seeds = seeds
  @orders = []
  @is_recalled = false
}

pub fn Lot.thaw(edit self, year: Int, years: Size) {
  proved require @has_no_line_after(year)
  claim @has_no_line_after(year)
  claim @seeds == old @seeds and @orders == old @orders and @has_same_uses(old self)
  claim @in_arctic() == old @in_arctic() and @is_recalled == old @is_recalled

  @ledger.push(Entry { year, event: :thawed(years) })
}

pub fn Lot.lose_crop(edit self, year: Int, mishap: Mishap) {
  proved require @has_no_line_after(year)
  claim @has_no_line_after(year)
  claim @seeds == old @seeds and @orders == old @orders and @has_same_uses(old self)
  claim @in_arctic() == old @in_arctic() and @is_recalled == old @is_recalled

  @ledger.push(Entry { year, event: :ruined(mishap) })
}
