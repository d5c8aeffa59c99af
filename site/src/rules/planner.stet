// The console's proposal for a year. It only chooses what to ask for, and the vault turns down
// whatever would break a rule.
import ./catalog { LotId, all_lots, lot_count }
import ./field { plot_count }
import ./forecast { Forecast, fading_years }
import ./lot { Lot }
import ./vault { Sample, Vault }

// A test is worth its seeds when the estimate spans this many percentage points.
const least_doubt = 25

// A box is worth its seeds when this percentage would likely sprout, and this many stay spare.
const least_percent_to_deposit = 75
const least_spare_after_deposit = 200

pub fn forecast_all(vault: Vault) -> List<Forecast> { all_lots.map(id => vault.forecast(id)) }

// The lots that aren't lost, with those that can least afford to wait first. A lot that's more
// likely than not past recovery has to wait behind the other critical ones.
pub fn by_urgency(forecasts: [Forecast]) -> List<LotId> {
  all_lots.filter(id => forecasts[id].status() != :lost).sorted_by(id => slack(forecasts[id]))
}

// Roughly twice the years that a lot can wait, leaning to the cautious side.
fn slack(forecast: Forecast) -> Int {
  years = forecast.years_left
  if years.likely < 0 { 6 } else { years.low + years.likely }
}

// The same seeds, and either the same orders or a reserve that's still whole after all of them.
spec fn spares_reserves(before: Vault, after: Vault) -> Bool {
  every id in 0..lot_count { spares_reserve(before.lots[id], after.lots[id]) }
}

spec fn spares_reserve(before: Lot, after: Lot) -> Bool {
  left = after.seeds - after.orders.sum(order => order.seeds)
  after.seeds == before.seeds and (after.orders == before.orders or left >= after.crop().reserve())
}

// The books are untouched, and so is all that was planned. Each new order is marked as the
// console's, which is what makes it give way if the curator later needs the seeds.
pub spec fn only_adds(before: Vault, after: Vault) -> Bool {
  after.has_books_of(before)
    and (every id in 0..lot_count { only_adds_orders(before.lots[id], after.lots[id]) })
    and (every plot in 0..plot_count {
      before.field.plots[plot] is none or after.field.plots[plot] == before.field.plots[plot]
    })
    and every id in 0..lot_count { after.thaw_of(id) <= before.thaw_of(id) }
}

spec fn only_adds_orders(before: Lot, after: Lot) -> Bool {
  after.orders.starts_with(before.orders)
    and (after.is_recalled or not before.is_recalled)
    and every i in before.orders.size..after.orders.size { after.orders[i].author == :console }
}

// Fills whatever room is left in the year's plan, and changes nothing that's in it already.
pub fn propose(edit vault: Vault) {
  claim spares_reserves(old vault, vault) and only_adds(old vault, vault)

  // No place in the cabinet goes to seed that a recall will retire, whoever planned the recall.
  claim every id in 0..lot_count {
    if vault.lots[id].is_recalled { vault.thaw_of(id) == (old vault).thaw_of(id) }
  }

  forecasts = forecast_all(vault)
  urgent = by_urgency(forecasts).filter(id => vault.lots[id].has_seeds_to_sow())
  propose_plantings(edit vault, urgent, forecasts)
  waiting = urgent.filter(id => vault.field.plot_of(id) is none)
  propose_shipments(edit vault)
  propose_tests(edit vault, waiting, forecasts)
  propose_recalls(edit vault, forecasts)
  propose_deposits(edit vault, waiting, forecasts)
  propose_rescues(edit vault, waiting.filter(id => not vault.lots[id].is_recalled))
}

fn propose_plantings(edit vault: Vault, urgent: [LotId], forecasts: [Forecast]) {
  claim vault.lots == old vault.lots and only_adds(old vault, vault)
  claim vault.outage == old vault.outage

  for id in urgent {
    if forecasts[id].years_left.low < fading_years and vault.field.plot_of(id) is none {
      plant_anywhere(edit vault, id, forecasts[id].percent.low)
    }
  }
}

fn plant_anywhere(edit vault: Vault, id: LotId, percent: Int) {
  proved require vault.field.plot_of(id) is none
  claim vault.lots == old vault.lots and only_adds(old vault, vault)
  claim vault.outage == old vault.outage

  for plot in 0..vault.plots() {
    if vault.field.lot_in(plot) is not none { continue }
    vault.plant(plot, id, percent) catch _ { continue }
    return
  }
}

fn propose_shipments(edit vault: Vault) {
  claim spares_reserves(old vault, vault) and only_adds(old vault, vault)
  claim vault.outage == old vault.outage

  for request in copy vault.requests {
    vault.plan_shipment(request, :console) catch _ { continue }
  }
}

// The most urgent lots are tested first, since those answers may change next year's plantings.
fn propose_tests(edit vault: Vault, waiting: [LotId], forecasts: [Forecast]) {
  claim spares_reserves(old vault, vault) and only_adds(old vault, vault)
  claim vault.outage == old vault.outage

  for id in waiting {
    percent = forecasts[id].percent
    if percent.high - percent.low < least_doubt { continue }
    vault.plan_test(id, sample_for(vault.lots[id]), :console) catch _ { continue }
  }
}

fn propose_recalls(edit vault: Vault, forecasts: [Forecast]) {
  claim spares_reserves(old vault, vault) and only_adds(old vault, vault)
  claim vault.outage == old vault.outage

  for id in all_lots {
    if forecasts[id].status() is :critical | :lost
        and vault.field.plot_of(id) is none
        and vault.box_forecast(id)?.status() is some(:secure | :fading) {
      vault.plan_recall(id, :console) catch _ { continue }
    }
  }
}

fn propose_deposits(edit vault: Vault, waiting: [LotId], forecasts: [Forecast]) {
  claim spares_reserves(old vault, vault) and only_adds(old vault, vault)
  claim vault.outage == old vault.outage

  for id in waiting {
    lot = vault.lots[id]
    if forecasts[id].percent.likely >= least_percent_to_deposit
        and lot.spare() - lot.crop().reserve() >= least_spare_after_deposit
        and not lot.has_box() {
      vault.plan_deposit(id, :console) catch _ { continue }
    }
  }
}

fn propose_rescues(edit vault: Vault, waiting: [LotId]) {
  claim vault.lots == old vault.lots and only_adds(old vault, vault)
  claim every id in 0..lot_count {
    waiting.has(id) or vault.thaw_of(id) == (old vault).thaw_of(id)
  }

  for id in waiting {
    vault.rescue(id) catch _ { return }
  }
}

pub fn sample_for(lot: Lot) -> Sample {
  if lot.spare() >= Sample.standard.seeds { :standard } else { :small }
}
