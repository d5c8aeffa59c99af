import ./catalog { crop_of, full_name_of }
import ./game { Game }
import ./lot { Order, Purpose }
import ./nature { Nature }

// These are things that a curator might do to a plan.
type Step =
  | ask_console
  | close_year
  | clear_plan
  | plan_test(LotId, Sample)
  | test_requested(Sample)
  | ship_all
  | plant(u8, LotId)
  | clear_plot(u8)

fn take_step(edit vault: Vault, step: Step, luck: Nature) {
  match step {
    :ask_console => propose(edit vault)
    :close_year => {
      vault.close_year(luck)
      vault.open_year(luck)
    }
    :clear_plan => vault.clear_plan()
    :plan_test(id, sample) => vault.plan_test(id, sample, :curator)
    :test_requested(sample) => for request in copy vault.requests {
      vault.plan_test(request.lot, sample, :curator)
    }
    :ship_all => for request in copy vault.requests { vault.plan_shipment(request, :curator) }
    :plant(plot, id) => vault.plant(plot % plot_count, id, 50)
    :clear_plot(plot) => vault.clear_plot(plot % plot_count)
  }
}

// The brief's rules, worked out again from the plan and from nothing else.
fn expect_rules_kept(vault: Vault) {
  for lot in vault.lots {
    if lot.orders.any(order => order.author == :console) {
      expect lot.seeds - lot.orders.sum(order => order.seeds) >= lot.crop().sowing(0)
    }
  }

  for a in 0..plot_count {
    for b in 0..a {
      if a / 2 - b / 2 <= 1
          and vault.field.lot_in(a) is some(one)
          and vault.field.lot_in(b) is some(other) {
        expect not crop_of(one).crosses_with(crop_of(other))
      }
    }
  }
}

test "the rules hold however the curator and the console take turns" (
  number: u8,
  steps: List<Step>,
) {
  luck = Nature { number }
  var vault = Vault.inherited(luck)
  for step in steps {
    take_step(edit vault, step, luck) catch _ {}
    expect_rules_kept(vault)
  }
}

test "the console keeps the rules for fifty years, and saves most of the vault" {
  luck = Nature { number: each(1..=4) }
  var vault = Vault.inherited(luck)
  for _ in 0..50 {
    propose(edit vault)
    expect_rules_kept(vault)
    take_step(edit vault, :close_year, luck)
  }

  expect vault.lots.count(lot => luck.is_recoverable(lot, vault.year)) > 160
}

test "a proposal fills the field and the lab, starting with the most urgent lot" {
  var vault = Vault.inherited(Nature { number: 1 })
  propose(edit vault)
  expect vault.field.plots.count(plot => plot is not none) == 7 and vault.dishes_used() == 18
  expect vault.field.lot_in(0) == by_urgency(forecast_all(vault))[0]
  expect vault.lots.all(lot => lot.order_for(:testing) is none or vault.sowing(lot.id) == 0)
}

test "a proposal leaves the curator's choices as they are" {
  var vault = Vault.inherited(Nature { number: 1 })
  urgent = by_urgency(forecast_all(vault))
  vault.plant(3, urgent[0], 50)
  vault.plant(0, urgent[200], 50)
  vault.plan_test(urgent[10], :small, :curator)
  propose(edit vault)
  expect (vault.field.lot_in(3), vault.field.lot_in(0)) == (some(urgent[0]), some(urgent[200]))
  expect vault.lots[urgent[10]].order_for(Purpose.testing)?.author == :curator
}

test "every request that the reserve allows is proposed, and no other" {
  var vault = Vault.inherited(Nature { number: each(0..10) })
  before = copy vault
  propose(edit vault)
  for request in vault.requests {
    can_spare = before.lots[request.lot].spare() >= request.from.seeds
    expect (vault.shipment_for(request) is not none) == can_spare
  }
}

test "when a freezer fails, the cabinet is filled with lots that aren't being regrown" {
  luck = Nature { number: 1 }
  var vault = Vault.inherited(luck)
  while vault.outage is none { take_step(edit vault, :close_year, luck) }
  propose(edit vault)
  rescued = vault.outage?.rescued else []
  expect rescued.size == 10 and rescued.all(id => vault.sowing(id) == 0)
}

// Whether every lot that was chosen is at least as urgent as every one that was passed over.
fn are_most_urgent(candidates: [LotId], is_chosen: fn(LotId) -> Bool) -> Bool {
  chosen = candidates.count(is_chosen)
  0 < chosen < candidates.size and candidates[..chosen].all(is_chosen)
}

test "the cabinet and the lab go to the most urgent lots that can use them" {
  luck = Nature { number: each(1, 2) }
  var vault = Vault.inherited(luck)
  while vault.outage is none { take_step(edit vault, :close_year, luck) }
  before = copy vault
  propose(edit vault)

  forecasts = forecast_all(before)
  waiting = by_urgency(forecasts).filter(id => vault.sowing(id) == 0)
  expect are_most_urgent(waiting.filter(id => before.thaw_of(id) > 0), id => vault.thaw_of(id) == 0)

  is_tested = all_lots.map(id => vault.lots[id].order_for(:testing) is not none)
  doubtful = waiting.filter(id => forecasts[id].percent.high - forecasts[id].percent.low >= 25)
  testable = doubtful.filter(id => is_tested[id] or vault.lots[id].spare() >= 20)
  expect are_most_urgent(testable, id => is_tested[id])
  expect testable.count(id => is_tested[id]) == vault.dishes_used()
}

test "the console sows enough for a full stand at the cautious end of its estimate" {
  var played = Game(1)
  for _ in 0..10 {
    for planting in played.vault.field.plots.filter_map(it => it) {
      percent = played.vault.forecast(planting.lot).percent.low
      expect planting.seeds == crop_of(planting.lot).sowing(percent)
    }

    played.close_year()
  }
}

test "the console ships from a lot that it's also sowing, from the seeds above the reserve" {
  (plan, maize) = (Game(42).vault, 41)
  expect full_name_of(maize) == "Stowell’s Evergreen maize"
  expect (plan.lots[maize].seeds, plan.sowing(maize)) == (467, 320)
  expect plan.lots[maize].orders
    == [Order { purpose: :shipping(:school), seeds: 30, author: :console }]
}
