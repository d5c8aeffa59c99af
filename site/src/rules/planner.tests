import codec
import json
import sha256
import ../helpers {
  Books, accepted_until, after_depositing, cleared_until, game_of, lot_named, nero_di_toscana,
  red_fife,
}
import ./catalog { crop_of, full_name_of }
import ./forecast { Status }
import ./game { Game }
import ./lot { Order, Purpose }
import ./nature { Nature }
import ./requester { Request, Requester }

// These are things that a curator might do to a plan.
type Step =
  | ask_console
  | close_year
  | clear_plan
  | plan_test(LotId, Sample)
  | test_requested(Sample)
  | ship_all
  | deposit(LotId)
  | deposit_requested
  | recall_all
  | plant(u8, LotId)
  | clear_plot(u8)

fn take_step(edit vault: Vault, step: Step, luck: Nature) {
  match step {
    :ask_console => propose(edit vault)
    :close_year => {
      vault.close_year(luck)
      vault.open_year(luck)
    }
    :clear_plan => vault.clear_plan()
    :plan_test(id, sample) => vault.plan_test(id, sample, :curator)
    :test_requested(sample) => for request in copy vault.requests {
      vault.plan_test(request.lot, sample, :curator)
    }
    :ship_all => for request in copy vault.requests { vault.plan_shipment(request, :curator) }
    :deposit(id) => vault.plan_deposit(id, :curator)
    :deposit_requested => for request in copy vault.requests {
      vault.plan_deposit(request.lot, :curator)
    }
    :recall_all => for id in all_lots {
      vault.plan_recall(id, :curator) catch _ { continue }
    }
    :plant(plot, id) => vault.plant(plot % plot_count, id, 50)
    :clear_plot(plot) => vault.clear_plot(plot % plot_count)
  }
}

// The brief's rules, worked out again from the plan and from nothing else.
fn expect_rules_kept(vault: Vault) {
  expect vault.lots.count(lot => lot.orders.any(order => order.purpose == :depositing)) <= 5
  for lot in vault.lots {
    if lot.orders.any(order => order.author == :console) {
      expect lot.seeds - lot.orders.sum(order => order.seeds) >= lot.crop().sowing(0)
    }
  }

  for a in 0..plot_count {
    for b in 0..a {
      if a / 2 - b / 2 <= 1
          and vault.field.lot_in(a) is some(one)
          and vault.field.lot_in(b) is some(other) {
        expect not crop_of(one).crosses_with(crop_of(other))
      }
    }
  }
}

test "the rules hold however the curator and the console take turns" (
  number: u8,
  steps: List<Step>,
) {
  luck = Nature { number }
  var vault = Vault.inherited(luck)
  for step in steps {
    take_step(edit vault, step, luck) catch _ {}
    expect_rules_kept(vault)
  }
}

test "the console keeps the rules for fifty years, and saves most of the vault" {
  luck = Nature { number: each(1..=4) }
  var vault = Vault.inherited(luck)
  for _ in 0..50 {
    propose(edit vault)
    expect_rules_kept(vault)
    take_step(edit vault, :close_year, luck)
  }

  expect vault.lots.count(lot => luck.is_recoverable(lot, vault.year)) > 160
}

test "a proposal fills the field and the lab, starting with the most urgent lot" {
  var vault = Vault.inherited(Nature { number: 1 })
  propose(edit vault)
  expect vault.field.plots.count(plot => plot is not none) == 7 and vault.dishes_used() == 18
  expect vault.field.lot_in(0) == by_urgency(forecast_all(vault))[0]
  expect vault.lots.all(lot => lot.order_for(:testing) is none or vault.sowing(lot.id) == 0)
}

test "a proposal leaves the curator's choices as they are" {
  var vault = Vault.inherited(Nature { number: 1 })
  urgent = by_urgency(forecast_all(vault))
  vault.plant(3, urgent[0], 50)
  vault.plant(0, urgent[200], 50)
  vault.plan_test(urgent[10], :small, :curator)
  propose(edit vault)
  expect (vault.field.lot_in(3), vault.field.lot_in(0)) == (some(urgent[0]), some(urgent[200]))
  expect vault.lots[urgent[10]].order_for(Purpose.testing)?.author == :curator
}

test "every request that the reserve allows is proposed, and no other" {
  var vault = Vault.inherited(Nature { number: each(0..10) })
  before = copy vault
  propose(edit vault)
  for request in vault.requests {
    can_spare = before.lots[request.lot].spare() >= request.from.seeds
    expect (vault.shipment_for(request) is not none) == can_spare
  }
}

// Each plan has been cleared until this year, whose proposal stands.
fn first_proposal_in(number: Int, year: Int) -> Game {
  var played = cleared_until(number, year - 1)
  played.close_year()
  played
}

test "the console ships what was asked at 50%, and double at 49%" {
  (number, year, from, name, seeds, percent, shipped) = each(
    (1, 2033, Requester.chef, "Shetland cabbage", 1043, 50, 50),
    (8, 2038, Requester.school, "Westland Winter kale", 1050, 49, 60),
  )
  (plan, id) = (first_proposal_in(number, year).vault, lot_named(name))
  expect (plan.lots[id].seeds, plan.forecast(id).percent.likely) == (seeds, percent)
  expect plan.shipment_for(Request { lot: id, from })?.seeds == shipped
}

test "the console ships double from a lot that it also tests" {
  var played = first_proposal_in(1, 2034)
  lettuce = lot_named("Cracoviensis lettuce")
  expect played.vault.lots[lettuce].seeds == 556
  expect played.vault.forecast(lettuce).percent.likely == 39
  expect played.vault.lots[lettuce].orders.map(order => (order.purpose, order.seeds))
    == [(Purpose.shipping(:school), 60), (Purpose.testing, 50)]
  played.close_year()
  expect played.vault.lots[lettuce].seeds == 446
}

test "when a freezer fails, the cabinet is filled with lots that aren't being regrown" {
  luck = Nature { number: 1 }
  var vault = Vault.inherited(luck)
  while vault.outage is none { take_step(edit vault, :close_year, luck) }
  propose(edit vault)
  rescued = vault.outage?.rescued else []
  expect rescued.size == 10 and rescued.all(id => vault.sowing(id) == 0)
}

// Whether every lot that was chosen is at least as urgent as every one that was passed over.
fn are_most_urgent(candidates: [LotId], is_chosen: fn(LotId) -> Bool) -> Bool {
  chosen = candidates.count(is_chosen)
  0 < chosen < candidates.size and candidates[..chosen].all(is_chosen)
}

test "the cabinet and the lab go to the most urgent lots that can use them" {
  luck = Nature { number: each(1, 2) }
  var vault = Vault.inherited(luck)
  while vault.outage is none { take_step(edit vault, :close_year, luck) }
  before = copy vault
  propose(edit vault)

  forecasts = forecast_all(before)
  waiting = by_urgency(forecasts).filter(id => vault.sowing(id) == 0)
  expect are_most_urgent(waiting.filter(id => before.thaw_of(id) > 0), id => vault.thaw_of(id) == 0)

  is_tested = all_lots.map(id => vault.lots[id].order_for(:testing) is not none)
  doubtful = waiting.filter(id => forecasts[id].percent.high - forecasts[id].percent.low >= 25)
  testable = doubtful.filter(id => is_tested[id] or vault.lots[id].spare() >= 20)
  expect are_most_urgent(testable, id => is_tested[id])
  expect testable.count(id => is_tested[id]) == vault.dishes_used()
}

test "all term, the cabinet goes to the most urgent lots that have neither a plot nor a recall" {
  set_time_limit(2m)
  var played = Game(each(1, 22)), passed_over = 0
  curator_recalls = each(false, true)
  while not played.is_over() {
    if played.vault.outage is some(failure) {
      var plan = copy played.vault
      if curator_recalls {
        plan.clear_plan()
        take_step(edit plan, :recall_all, played.luck)
        propose(edit plan)
      }

      at_risk =
        by_urgency(forecast_all(plan)).filter(id => failure.affects(id) and plan.sowing(id) == 0)
      wanted = at_risk.filter(id => not plan.lots[id].is_recalled)
      expect plan.outage?.rescued == wanted[..min(10, wanted.size)].list()
      passed_over += at_risk[..10].count(id => plan.lots[id].is_recalled)
    }

    played.close_year()
  }

  expect passed_over > 0
}

test "the console sows enough for a full stand at the cautious end of its estimate" {
  var played = Game(1)
  for _ in 0..10 {
    for planting in played.vault.field.plots.filter_map(it => it) {
      percent = played.vault.forecast(planting.lot).percent.low
      expect planting.seeds == crop_of(planting.lot).sowing(percent)
    }

    played.close_year()
  }
}

test "the console ships from a lot that it's also sowing, from the seeds above the reserve" {
  (plan, maize) = (Game(42).vault, 41)
  expect full_name_of(maize) == "Stowell’s Evergreen maize"
  expect (plan.lots[maize].seeds, plan.sowing(maize)) == (467, 320)
  expect plan.lots[maize].orders
    == [Order { purpose: :shipping(:school), seeds: 60, author: :console }]
}

test "the console recalls a lot once it's critical, unless it gives the lot a plot" {
  (year, status, has_plot, is_recalled) = each(
    (2040, Status.fading, false, false),
    (2041, Status.critical, false, true),
    (2044, Status.critical, true, false),
  )
  var vault = after_depositing([red_fife], year: year).vault
  propose(edit vault)
  expect vault.forecast(red_fife).status() == status
  expect (vault.sowing(red_fife) > 0, vault.lots[red_fife].is_recalled) == (has_plot, is_recalled)
}

test "the console's recall gives way to the curator's deposit" {
  var vault = after_depositing([red_fife], year: 2041).vault
  vault.plan_deposit(red_fife, :curator)
  propose(edit vault)
  expect vault.lots[red_fife].is_being_deposited() and not vault.lots[red_fife].is_recalled
}

test "a deposit needs 75% to sprout, and 200 seeds to spare afterwards" {
  next_kale = nero_di_toscana + 1
  var lots = all_lots.map(id => Lot.collected(id, 2029, 300))
  for (id, year, seeds) in [
    (0, 2029, 519), (1, 2029, 520), (2, 2007, 900), (3, 2008, 900),
    (nero_di_toscana, 2029, 839), (next_kale, 2029, 840),
  ] {
    lots[id] = Lot.collected(id, year, seeds)
  }

  var vault = game_of(Books { lots, requests: [] }).vault
  propose(edit vault)
  expect [2, 3].map(id => vault.forecast(id).percent.likely) == [74, 76]
  expect all_lots.filter(id => vault.lots[id].is_being_deposited()) == [1, 3, next_kale]
}

test "all term, the console proposes just the deposits and recalls that its rules call for" {
  set_time_limit(2m)
  var played = Game(each(1, 2)), recalls = 0
  while not played.is_over() {
    (plan, forecasts) = (played.vault, forecast_all(played.vault))
    var wanted = List<LotId>()
    for id in by_urgency(forecasts) {
      lot = plan.lots[id]
      left = lot.seeds - lot.orders.filter(it => it.purpose != :depositing).sum(it => it.seeds)
      if plan.sowing(id) == 0
          and plan.box_forecast(id) is none
          and forecasts[id].percent.likely >= 75
          and left - 2 * lot.crop().reserve() >= 200 {
        wanted.push(id)
      }
    }

    wanted.truncate(5)
    for id, lot in plan.lots {
      expect lot.is_being_deposited() == wanted.has(id)
      is_box_better = plan.box_forecast(id) is some(box)
        and box.years_left.likely >= 5
        and forecasts[id].years_left.likely < 5
      expect lot.is_recalled == (is_box_better and plan.sowing(id) == 0)
    }

    recalls += plan.lots.count(lot => lot.is_recalled)
    played.close_year()
  }

  expect recalls > 10
}

// A vault's number decides its whole term, so that friends can compare scores. If the console, the
// luck or the format of a save is meant to change, these digests change with it.
test "the console plays each vault just as it has, down to the bytes of the save" {
  (number, year, digest) = each(
    (1, 2080, "2652ca0341b7596b72c3f8c6ec1ee38e3890d9bd80f4ad32e4a86ffcb1ff6b42"),
    (22, 2041, "cc0a9a06f6ea97e5779bcb571de7c0031b5d95d9f6b608bfc5f2600fbeebc2c2"),
  )
  expect codec.hex(sha256.sha256(json.encode(accepted_until(number, year)))) == digest
}
