import ../helpers { Books, accepted_until, game_of, red_fife, sample_lots }
import ./catalog { all_lots }
import ./requester { Request, Requester }

test "there's a report only for the years that have been closed" {
  played = accepted_until(1, 2031)
  expect [2029, 2030, 2031].map(year => Report.of(played, year) is not none) == [false, true, false]
}

test "each year's report has just what was planned, and what the console expected of it" {
  var played = Game(each(1, 2))
  while not played.is_over() {
    plan = copy played.vault
    played.close_year()
    report = Report.of(played, plan.year) else panic("the year was closed")

    expect report.sowings.map(it => (it.lot, it.trial.seeds))
      == all_lots.filter(id => plan.sowing(id) > 0).map(id => (id, plan.sowing(id)))
    expect report.shipments.size == plan.requests.count(it => plan.shipment_for(it) is not none)
    for it in report.shipments {
      expect plan.shipment_for(Request { lot: it.lot, from: it.to })?.seeds == it.seeds
    }

    expect report.thawed == all_lots.filter(id => plan.thaw_of(id) > 0)
    expect report.tests.size == plan.dishes_used()
    for it in report.tests { expect it.expected == plan.forecast(it.lot).percent.likely }
    for id in all_lots {
      is_new_loss =
        plan.forecast(id).status() != :lost and played.vault.forecast(id).status() == :lost
      expect report.given_up.has(id) == is_new_loss
    }

    for it in report.sowings {
      expect it.harvest == played.luck.harvest(it.lot, plan.year, it.trial.sprouted)
    }
  }
}

test "a report names the grower who sent a variety back" {
  request = Request { lot: red_fife, from: each(Requester.savers, Requester.farmers) }
  var lots = sample_lots()
  lots[red_fife] = Lot.collected(red_fife, 2029, request.from.seeds)
  var played = game_of(Books { lots, requests: [request] })
  played.vault.plan_shipment(request, :curator)
  played.close_year()
  expect Report.of(played, 2030)?.sent_back == [Gift { lot: red_fife, grower: request.from }]
}
