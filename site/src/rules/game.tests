import random { Rng }
import ../helpers { accepted_until, january_king, lot_named, nero_di_toscana }
import ./crop { Crop }
import ./ledger { Entry, Event, Source, Trial }
import ./lot { Author, Lot, Order }
import ./requester { Requester }
import ./vault { Sample }

test "a game lasts fifty years, and then has no plan" {
  var game = Game(1)
  for _ in 0..60 { game.close_year() }
  expect game.vault.year == 2080 and game.censuses.size == 51
  expect all_lots.all(id => game.vault.planned_use(id) == 0)
  for census in game.censuses { expect Status.all.sum(status => census.count(status)) == 240 }
}

test "the console does far better than nobody" {
  number = each(1, 2)
  expect kept_by_nobody(number) < 50 and kept_by_console(number) > 160
}

test "a game reads back as it was saved" {
  game = accepted_until(1, 2050)
  expect json.try_decode<Game>(json.encode(game)) == game
}

test "a saved game whose count doesn't match its ledger isn't loaded" {
  game = Game(1)
  count = `"id":0,"seeds":`
  expect json.encode(game).contains(count)
  expect json.try_decode<Game>(json.encode(game).replace(count, "{count}1")) is none
}

// What follows is a plain model of a year, with its figures written out by hand. It asks nature
// what sprouts and what's harvested, and the console which lots are lost, but shares no other code.
fn model_reserve(crop: Crop) -> Size {
  if crop is :wheat | :barley | :lettuce | :bean | :rice | :pea | :tomato { 160 } else { 320 }
}

// The seeds that each requester asks for, and the goodwill that they earn.
table model_terms(from: Requester) -> (Size, Int) {
  :school     => (30, 2)
  :chef       => (50, 3)
  :university => (120, 5)
  :breeder    => (200, 8)
  :savers     => (60, 2)
  :farmers    => (150, 5)
}

// Weak seed goes double if the lot had enough when the shipment was planned. The console has to
// leave the reserve, and only the curator's earlier orders stand in the way.
fn model_shipment(plan: Vault, id: LotId, to: Requester, author: Author) -> Size {
  asked = model_terms(to).0
  if plan.forecast(id).percent.likely >= 50 { return asked }
  var left: Int = plan.lots[id].seeds
  for order in plan.lots[id].orders {
    if order.purpose == :shipping(to) { break }
    if order.author == :curator { left -= order.seeds }
  }

  if author == :console { left -= model_reserve(plan.lots[id].crop()) }
  if left >= asked + asked { asked + asked } else { asked }
}

// What a lot's ledger gains in a year, and the seeds that are then left.
fn model_year(played: Game, id: LotId, has_box: Bool) -> (List<Event>, Int) {
  (plan, lot) = (played.vault, played.vault.lots[id])
  reserve = model_reserve(lot.crop())
  var events = List<Event>(), left: Int = lot.seeds, seedbed = played.luck.seedbed(lot, plan.year)
  for order in lot.orders {
    if order.purpose is :shipping(to) {
      seeds = model_shipment(plan, id, to, order.author)
      events.push(:shipped(seeds, to))
      left -= seeds
    } else if order.purpose == :depositing {
      if has_box { events.push(:discarded(reserve)) }
      events.push(:deposited(reserve))
      left -= reserve
    } else {
      events.push(:tested(Trial { seeds: order.seeds, sprouted: seedbed.sprout(order.seeds) }))
      left -= order.seeds
    }
  }

  planting = plan.field.plots.filter_map(it => it).first_where(it => it.lot == id)
  sown = min(planting?.seeds else 0, left)
  plants = seedbed.sprout(sown)
  left -= sown
  if sown > 0 { events.push(:sown(Trial { seeds: sown, sprouted: plants })) }
  if plan.outage is some(failure) and id / 60 == failure.freezer and not failure.rescued.has(id) {
    events.push(:thawed(failure.years))
  }

  match played.luck.harvest(id, plan.year, plants) {
    :gathered(seeds) => model_replace(edit events, edit left, seeds, :harvest)
    :ruined(mishap) => events.push(:ruined(mishap))
    :too_thin => {}
  }

  if lot.is_recalled and not events.any(event => event is :stored(_, :harvest)) {
    model_replace(edit events, edit left, reserve, :arctic)
  }

  if model_grower(lot, events, plan.year) is some(grower)
      and is_lost_after(lot, events, left, plan.year) {
    model_replace(edit events, edit left, reserve, :grower(grower))
  }

  (events, left)
}

fn model_replace(edit events: List<Event>, edit left: Int, seeds: Size, source: Source) {
  if left > 0 { events.push(:retired(left)) }
  events.push(:stored(seeds, source))
  left = seeds
}

// Who will still be growing a lot's variety next year.
fn model_grower(lot: Lot, events: [Event], year: Int) -> Requester? {
  var grower: Requester? = none
  for line in lot.ledger + events.map(event => Entry { year, event }) {
    if line.event is :shipped(_, to) and to is :savers | :farmers and year + 1 - line.year <= 20 {
      grower = to
    }
  }

  grower
}

// A lot as a save has it, so that the model can make one without the code that it checks.
data ModelLot { id: LotId, seeds: Int, ledger: List<Entry>, orders: List<Order> = [] }

ModelLot is Json

fn is_lost_after(lot: Lot, events: [Event], left: Int, year: Int) -> Bool {
  saved = ModelLot {
    id: lot.id,
    seeds: left,
    ledger: lot.ledger + events.map(event => Entry { year, event }),
  }

  after = json.try_decode<Lot>(json.encode(saved)) else panic("the model's ledger doesn't add up")
  Forecast.of(after, year + 1).status() == :lost
}

// The model keeps each variety's ages by counting the years as they pass. A batch is a number, and
// `trials` has the batch and the age of every test and sowing.
data ModelBox { batch: Int, age: Int, sent: Int }

data ModelSeed {
  batch: Int = 1,
  batches: Int = 1,
  age: Int,
  box: ModelBox? = none,
  trials: List<(Int, Int, Trial)> = [],
}

fn ModelSeed.inherited(lot: Lot) -> ModelSeed {
  since = lot.ledger[0].year
  var seed = ModelSeed { age: 2030 - since }
  for line in lot.ledger {
    if line.event is :tested(trial) { seed.trials.push((1, line.year - since, trial)) }
  }

  seed
}

fn ModelSeed.pass_year(edit self, year: Int, events: [Event]) {
  for event in events {
    match event {
      :tested(trial) | :sown(trial) => @trials.push((@batch, @age, trial))
      :deposited(_) => @box = ModelBox { batch: @batch, age: @age, sent: year }
      :thawed(years) => @age += years
      :stored(_, :arctic) => {
        box = @box.take() else panic("only a box can come back")
        (@batch, @age) = (box.batch, box.age)
      }
      :stored(_, _) => {
        @batches += 1
        (@batch, @age) = (@batches, 0)
      }
      else => {}
    }
  }

  @age += 1
  if edit @box is some(box) and (year - box.sent) % 4 == 0 { box.age += 1 }
}

fn ModelSeed.agrees_with(self, outlook: Forecast, batch: Int, age: Int) -> Bool {
  (outlook.batch.generation, outlook.age) == (batch, age)
    and outlook.batch.observations.map(it => (batch, it.age, it.trial))
      == @trials.filter(it => it.0 == batch)
}

// This curator spends reserves freely, and piles tests, sowings, deposits and recalls on the lots
// that are shipped. A few other lots are sent back and forth all term.
fn meddle(edit plan: Vault, edit rng: Rng) {
  for id in plan.requests.map(request => request.lot) + [1, 2, 70, 130, 200] {
    if rng.chance(0.3) {
      plan.plan_recall(id, :curator) catch _ {}
    } else if rng.chance(0.3) {
      if plan.lots.first_where(lot => lot.is_being_deposited())?.id is some(deposited) {
        plan.cancel(deposited, :depositing)
      }

      plan.plan_deposit(id, :curator) catch _ {}
    }
  }

  for request in copy plan.requests {
    if rng.chance(0.7) {
      plan.plan_shipment(request, :curator) catch _ {}
    }

    if rng.chance(0.5) {
      if plan.lots.first_where(lot => lot.order_for(:testing) is not none)?.id is some(tested) {
        plan.cancel(tested, :testing)
      }

      plan.plan_test(request.lot, Sample.all[rng.below(3)], :curator) catch _ {}
    }

    if rng.chance(0.2) {
      plan.plant(rng.below(4), request.lot, rng.below(100)) catch _ {}
    }
  }
}

// Returns every event in the ledgers at the end of the term.
fn play_beside_model(number: Int) -> List<Event> {
  var played = Game(number), rng = random.new(number)
  var seeds = played.vault.lots.map(ModelSeed.inherited)
  while not played.is_over() {
    meddle(edit played.vault, edit rng)
    before = copy played
    played.close_year()

    var goodwill = before.vault.goodwill * 4 / 5
    for id, lot in played.vault.lots {
      edit seed = seeds[id]
      (events, left) = model_year(before, id, seed.box is not none)
      lines = events.map(event => Entry { year: before.vault.year, event })
      expect (lot.ledger, lot.seeds) == (before.vault.lots[id].ledger + lines, left)
      seed.pass_year(before.vault.year, events)
      expect seed.agrees_with(played.vault.forecast(id), seed.batch, seed.age)
      match (seed.box, played.vault.box_forecast(id)) {
        (some(box), some(outlook)) => expect seed.agrees_with(outlook, box.batch, box.age)
        (box, outlook) => expect box is none and outlook is none
      }

      for event in events {
        if event is :shipped(_, to) { goodwill += model_terms(to).1 }
      }
    }

    expect played.vault.goodwill == goodwill
  }

  played.vault.lots.flat_map(lot => lot.ledger.map(line => line.event))
}

test "a meddling curator's terms agree with the model, line by line" {
  set_time_limit(2m)
  var events = List<Event>()
  for number in 1..=5 { events.append(play_beside_model(number)) }

  // The comparison is only worth much if the rarer things happened.
  expect events.any(it => it is :stored(160, :grower(_)))
    and events.any(it => it is :stored(320, :grower(_)))
  expect events.any(it => it is :ruined(_)) and events.any(it => it is :thawed(_))
  expect events.any(it => it is :stored(160, :arctic))
    and events.any(it => it is :stored(320, :arctic))
  expect events.any(it => it is :discarded(_))
  expect events.has(:shipped(200, :breeder)) and events.has(:shipped(400, :breeder))
}

test "a saved game whose plan breaks a rule isn't loaded" {
  beet = lot_named("Chioggia beet")
  var plan = Vault.inherited(Nature { number: 1 })
  plan.plant(0, january_king, 50)
  plan.plant(3, beet, 50)
  roomy = plan.lots.first_where(lot => lot.spare() >= 100) else panic("some lot has seeds to spare")
  (id, spare) = copy (roomy.id, roomy.spare())
  plan.plan_test(id, :large, :console)
  saved = json.encode(plan)
  expect json.try_decode<Vault>(saved) == plan

  (fair, unfair) = each(
    ("\"lot\":{beet}", "\"lot\":{nero_di_toscana}"),
    (`"seeds":100,"author"`, "\"seeds\":{spare + 1},\"author\""),
  )
  expect saved.contains(fair)
  expect json.try_decode<Vault>(saved.replace(fair, unfair)) is none
}

test "a saved game with a shipment that nobody asked for isn't loaded" {
  var plan = Vault.inherited(Nature { number: 1 })
  plan.plan_shipment(plan.requests[0], :curator)
  (saved, letter) = (json.encode(plan), "\"requests\":[\{\"lot\":{plan.requests[0].lot},")
  expect json.try_decode<Vault>(saved) == plan and saved.contains(letter)
  expect json.try_decode<Vault>(saved.replace(letter, "\"requests\":[\{\"lot\":0,")) is none
}

// A save's first date is its year, and the rest are its ledgers' lines, lot by lot.
fn with_date(saved: Str, position: Size, year: Int) -> Text {
  var parts: List<Text> = saved.split_text(`"year":`).list().map(part => "{part}")
  parts[position + 1] = "{year}{parts[position + 1][4..]}"
  parts.join(`"year":`)
}

test "a save with any one date changed loads just if its dates are still possible" {
  set_time_limit(2m)
  played = accepted_until(1, each(2030, 2080))
  (saved, ledgers) = (json.encode(played), played.vault.lots.map(lot => lot.ledger))
  now = played.vault.year
  latest = ledgers.flat_map(lines => lines.map(line => line.year)).max() else panic("there's one")
  for year in [-2030, 0, 2029, 2030, latest - 1, latest, 2080, 2081, Int.max_value()] {
    loads = json.try_decode<Game>(with_date(saved, 0, year)) is not none
    expect loads == (2030 <= year <= 2080 and latest <= year)
  }

  for id in [0, 120, 239] {
    dates = ledgers[id].map(line => line.year)
    for at in 0..dates.size {
      (above, below) = (dates.get(at - 1) else 1900, dates.get(at + 1) else now)
      position = 1 + ledgers[..id].sum(lines => lines.size) + at
      for year in [above, above - 1, below, below + 1] {
        var edited = copy dates
        edited[at] = year
        loads = json.try_decode<Game>(with_date(saved, position, year)) is not none
        expect loads == (edited == edited.sorted() and edited.all(date => date <= now))
      }
    }
  }
}

test "every year of a meddling curator's term can be saved and loaded" {
  set_time_limit(2m)
  number = each(1, 415)
  var played = Game(number), rng = random.new(number)
  while not played.is_over() {
    meddle(edit played.vault, edit rng)
    played.close_year()
    expect json.try_decode<Game>(json.encode(played)) == played
  }
}

test "the console alone hands on more with the Arctic than the 3,654 that it did without" {
  set_time_limit(2m)
  expect List.filled_by(20, i => kept_by_console(i + 1)).sum() > 3654
}
