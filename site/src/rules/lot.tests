const to_school = Purpose.shipping(:school)

// Wheat's reserve is 160 seeds.
fn wheat(seeds: Size) -> Lot { Lot.collected(0, 2020, seeds) }

test "the console can have the last spare seed, but not one more" {
  var lot = wheat(240)
  expect lot.propose(:testing, 50)
  expect not lot.propose(to_school, 31)
  expect lot.propose(to_school, 30)
  expect (lot.spare(), lot.sowing(160)) == (0, 160)
}

test "the console gives way when the curator cuts into the reserve" {
  var lot = wheat(240)
  expect lot.propose(:testing, 50)
  expect lot.order(to_school, 30)
  expect lot.set_aside() == 80
  expect lot.order(to_school, 31)
  expect (lot.set_aside(), lot.order_for(:testing)) == (31, none)
}

// The first of these that leaves the reserve whole is what the console should keep.
const choices: List<List<Purpose>> = [
  [to_school, :testing, :depositing], [to_school, :testing], [to_school, :depositing], [to_school],
  [:testing, :depositing], [:testing], [:depositing], [],
]

test "the console keeps its shipment before its test, and its test before its deposit" {
  shipment = Order { purpose: to_school, seeds: each(30, 60, 200), author: :console }
  sample = Order { purpose: :testing, seeds: 50, author: each(Author.all) }
  box = Order { purpose: :depositing, seeds: 160, author: :console }
  planned = each([shipment, sample, box], [box, sample, shipment], [sample, box, shipment])
  purpose = each(to_school, Purpose.testing, Purpose.shipping(:chef))
  others = planned.filter(it => it.purpose != purpose)
  for seeds in 1..=500 {
    var lot = Lot { ..wheat(600), orders: planned.list() }
    expect lot.order(purpose, seeds)

    mine = Order { purpose, seeds, author: :curator }
    plans = choices.map(
      kept => others.filter(it => it.author == :curator or kept.has(it.purpose)) + [mine]
    )
    expect lot.orders == (plans.first_where(plan => 600 - plan.sum(seeds_of) >= 160) else plans[7])
  }
}

test "the curator can have every seed, but not one more" {
  var lot = wheat(100)
  expect lot.order(:testing, 70)
  expect not lot.order(to_school, 31)
  expect lot.order(to_school, 30)
  expect lot.sowing(40) == 0
}

test "tests, shipments and plantings are subtracted and written down" {
  var lot = wheat(400)
  expect lot.propose(:testing, 50) and lot.propose(to_school, 30)
  expect lot.carry_out(2030, 90, seeds => seeds / 2) == 45
  expect lot.seeds == 230
  expect lot.ledger[1..].map(entry => entry.event) == [
    :tested(Trial { seeds: 50, sprouted: 25 }),
    :shipped(30, :school),
    :sown(Trial { seeds: 90, sprouted: 45 }),
  ]
}

test "a planting sows what's left, when that's less than it wants" {
  var lot = wheat(100)
  expect lot.order(:testing, 20)
  expect lot.carry_out(2030, 160, seeds => seeds) == 80
  expect lot.seeds == 0
}

test "a harvest retires the old seed" {
  var lot = wheat(70)
  lot.restock(2031, 500, :harvest)
  expect lot.ledger.map(Entry.change) == [70, -70, 500]
  expect lot.seeds == 500
}

test "a deposit is subtracted and written down, and a new box replaces the old" {
  var lot = wheat(400)
  for year in [2030, 2031] {
    expect lot.order(:depositing, 160)
    _ = lot.carry_out(year, 0, _ => 0)
    expect lot.boxed() == 160
  }

  expect lot.seeds == 80
  expect lot.ledger[1..].map(entry => entry.event)
    == [:deposited(160), :discarded(160), :deposited(160)]
}

// A lot of wheat as a save might have it, with a count that matches its ledger.
data Saved { id: Int = 0, seeds: Int, ledger: List<Entry>, orders: List<Order>, is_recalled: Bool }

Saved is Json

fn loads(events: [Event], orders: [Order] = [], is_recalled: Bool = false) -> Bool {
  ledger = wheat(2000).ledger + events.map(event => Entry { year: 2030, event })
  saved = Saved { seeds: ledger.sum(Entry.change), ledger, orders, is_recalled }
  json.try_decode<Lot>(json.encode(saved)) is not none
}

test "a saved lot loads just if each box is one reserve, and leaves the Arctic once at most" {
  lines: List<Event> = [
    :deposited(160), :deposited(150), :deposited(320),
    :discarded(160), :discarded(150),
    :stored(160, :arctic), :stored(170, :arctic),
    :stored(400, :harvest),
  ]
  events = [each(lines), each(lines), each(lines)]
  var has_box = false, is_fair = true
  for event in events {
    if event is :stored(_, :harvest) { continue }
    is_fair = is_fair
      and if has_box {
        event is :discarded(160) | :stored(160, :arctic)
      } else {
        event == :deposited(160)
      }

    has_box = not has_box
  }

  expect loads(events) == is_fair
  expect loads(events, is_recalled: true) == (is_fair and has_box)
}

test "a saved lot isn't loaded with a deposit of the wrong size, or with a recall too" {
  (seeds, is_recalled) = (each(150, 160, 320), each(false, true))
  deposit = Order { purpose: :depositing, seeds, author: :curator }
  expect loads([:deposited(160)], orders: [deposit], is_recalled: is_recalled)
    == (seeds == 160 and not is_recalled)
}
