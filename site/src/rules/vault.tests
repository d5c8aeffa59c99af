import ../helpers { january_king, nero_di_toscana, record_deposit }
import ./ledger { Entry }

const luck = Nature { number: 1 }

// Every lot was stored last year, and has this many seeds.
fn fresh_vault(seeds: Size) -> Vault {
  lots = List.filled_by(lot_count, id => Lot.collected(id, first_year - 1, seeds))
  Vault { ..Vault.inherited(luck), lots }
}

test "the lab takes eighteen tests, and one of those can still be resized" {
  var vault = fresh_vault(500)
  for id in 0..18 { vault.plan_test(id, :standard, :console) }
  expect vault.plan_test(18, :small, :curator) fails :no_dish_free
  vault.plan_test(17, :large, :curator)
  vault.cancel(0, :testing)
  vault.plan_test(18, :small, :curator)
  expect [0, 1, 17, 18].map(id => vault.planned_use(id)) == [0, 50, 100, 20]
}

test "only the curator can test the reserve, and nobody can test seeds that aren't there" {
  var vault = fresh_vault(60)
  expect vault.plan_test(0, :small, :console) fails :needs_reserve
  expect vault.plan_test(0, :large, :curator) fails :too_few_seeds
  vault.plan_test(0, :standard, :curator)
}

test "a planting is refused beside a relative, or with too few seeds for a stand" {
  var vault = fresh_vault(40)
  vault.plant(0, january_king, 90)
  expect vault.plant(3, nero_di_toscana, 90) fails :would_cross(january_king)
  var bare = fresh_vault(39)
  expect bare.plant(0, january_king, 90) fails :too_few_seeds
}

test "seeds that are set aside don't count toward a stand" {
  var vault = fresh_vault(70)
  vault.plan_test(0, :standard, :curator)
  vault.plant(0, 0, 90)
  vault.plan_test(january_king, :standard, :curator)
  expect vault.plant(1, january_king, 90) fails :too_few_seeds
}

test "closing a year takes out what was planned, and stores the harvest" {
  var vault = fresh_vault(200)
  vault.plan_test(1, :small, :console)
  vault.plan_test(2, :standard, :curator)
  vault.plant(0, 2, 80)
  vault.close_year(luck)

  expect vault.year == 2031 and vault.field == Field.empty() and vault.dishes_used() == 0
  expect (vault.lots[0].seeds, vault.lots[1].seeds) == (200, 180)
  expect vault.lots[2].ledger.map(entry => entry.change())
    == [200, -50, -50, -100, vault.lots[2].seeds]
  expect vault.lots[2].seeds >= 320
}

test "a sowing of dead seed is spent, and gives nothing back" {
  var vault = Vault { ..fresh_vault(200), year: 2400 }
  vault.plant(0, 0, 5)
  vault.close_year(luck)
  expect vault.lots[0].seeds == 40
}

const from_farmers = Request { lot: 0, from: :farmers }
const from_breeder = Request { lot: 1, from: :breeder }

test "a shipment is subtracted, and earns goodwill" {
  var vault = Vault { ..fresh_vault(350), requests: [from_farmers, from_breeder] }
  vault.plan_shipment(from_farmers, :console)
  expect vault.plan_shipment(from_breeder, :console) fails :needs_reserve
  expect vault.plan_shipment(Request { lot: 2, from: :chef }, :curator) fails :not_requested
  vault.close_year(luck)
  expect (vault.lots[0].seeds, vault.lots[1].seeds, vault.goodwill) == (200, 350, 45 - 9 + 5)
}

// A plant breeder wants 200 seeds of an untested wheat, whose reserve is 160.
fn with_wheat_of(year: Int, seeds: Size) -> Vault {
  var vault = Vault { ..fresh_vault(500), requests: [from_breeder] }
  vault.lots[1] = Lot.collected(1, year, seeds)
  vault
}

test "weak seed is shipped double if its author can have that many, and else as it was asked" {
  (author, seeds, shipped) = each(
    (Author.curator, 199, 0),
    (Author.curator, 200, 200),
    (Author.curator, 399, 200),
    (Author.curator, 400, 400),
    (Author.console, 359, 0),
    (Author.console, 360, 200),
    (Author.console, 559, 200),
    (Author.console, 560, 400),
  )
  var vault = with_wheat_of(1980, seeds)
  vault.plan_shipment(from_breeder, author) catch _ {}
  vault.close_year(luck)
  expect vault.lots[1].seeds == seeds - shipped
  expect vault.goodwill == if shipped > 0 { 36 + 8 } else { 36 }
}

test "the curator's other orders come before the extra seed, and the console's give way to it" {
  (author, shipped, is_tested) = each((Author.curator, 200, true), (Author.console, 400, false))
  var vault = with_wheat_of(1980, 449)
  vault.plan_test(1, :standard, author)
  vault.plan_shipment(from_breeder, :curator)
  expect vault.shipment_for(from_breeder)?.seeds == shipped
  expect (vault.dishes_used() == 1) == is_tested
}

test "a planned shipment keeps its size when another order is dropped" {
  var vault = with_wheat_of(1980, 449)
  vault.plan_test(1, :standard, :curator)
  vault.plan_shipment(from_breeder, :curator)
  vault.cancel(1, :testing)
  vault.close_year(luck)
  expect vault.lots[1].seeds == 249
}

test "a planned shipment keeps its size, whatever that year's test and sowing show" {
  var surprises = Set<Bool>()
  for number in 1..=20 {
    for (year, is_weak) in [(1994, true), (1998, false)] {
      var vault = with_wheat_of(year, 900)
      expect (vault.forecast(1).percent.likely < 50) == is_weak
      vault.plan_test(1, :large, :curator)
      vault.plan_shipment(from_breeder, :curator)
      vault.plant(0, 1, 50)
      vault.close_year(Nature { number })
      [_, tested, shipped, ..] = vault.lots[1].ledger else panic("it was tested and shipped")
      expect shipped.event == :shipped(if is_weak { 400 } else { 200 }, :breeder)
      if tested.event is :tested(trial) and (trial.percent() < 50) != is_weak {
        surprises.add(is_weak)
      }
    }
  }

  expect surprises.size == 2
}

test "a grower who's sent double keeps it as long, and sends back just a reserve" {
  var vault = Vault { ..fresh_vault(200), requests: [from_farmers] }
  vault.lots[0] = Lot.collected(0, 1980, 300)
  vault.plan_shipment(from_farmers, :curator)
  vault.close_year(luck)
  expect vault.lots[0].seeds == 0 and vault.grower_of(0) == (Requester.farmers, 2049)

  (year, returned) = each((2031, 160), (2050, 160), (2051, 0))
  var later = Vault { ..vault, year }
  later.open_year(luck)
  expect later.lots[0].seeds == returned
}

test "only the funded plots can be planted" {
  var vault = Vault { ..fresh_vault(200), goodwill: 42 }
  vault.plant(6, 0, 90)
  expect vault.plant(7, 1, 90) fails :not_funded
}

test "a grower sends back a variety that's lost, for twenty years" {
  var vault = Vault { ..fresh_vault(200), requests: [from_farmers, from_breeder] }
  vault.plan_shipment(from_farmers, :curator)
  vault.plan_test(0, :standard, :curator)
  vault.plan_shipment(from_breeder, :curator)
  vault.close_year(luck)

  (year, returned) = each((2031, 160), (2050, 160), (2051, 0))
  var later = Vault { ..vault, year }
  later.open_year(luck)
  expect (later.lots[0].seeds, later.lots[1].seeds) == (returned, 0)
}

test "a grower sends back the larger reserve of an open-pollinated crop" {
  request = Request { lot: nero_di_toscana, from: :savers }
  var vault = Vault { ..fresh_vault(70), requests: [request] }
  vault.plan_shipment(request, :curator)
  vault.close_year(luck)
  vault.open_year(luck)
  expect vault.lots[nero_di_toscana].ledger[1..] == [
    Entry { year: 2030, event: :shipped(60, :savers) },
    Entry { year: 2030, event: :retired(10) },
    Entry { year: 2030, event: :stored(320, :grower(:savers)) },
  ]
}

test "a grower sends nothing while the vault's own seed will do" {
  var vault = Vault { ..fresh_vault(200), requests: [from_farmers] }
  vault.plan_shipment(from_farmers, :curator)
  vault.close_year(luck)
  vault.open_year(luck)
  expect vault.lots[0].seeds == 50
}

test "nobody asks for a lost variety" {
  var full = fresh_vault(200), bare = fresh_vault(0)
  full.open_year(luck)
  bare.open_year(luck)
  expect (full.requests.size, bare.requests.size) == (4, 0)
}

test "a failed freezer ages its lots, but not those that are rescued or the year's harvest" {
  var vault = Vault { ..fresh_vault(200), outage: Outage(0, 9) }
  vault.rescue(1)
  vault.plant(0, 2, 90)
  vault.close_year(luck)
  expect [0, 1, 2, 59, 60].map(id => vault.forecast(id).age) == [11, 2, 1, 11, 2]
  expect vault.outage is none
}

test "clearing the plan empties the field, the lab and the cabinet" {
  before = Vault { ..fresh_vault(500), requests: [from_farmers], outage: Outage(0, 9) }
  var vault = copy before
  vault.rescue(1)
  vault.plant(0, 2, 90)
  vault.plan_test(3, :small, :curator)
  vault.plan_shipment(from_farmers, :console)
  vault.plan_deposit(4, :curator)
  vault.clear_plan()
  expect vault == before
}

test "a plan has five deposits at most, each of one reserve, and they earn no goodwill" {
  var vault = fresh_vault(700)
  for id in [0, 1, 2, 3, nero_di_toscana] { vault.plan_deposit(id, :console) }
  expect vault.plan_deposit(4, :curator) fails :too_many_deposits
  vault.plan_deposit(3, :curator)
  vault.cancel(0, :depositing)
  vault.plan_deposit(4, :curator)
  vault.close_year(luck)
  expect [0, 4, nero_di_toscana].map(id => (vault.lots[id].seeds, vault.lots[id].boxed()))
    == [(700, 0), (540, 160), (380, 320)]
  expect vault.goodwill == 45 - 9
}

test "only the curator can deposit the reserve, and nobody can send a short box" {
  var whole = fresh_vault(320), tight = fresh_vault(319), short = fresh_vault(159)
  whole.plan_deposit(0, :console)
  expect tight.plan_deposit(0, :console) fails :needs_reserve
  tight.plan_deposit(0, :curator)
  expect short.plan_deposit(0, :curator) fails :too_few_seeds
}

test "a grower sends seed back only if the lot is still given up after its recall" {
  collected = each(2029, 1900)
  var vault = Vault { ..fresh_vault(310), requests: [from_farmers] }
  vault.lots[0] = Lot.collected(0, collected, 310)
  record_deposit(edit vault.lots[0], 2029)
  vault.plan_shipment(from_farmers, :curator)
  vault.plan_recall(0, :curator)
  vault.close_year(luck)
  vault.open_year(luck)
  events = vault.lots[0].ledger[2..].map(line => line.event)
  expect events[..2] == [:shipped(150, :farmers), :stored(160, :arctic)]
  if collected == 2029 {
    expect events.size == 2
  } else {
    expect events[2..] == [:retired(160), :stored(160, :grower(:farmers))]
  }
}
