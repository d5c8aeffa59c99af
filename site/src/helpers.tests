// What the tests share: lots by name, vaults to start from, and ways to open and read the page.
import json { Json }
import test_tabs { BrowserTab, css, open_blank_tab }
import ./rules/catalog { LotId, all_lots, full_name_of }
import ./rules/field { Field }
import ./rules/game { Census, Game }
import ./rules/lot { Lot, Purpose }
import ./rules/nature { Nature }
import ./rules/outage { Outage }
import ./rules/planner
import ./rules/requester { Request, Requester }
import ./rules/vault { Vault }

pub fn lot_named(name: Str) -> LotId {
  all_lots.first_where(id => full_name_of(id) == name) else panic("there's no {name}")
}

// Three wheats, a barley, a cabbage and a kale, which can cross with the cabbage.
pub const red_fife = 0
pub const turkey_red = 1
pub const sonora = 2
pub const bere = 15
pub const january_king = 75
pub const nero_di_toscana = 90

// Writes an order into a lot's ledger, as if that year had been closed.
fn record(edit lot: Lot, year: Int, purpose: Purpose, seeds: Size, sprouted: Size = 0) {
  if not lot.order(purpose, seeds) { panic("the lot hasn't the seeds") }
  _ = lot.carry_out(year, 0, _ => sprouted)
}

pub fn record_test(edit lot: Lot, year: Int, seeds: Size, sprouted: Size) {
  record(edit lot, year, :testing, seeds, sprouted: sprouted)
}

pub fn record_shipment(edit lot: Lot, year: Int, seeds: Size, to: Requester) {
  record(edit lot, year, :shipping(to), seeds)
}

pub fn record_deposit(edit lot: Lot, year: Int) {
  record(edit lot, year, :depositing, lot.crop().reserve())
}

// A hand-made vault, whose figures can be worked out on paper. Seven plots are funded, and nothing
// is planned.
pub data Books {
  year: Int = 2030,
  lots: List<Lot> = sample_lots(),
  field: Field = Field.empty(),
  goodwill: Int = 45,
  requests: List<Request> = [
    Request { lot: red_fife, from: :farmers },
    Request { lot: turkey_red, from: :chef },
  ],
  outage: Outage? = none,
}

pub Books is Json

// Each lot has 500 seeds that were stored last year, apart from these four.
pub fn sample_lots() -> List<Lot> {
  var lots = all_lots.map(id => Lot.collected(id, 2029, 500))

  // This is critical, with 4 years left.
  lots[red_fife] = Lot.collected(red_fife, 1980, 300)

  // This has too few seeds for a stand, so it's lost.
  lots[bere] = Lot.collected(bere, 2029, 10)

  // This is fading, with 12 years left. Half of a large sample sprouted this spring.
  lots[january_king] = Lot.collected(january_king, 2010, 520)
  record_test(edit lots[january_king], 2030, 100, 50)

  // This is fading, with 10 years left.
  lots[nero_di_toscana] = Lot.collected(nero_di_toscana, 2005, 400)
  lots
}

pub fn game_of(books: Books) -> Game {
  saved = json.try_decode<Vault>(json.encode(books)) else panic("the books break a rule")
  Game {
    luck: Nature { number: 1 },
    vault: saved,
    censuses: [Census.of(planner.forecast_all(saved))],
  }
}

// A vault in which every proposal has been accepted. This year's is still to be carried out.
pub fn accepted_until(number: Int, year: Int) -> Game {
  var played = Game(number)
  while played.vault.year < year { played.close_year() }
  played
}

// Carries out this year's plan, and then clears each one that the console proposes.
pub fn idle_until(edit played: Game, year: Int) {
  while played.vault.year < year {
    played.close_year()
    played.vault.clear_plan()
  }
}

// A vault in which every plan has been cleared, including this year's.
pub fn cleared_until(number: Int, year: Int) -> Game {
  var played = Game(number)
  played.vault.clear_plan()
  idle_until(edit played, year)
  played
}

// Vault 1, where nothing has been done but to deposit these lots in 2030.
pub fn after_depositing(lots: [LotId], year: Int = 2031) -> Game {
  var played = cleared_until(1, 2030)
  for id in lots {
    played.vault.plan_deposit(id, :curator) catch _ { panic("it can be deposited") }
  }

  idle_until(edit played, year)
  played
}

pub fn open_save(saved: Str, width: Int = 1280) -> BrowserTab {
  tab = open_blank_tab()
  tab.resize(width, 800)
  tab.store(:local, "vault", saved)
  tab.visit("/")
  tab
}

pub fn open_game(played: Game, width: Int = 1280) -> BrowserTab {
  open_save(json.encode(played), width: width)
}

pub fn open_vault(books: Books = Books {}, width: Int = 1280) -> BrowserTab {
  open_game(game_of(books), width: width)
}

pub fn seed_of(id: LotId) -> Text { css(".seed[data-tip^=\"{full_name_of(id)}:\"]") }

// The text of the one element that matches a selector.
pub fn text_at(tab: BrowserTab, selector: Str) -> Text {
  [text] = tab.texts(css(selector)) else panic("not just one element matches {selector}")
  text
}

pub fn year_shown(tab: BrowserTab) -> Text { text_at(tab, ".calendar .year") }

// Picks the first lot that a search finds, in the dialog that's open.
pub fn pick(tab: BrowserTab, search: Str) {
  tab.type("Variety or crop", search)
  tab.press("enter")
}

pub fn plant(tab: BrowserTab, plot: Str, search: Str) {
  tab.click("Plant in {plot}")
  pick(tab, search)
}

// The percentages at which one of the decline chart's shapes crosses the line marked "now".
pub fn percents_now(tab: BrowserTab, shape: Str) -> List<Int> {
  now = tab.attribute(css(".decline .today"), "x1") else panic("the chart has no line for now")
  points = tab.attribute(css(".decline {shape}"), "points") else panic("the chart has no {shape}")
  heights = points.split(' ').list().filter_map(point => point.strip_prefix("{now},")?.to_float())

  // The chart has 0% at 136, and 100% at 16.
  heights.map(y => ((136.0 - y) / 1.2).round().to_int_clamped(0, 100))
}
