// A curator's fifty years at one vault. This is what's saved.
import json { Json }
import ./catalog { LotId, all_lots, lot_count }
import ./forecast { Forecast, Status }
import ./nature { Nature }
import ./planner
import ./vault { Vault, first_year, has_come_back }

pub const years_in_post = 50
pub const last_year = first_year + years_in_post

// How the vault stood at the start of a year, as far as the console could tell.
pub data Census { secure: Size, fading: Size, critical: Size, lost: List<LotId> }

pub fn Census.of(forecasts: [Forecast]) -> Census {
  statuses = forecasts.map(forecast => forecast.status())
  Census {
    secure: statuses.count(status => status == :secure),
    fading: statuses.count(status => status == :fading),
    critical: statuses.count(status => status == :critical),
    lost: all_lots.filter(id => statuses[id] == :lost),
  }
}

pub fn Census.count(self, status: Status) -> Size {
  match status {
    :secure => @secure
    :fading => @fading
    :critical => @critical
    :lost => @lost.size
  }
}

// There's a census for each year so far, including this one.
pub data Game { luck: Nature, vault: Vault, censuses: List<Census> }
  where first_year <= vault.year <= last_year

pub Game is Json

pub fn Game.new(number: Int) -> Game {
  claim result.vault.year == first_year and is_consoles_plan(result.vault)

  luck = Nature { number }
  var game = Game { luck, vault: Vault.inherited(luck), censuses: [] }
  game.begin_year()
  game
}

pub fn Game.is_over(self) -> Bool { @vault.year >= last_year }

// The page makes every revision through this, so none can move a seed or a year, however it's done.
pub fn Game.revise<E>(edit self, change: pure fn(edit Vault) fails E) fails E {
  claim @vault.has_books_of(old @vault) and @luck == old @luck and @censuses == old @censuses

  change(edit @vault)
}

// This is what the page calls. It carries out the plan, brings the new year's news, and has the
// console propose the next plan.
pub fn Game.close_year(edit self) {
  claim if old @is_over() { identical(self, old self) }
  claim if not old @is_over() {
    @vault.year == old @vault.year + 1
      and @luck == old @luck
      and every id in 0..lot_count { is_a_year_on(old @vault, @vault, id) }
  }

  claim if not old @is_over() { is_consoles_plan(@vault) }

  if @is_over() { return }
  @vault.close_year(@luck)
  @vault.open_year(@luck)
  prove every id in 0..lot_count { is_a_year_on(old @vault, @vault, id) }
  @begin_year()
}

// A lot's ledger has gained just the withdrawals that were planned, and its count has fallen by
// just that many, unless fresh seed or its recalled box has taken its place.
spec fn is_a_year_on(before: Vault, after: Vault, id: LotId) -> Bool {
  (was, now) = (before.lots[id], after.lots[id])
  now.withdrawals() == was.withdrawals() + before.planned_withdrawals(id)
    and now.ledger.starts_with(was.ledger)
    and (now.seeds == was.seeds - before.planned_use(id)
      or (before.sowing(id) > 0 and now.was_just_harvested(before.year))
      or has_come_back(was, now, before.year)
      or now.was_just_sent_back(before.year))
}

// Every order is the console's, and leaves its lot with a whole reserve.
spec fn is_consoles_plan(books: Vault) -> Bool {
  every lot in books.lots {
    every order in lot.orders {
      order.author == :console and lot.seeds - lot.set_aside() >= lot.crop().reserve()
    }
  }
}

fn Game.begin_year(edit self) {
  claim planner.only_adds(old @vault, @vault) and @luck == old @luck

  @censuses.push(Census.of(planner.forecast_all(@vault)))
  if not @is_over() { planner.propose(edit @vault) }
}

// The varieties that aren't handed on, whatever the console believes. Every score goes by this.
pub fn Game.truly_lost(self) -> List<LotId> {
  claim every id in 0..lot_count { result.has(id) == not is_handed_on(self, id) }

  prove every id in 0..lot_count { all_lots[id] == id }
  all_lots.filter(
    id => not @is_recoverable(id) and not @has_recoverable_box(id) and @vault.grower_of(id) is none
  )
}

// The varieties whose lot is past recovery, but whose box isn't, whether or not a grower has them.
pub fn Game.safe_in_arctic(self) -> List<LotId> {
  claim every id in 0..lot_count {
    result.has(id) == (@has_recoverable_box(id) and not @is_recoverable(id))
  }

  prove every id in 0..lot_count { all_lots[id] == id }
  all_lots.filter(id => not @is_recoverable(id) and @has_recoverable_box(id))
}

// The varieties that are handed on, though neither their lot nor a box is recoverable.
pub fn Game.only_with_growers(self) -> List<LotId> {
  claim every id in 0..lot_count {
    result.has(id)
      == (is_handed_on(self, id) and not @is_recoverable(id) and not @has_recoverable_box(id))
  }

  prove every id in 0..lot_count { all_lots[id] == id }
  all_lots.filter(
    id => not @is_recoverable(id)
      and not @has_recoverable_box(id)
      and @vault.grower_of(id) is not none
  )
}

fn Game.is_recoverable(self, id: LotId) -> Bool {
  @luck.is_recoverable(@vault.lots[id], @vault.year)
}

fn Game.has_recoverable_box(self, id: LotId) -> Bool {
  @luck.has_recoverable_box(@vault.lots[id], @vault.year)
}

spec fn is_handed_on(game: Game, id: LotId) -> Bool {
  (lot, year) = (game.vault.lots[id], game.vault.year)
  game.luck.is_recoverable(lot, year)
    or game.luck.has_recoverable_box(lot, year)
    or (lot.last_grower() is some((_, until)) and until >= year)
}

// The year in which the console last gave a lot up, unless it still has hope for it.
pub fn Game.year_given_up(self, id: LotId) -> Int? {
  claim (result is not none) == (@censuses.last() is some(latest) and latest.lost.has(id))

  // A lot that was lost from the start was given up in the year before the first.
  last_hope = @censuses.find_last_where(census => not census.lost.has(id)) else -1
  if last_hope == @censuses.size - 1 { none } else { first_year + last_hope }
}

// The varieties that would last the fifty years if nobody opened the vault.
pub fn kept_by_nobody(number: Int) -> Int {
  var game = Game(number)
  game.vault.clear_plan()
  while not game.is_over() {
    game.vault.close_year(game.luck)
    game.vault.open_year(game.luck)
  }

  lot_count - game.truly_lost().size
}

// The varieties that would last the fifty years if every proposal were accepted as it stands.
pub fn kept_by_console(number: Int) -> Int {
  var game = Game(number)
  while not game.is_over() { game.close_year() }
  lot_count - game.truly_lost().size
}
