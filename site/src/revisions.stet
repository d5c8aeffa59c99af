// The changes that the curator can make to this year's plan, and what they're told about each.
import widgets/dialog
import widgets/toasts
import ./rules/aging { recovery_line, to_percent }
import ./rules/catalog { LotId, crop_of, full_name_of }
import ./rules/field { Plot }
import ./rules/lot { Lot, Purpose }
import ./rules/planner
import ./rules/requester { Request }
import ./rules/vault { Refusal, Sample, Vault, dish_count, most_deposits }
import ./session

pub fn plant(plot: Plot, id: LotId) {
  percent = session.forecasts[id].percent.low
  occupant = copy session.vault.field.lot_in(plot)
  is_done = session.revise(books => books.plant(plot, id, percent)) catch refusal {
    return refuse(id, refusal)
  }

  if is_done and occupant is some(other) and other != id {
    toasts.show("{full_name_of(other)} has lost its plot.")
  }
}

pub fn clear_plot(plot: Plot) { session.revise(books => books.clear_plot(plot)) }

pub action plan_test(id: LotId, sample: Sample) {
  skip if running

  if not session.vault.has_dish_for(id) { return refuse(id, :no_dish_free) }
  if await is_agreed(id, :testing, sample.seeds) {
    place_order(id, books => books.plan_test(id, sample, :curator))
  }
}

pub action ship(request: Request) {
  skip if running

  seeds = session.vault.shipment_size(request, :curator)
  if not await is_agreed(request.lot, :shipping(request.from), seeds) { return }
  place_order(request.lot, books => {
    if books.shipment_size(request, :curator) != seeds {
      panic("an order is placed only on the lot as it was agreed to")
    }

    books.plan_shipment(request, :curator)
  })
}

pub action deposit(id: LotId) {
  skip if running

  (lot, seeds) = (copy session.vault.lots[id], crop_of(id).reserve())
  if not session.vault.has_room_to_deposit(id) { return refuse(id, :too_many_deposits) }
  if lot.left_after(:depositing, seeds) < 0 { return refuse(id, :too_few_seeds) }
  if not await is_swap_agreed(id, :deposit) { return }
  if not await is_agreed(id, :depositing, seeds) { return }
  if place_order(id, books => books.plan_deposit(id, :curator)) and lot.is_recalled {
    toasts.show("The recall of {full_name_of(id)} has been dropped.")
  }
}

pub action recall(id: LotId) {
  skip if running

  had_deposit = session.vault.lots[id].is_being_deposited()
  if not await is_swap_agreed(id, :recall) { return }
  is_done = session.revise(books => books.plan_recall(id, :curator)) catch refusal {
    return refuse(id, refusal)
  }

  if is_done and had_deposit {
    toasts.show("The deposit of {full_name_of(id)} has been dropped.")
  }
}

// A lot has a deposit or a recall, and never both.
pub fn cancel_transfer(id: LotId) {
  session.revise(books => {
    books.cancel(id, :depositing)
    books.cancel_recall(id)
  })
}

pub fn cancel(id: LotId, purpose: Purpose) { session.revise(books => books.cancel(id, purpose)) }

pub fn rescue(id: LotId) {
  session.revise(books => books.rescue(id)) catch refusal { refuse(id, refusal) }
}

pub fn leave_to_thaw(id: LotId) { session.revise(books => books.leave_to_thaw(id)) }

pub fn fill_gaps() {
  before = copy session.vault
  is_done = session.revise(books => planner.propose(edit books))
  if is_done and session.vault == before { toasts.show("The console has nothing to add.") }
}

pub fn restore_proposal() {
  session.revise(books => {
    books.clear_plan()
    planner.propose(edit books)
  })
}

pub fn clear_plan() { session.revise(books => books.clear_plan()) }

// The curator's order can push out one of the console's, which mustn't go unnoticed.
fn place_order(id: LotId, order: pure fn(edit Vault) fails Refusal) -> ignorable Bool {
  before = copy session.vault.lots[id].orders
  is_done = session.revise(order) catch refusal {
    refuse(id, refusal)
    return false
  }

  if not is_done { return false }
  for earlier in before {
    if session.vault.lots[id].order_for(earlier.purpose) is none {
      toasts.show(
        "The console has withdrawn its {noun_for(earlier.purpose)} of {full_name_of(id)}, to spare the reserve."
      )
    }
  }

  true
}

table noun_for(purpose: Purpose) -> Str {
  :testing     => "test"
  :shipping(_) => "shipment"
  :depositing  => "deposit"
}

// Asks the curator before an order cuts into a reserve.
fn is_agreed(id: LotId, purpose: Purpose, seeds: Size) -> Bool {
  claim if result and would_cut_reserve(old session.vault, id, purpose, seeds) {
    dialog.confirm returned true
  }

  left = session.vault.lots[id].left_after(purpose, seeds)
  if left < 0 or left >= crop_of(id).reserve() { return true }
  warning = reserve_warning(session.vault.lots[id], left)
  await ask(id, "Cut into the reserve?", warning, "Use the reserve", "Keep the reserve")
}

// The answer is only good for the lot as it was described, and another tab may change that
// meanwhile.
fn ask(id: LotId, question: Str, detail: Str, accept: Str, decline: Str) -> Bool {
  before = copy (session.year, session.vault.lots[id])
  is_accepted = await dialog.confirm(
    question,
    detail: detail,
    accept: accept,
    decline: decline,
    is_destructive: true,
  )
  if not is_accepted or before == (session.year, session.vault.lots[id]) { return is_accepted }
  toasts.show("The vault changed while you were deciding, so nothing was done.", kind: :warning)
  false
}

spec fn would_cut_reserve(books: Vault, id: LotId, purpose: Purpose, seeds: Size) -> Bool {
  0 <= books.lots[id].left_after(purpose, seeds) < crop_of(id).reserve()
}

fn reserve_warning(described: Lot, left: Int) -> Text {
  crop = described.crop()
  shortfall = "That leaves {left.with_noun("seed", "seeds")} of {full_name_of(described.id)}, short of the {crop.reserve()} kept for regrowing."
  if left <= crop.least_stand() { return "{shortfall} That's too few to regrow it." }
  "{shortfall} Its point of no recovery rises to {to_percent(recovery_line(crop, left))}% germination."
}

// A deposit throws away any old box, and a recall throws away the seed at home.
pub type Transfer = deposit | recall

// Asks the curator before one of those throws away the better seed.
fn is_swap_agreed(id: LotId, transfer: Transfer) -> Bool {
  claim if result and would_lose_years(old session.vault, id, transfer) {
    dialog.confirm returned true
  }

  in_box = session.vault.box_forecast(id)?.years_left.likely else return true
  at_home = session.vault.forecast(id).years_left.likely
  match transfer {
    :deposit if in_box > at_home => {
      warning = "The old box of {full_name_of(id)} {prospect(in_box)}, and would be discarded. The seed that would replace it {prospect(at_home)}."
      await ask(id, "Discard the better box?", warning, "Replace the box", "Keep the box")
    }
    :recall if at_home > in_box => {
      warning = "The lot of {full_name_of(id)} {prospect(at_home)}, and would be retired. The box that would replace it {prospect(in_box)}."
      await ask(id, "Retire the better seed?", warning, "Replace the lot", "Keep the lot")
    }
    else => true
  }
}

spec fn would_lose_years(books: Vault, id: LotId, transfer: Transfer) -> Bool {
  box = books.box_forecast(id) else return false
  (thrown_away, kept) = if transfer == :deposit {
    (box, books.forecast(id))
  } else {
    (books.forecast(id), box)
  }

  thrown_away.years_left.likely > kept.years_left.likely
}

fn prospect(years: Int) -> Text {
  if years < 0 {
    "is likely past recovery"
  } else {
    "likely has {years.with_noun("year", "years")} left"
  }
}

fn refuse(id: LotId, refusal: Refusal) { toasts.show(explain(id, refusal), kind: :error) }

fn explain(id: LotId, refusal: Refusal) -> Text {
  match refusal {
    :too_few_seeds => "There aren't enough seeds of {full_name_of(id)} for that."
    :needs_reserve => "That would cut into the reserve of {full_name_of(id)}."
    :no_dish_free => "All {dish_count} dishes are in use. Drop another test first."
    :too_many_deposits =>
      "Only {most_deposits} boxes can go to the Arctic in a year. Drop another deposit first."
    :no_box => "There's no box of {full_name_of(id)} in the Arctic."
    :being_deposited => "{full_name_of(id)} is being deposited this year."
    :not_requested => "Nobody is asking for {full_name_of(id)} this year."
    :not_funded => "That plot isn't funded this year."
    :cabinet_full => "The spare cabinet is full. Take another lot out first."
    :would_cross(neighbor) =>
      "{full_name_of(id)} would cross with the {full_name_of(neighbor)} next door."
  }
}
