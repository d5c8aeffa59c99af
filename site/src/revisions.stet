// The changes that the curator can make to this year's plan. What they're asked first is in
// questions.stet, and the words for turning one down are in refusals.stet.
import widgets/toasts
import ./questions { is_agreed, is_swap_agreed }
import ./refusals
import ./rules/catalog { LotId, crop_of, full_name_of }
import ./rules/field { Plot }
import ./rules/lot { Purpose }
import ./rules/planner
import ./rules/requester { Request }
import ./rules/vault { Refusal, Sample, Vault }
import ./session

pub fn plant(plot: Plot, id: LotId) {
  percent = session.forecasts[id].percent.low
  occupant = copy session.vault.field.lot_in(plot)
  is_done = revise_lot(id, books => books.plant(plot, id, percent))
  if is_done and occupant is some(other) and other != id {
    toasts.show("{full_name_of(other)} has lost its plot.")
  }
}

pub fn clear_plot(plot: Plot) { session.revise(books => books.clear_plot(plot)) }

pub action plan_test(id: LotId, sample: Sample) {
  skip if running

  if not session.vault.has_dish_for(id) { return refuse(id, :no_dish_free) }
  if await is_agreed(id, :testing, sample.seeds) {
    revise_orders(id, books => books.plan_test(id, sample, :curator))
  }
}

pub action ship(request: Request) {
  skip if running

  seeds = session.vault.shipment_size(request, :curator)
  if not await is_agreed(request.lot, :shipping(request.from), seeds) { return }
  revise_orders(request.lot, books => {
    // The size goes by the lot and the year alone. A yes doesn't count if either changed while the
    // question was open, and a revision is dropped if the save isn't the game on the screen. The
    // prover can't see that across a wait, so this shows it that the seeds are those agreed to.
    if books.shipment_size(request, :curator) != seeds {
      panic("a shipment's size goes by its lot and year, and neither changed after the yes")
    }

    books.plan_shipment(request, :curator)
  })
}

pub action deposit(id: LotId) {
  skip if running

  // A deposit that's bound to be refused isn't worth a question.
  (lot, seeds) = (copy session.vault.lots[id], crop_of(id).reserve())
  if not session.vault.has_room_to_deposit(id) { return refuse(id, :too_many_deposits) }
  if lot.left_after(:depositing, seeds) < 0 { return refuse(id, :too_few_seeds) }
  if not await is_swap_agreed(id, :deposit) { return }
  if not await is_agreed(id, :depositing, seeds) { return }
  if revise_orders(id, books => books.plan_deposit(id, :curator)) and lot.is_recalled {
    toasts.show("The recall of {full_name_of(id)} has been dropped.")
  }
}

pub action recall(id: LotId) {
  skip if running

  had_deposit = session.vault.lots[id].is_being_deposited()
  if not await is_swap_agreed(id, :recall) { return }
  if revise_lot(id, books => books.plan_recall(id, :curator)) and had_deposit {
    toasts.show("The deposit of {full_name_of(id)} has been dropped.")
  }
}

// A lot has a deposit or a recall, and never both.
pub fn cancel_transfer(id: LotId) {
  session.revise(books => {
    books.cancel(id, :depositing)
    books.cancel_recall(id)
  })
}

pub fn cancel(id: LotId, purpose: Purpose) { session.revise(books => books.cancel(id, purpose)) }

pub fn rescue(id: LotId) { revise_lot(id, books => books.rescue(id)) }

pub fn leave_to_thaw(id: LotId) { session.revise(books => books.leave_to_thaw(id)) }

pub fn fill_gaps() {
  before = copy session.vault
  is_done = session.revise(books => planner.propose(edit books))
  if is_done and session.vault == before { toasts.show("The console has nothing to add.") }
}

pub fn restore_proposal() {
  session.revise(books => {
    books.clear_plan()
    planner.propose(edit books)
  })
}

pub fn clear_plan() { session.revise(books => books.clear_plan()) }

// Says why, if the vault turns the change down. Returns whether it was made.
fn revise_lot(id: LotId, change: pure fn(edit Vault) fails Refusal) -> ignorable Bool {
  session.revise(change) catch refusal {
    refuse(id, refusal)
    false
  }
}

fn refuse(id: LotId, refusal: Refusal) { toasts.show(refusals.explain(id, refusal), kind: :error) }

// The curator's order can push out one of the console's, which mustn't go unnoticed.
fn revise_orders(id: LotId, order: pure fn(edit Vault) fails Refusal) -> ignorable Bool {
  before = copy session.vault.lots[id].orders
  if not revise_lot(id, order) { return false }
  for earlier in before {
    if session.vault.lots[id].order_for(earlier.purpose) is none {
      toasts.show(
        "The console has withdrawn its {noun_for(earlier.purpose)} of {full_name_of(id)}, to spare the reserve."
      )
    }
  }

  true
}

table noun_for(purpose: Purpose) -> Str {
  :testing     => "test"
  :shipping(_) => "shipment"
  :depositing  => "deposit"
}
