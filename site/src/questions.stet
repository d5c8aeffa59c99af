// The two questions that the curator is asked before a revision does harm: whether to cut into a
// reserve, and whether to throw away the better seed. Claims in app.stet make sure of both.
import widgets/dialog
import widgets/toasts
import ./rules/aging { recovery_line, to_percent }
import ./rules/catalog { LotId, crop_of, full_name_of }
import ./rules/lot { Lot, Purpose }
import ./rules/vault { Vault }
import ./session

// A deposit throws away any old box, and a recall throws away the seed at home.
pub type Transfer = deposit | recall

// Asks the curator before an order cuts into a reserve.
pub fn is_agreed(id: LotId, purpose: Purpose, seeds: Size) -> Bool {
  claim if result and would_cut_reserve(old session.vault, id, purpose, seeds) {
    dialog.confirm returned true
  }

  left = session.vault.lots[id].left_after(purpose, seeds)
  if left < 0 or left >= crop_of(id).reserve() { return true }
  warning = reserve_warning(session.vault.lots[id], left)
  await ask(id, "Cut into the reserve?", warning, "Use the reserve", "Keep the reserve")
}

spec fn would_cut_reserve(books: Vault, id: LotId, purpose: Purpose, seeds: Size) -> Bool {
  0 <= books.lots[id].left_after(purpose, seeds) < crop_of(id).reserve()
}

fn reserve_warning(described: Lot, left: Int) -> Text {
  crop = described.crop()
  shortfall = "That leaves {left.with_noun("seed", "seeds")} of {full_name_of(described.id)}, short of the {crop.reserve()} kept for regrowing."
  if left <= crop.least_stand() { return "{shortfall} That's too few to regrow it." }
  "{shortfall} Its point of no recovery rises to {to_percent(recovery_line(crop, left))}% germination."
}

// Asks the curator before a deposit or a recall throws away the better seed.
pub fn is_swap_agreed(id: LotId, transfer: Transfer) -> Bool {
  claim if result and would_lose_years(old session.vault, id, transfer) {
    dialog.confirm returned true
  }

  in_box = session.vault.box_forecast(id)?.years_left.likely else return true
  at_home = session.vault.forecast(id).years_left.likely
  match transfer {
    :deposit if in_box > at_home => {
      warning = "The old box of {full_name_of(id)} {prospect(in_box)}, and would be discarded. The seed that would replace it {prospect(at_home)}."
      await ask(id, "Discard the better box?", warning, "Replace the box", "Keep the box")
    }
    :recall if at_home > in_box => {
      warning = "The lot of {full_name_of(id)} {prospect(at_home)}, and would be retired. The box that would replace it {prospect(in_box)}."
      await ask(id, "Retire the better seed?", warning, "Replace the lot", "Keep the lot")
    }
    else => true
  }
}

spec fn would_lose_years(books: Vault, id: LotId, transfer: Transfer) -> Bool {
  box = books.box_forecast(id) else return false
  (thrown_away, kept) = if transfer == :deposit {
    (box, books.forecast(id))
  } else {
    (books.forecast(id), box)
  }

  thrown_away.years_left.likely > kept.years_left.likely
}

fn prospect(years: Int) -> Text {
  if years < 0 {
    "is likely past recovery"
  } else {
    "likely has {years.with_noun("year", "years")} left"
  }
}

// The answer is only good for the lot as it was described, and another tab may change that
// meanwhile.
fn ask(id: LotId, question: Str, detail: Str, accept: Str, decline: Str) -> Bool {
  before = copy (session.year, session.vault.lots[id])
  is_accepted = await dialog.confirm(
    question,
    detail: detail,
    accept: accept,
    decline: decline,
    is_destructive: true,
  )
  if not is_accepted or before == (session.year, session.vault.lots[id]) { return is_accepted }
  toasts.show("The vault changed while you were deciding, so nothing was done.", kind: :warning)
  false
}
