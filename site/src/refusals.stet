// Why a lot is turned down, in the curator's words. `explain` has the sentence that follows a
// refused revision. An obstacle is the phrase that a list or a tip shows beforehand, and is none if
// the lot can be chosen.
import ./rules/catalog { LotId, full_name_of }
import ./rules/field { Plot, plot_name }
import ./rules/vault { Refusal, Sample, Vault, dish_count, most_deposits }

pub fn explain(id: LotId, refusal: Refusal) -> Text {
  match refusal {
    :too_few_seeds => "There aren't enough seeds of {full_name_of(id)} for that."
    :needs_reserve => "That would cut into the reserve of {full_name_of(id)}."
    :no_dish_free => "All {dish_count} dishes are in use. Drop another test first."
    :too_many_deposits =>
      "Only {most_deposits} boxes can go to the Arctic in a year. Drop another deposit first."
    :no_box => "There's no box of {full_name_of(id)} in the Arctic."
    :being_deposited => "{full_name_of(id)} is being deposited this year."
    :not_requested => "Nobody is asking for {full_name_of(id)} this year."
    :not_funded => "That plot isn't funded this year."
    :cabinet_full => "The spare cabinet is full. Take another lot out first."
    :would_cross(neighbor) =>
      "{full_name_of(id)} would cross with the {full_name_of(neighbor)} next door."
  }
}

pub fn planting_obstacle(books: Vault, plot: Plot, id: LotId) -> Text? {
  books.check_planting(plot, id) catch refusal {
    return match refusal {
      :would_cross(neighbor) => "Would cross with {full_name_of(neighbor)}"
      :not_funded => "Not funded this year"
      else => "Too few seeds to regrow"
    }
  }

  none
}

// In a vacant plot's list, picking a lot that has a plot already would quietly empty that one.
pub fn vacant_plot_obstacle(books: Vault, plot: Plot, id: LotId) -> Text? {
  if books.field.plot_of(id) is some(taken) { return "Already in {plot_name(taken)}" }
  planting_obstacle(books, plot, id)
}

pub fn test_obstacle(books: Vault, id: LotId) -> Text? {
  lot = books.lots[id]
  if lot.order_for(:testing) is not none { return "Already being tested" }
  if lot.left_after(:testing, Sample.small.seeds) < 0 { "Too few seeds to test" } else { none }
}

pub fn deposit_obstacle(books: Vault, id: LotId) -> Text? {
  lot = books.lots[id]
  if lot.is_being_deposited() { return "Already being deposited" }
  if not books.has_room_to_deposit(id) { return "Only {most_deposits} boxes can go in a year" }

  if lot.left_after(:depositing, lot.crop().reserve()) < 0 {
    "Too few seeds for a box"
  } else {
    none
  }
}

pub fn recall_obstacle(books: Vault, id: LotId) -> Text? {
  lot = books.lots[id]
  if lot.is_recalled { return "Already being recalled" }
  if lot.has_box() { none } else { "No box in the Arctic" }
}
