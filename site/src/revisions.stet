// The changes that the curator can make to this year's plan, and what they're told about each.
import widgets/toasts
import ./rules/catalog { LotId, full_name_of }
import ./rules/field { Plot }
import ./rules/vault { Refusal, dish_count }
import ./session

pub fn plant(plot: Plot, id: LotId) {
  percent = session.forecasts[id].percent.low
  session.revise(books => books.plant(plot, id, percent)) catch refusal { refuse(id, refusal) }
}

pub fn clear_plot(plot: Plot) { session.revise(books => books.clear_plot(plot)) }

fn refuse(id: LotId, refusal: Refusal) { toasts.show(explain(id, refusal), kind: :error) }

fn explain(id: LotId, refusal: Refusal) -> Text {
  match refusal {
    :too_few_seeds => "There aren't enough seeds of {full_name_of(id)} for that."
    :needs_reserve => "That would cut into the reserve of {full_name_of(id)}."
    :no_dish_free => "All {dish_count} dishes are in use. Drop another test first."
    :not_requested => "Nobody is asking for {full_name_of(id)} this year."
    :not_funded => "That plot isn't funded this year."
    :cabinet_full => "The spare cabinet is full. Take another lot out first."
    :would_cross(neighbor) =>
      "{full_name_of(id)} would cross with the {full_name_of(neighbor)} next door."
  }
}
