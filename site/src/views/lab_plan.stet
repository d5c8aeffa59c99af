// This year's germination tests.
import icons { Icon }
import ../refusals { test_obstacle }
import ../revisions
import ../rules/catalog { LotId, full_name_of }
import ../rules/lot { Order }
import ../rules/planner
import ../rules/vault { dish_count }
import ../session
import ./lot_label { LotButton }
import ./lot_picker { LotPicker }

pub view LabPlan() {
  var is_choosing = false
  live used = session.vault.dishes_used()

  <section class="lab-plan">
    <header class="heading">
      <h3>"Test"</h3>
      <span class="count">"{@used} of {dish_count} dishes"</span>
      <p>"Tested seeds are gone for good."</p>
    </header>
    <ul class="tray" tabindex="-1">
      for id in session.by_urgency {
        if session.vault.lots[id].order_for(:testing) is some(order) {
          <Dish id={id} order={order}/>
        }
      }
      if @used < dish_count {
        <li>
          <button class="ghost" on.click={@is_choosing = true}>
            <Icon name={icons.plus}/>"Add a test"
          </button>
        </li>
      }
    </ul>
    if @is_choosing {
      <LotPicker
        title="Add a test"
        lots={session.by_urgency}
        obstacle={id => test_obstacle(session.vault, id)}
        on.pick={
          @is_choosing = false
          revisions.plan_test(value, planner.sample_for(session.vault.lots[value]))
        }
        on.close={@is_choosing = false}
      />
    }
  </section>
}

view Dish(id: LotId, order: Order) {
  live percent = session.forecasts[id].percent

  <li class="dish">
    <LotButton id={id}>"{order.seeds} seeds · expect {@percent.low}–{@percent.high}%"</LotButton>
    <button
      class="ghost icon small"
      aria-label="Don't test {full_name_of(id)}"
      on.click={revisions.cancel(id, :testing)}
    >
      <Icon name={icons.x}/>
    </button>
  </li>
}
