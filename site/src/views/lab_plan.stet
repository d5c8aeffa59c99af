// This year's germination tests.
import ../refusals { test_obstacle }
import ../revisions
import ../rules/catalog { LotId }
import ../rules/lot { Order }
import ../rules/planner
import ../rules/vault { dish_count }
import ../session
import ./tray { Tray, TrayRow }

pub view LabPlan() {
  live used = session.vault.dishes_used()

  <section class="lab-plan">
    <header class="heading">
      <h3>"Test"</h3>
      <span class="count">"{@used} of {dish_count} dishes"</span>
      <p>"Tested seeds are gone for good."</p>
    </header>
    <Tray
      add_label="Add a test"
      has_room={@used < dish_count}
      offered={() => session.by_urgency}
      obstacle={id => test_obstacle(session.vault, id)}
      on.add={revisions.plan_test(value, planner.sample_for(session.vault.lots[value]))}
    >
      for id in session.by_urgency {
        if session.vault.lots[id].order_for(:testing) is some(order) {
          <Dish id={id} order={order}/>
        }
      }
    </Tray>
  </section>
}

view Dish(id: LotId, order: Order) {
  live percent = session.forecasts[id].percent

  <TrayRow class="dish" id={id} verb="test" on.drop={revisions.cancel(id, :testing)}>
    "{order.seeds} seeds · expect {@percent.low}–{@percent.high}%"
  </TrayRow>
}
