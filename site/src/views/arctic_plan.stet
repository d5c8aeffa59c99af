// This year's deposits in the Arctic, and recalls from it.
import ../refusals { deposit_obstacle, recall_obstacle }
import ../revisions
import ../rules/catalog { LotId, crop_of }
import ../rules/vault { most_deposits }
import ../session
import ../wording { time_left }
import ./lot_label { TimeLeft }
import ./tray { Tray, TrayRow }

pub view ArcticPlan() {
  live deposits = session.by_urgency.filter(id => session.vault.lots[id].is_being_deposited())
  live recalls = session.by_urgency.filter(id => session.vault.lots[id].is_recalled)
  live with_boxes = session.by_urgency.filter(id => session.vault.lots[id].has_box())

  <section class="arctic-plan">
    <header class="heading">
      <h3>"Arctic"</h3>
      <span class="count">
        "{@deposits.size} of {most_deposits} deposits, {@recalls.size.with_noun("recall", "recalls")}"
      </span>
      <p>"A box ages a year in four, and no freezer failure touches it."</p>
    </header>
    <Tray
      class="deposits"
      aria-label="Deposits"
      add_label="Add a deposit"
      offered={() => session.by_urgency}
      obstacle={id => deposit_obstacle(session.vault, id)}
      on.add={revisions.deposit(value)}
    >
      for id in @deposits {
        <TrayRow id={id} verb="deposit" on.drop={revisions.cancel_transfer(id)}>
          "Deposit {crop_of(id).reserve()} seeds · "<TimeLeft id={id}/>
        </TrayRow>
      }
    </Tray>
    if not @with_boxes.is_empty() {
      <Tray
        class="recalls"
        aria-label="Recalls"
        add_label="Add a recall"
        offered={() => session.by_urgency.sorted_by(id => not @with_boxes.has(id))}
        obstacle={id => recall_obstacle(session.vault, id)}
        on.add={revisions.recall(value)}
      >
        for id in @recalls {
          <TrayRow id={id} verb="recall" on.drop={revisions.cancel_transfer(id)}>
            "Recall · {box_outlook(id)}"
          </TrayRow>
        }
      </Tray>
    }
  </section>
}

fn box_outlook(id: LotId) -> Text {
  forecast = session.vault.box_forecast(id) else panic("only a box can be recalled")
  "box: {time_left(forecast)}"
}
