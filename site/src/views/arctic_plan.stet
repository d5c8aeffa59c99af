// This year's deposits in the Arctic, and recalls from it.
import icons { Icon }
import ../questions { Transfer }
import ../refusals { deposit_obstacle, recall_obstacle }
import ../revisions
import ../rules/catalog { LotId, crop_of, full_name_of }
import ../rules/vault { most_deposits }
import ../session
import ../wording { time_left }
import ./lot_label { LotButton, TimeLeft }
import ./lot_picker { LotPicker }

pub view ArcticPlan() {
  var choosing: Transfer? = none
  live deposits = session.by_urgency.filter(id => session.vault.lots[id].is_being_deposited())
  live recalls = session.by_urgency.filter(id => session.vault.lots[id].is_recalled)
  live with_boxes = session.by_urgency.filter(id => session.vault.lots[id].has_box())

  <section class="arctic-plan">
    <header class="heading">
      <h3>"Arctic"</h3>
      <span class="count">
        "{@deposits.size} of {most_deposits} deposits, {@recalls.size.with_noun("recall", "recalls")}"
      </span>
      <p>"A box ages a year in four, and no freezer failure touches it."</p>
    </header>
    <ul class="tray deposits" aria-label="Deposits" tabindex="-1">
      for id in @deposits {
        <Planned id={id} transfer={:deposit}>
          "Deposit {crop_of(id).reserve()} seeds · "<TimeLeft id={id}/>
        </Planned>
      }
      <li>
        <button class="ghost" on.click={@choosing = :deposit}>
          <Icon name={icons.plus}/>"Add a deposit"
        </button>
      </li>
    </ul>
    if not @with_boxes.is_empty() {
      <ul class="tray recalls" aria-label="Recalls" tabindex="-1">
        for id in @recalls {
          <Planned id={id} transfer={:recall}>"Recall · {box_outlook(id)}"</Planned>
        }
        <li>
          <button class="ghost" on.click={@choosing = :recall}>
            <Icon name={icons.plus}/>"Add a recall"
          </button>
        </li>
      </ul>
    }
    match @choosing {
      none => {}
      some(:deposit) => <LotPicker
        title="Add a deposit"
        lots={session.by_urgency}
        obstacle={id => deposit_obstacle(session.vault, id)}
        on.pick={
          @choosing = none
          revisions.deposit(value)
        }
        on.close={@choosing = none}
      />
      some(:recall) => <LotPicker
        title="Add a recall"
        lots={session.by_urgency.sorted_by(id => not @with_boxes.has(id))}
        obstacle={id => recall_obstacle(session.vault, id)}
        on.pick={
          @choosing = none
          revisions.recall(value)
        }
        on.close={@choosing = none}
      />
    }
  </section>
}

view Planned(id: LotId, transfer: Transfer, children: view()) {
  <li>
    <LotButton id={id}>children()</LotButton>
    <button
      class="ghost icon small"
      aria-label="Don't {transfer.name} {full_name_of(id)}"
      on.click={revisions.cancel_transfer(id)}
    >
      <Icon name={icons.x}/>
    </button>
  </li>
}

fn box_outlook(id: LotId) -> Text {
  forecast = session.vault.box_forecast(id) else panic("only a box can be recalled")
  "box: {time_left(forecast)}"
}
