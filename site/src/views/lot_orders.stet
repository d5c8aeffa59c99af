// The controls for what this year's plan does with one lot.
import ../pace
import ../refusals { planting_obstacle }
import ../revisions
import ../rules/catalog { LotId, crop_of, full_name_of }
import ../rules/field { Plot, plot_count, plot_name }
import ../rules/vault { Sample }
import ../session
import ./crop_art { CropArt }

pub view LotOrders(id: LotId) {
  <div class="orders" role="presentation" on.click={pace.pause_for_revision()}>
    <TestChoice id={id}/>
    <ArcticChoice id={id}/>
    <PlotChoice id={id}/>
    if session.outage is some(failure) and failure.affects(id) {
      <label class="rescue">
        <input
          type="checkbox"
          role="switch"
          checked={failure.rescued.has(id)}
          on.change={if checked { revisions.rescue(id) } else { revisions.leave_to_thaw(id) }}
        />
        "Keep in the spare cabinet"
      </label>
    }
  </div>
}

view TestChoice(id: LotId) {
  live seeds = session.vault.lots[id].order_for(:testing)?.seeds

  <div class="order">
    <span>"Test"<small>"seeds"</small></span>
    <div class="segmented" role="group" aria-label="Seeds to test">
      <button
        aria-label="No test"
        aria-pressed={@seeds is none}
        on.click={revisions.cancel(id, :testing)}
      >
        "None"
      </button>
      for sample in Sample.all {
        <button
          aria-label="Test {sample.seeds} seeds"
          aria-pressed={@seeds == sample.seeds}
          on.click={if @seeds != sample.seeds { revisions.plan_test(id, sample) }}
        >
          {sample.seeds}
        </button>
      }
    </div>
  </div>
}

view ArcticChoice(id: LotId) {
  live lot = session.vault.lots[id]

  <div class="order">
    <span>"Arctic"<small>"a box of {@lot.crop().reserve()}"</small></span>
    <div class="segmented" role="group" aria-label="The Arctic">
      <button
        aria-label="No deposit or recall"
        aria-pressed={not @lot.is_being_deposited() and not @lot.is_recalled}
        on.click={revisions.cancel_transfer(id)}
      >
        "None"
      </button>
      <button
        aria-pressed={@lot.is_being_deposited()}
        on.click={if not @lot.is_being_deposited() { revisions.deposit(id) }}
      >
        "Deposit"
      </button>
      <button
        aria-pressed={@lot.is_recalled}
        disabled={not @lot.has_box()}
        on.click={if not @lot.is_recalled { revisions.recall(id) }}
      >
        "Recall"
      </button>
    </div>
  </div>
}

view PlotChoice(id: LotId) {
  live plot = session.vault.field.plot_of(id)

  <div class="order">
    <span class="regrow">
      "Regrow"
      <small>
        if @plot is some(chosen) {
          "{session.vault.sowing(id)} seeds in {plot_name(chosen)}"
        } else {
          "pick a plot"
        }
      </small>
    </span>
    <div class="small-field" role="group" aria-label="Plot to regrow in">
      for choice in 0..plot_count { <SmallPlot id={id} plot={choice}/> }
    </div>
  </div>
  <p class="pollination">{pollination_note(id)}</p>
}

// A plot that's ruled out can still be pressed, so that a finger or a key can find out why.
view SmallPlot(id: LotId, plot: Plot) {
  live occupant = session.vault.field.lot_in(plot)
  live is_here = @occupant == id
  live obstacle = planting_obstacle(session.vault, plot, id)
  live offer = match @occupant {
    none => "Plant in {plot_name(plot)}"
    some(_) if @is_here => "Take out of {plot_name(plot)}"
    some(other) => "Replace {full_name_of(other)}"
  }

  <button
    class="plain small-plot"
    class.ruled-out={@obstacle is not none}
    aria-label="Plot {plot_name(plot)}"
    aria-pressed={@is_here}
    disabled={plot >= session.vault.plots()}
    data-tip={@obstacle else @offer}
    on.click={if @is_here { revisions.clear_plot(plot) } else { revisions.plant(plot, id) }}
  >
    if @occupant is some(other) { <CropArt crop={crop_of(other)}/> } else { {plot_name(plot)} }
  </button>
}

fn pollination_note(id: LotId) -> Text {
  crop = crop_of(id)
  relatives = crop.relatives().map(other => "{other.noun}").join(" or ")
  needs = "It takes {crop.least_stand()} plants to save it"
  if relatives.is_empty() {
    "{needs}, and it can have any neighbor."
  } else {
    "{needs}, with no other {relatives} next door."
  }
}
