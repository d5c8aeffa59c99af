// This year's plantings, drawn as the field that they'll grow in.
import icons { Icon }
import ../desk
import ../refusals { vacant_plot_obstacle }
import ../revisions
import ../rules/catalog { LotId, crop_of, full_name_of, name_of }
import ../rules/field { Plot, plot_count, plot_name }
import ../rules/requester { goodwill_for_plot }
import ../session
import ../wording { time_left }
import ./crop_art { CropArt }
import ./lot_picker { LotPicker }

pub view FieldPlan() {
  var choosing_for: Plot? = none
  live planted = session.vault.field.plots.count(plot => plot is not none)

  <section class="field-plan">
    <header class="heading">
      <h3>"Regrow"</h3>
      <span class="count">"{@planted} of {session.vault.plots()} plots"</span>
      <p>"Relatives that cross-pollinate can't touch, even at a corner."</p>
    </header>
    <ol class="field">
      for plot in 0..plot_count {
        <li class="plot" class.unfunded={plot >= session.vault.plots()}>
          <span class="stake">{plot_name(plot)}</span>
          if session.vault.field.lot_in(plot) is some(id) {
            <Planted plot={plot} id={id}/>
          } else if plot < session.vault.plots() {
            <button
              class="plain vacant"
              aria-label="Plant in {plot_name(plot)}"
              on.click={@choosing_for = plot}
            >
              <Icon name={icons.plus}/>"Choose a lot"
            </button>
          } else {
            <small>"Funded at {goodwill_for_plot(plot)} goodwill"</small>
          }
        </li>
      }
    </ol>
    if @choosing_for is some(plot) {
      <LotPicker
        title="Plant in {plot_name(plot)}"
        lots={session.by_urgency.sorted_by(id => session.vault.field.plot_of(id) is not none)}
        obstacle={id => vacant_plot_obstacle(session.vault, plot, id)}
        on.pick={
          revisions.plant(plot, value)
          @choosing_for = none
        }
        on.close={@choosing_for = none}
      />
    }
  </section>
}

view Planted(plot: Plot, id: LotId) {
  live forecast = session.forecasts[id]

  <button
    class="plain planted dark"
    aria-pressed={desk.inspected == id}
    data-status={@forecast.status().name}
    on.click={desk.inspect(id)}
  >
    <span class="plants" key={id}>
      for _ in 0..3 { <CropArt crop={crop_of(id)}/> }
    </span>
    <b>{name_of(id)}</b>
    <small>"{session.vault.sowing(id)} seeds · " <em>{time_left(@forecast)}</em></small>
  </button>
  <button
    class="plain uproot"
    aria-label="Don't regrow {full_name_of(id)}"
    on.click={revisions.clear_plot(plot)}
  >
    <Icon name={icons.x}/>
  </button>
}
