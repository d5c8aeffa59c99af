// The vault itself: four freezers, with a shelf for each crop and a jar for each variety.
import icons { Icon }
import ../desk
import ../rules/catalog {
  Freezer, LotId, crop_of, freezer_count, freezer_name, full_name_of, lots_per_shelf,
  shelves_per_freezer,
}
import ../session
import ../wording { time_left }
import ./crop_art { CropArt }

// A jar is full at this many times the reserve, which is the most that a harvest gives.
const reserves_per_jar = 4

pub view Freezers() {
  <p class="note">
    "A jar's color is its condition, and its level is how much seed is left. The line marks the reserve, and a snowflake means a box in the Arctic."
    if session.outage is not none { " Those ringed in blue are going to the spare cabinet." }
  </p>
  <div class="freezers">
    for freezer in 0..freezer_count { <FreezerShelves freezer={freezer}/> }
  </div>
}

view FreezerShelves(freezer: Freezer) {
  live has_failed = session.outage?.freezer == freezer

  <section class="freezer" class.failed={@has_failed}>
    <header>
      <h3>{freezer_name(freezer)}</h3>
      <span>
        if @has_failed {
          <Icon name={icons.thermometer_sun}/>"Failed"
        } else {
          <Icon name={icons.snowflake}/>"−18 °C"
        }
      </span>
    </header>
    for shelf in 0..shelves_per_freezer {
      first = (freezer * shelves_per_freezer + shelf) * lots_per_shelf
      <div class="shelf" role="group" aria-label={crop_of(first).label}>
        <span class="tag"><CropArt crop={crop_of(first)}/>{crop_of(first).label}</span>
        for id in first..first + lots_per_shelf { <Jar id={id}/> }
      </div>
    }
  </section>
}

view Jar(id: LotId) {
  live seeds = session.vault.lots[id].seeds
  live forecast = session.forecasts[id]
  live level = min(100, (@seeds * 100).ceil_div(crop_of(id).reserve() * reserves_per_jar))
  live has_box = session.vault.lots[id].has_box()
  live box_note = if @has_box { ", with a box in the Arctic" } else { "" }
  live summary =
    "{full_name_of(id)}: {@seeds.with_noun("seed", "seeds")}, {time_left(@forecast)}{@box_note}"

  <button
    class="plain jar"
    class.rescued={session.outage?.rescued.has(id) else false}
    data-status={@forecast.status().name}
    data-tip={@summary}
    aria-label={@summary}
    aria-pressed={desk.inspected == id}
    on.click={desk.inspect(id)}
  >
    <i style.height="{@level}%"></i>
    if @has_box { <span class="boxed"><Icon name={icons.snowflake}/></span> }
  </button>
}
