// The whole collection at a glance: every variety is a seed, walking toward the point of no
// recovery.
import ../desk
import ../rules/catalog { LotId, all_lots, full_name_of }
import ../rules/forecast { Status, critical_years, fading_years }
import ../session
import ../wording { far_off, time_left }
import ./horizon_layout { Point, column_x, edge, ground, height, place_seeds, width }

pub view Horizon() {
  live points = place_seeds(session.forecasts)

  <section id="horizon" class="horizon dark" aria-label="The collection">
    <header>
      <dl class="tally">
        for status in Status.all {
          <div data-status={status.name}>
            <dt>{status.label}</dt><dd>{session.census.count(status)}</dd>
          </div>
        }
      </dl>
      <ul class="key">
        <li><i class="seen"></i>"tested"</li>
        <li><i></i>"only guessed"</li>
        <li><i class="sown"></i>"to be regrown"</li>
      </ul>
    </header>
    <div class="scroller">
      <svg viewBox="0 0 {width} {height}" role="img" aria-label="Years that each variety has left">
        <Cliff/>
        for id in all_lots { <Seed id={id} at={@points[id]}/> }
        halo = @points[desk.inspected]
        <circle
          class="halo"
          r="9.5"
          key={desk.inspected}
          style.transform="translate({halo.x}px, {halo.y}px)"
        />
      </svg>
    </div>
  </section>
}

view Cliff() {
  <path class="land" d="M0 {ground} H{edge} l-5 13 l7 11 l-6 14 l9 {height - ground - 38.0} H0 Z"/>
  <Stretch status={:secure} from={0.0} to={column_x(fading_years) + 8.0}/>
  <Stretch
    status={:fading}
    from={column_x(fading_years) + 8.0}
    to={column_x(critical_years) + 8.0}
  />
  <Stretch status={:critical} from={column_x(critical_years) + 8.0} to={edge}/>
  <line class="brink" x1={edge} x2={edge} y1="6" y2={ground}/>
  <text class="brink-label" x={edge + 10.0} y="17">"Point of no recovery"</text>
  <text class="tick" x="58" y={ground + 20.0}>"{far_off}+"</text>
  for years in 0..far_off by 5 {
    <text class="tick" x={column_x(years) - if years == 0 { 4.0 } else { 0.0 }} y={ground + 20.0}>
      {years}
    </text>
  }
  <text class="caption" x={edge - 16.0} y={height - 13.0}>
    "years left to regrow, as far as the console can tell"
  </text>
}

view Stretch(status: Status, from: F64, to: F64) {
  <rect class="stretch" data-status={status.name} x={from} y={ground} width={to - from} height="3"/>
}

// A seed is a shortcut for the pointer. The keyboard reaches every lot by the finder and the
// register.
view Seed(id: LotId, at: Point) {
  live forecast = session.forecasts[id]

  <g
    class="seed"
    role="presentation"
    class.seen={@forecast.last_seen() is not none}
    class.sown={session.vault.field.plot_of(id) is not none}
    data-status={@forecast.status().name}
    data-tip="{full_name_of(id)}: {time_left(@forecast)}"
    on.click={desk.inspect(id)}
    style.transform="translate({at.x}px, {at.y}px)"
  >
    <rect x="-7" y="-6" width="14" height="12"/>
    <path
      d="M0 -5.6 C4.6 -2 5.2 5 0 5 C-5.2 5 -4.6 -2 0 -5.6 Z"
      transform="rotate({id * 37 % 70 - 10})"
    />
  </g>
}
