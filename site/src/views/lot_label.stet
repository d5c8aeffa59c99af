// The ways in which a lot is named in a list.
import ../desk
import ../rules/catalog { LotId, crop_of, full_name_of }
import ../session
import ../wording { time_left }
import ./crop_art { CropArt }

// A lot's picture and name, above a line of the caller's.
pub view LotLabel(id: LotId, children: view()) {
  <span class="lot-label">
    <CropArt crop={crop_of(id)}/>
    <span><b>{full_name_of(id)}</b><small>children()</small></span>
  </span>
}

// The same, as a button that opens the lot.
pub view LotButton(id: LotId, children: view()) {
  <button class="plain lot-button" on.click={desk.inspect(id)}>
    <LotLabel id={id}>children()</LotLabel>
  </button>
}

pub view TimeLeft(id: LotId) {
  live forecast = session.forecasts[id]

  <span class="time-left" data-status={@forecast.status().name}>{time_left(@forecast)}</span>
}
