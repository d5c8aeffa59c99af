// A freezer failure, and the choice of which lots go in the spare cabinet.
import icons { Icon }
import ../revisions
import ../rules/catalog { LotId, freezer_name, full_name_of }
import ../rules/outage { Outage, cabinet_places }
import ../session
import ./lot_label { LotButton, TimeLeft }
import ./lot_picker { LotPicker }

pub view OutageAlarm(failure: Outage) {
  var is_choosing = false
  live doomed = session.by_urgency.filter(id => is_doomed(id))

  <section class="alarm">
    <header role="alert">
      <Icon name={icons.thermometer_sun}/>
      <div>
        <h3>"{freezer_name(failure.freezer)} has failed"</h3>
        <p>
          "Its lots will age {failure.years} extra years before it's mended. "
          "The spare cabinet can save {cabinet_places} of them from that."
        </p>
      </div>
      <span class="count">"{failure.rescued.size} of {cabinet_places} places"</span>
    </header>
    <ul class="tray cabinet" tabindex="-1">
      for id in failure.rescued {
        <li>
          <LotButton id={id}><TimeLeft id={id}/></LotButton>
          <button
            class="ghost icon small"
            aria-label="Don't rescue {full_name_of(id)}"
            on.click={revisions.leave_to_thaw(id)}
          >
            <Icon name={icons.x}/>
          </button>
        </li>
      }
      if failure.rescued.size < cabinet_places {
        <li>
          <button class="ghost" on.click={@is_choosing = true}>
            <Icon name={icons.plus}/>"Rescue a lot"
          </button>
        </li>
      }
    </ul>
    if not @doomed.is_empty() {
      <p class="doomed">
        <b>"Likely to be past recovery if left: "</b>{@doomed.map(full_name_of).join(", ")}
      </p>
    }
    if @is_choosing {
      <LotPicker
        title="Rescue a lot"
        lots={session.by_urgency.filter(id => failure.thaw_of(id) > 0)}
        obstacle={_ => none}
        on.pick={
          @is_choosing = false
          revisions.rescue(value)
        }
        on.close={@is_choosing = false}
      />
    }
  </section>
}

// Whether the thaw would use up the years that a lot has left, with no harvest or box to replace
// it.
fn is_doomed(id: LotId) -> Bool {
  (forecast, thaw) = (session.forecasts[id], session.vault.thaw_of(id))
  is_replaced = session.vault.sowing(id) > 0 or session.vault.lots[id].is_recalled
  thaw > 0 and not is_replaced and 0 <= forecast.years_left.likely <= thaw
}
