// A freezer failure, and the choice of which lots go in the spare cabinet.
import icons { Icon }
import ../revisions
import ../rules/catalog { LotId, freezer_name, full_name_of }
import ../rules/outage { Outage, cabinet_places }
import ../session
import ./lot_label { TimeLeft }
import ./tray { Tray, TrayRow }

pub view OutageAlarm(failure: Outage) {
  live doomed = session.by_urgency.filter(id => is_doomed(id))

  <section class="alarm">
    <header role="alert">
      <Icon name={icons.thermometer_sun}/>
      <div>
        <h3>"{freezer_name(failure.freezer)} has failed"</h3>
        <p>
          "Its lots will age {failure.years} extra years before it's mended. "
          "The spare cabinet can save {cabinet_places} of them from that."
        </p>
      </div>
      <span class="count">"{failure.rescued.size} of {cabinet_places} places"</span>
    </header>
    <Tray
      class="cabinet"
      add_label="Rescue a lot"
      has_room={failure.rescued.size < cabinet_places}
      offered={() => session.by_urgency.filter(id => failure.thaw_of(id) > 0)}
      obstacle={_ => none}
      on.add={revisions.rescue(value)}
    >
      for id in failure.rescued {
        <TrayRow id={id} verb="rescue" on.drop={revisions.leave_to_thaw(id)}>
          <TimeLeft id={id}/>
        </TrayRow>
      }
    </Tray>
    if not @doomed.is_empty() {
      <p class="doomed">
        <b>"Likely to be past recovery if left: "</b>{@doomed.map(full_name_of).join(", ")}
      </p>
    }
  </section>
}

// Whether the thaw would use up the years that a lot has left, with no harvest or box to replace
// it.
fn is_doomed(id: LotId) -> Bool {
  (forecast, thaw) = (session.forecasts[id], session.vault.thaw_of(id))
  is_replaced = session.vault.sowing(id) > 0 or session.vault.lots[id].is_recalled
  thaw > 0 and not is_replaced and 0 <= forecast.years_left.likely <= thaw
}
