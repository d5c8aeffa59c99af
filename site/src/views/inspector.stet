// Everything that's known about one lot.
import icons { Icon }
import widgets/dialog
import ../desk
import ../rules/aging { to_percent }
import ../rules/catalog { LotId, crop_of, freezer_name, freezer_of, name_of }
import ../rules/forecast { Forecast }
import ../session
import ../wording { box_text, capitalized, time_left, years_range }
import ./crop_art { CropArt }
import ./decline_chart { DeclineChart }
import ./lot_books { Ledger, Stock }
import ./lot_orders { LotOrders }

pub view Inspector() {
  if desk.is_wide {
    <aside class="inspector docked" aria-label="The lot">
      <LotSheet id={desk.inspected} key={desk.inspected}/>
    </aside>
  } else if desk.chosen is some(id) {
    <dialog.Sheet
      side={:right}
      class="inspector"
      aria-label="The lot"
      on.close={desk.put_lot_away()}
    >
      <button class="ghost icon close" aria-label="Close" on.click={desk.put_lot_away()}>
        <Icon name={icons.x}/>
      </button>
      <LotSheet id={id}/>
    </dialog.Sheet>
  }
}

view LotSheet(id: LotId) {
  live forecast = session.forecasts[id]
  live true_life: F64? = if session.is_over {
    session.current.luck.life_of(id, @forecast.batch.generation)
  } else {
    none
  }

  <article class="lot-sheet" data-status={@forecast.status().name}>
    <header>
      <CropArt crop={crop_of(id)}/>
      <div>
        <h2>{name_of(id)}</h2>
        <p>
          "{crop_of(id).label} · {freezer_name(freezer_of(id))} · seed of {@forecast.batch.since}"
        </p>
      </div>
    </header>
    <Outlook forecast={@forecast} title={@forecast.status().label}/>
    <DeclineChart forecast={@forecast} year={session.year} true_life={@true_life}/>
    if session.is_over { <Audit id={id}/> }
    <Stock id={id}/>
    <Grower id={id}/>
    <InArctic id={id}/>
    if not session.is_over { <LotOrders id={id}/> }
    <Ledger id={id}/>
  </article>
}

// `title` goes above the time that's left.
view Outlook(forecast: Forecast, title: Str) {
  <dl class="outlook">
    <div>
      <dt>"Would sprout"</dt>
      <dd class="figure">"{forecast.percent.likely}%"</dd>
      <dd>
        "{forecast.percent.low} to {forecast.percent.high}%, "
        if forecast.last_seen() is some(year) { "seen in {year}" } else { "untested" }
      </dd>
    </div>
    <div>
      <dt>{title}</dt>
      <dd class="figure toned">{time_left(forecast)}</dd>
      <dd>{years_range(forecast)}</dd>
    </div>
  </dl>
}

view Grower(id: LotId) {
  if session.vault.grower_of(id) is some((grower, last_year)) {
    <p class="grower">
      "{capitalized(grower.noun)} is keeping it alive to the end of {last_year}."
    </p>
  }
}

view InArctic(id: LotId) {
  box = session.vault.box_of(id) else return
  forecast = session.vault.box_forecast(id) else return

  <section class="in-arctic" data-status={forecast.status().name}>
    <h3>"In the Arctic " <small>{box_text(box)}</small></h3>
    <Outlook forecast={forecast} title="If it were home"/>
  </section>
}

view Audit(id: LotId) {
  (luck, lot) = (session.current.luck, session.vault.lots[id])

  <p class="audit">
    "The audit found that {to_percent(luck.germination_of(lot, session.year))}% would sprout, "
    if luck.is_recoverable(lot, session.year) {
      "so it can be regrown."
    } else if luck.has_recoverable_box(lot, session.year)
        or session.vault.grower_of(id) is not none {
      "and the vault's own seed is past recovery."
    } else {
      "and it's past recovery."
    }
    if luck.box_germination(lot, session.year) is some(share) {
      " Of its box in the Arctic, {to_percent(share)}% would sprout, "
      if luck.has_recoverable_box(lot, session.year) {
        "so that can be regrown."
      } else {
        "and that's past recovery."
      }
    }
  </p>
}
