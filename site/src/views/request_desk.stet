// This year's requests for seed, and the goodwill that answering them will bring.
import icons { Icon }
import ../revisions
import ../rules/catalog { full_name_of }
import ../rules/requester { Request, plots_funded, years_grown_on }
import ../session
import ../wording { capitalized }
import ./lot_label { LotButton, TimeLeft }

pub view RequestDesk() {
  live to_come = session.vault.goodwill_to_come()
  live answered =
    session.vault.requests.count(request => session.vault.shipment_for(request) is not none)

  <section class="request-desk">
    <header class="heading">
      <h3>"Ship"</h3>
      <span class="count">
        "{@answered} of {session.vault.requests.size.with_noun("request", "requests")}"
      </span>
      <p>
        "Goodwill goes from {session.vault.goodwill} to " <b>{@to_come}</b>
        ", which funds " <b>"{plots_funded(@to_come)} plots"</b> " next year."
      </p>
    </header>
    if session.vault.requests.is_empty() { <p class="muted">"Nobody has written this year."</p> }
    <ul class="letters">
      for request in session.vault.requests key request.lot { <Letter request={request}/> }
    </ul>
  </section>
}

view Letter(request: Request) {
  live from = request.from
  live planned = session.vault.shipment_for(request)?.seeds
  live is_shipping = @planned is not none
  live seeds = @planned else session.vault.shipment_size(request, :curator)
  live lot = session.vault.lots[request.lot]
  live left = @lot.left_after(:shipping(@from), @seeds)
  live from_reserve = @lot.taken_from_reserve(:shipping(@from), @seeds)

  <li class="letter" class.shipping={@is_shipping}>
    <div>
      <LotButton id={request.lot}>"{@lot.seeds} seeds · "<TimeLeft id={request.lot}/></LotButton>
    </div>
    <p class="wish">
      "{capitalized(@from.noun)} wants " <b>"{@from.seeds} seeds"</b> " {@from.reason}."
      if @from.is_grower {
        " "
        <span
          class="grower"
          data-tip="For {years_grown_on} years, they'll send seed back if you lose this variety."
        >
          "They'll keep it alive."
        </span>
      }
      if @seeds > @from.seeds {
        " We send " <b>{@seeds}</b>
        ", as only {session.forecasts[request.lot].percent.likely}% would sprout."
      }
    </p>
    <footer>
      <small class.danger={@from_reserve > 0}>
        if @left < 0 {
          "Too few seeds"
        } else if @from_reserve > 0 {
          "{@from_reserve} from reserve"
        } else {
          "Seeds to spare"
        }
      </small>
      <button
        class="small"
        aria-label="Ship {full_name_of(request.lot)}"
        aria-pressed={@is_shipping}
        disabled={@left < 0}
        data-tip="Earns {@from.goodwill} goodwill"
        on.click={
          if @is_shipping {
            revisions.cancel(request.lot, :shipping(@from))
          } else {
            revisions.ship(request)
          }
        }
      >
        if @is_shipping { <Icon name={icons.check}/> }
        "Ship +{@from.goodwill}"
      </button>
    </footer>
  </li>
}
