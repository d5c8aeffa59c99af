// The end of the curator's term, when an audit finds out how every lot really is.
import ../rules/aging { ArcticBox }
import ../rules/catalog { LotId, lot_count }
import ../rules/game { kept_by_console, kept_by_nobody }
import ../session
import ../wording { capitalized }
import ./census_chart { CensusChart }
import ./lot_label { LotButton }

// Playing the term over again takes a moment, so it's done once, and not at each visit to the tab.
live finished_vault: Int? = if session.is_over { session.current.luck.number } else { none }
live by_console = @finished_vault.map(kept_by_console) else 0
live by_nobody = @finished_vault.map(kept_by_nobody) else 0

pub view Handover() {
  live gone = session.current.truly_lost()
  live in_arctic = session.current.safe_in_arctic()
  live with_growers = session.current.only_with_growers()
  live kept = lot_count - @gone.size

  <div class="handover">
    <header>
      <h2>"You hand on " <b>{@kept}</b> " of {lot_count} varieties"</h2>
      <p>
        "{verdict(@kept - @by_console)} An audit has found how every lot really aged, so open any of them to see."
      </p>
    </header>
    <dl class="scores">
      <Score label="You" kept={@kept} is_yours={true}/>
      <Score label="The console alone" kept={@by_console}/>
      <Score label="A locked door" kept={@by_nobody}/>
    </dl>
    <CensusChart/>
    if not @in_arctic.is_empty() {
      <section>
        <header class="heading">
          <h3>"Safe in the Arctic"</h3><span class="count">{@in_arctic.size}</span>
        </header>
        <ul class="tray in-arctic">
          for id in @in_arctic { <li><LotButton id={id}>{box_note(id)}</LotButton></li> }
        </ul>
      </section>
    }
    if not @with_growers.is_empty() {
      <section>
        <header class="heading">
          <h3>"Alive only with a grower"</h3><span class="count">{@with_growers.size}</span>
        </header>
        <ul class="tray with-grower">
          for id in @with_growers { <li><LotButton id={id}>{promise(id)}</LotButton></li> }
        </ul>
      </section>
    }
    if not @gone.is_empty() {
      <section>
        <header class="heading">
          <h3>"Past recovery"</h3><span class="count">{@gone.size}</span>
          <p>"The console's own count was {session.census.lost.size}."</p>
        </header>
        <ul class="tray gone">
          for id in @gone { <li><LotButton id={id}>{epitaph(id)}</LotButton></li> }
        </ul>
      </section>
    }
  </div>
}

view Score(label: Str, kept: Int, is_yours: Bool = false) {
  <div class.yours={is_yours}>
    <dt>{label}</dt>
    <dd><i style.width="{kept * 90 / lot_count}%"></i>{kept}</dd>
  </div>
}

fn verdict(lead: Int) -> Text {
  if lead > 0 {
    return "That's {lead} more than the console would have kept without you."
  }

  if lead < 0 {
    return "That's {-lead} fewer than the console would have kept without you."
  }

  "That's just what the console would have kept without you."
}

fn box_note(id: LotId) -> Text {
  box = ArcticBox.of(session.vault.lots[id].ledger) else panic("it's listed as having a box")
  "{box.seeds} seeds, sent in {box.sent}"
}

fn promise(id: LotId) -> Text {
  (grower, last_year) = session.vault.grower_of(id) else panic("it's listed as having a grower")
  "{capitalized(grower.noun)}, to the end of {last_year}"
}

fn epitaph(id: LotId) -> Text {
  year = session.current.year_given_up(id) else return "Slipped away unnoticed"
  "Given up in {year}"
}
