// The end of the curator's term, when an audit finds out how every lot really is.
import ../rules/catalog { LotId, lot_count }
import ../rules/game { kept_by_console, kept_by_nobody }
import ../session
import ../wording { box_text, capitalized }
import ./census_chart { CensusChart }
import ./chapter { Chapter }
import ./lot_label { LotButton }

// Playing the term over again takes a moment, so it's done once, and not at each visit to the tab.
live finished_vault: Int? = if session.is_over { session.current.luck.number } else { none }
live by_console = @finished_vault.map(kept_by_console) else 0
live by_nobody = @finished_vault.map(kept_by_nobody) else 0

pub view Handover() {
  live gone = session.current.truly_lost()
  live in_arctic = session.current.safe_in_arctic()
  live with_growers = session.current.only_with_growers()
  live kept = lot_count - @gone.size

  <div class="handover">
    <header>
      <h2>"You hand on " <b>{@kept}</b> " of {lot_count} varieties"</h2>
      <p>
        "{verdict(@kept - @by_console)} An audit has found how every lot really aged, so open any of them to see."
      </p>
    </header>
    <dl class="scores">
      <Score label="You" kept={@kept} is_yours={true}/>
      <Score label="The console alone" kept={@by_console}/>
      <Score label="A locked door" kept={@by_nobody}/>
    </dl>
    <CensusChart/>
    <Chapter title="Safe in the Arctic" count={@in_arctic.size}>
      <ul class="tray in-arctic">
        for id in @in_arctic { <li><LotButton id={id}>{box_note(id)}</LotButton></li> }
      </ul>
    </Chapter>
    <Chapter title="Alive only with a grower" count={@with_growers.size}>
      <ul class="tray with-grower">
        for id in @with_growers { <li><LotButton id={id}>{promise(id)}</LotButton></li> }
      </ul>
    </Chapter>
    <Chapter title="Past recovery" count={@gone.size}>
      view note() {
        <p>"The console's own count was {session.census.lost.size}."</p>
      }
      <ul class="tray gone">
        for id in @gone { <li><LotButton id={id}>{epitaph(id)}</LotButton></li> }
      </ul>
    </Chapter>
  </div>
}

view Score(label: Str, kept: Int, is_yours: Bool = false) {
  <div class.yours={is_yours}>
    <dt>{label}</dt>
    <dd><i style.width="{kept * 90 / lot_count}%"></i>{kept}</dd>
  </div>
}

fn verdict(lead: Int) -> Text {
  if lead > 0 {
    return "That's {lead} more than the console would have kept without you."
  }

  if lead < 0 {
    return "That's {-lead} fewer than the console would have kept without you."
  }

  "That's just what the console would have kept without you."
}

fn box_note(id: LotId) -> Text {
  box_text(session.vault.box_of(id) else panic("it's listed as having a box"))
}

fn promise(id: LotId) -> Text {
  (grower, last_year) = session.vault.grower_of(id) else panic("it's listed as having a grower")
  "{capitalized(grower.noun)}, to the end of {last_year}"
}

fn epitaph(id: LotId) -> Text {
  year = session.current.year_given_up(id) else return "Slipped away unnoticed"
  "Given up in {year}"
}
