// What came of each year's plan.
import icons { Icon }
import ../desk
import ../rules/catalog { LotId, crop_of, freezer_name, freezer_of, full_name_of }
import ../rules/report { Report, Sowing, TestResult }
import ../rules/vault { first_year }
import ../session
import ../wording { census_text, mishap_text }
import ./census_chart { CensusChart }
import ./chapter { Chapter }
import ./lot_label { LotButton }
import ./petri_dish { PetriDish }

// A test is marked when it's this many percentage points from what was expected.
const surprising = 15

pub view Yearbook() {
  <div class="yearbook" key={session.year}><CensusChart/><Pages/></div>
}

view Pages() {
  var year = session.year - 1

  if Report.of(session.current, @year) is some(found) {
    <header class="row">
      <button
        class="ghost icon"
        aria-label="Earlier year"
        disabled={@year == first_year}
        on.click={@year -= 1}
      >
        <Icon name={icons.chevron_left}/>
      </button>
      <h2>{@year}</h2>
      <button
        class="ghost icon"
        aria-label="Later year"
        disabled={@year == session.year - 1}
        on.click={@year += 1}
      >
        <Icon name={icons.chevron_right}/>
      </button>
      <span class="muted">
        "It began with {census_text(session.current.censuses[found.year - first_year])}."
      </span>
      if found.thawed.first() is some(id) {
        <span class="badge danger">
          "{freezer_name(freezer_of(id))} failed, and {found.thawed.size} lots thawed"
        </span>
      }
    </header>
    <Outcomes found={found} key={@year}/>
  } else {
    <p class="empty">
      "Close your first year, and its harvests and tests will be written up here."
    </p>
  }
}

view Outcomes(found: Report) {
  <Chapter title="Given up" count={found.given_up.size}>
    <ul class="tray given-up">
      for id in found.given_up {
        <li><LotButton id={id}>"Almost surely past recovery"</LotButton></li>
      }
    </ul>
  </Chapter>
  <Chapter title="Sent back" count={found.sent_back.size}>
    <ul class="tray sent-back">
      for gift in found.sent_back key gift.lot {
        <li><LotButton id={gift.lot}>"Saved by {gift.grower.noun}"</LotButton></li>
      }
    </ul>
  </Chapter>
  <Chapter title="Back from the Arctic" count={found.returns.size}>
    <ul class="tray returns">
      for id in found.returns { <li><BoxLine id={id}/></li> }
    </ul>
  </Chapter>
  <Chapter title="Sown" count={found.sowings.size}>
    <ul class="tray sowings">
      for sowing in found.sowings key sowing.lot { <li><SowingLine sowing={sowing}/></li> }
    </ul>
  </Chapter>
  <Chapter title="Tested" count={found.tests.size}>
    <ul class="tray results">
      for tested in found.tests key tested.lot { <li><Result tested={tested}/></li> }
    </ul>
  </Chapter>
  <Chapter title="Shipped" count={found.shipments.size}>
    <ul class="tray shipments">
      for sent in found.shipments key sent.lot {
        <li><LotButton id={sent.lot}>"{sent.seeds} seeds to {sent.to.noun}"</LotButton></li>
      }
    </ul>
  </Chapter>
  <Chapter title="Sent to the Arctic" count={found.deposits.size}>
    <ul class="tray deposits">
      for id in found.deposits { <li><BoxLine id={id}/></li> }
    </ul>
  </Chapter>
  if found == Report { year: found.year } {
    <p class="empty">"Nothing was sown, tested or shipped."</p>
  }
}

view BoxLine(id: LotId) {
  <LotButton id={id}>"A box of {crop_of(id).reserve()} seeds"</LotButton>
}

view SowingLine(sowing: Sowing) {
  <LotButton id={sowing.lot}>
    "{sowing.trial.sprouted} of {sowing.trial.seeds} came up. "
    match sowing.harvest {
      :gathered(seeds) => <span class="success">"{seeds} new seeds."</span>
      :ruined(mishap) => <span class="danger">"{mishap_text(mishap)}."</span>
      :too_thin => <span class="danger">"It needed {crop_of(sowing.lot).least_stand()}."</span>
    }
  </LotButton>
}

view Result(tested: TestResult) {
  <button class="plain result" on.click={desk.inspect(tested.lot)}>
    <PetriDish trial={tested.trial} pattern={tested.lot}/>
    <b>{full_name_of(tested.lot)}</b>
    <small>"{tested.trial.sprouted} of {tested.trial.seeds} sprouted"</small>
    <small
      class.danger={tested.surprise() <= -surprising}
      class.success={tested.surprise() >= surprising}
    >
      "{tested.trial.percent()}%, expected {tested.expected}%"
    </small>
  </button>
}
