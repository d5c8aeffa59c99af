// A few words above the plan: a welcome in the first year, and then the news of the year before.
import ../desk
import ../rules/catalog { full_name_of, lot_count }
import ../rules/game { last_year }
import ../rules/report { Report }
import ../session

pub view Briefing() {
  <p class="briefing" role="status">
    if Report.of(session.current, session.year - 1) is some(found) {
      <b>"In {found.year}: "</b>
      "{harvest_news(found)} "
      if not found.given_up.is_empty() {
        <span class="danger">"Given up: {found.given_up.map(full_name_of).join(", ")}. "</span>
      }
      for gift in found.sent_back key gift.lot {
        <span class="success">"{full_name_of(gift.lot)} came back from {gift.grower.noun}. "</span>
      }
      <button class="link" on.click={desk.show(:yearbook)}>"See the results"</button>
    } else {
      <b>"Keep {lot_count} varieties alive until {last_year}. "</b>
      "Revise the console's plan as you like, and then close the year. "
      <button class="link" on.click={desk.open(:guide)}>"Read the guide"</button>
    }
  </p>
}

fn harvest_news(found: Report) -> Text {
  if found.sowings.is_empty() { return "nothing was sown." }
  "{found.harvests()} of {found.sowings.size.with_noun("sowing", "sowings")} gave new seed."
}
