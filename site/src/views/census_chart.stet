// The collection's condition in each year so far, as the console saw it then.
import ../rules/catalog { lot_count }
import ../rules/forecast { Status }
import ../rules/game { years_in_post }
import ../rules/vault { first_year }
import ../session
import ../wording { census_text }

pub view CensusChart() {
  <figure class="census">
    <div
      class="years"
      role="img"
      aria-label="How many lots were secure, fading, critical and lost in each year"
    >
      for i in 0..=years_in_post {
        if session.current.censuses.get(i) is some(counted) {
          <div class="year" data-tip="{first_year + i}: {census_text(counted)}">
            for status in Status.all {
              <i
                data-status={status.name}
                style.height="{(100.0 * F64(counted.count(status)) / F64(lot_count)).round_to(1)}%"
              ></i>
            }
          </div>
        } else {
          <div class="year to-come"></div>
        }
      }
    </div>
    <figcaption>
      for i in 0..=years_in_post by 10 { <span>{first_year + i}</span> }
    </figcaption>
  </figure>
}
