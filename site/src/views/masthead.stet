// The bar along the top, which has the year and the controls that move it on.
import icons { Icon }
import ../pace
import ../rules/game { years_in_post }
import ../rules/vault { first_year }
import ../session

pub view Masthead() {
  live years_done = session.year - first_year

  <header class="masthead">
    <h1><Icon name={icons.sprout}/>"Seeds Aging in the Vault"</h1>
    <div class="calendar">
      <strong class="year">{session.year}</strong>
      <div>
        <small>
          if session.is_over {
            "Your term is over"
          } else {
            "Year {@years_done + 1} of {years_in_post}"
          }
        </small>
        <progress aria-label="Years in the post" max={years_in_post} value={@years_done}></progress>
      </div>
    </div>
    <div class="controls">
      if not session.is_over {
        <button
          class="run"
          data-tip="The console accepts its own plans until a freezer fails"
          on.click={pace.toggle()}
        >
          if pace.is_running {
            <Icon name={icons.pause}/>"Pause"
          } else {
            <Icon name={icons.play}/>"Let it run"
          }
        </button>
        <button class="primary" on.click={pace.step()}>
          "Close the year"<Icon name={icons.arrow_right}/>
        </button>
      }
    </div>
  </header>
}
