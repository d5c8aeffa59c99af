// The bar along the top, which has the year and the controls that move it on.
import icons { Icon }
import ../commands
import ../pace
import ../rules/game { years_in_post }
import ../rules/vault { first_year }
import ../session

pub view Masthead() {
  live years_done = session.year - first_year

  <header class="masthead">
    <h1><Icon name={icons.sprout}/>"Seeds Aging in the Vault"</h1>
    <div class="tools">
      <Tool label="Find a variety" icon={icons.search} does={:find}/>
      <Tool label="How it works" icon={icons.circle_help} does={:guide}/>
      <Tool label="New vault" icon={icons.rotate_ccw} does={:new_vault}/>
    </div>
    <div class="calendar">
      <strong class="year">{session.year}</strong>
      <div>
        <small>
          if session.is_over {
            "Your term is over"
          } else {
            "Year {@years_done + 1} of {years_in_post}"
          }
        </small>
        <progress aria-label="Years in the post" max={years_in_post} value={@years_done}></progress>
      </div>
    </div>
    <div class="controls">
      if session.is_over {
        <button class="primary" on.click={pace.click(:new_vault, event.click_count)}>
          "Try another vault"
        </button>
      } else {
        <button
          class="run"
          data-tip="The console accepts its own plans until a freezer fails"
          on.click={pace.click(:run_or_pause, event.click_count)}
        >
          if pace.is_running {
            <Icon name={icons.pause}/>"Pause"
          } else {
            <Icon name={icons.play}/>"Let it run"
          }
        </button>
        <button class="primary" on.click={pace.click(:close_year, event.click_count)}>
          "Close the year"<Icon name={icons.arrow_right}/>
        </button>
      }
    </div>
  </header>
}

view Tool(label: Str, icon: icons.Drawing, does: commands.Action) {
  <button
    class="ghost icon"
    aria-label={label}
    data-tip={label}
    on.click={pace.click(does, event.click_count)}
  >
    <Icon name={icon}/>
  </button>
}
