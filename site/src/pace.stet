// What may spend a year, and what stops a run. A closed year is final, so none may go by accident.
//
// Every shortcut comes in by `press`, and every click on the top bar by `click`. Those are the only
// ways to close a year or start a run, and the claims in app.stet hold the whole page to `is_busy`.
import widgets/shortcuts
import ./commands { Action }
import ./desk
import ./session

const time_per_year = 1100ms

pub var is_running = false

var listener = shortcuts.Listener()

// A key that's held down counts once, or it would spend a decade.
pub fn press(key: KeyEvent) {
  if not key.repeat and @listener.press(key, commands.available) is some(chosen) { obey(chosen) }
}

// What the latest burst of clicks did.
var burst: Action? = none

// Only the first click of a burst can spend a year. After Close the year the rest do nothing, even
// if the new year has moved another button under the pointer. A key's press has a count of 0.
pub fn click(chosen: Action, count: Int) {
  if count > 1 and (spends_a_year(chosen) or @burst == :close_year) { return }
  @burst = chosen
  obey(chosen)
}

// A run closes its first year as it starts.
fn spends_a_year(chosen: Action) -> Bool {
  chosen == :close_year or (chosen == :run_or_pause and not @is_running)
}

fn obey(chosen: Action) {
  match chosen {
    :close_year => {
      @is_running = false
      close_year()
    }
    :run_or_pause => @is_running = not @is_running
    :find => desk.open(:finder)
    :new_vault => desk.open(:new_vault)
    :guide => desk.open(:guide)
  }
}

// Any click in the year's plan, or among a lot's orders, stops a run, so that the plan holds still
// while it's being revised.
pub fn pause_for_revision() { @is_running = false }

// The console runs the vault, and accepts its own proposals, until something needs the curator.
task run_years {
  run while @is_running

  loop {
    if not close_year() or needs_curator() { break }
    await sleep(time_per_year)

    // Nobody would want to come back to a hidden tab and find that decades had gone.
    if needs_curator() or not Window.is_visible() { break }
  }

  @is_running = false
}

// Being busy for even a moment between two years pauses the run, and only the curator starts it
// again. This looks at every frame, since a list can open with no event that reaches the window,
// and with no change that `Window.wait_for_match` would notice.
task give_way {
  run while @is_running

  while not is_busy() { _ = await Window.next_frame() }
  @is_running = false
}

fn needs_curator() -> Bool { session.is_over or session.outage is not none }

// The curator is busy while a list, a dialog or a sheet is open, or a field that takes typing has
// the focus. Toasts and tooltips are manual popovers, and don't count.
const signs_of_work =
  "dialog[open], :popover-open:not([popover=manual]), :is(input:not([type=checkbox]), select):focus"

// The browser is asked, since the register keeps the state of its lists and fields to itself.
fn is_busy() -> Bool { not Window.find(signs_of_work, "id").is_empty() }

// Returns false if the curator is busy, or if the tab had fallen behind and has only caught up.
fn close_year() -> ignorable Bool {
  // A key that's pressed under a list or a dialog is meant for that, even if the focus has strayed
  // to a button. A click shuts a list, or leaves a field, before it arrives.
  if is_busy() { return false }
  is_closed = session.close_year()
  if needs_curator() {
    desk.show(:plan)
    Window.scroll_into_view("horizon")
  }

  is_closed
}
