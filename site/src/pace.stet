// Moving time on, a year at a time or by itself.
import ./desk
import ./session

const time_per_year = 1100ms

pub var is_running = false

// The console runs the vault, and accepts its own proposals, until something needs the curator.
task run_years {
  run while @is_running

  loop {
    if not close_year() or needs_curator() { break }
    await sleep(time_per_year)

    // Nobody would want to come back to a hidden tab and find that decades had gone.
    if needs_curator() or not Window.is_visible() { break }
  }

  @is_running = false
}

// Even a glance between two years pauses the run, and only the curator starts it again.
task give_way {
  run while @is_running

  await desk.wait_until_busy()
  pause()
}

fn needs_curator() -> Bool { session.is_over or session.outage is not none }

// Returns false if the curator is busy, or if the tab had fallen behind and has only caught up.
fn close_year() -> ignorable Bool {
  // A key that's pressed under a list or a dialog is meant for that, even if the focus has strayed
  // to a button. A click shuts a list, or leaves a field, before it arrives.
  if desk.is_busy() { return false }
  is_closed = session.close_year()
  if needs_curator() {
    desk.show(:plan)
    Window.scroll_into_view("horizon")
  }

  is_closed
}

pub fn step() {
  pause()
  close_year()
}

pub fn toggle() { @is_running = not @is_running }

pub fn pause() { @is_running = false }
