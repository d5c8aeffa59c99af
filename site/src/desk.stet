// What the curator is looking at. None of this is saved.
import ./rules/catalog { LotId }
import ./session

pub table Tab | label: Str {
  plan        | "This year"
  yearbook    | "Yearbook"
  freezers    | "Freezers"
  register    | "Register"
}

pub type Popup = guide | finder | new_vault

pub var popup: Popup? = none
pub var tab = Tab.plan
pub var chosen: LotId? = none

// Until a lot has been chosen, the most urgent one is shown.
pub live inspected: LotId = @chosen else session.by_urgency[0]

// A narrow window has no room for the lot beside the console, so it's shown in a sheet.
pub var is_wide = has_room()

fn has_room() -> Bool { Window.size().0 >= 1100 }

task follow_window {
  loop {
    await Window.wait_for(["resize"])
    @is_wide = has_room()
  }
}

// The curator is busy while a list, a dialog or a sheet is open, or a field that takes typing has
// the focus. Toasts and tooltips are manual popovers, and don't count.
const signs_of_work =
  "dialog[open], :popover-open:not([popover=manual]), :is(input:not([type=checkbox]), select):focus"

// The browser is asked, since the register keeps the state of its lists and fields to itself.
pub fn is_busy() -> Bool { not Window.find(signs_of_work, "id").is_empty() }

// It looks at every frame, since a list can open with no event that reaches the window, and with no
// change that `Window.wait_for_match` would notice.
pub fn wait_until_busy() {
  while not is_busy() { _ = await Window.next_frame() }
}

pub fn show(next: Tab) { @tab = next }

pub fn inspect(id: LotId) { @chosen = id }

pub fn put_lot_away() { @chosen = none }

pub fn open(next: Popup) { @popup = next }

pub fn close_popup() { @popup = none }

pub fn tidy() { (@popup, @tab, @chosen) = (none, Tab.plan, none) }
