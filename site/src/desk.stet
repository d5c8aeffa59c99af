// What the curator is looking at. None of this is saved.
import ./rules/catalog { LotId }
import ./session

pub table Tab | label: Str {
  plan        | "This year"
  yearbook    | "Yearbook"
  freezers    | "Freezers"
  register    | "Register"
}

pub type Popup = guide | finder | new_vault

pub var popup: Popup? = none
pub var tab = Tab.plan
pub var chosen: LotId? = none

// Until a lot has been chosen, the most urgent one is shown.
pub live inspected: LotId = @chosen else session.by_urgency[0]

// A narrow window has no room for the lot beside the console, so it's shown in a sheet.
pub var is_wide = has_room()

fn has_room() -> Bool { Window.size().0 >= 1100 }

task follow_window {
  loop {
    await Window.wait_for(["resize"])
    @is_wide = has_room()
  }
}

pub fn show(next: Tab) { @tab = next }

pub fn inspect(id: LotId) { @chosen = id }

pub fn put_lot_away() { @chosen = none }

pub fn open(next: Popup) { @popup = next }

pub fn close_popup() { @popup = none }

pub fn tidy() { (@popup, @tab, @chosen) = (none, Tab.plan, none) }
