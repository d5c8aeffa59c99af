// What the masthead's buttons and the keyboard can do.
import widgets/shortcuts { Command }
import ./desk
import ./pace
import ./session

pub type Action = close_year | run_or_pause | find | new_vault | guide

pub live available: List<Command<Action>> = {
  var list = List<Command<Action>>()
  if not session.is_over {
    list.push(Command { id: :close_year, label: "Close the year", keys: "n" })
    list.push(Command { id: :run_or_pause, label: "Let it run, or pause", keys: "r" })
  }

  list.push(Command { id: :find, label: "Find a variety", keys: "/" })
  list.push(Command { id: :guide, label: "How it works", keys: "?" })
  list
}

pub fn run(chosen: Action) {
  match chosen {
    :close_year => pace.step()
    :run_or_pause => pace.toggle()
    :find => desk.open(:finder)
    :new_vault => desk.open(:new_vault)
    :guide => desk.open(:guide)
  }
}
