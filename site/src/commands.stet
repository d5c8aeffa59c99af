// What the masthead's buttons and the keyboard can ask for. pace.stet decides whether it's done.
import widgets/shortcuts { Command }
import ./session

pub type Action = close_year | run_or_pause | find | new_vault | guide

pub live available: List<Command<Action>> = {
  var list = List<Command<Action>>()
  if not session.is_over {
    list.push(Command { id: :close_year, label: "Close the year", keys: "n" })
    list.push(Command { id: :run_or_pause, label: "Let it run, or pause", keys: "r" })
  }

  list.push(Command { id: :find, label: "Find a variety", keys: "/" })
  list.push(Command { id: :guide, label: "How it works", keys: "?" })
  list
}
