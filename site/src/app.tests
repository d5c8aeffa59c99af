import test_tabs { css, open_tab, role, wait }
import ./helpers {
  accepted_until, bere, january_king, open_game, open_vault, pick, red_fife, seed_of, text_at,
  year_shown,
}

with test_tabs

test "closing a year moves the calendar on, and a reload keeps it" {
  tab = open_tab("/")
  expect tab.texts(css(".calendar")) == ["2030 Year 1 of 50"]
  tab.click("Close the year")
  tab.reload()
  expect tab.texts(css(".calendar")) == ["2031 Year 2 of 50"]
}

test "the README's term in vault 1 goes as it says" {
  set_time_limit(3m)
  tab = open_tab("/")
  expect tab.texts(css(".year-plan .count"))
    == ["7 of 7 plots", "3 of 4 requests", "18 of 18 dishes", "5 of 5 deposits, 0 recalls"]

  tab.press("/")
  pick(tab, "walla")
  expect tab.texts(css(".lot-sheet :is(h2, .figure, .stock h3, .regrow small)"))
    == ["Walla Walla", "23%", "2 years left", "985 seeds", "320 seeds in A2"]

  tab.click("Ship Chak-hao rice")
  expect tab.has_text(role(:dialog), "That leaves 36 seeds of Chak-hao rice, short of the 160")
  for control in ["Use the reserve", "Close the year"] { tab.click(control) }
  expect text_at(tab, ".briefing").starts_with("In 2030: 7 of 7 sowings gave new seed.")
  expect text_at(tab, ".stock h3") == "724 seeds"

  tab.set_frame_rate(1)
  for stop in [2037, 2045, 2048, 2056, 2065, 2076, 2080] {
    tab.click("Let it run")
    wait(15s)
    expect year_shown(tab) == "{stop}"
    if stop == 2037 { expect text_at(tab, ".alarm h3") == "Freezer 1 has failed" }
  }

  expect tab.texts(css(".scores dd")) == ["195", "203", "24"]
}

test "the tally counts the seeds that are drawn" {
  tab = open_tab("/")
  drawn = ["secure", "fading", "critical", "lost"].map(
    status => tab.count(css(".seed[data-status={status}]"))
  )
  expect tab.texts(css(".tally dd")) == drawn.map(count => "{count}")
  expect drawn.sum() == 240
}

test "the hand-made vault's seeds stand where their years put them" {
  tab = open_vault()
  expect text_at(tab, ".tally") == "Secure 236 Fading 2 Critical 1 Lost 1"

  // The edge is at 764, and a year is 16 wide.
  places = [
    (red_fife, "(692px, 132px)"),
    (january_king, "(564px, 132px)"),
    (bere, "(786px, 184px)"),
  ]
  for (id, place) in places {
    expect (tab.attribute(seed_of(id), "style") else "").contains(place)
  }

  expect tab.count(css(".seed.seen")) == 1
}

test "every tab fits a phone" {
  set_time_limit(2m)
  tab = open_game(accepted_until(1, each(2037, 2080)), width: 360)
  for name in ["Yearbook", "Freezers", "Register", "This year"] {
    tab.click(name)
    expect not tab.overflows_horizontally(css("html"))
  }
}

// A seed's tooltip is also a jar's, a dot's is a line in the ledger, and a grower's is in the
// guide.
const repeated_tips = ".seed, .decline circle, .wish .grower"

test "whatever a tooltip tells the pointer, the keyboard can find out" {
  set_time_limit(2m)
  tab = open_game(accepted_until(1, 2037))
  for name in ["This year", "Freezers", "Register", "Yearbook"] {
    tab.click(name)
    expect tab.count(css("[data-tip]:not(button, {repeated_tips}, .census .year)")) == 0
  }

  // The last bar is this year's, which the tally gives. The yearbook has each of the others.
  for bar in reverse 1..=7 {
    tip = tab.attribute(css(".census .year:nth-child({bar})"), "data-tip") else ""
    counts = tip.strip_prefix("{text_at(tab, ".yearbook h2")}: ") else panic("it's another year's")
    expect tab.has_text(css(".yearbook"), counts)
    if bar > 1 { tab.press_in("Earlier year", "enter") }
  }
}

test "random use never breaks the page" {
  set_time_limit(3m)
  open_tab("/").run_random_steps(60)
}
