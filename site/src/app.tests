import test_tabs { css, open_tab }

with test_tabs

test "closing a year moves the calendar on, and a reload keeps it" {
  tab = open_tab("/")
  expect tab.texts(css(".calendar")) == ["2030 Year 1 of 50"]
  tab.click("Close the year")
  tab.reload()
  expect tab.texts(css(".calendar")) == ["2031 Year 2 of 50"]
}

test "the tally counts the seeds that are drawn" {
  tab = open_tab("/")
  drawn = ["secure", "fading", "critical", "lost"].map(
    status => tab.count(css(".seed[data-status={status}]"))
  )
  expect tab.texts(css(".tally dd")) == drawn.map(count => "{count}")
  expect drawn.sum() == 240
}
