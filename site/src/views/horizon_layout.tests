import ../rules/lot { Lot }

// Untested wheat that was stored in 2000 is likely to be recoverable until 2054.
fn wheat_in(year: Int) -> Forecast { Forecast.of(Lot.collected(0, 2000, 500), year) }

test "a seed is a column from the edge for each year that it has left" {
  points = place_seeds([2044, 2054, 2044, 2060].map(wheat_in))
  expect points.map(point => (point.x, point.y))
    == [(596.0, 132.0), (756.0, 132.0), (596.0, 119.5), (756.0, 119.5)]
}

test "every seed is in the picture, and only the lost are over the edge" {
  year = each(2001, 2030, 2200)
  for point in place_seeds(List.filled(240, wheat_in(year))) {
    expect 6.0 <= point.x <= width - 6.0 and 6.0 <= point.y <= height - 6.0
    expect (point.x > edge) == (year == 2200)
  }
}
