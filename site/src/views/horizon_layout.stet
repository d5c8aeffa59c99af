// Where each seed stands on the ground that leads to the edge. There's a column for each year that
// a lot has left, a crowd for those with a long way to go, and a heap at the foot of the cliff.
import ../rules/forecast { Forecast }
import ../wording { far_off }

pub const width = 900.0
pub const height = 196.0
pub const ground = 140.0
pub const edge = 764.0

const column_width = 16.0
const row_height = 12.5

pub data Point { x: F64, y: F64 }

// The middle of the column for lots with this many years left.
pub fn column_x(years: Int) -> F64 { edge - column_width * (F64(years) + 0.5) }

type Pile = column(years: Int) | crowd | heap

fn pile_of(forecast: Forecast) -> Pile {
  years = forecast.years_left.likely
  if forecast.status() == :lost { return :heap }
  if years >= far_off { :crowd } else { :column(max(years, 0)) }
}

// A pile's lower left seed, how many seeds it has to a row, and how tall it may grow.
data Footing { origin: Point, across: Int, room: F64 }

fn footing_of(pile: Pile) -> Footing {
  y = ground - 8.0
  match pile {
    :column(years) => Footing { origin: Point { x: column_x(years), y }, across: 1, room: y - 10.0 }
    :crowd => Footing { origin: Point { x: 14.0, y }, across: 8, room: y - 10.0 }
    :heap => Footing { origin: Point { x: edge + 22.0, y: height - 12.0 }, across: 9, room: 140.0 }
  }
}

// A pile that's too tall for the picture is squeezed, so that no seed is ever out of sight.
pub fn place_seeds(forecasts: [Forecast]) -> List<Point> {
  piles = forecasts.map(pile_of)
  var sizes = Map<Pile, Int>(), placed = Map<Pile, Int>(), points = List<Point>()
  for pile in piles { sizes.get_or_insert(pile, 0) += 1 }
  for pile in piles {
    footing = footing_of(pile)
    rows = sizes.get_or_insert(pile, 0).ceil_div(footing.across)
    spacing = min(row_height, footing.room / F64(rows))
    place = placed.get(pile) else 0
    placed[pile] = place + 1
    points.push(Point {
      x: footing.origin.x + F64(place % footing.across) * row_height,
      y: footing.origin.y - F64(place / footing.across) * spacing,
    })
  }

  points
}
