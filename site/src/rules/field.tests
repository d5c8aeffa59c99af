const wheat = 0
const other_wheat = 1
const cabbage = 75
const other_cabbage = 76
const kale = 90
const beet = 135

fn sowing_of(lot: LotId) -> Planting { Planting { lot, seeds: 100 } }

fn neighbors_of(plot: Plot) -> Text {
  var names = List<Text>()
  for other in 0..plot_count {
    if are_neighbors(plot, other) { names.push(plot_name(other)) }
  }

  names.join(" ")
}

test "a plot's neighbors are those that touch it, even at a corner" {
  expect neighbors_of(0) == "A2 B1 B2"
  expect neighbors_of(5) == "B1 B2 C1 D1 D2"
  expect neighbors_of(9) == "D1 D2 E1"
}

test "kale can't go next to cabbage, but can go a column further off" {
  var field = Field.empty()
  expect field.plant(0, sowing_of(cabbage))
  for plot in 1..=3 { expect not field.plant(plot, sowing_of(kale)) }
  expect field.clash(3, other_cabbage) == cabbage
  expect field.plant(3, sowing_of(beet))
  expect field.plant(4, sowing_of(kale))
}

test "wheat pollinates itself, so two wheats can be neighbors" {
  var field = Field.empty()
  expect field.plant(0, sowing_of(wheat))
  expect field.plant(1, sowing_of(other_wheat))
}

test "a lot can move next door, or take a relative's place" {
  var field = Field.empty()
  expect field.plant(0, sowing_of(cabbage))
  expect field.plant(2, sowing_of(cabbage))
  expect (field.lot_in(0), field.plot_of(cabbage)) == (none, some(2))
  expect field.plant(2, sowing_of(kale))
  expect (field.seeds_wanted(cabbage), field.seeds_wanted(kale)) == (0, 100)
}
