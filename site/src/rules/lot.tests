const to_school = Purpose.shipping(:school)

// Wheat's reserve is 160 seeds.
fn wheat(seeds: Size) -> Lot { Lot.collected(0, 2020, seeds) }

test "the console can have the last spare seed, but not one more" {
  var lot = wheat(240)
  expect lot.propose(:testing, 50)
  expect not lot.propose(to_school, 31)
  expect lot.propose(to_school, 30)
  expect (lot.spare(), lot.sowing(160)) == (0, 160)
}

test "the console gives way when the curator cuts into the reserve" {
  var lot = wheat(240)
  expect lot.propose(:testing, 50)
  expect lot.order(to_school, 30)
  expect lot.set_aside() == 80
  expect lot.order(to_school, 31)
  expect (lot.set_aside(), lot.order_for(:testing)) == (31, none)
}

test "the curator can have every seed, but not one more" {
  var lot = wheat(100)
  expect lot.order(:testing, 70)
  expect not lot.order(to_school, 31)
  expect lot.order(to_school, 30)
  expect lot.sowing(40) == 0
}

test "tests, shipments and plantings are subtracted and written down" {
  var lot = wheat(400)
  expect lot.propose(:testing, 50) and lot.propose(to_school, 30)
  expect lot.carry_out(2030, 90, seeds => seeds / 2) == 45
  expect lot.seeds == 230
  expect lot.ledger[1..].map(entry => entry.event) == [
    :tested(Trial { seeds: 50, sprouted: 25 }),
    :shipped(30, :school),
    :sown(Trial { seeds: 90, sprouted: 45 }),
  ]
}

test "a planting sows what's left, when that's less than it wants" {
  var lot = wheat(100)
  expect lot.order(:testing, 20)
  expect lot.carry_out(2030, 160, seeds => seeds) == 80
  expect lot.seeds == 0
}

test "a harvest retires the old seed" {
  var lot = wheat(70)
  lot.restock(2031, 500, :harvest)
  expect lot.ledger.map(Entry.change) == [70, -70, 500]
  expect lot.seeds == 500
}

test "a deposit is subtracted and written down, and a new box replaces the old" {
  var lot = wheat(400)
  for year in [2030, 2031] {
    expect lot.order(:depositing, 160)
    _ = lot.carry_out(year, 0, _ => 0)
    expect lot.boxed() == 160
  }

  expect lot.seeds == 80
  expect lot.ledger[1..].map(entry => entry.event)
    == [:deposited(160), :discarded(160), :deposited(160)]
}
