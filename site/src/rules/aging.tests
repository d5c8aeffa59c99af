test "germination starts at 96%, and is half by the end of a batch's life" {
  expect [0, 10, 20, 30, 40].map(age => to_percent(germination(20.0, age))) == [96, 83, 50, 17, 4]
}

test "the point of no recovery rises once the reserve has been cut into" {
  expect [900, 160, 80, 20, 0].map(seeds => recovery_line(:wheat, seeds))
    == [0.125, 0.125, 0.25, 1.0, 1.0]
}

test "an open-pollinated crop reaches each point with twice the seeds" {
  expect [900, 320, 160, 40, 30].map(seeds => recovery_line(:kale, seeds))
    == [0.125, 0.125, 0.25, 1.0, 1.0]
}

test "the years that are left end where the curve meets the line" (life: u8, age: u8, seeds: u8) {
  (line, years) = (recovery_line(:wheat, seeds), F64(life) + 1.5)
  left = years_above(line, years, age)
  if left >= 0 { expect germination(years, age + left) >= line }
  expect germination(years, age + left + 1) < line
}

test "a batch starts over at a harvest, and a thaw ages it from the next year" {
  batch = Batch.of([
    Entry { year: 2000, event: :stored(300, :collection) },
    Entry { year: 2005, event: :thawed(9) },
    Entry { year: 2010, event: :sown(Trial { seeds: 50, sprouted: 40 }) },
    Entry { year: 2010, event: :stored(500, :harvest) },
    Entry { year: 2014, event: :thawed(6) },
  ])
  expect (batch.generation, batch.observations.size) == (2, 0)
  expect [2011, 2014, 2015].map(year => batch.age_in(year)) == [1, 4, 11]
}

test "a box ages a year in four, rounded up, from its age before that year's thaw" {
  box = ArcticBox.of([
    Entry { year: 2000, event: :stored(500, :collection) },
    Entry { year: 2005, event: :thawed(9) },
    Entry { year: 2010, event: :deposited(160) },
    Entry { year: 2010, event: :thawed(6) },
    Entry { year: 2012, event: :thawed(7) },
  ]) else panic("it was deposited")
  expect [2010, 2011, 2014, 2015, 2050].map(year => box.at_home(year).age_in(year))
    == [19, 20, 20, 21, 29]
}
