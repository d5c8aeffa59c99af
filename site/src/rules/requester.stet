// The people who ask the vault for seed, and the funding that their goodwill brings.
import ./catalog { LotId }
import ./field { Plot, plot_count }

// A grower keeps what it's sent going for this many years.
pub const years_grown_on = 20

// A lot is weak, and is shipped double, if this percentage or less would likely sprout.
pub const weak_percent = 49

// `seeds` is what they ask for, and `goodwill` is what a shipment of any size earns.
pub table Requester | noun: Str             | reason: Str                      | seeds: Size | goodwill: Int | is_grower: Bool {
  school            | "a school"            | "for the children's garden"      | 30          | 2             | false
  chef              | "a chef"              | "to revive a forgotten flavor"   | 50          | 3             | false
  university        | "a university"        | "to study a new blight"          | 120         | 5             | false
  breeder           | "a plant breeder"     | "to breed for drier summers"     | 200         | 8             | false
  savers            | "a seed savers' club" | "to share among its members"     | 60          | 2             | true
  farmers           | "a farmers' co-op"    | "to bring it back to the fields" | 150         | 5             | true
}

pub data Request { lot: LotId, from: Requester }

pub const least_plots = 4
pub const goodwill_per_plot = 14

pub fn plots_funded(goodwill: Size) -> Size {
  min(least_plots + goodwill / goodwill_per_plot, plot_count)
}

// The goodwill that it takes to fund a plot, along with all those before it.
pub fn goodwill_for_plot(plot: Plot) -> Int { (plot + 1 - least_plots) * goodwill_per_plot }

// People forget, so a fifth of the vault's goodwill is gone each year.
pub fn next_goodwill(goodwill: Size, answered: [Request]) -> Size {
  goodwill - goodwill.ceil_div(5) + answered.sum(request => request.from.goodwill)
}

test "every 14 points of goodwill fund a plot, until the field is full" {
  expect [0, 13, 14, 83, 84, 200].map(plots_funded) == [4, 4, 5, 9, 10, 10]
}

test "goodwill fades to nothing, unless requests are answered" {
  expect [31, 1, 0].map(goodwill => next_goodwill(goodwill, [])) == [24, 0, 0]
  expect next_goodwill(30, [Request { lot: 0, from: :breeder }, Request { lot: 1, from: :chef }])
    == 35
}
