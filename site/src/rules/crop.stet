// The crops that the vault holds, and which of them can cross-pollinate.

// The species whose pollen travels, by wind or by insect. Some are grown as more than one crop.
pub type Species =
  | zea_mays
  | brassica_oleracea
  | beta_vulgaris
  | cucurbita_pepo
  | allium_cepa
  | daucus_carota

pub type Pollination = itself | open(Species)

// `typical_life` is the number of years in the cold after which half of a typical lot is dead.
pub table Crop | label: Str | noun: Str | typical_life: Int | pollination: Pollination {
  wheat        | "Wheat"    | "wheat"   | 34                | :itself
  barley       | "Barley"   | "barley"  | 38                | :itself
  maize        | "Maize"    | "maize"   | 26                | :open(:zea_mays)
  lettuce      | "Lettuce"  | "lettuce" | 14                | :itself
  bean         | "Bean"     | "bean"    | 32                | :itself
  cabbage      | "Cabbage"  | "cabbage" | 20                | :open(:brassica_oleracea)
  kale         | "Kale"     | "kale"    | 22                | :open(:brassica_oleracea)
  rice         | "Rice"     | "rice"    | 28                | :itself
  pea          | "Pea"      | "pea"     | 44                | :itself
  beet         | "Beet"     | "beet"    | 28                | :open(:beta_vulgaris)
  chard        | "Chard"    | "chard"   | 28                | :open(:beta_vulgaris)
  onion        | "Onion"    | "onion"   | 13                | :open(:allium_cepa)
  tomato       | "Tomato"   | "tomato"  | 40                | :itself
  pumpkin      | "Pumpkin"  | "pumpkin" | 24                | :open(:cucurbita_pepo)
  squash       | "Squash"   | "squash"  | 24                | :open(:cucurbita_pepo)
  carrot       | "Carrot"   | "carrot"  | 17                | :open(:daucus_carota)
}

// Whether two different varieties of these crops would cross, if they flowered side by side.
pub fn Crop.crosses_with(self, other: Crop) -> Bool {
  // This is the list in a seed saver's handbook, which checks the table above.
  claim result == match self {
    :maize | :onion | :carrot => other == self
    :cabbage | :kale => other is :cabbage | :kale
    :beet | :chard => other is :beet | :chard
    :pumpkin | :squash => other is :pumpkin | :squash
    :wheat | :barley | :lettuce | :bean | :rice | :pea | :tomato => false
  }

  @pollination != :itself and @pollination == other.pollination
}

pub fn Crop.relatives(self) -> List<Crop> { Crop.all.filter(other => @crosses_with(other)) }

// The plants that a plot aims for. An open-pollinated crop needs more, or it becomes inbred.
pub fn Crop.full_stand(self) -> Int {
  if @pollination == :itself { 40 } else { 80 }
}

// With fewer plants than this, what's harvested is no longer the variety that was sown.
pub fn Crop.least_stand(self) -> Int {
  claim result == if @pollination is :open(_) { 40 } else { 20 }

  @full_stand() / 2
}

// The seeds that are kept back for regrowing. It's as many as a plot has room for, and gives a full
// stand even if only one in four sprouts.
pub fn Crop.reserve(self) -> Int {
  // Every claim about a reserve takes its size from here.
  claim result == if @pollination is :open(_) { 320 } else { 160 }

  @full_stand() * 4
}

// The seeds to sow for a full stand, if this percentage of them will sprout.
pub fn Crop.sowing(self, percent: Int) -> Int {
  // However poor the estimate, the reserve is enough for the sowing.
  claim @full_stand() <= result <= @reserve()
  claim if 25 <= percent <= 100 { result * percent >= @full_stand() * 100 }

  (@full_stand() * 100).ceil_div(percent.clamp(25, 100))
}

test "crops cross just where a seed saver's handbook says that they do" {
  groups: List<List<Crop>> = [
    [:maize],
    [:cabbage, :kale],
    [:beet, :chard],
    [:pumpkin, :squash],
    [:onion],
    [:carrot],
  ]
  for a in Crop.all {
    for b in Crop.all {
      expect a.crosses_with(b) == groups.any(group => group.has(a) and group.has(b))
    }
  }
}

test "weaker seed is sown more thickly, up to the reserve" {
  expect [100, 80, 30, 25, 3].map(percent => Crop.wheat.sowing(percent)) == [40, 50, 134, 160, 160]
  expect Crop.kale.sowing(50) == 160
}
