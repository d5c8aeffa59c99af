// The field where lots are regrown. It has two rows of plots, which are numbered column by column:
//
//     A1  B1  C1  D1  E1
//     A2  B2  C2  D2  E2
import json { Json }
import ./catalog { LotId, crop_of }

pub const plot_count = 10

pub type Plot = Int where 0 <= it < plot_count

pub fn plot_name(plot: Plot) -> Text { "{["A", "B", "C", "D", "E"][plot / 2]}{plot % 2 + 1}" }

// Plots are neighbors if they touch, even at a corner.
pub fn are_neighbors(a: Plot, b: Plot) -> Bool {
  claim result == is_drawn_touching(a, b)

  a != b and (a / 2 - b / 2).abs() <= 1
}

// This was read off the drawing above, where A1 is 0, A2 is 1, and so on.
spec fn is_drawn_touching(a: Plot, b: Plot) -> Bool {
  match a {
    0 => b is 1 | 2 | 3
    1 => b is 0 | 2 | 3
    2 => b is 0 | 1 | 3 | 4 | 5
    3 => b is 0 | 1 | 2 | 4 | 5
    4 => b is 2 | 3 | 5 | 6 | 7
    5 => b is 2 | 3 | 4 | 6 | 7
    6 => b is 4 | 5 | 7 | 8 | 9
    7 => b is 4 | 5 | 6 | 8 | 9
    8 => b is 6 | 7 | 9
    else => b is 6 | 7 | 8
  }
}

pub fn can_cross(a: LotId, b: LotId) -> Bool { a != b and crop_of(a).crosses_with(crop_of(b)) }

// `seeds` is how many are wanted for a full stand. A lot that has fewer sows what it has.
pub data Planting { lot: LotId, seeds: Size } where seeds <= crop_of(lot).reserve()

// One season's plantings. Whoever fills it in, the console or the curator, no lot is in two plots,
// and lots that can cross are never neighbors.
pub type Field { pub readonly plots: List<Planting?> } where plots.size == plot_count
  claim every a in 0..plot_count {
    every b in 0..plot_count {
      if a != b and @plots[a] is some(one) and @plots[b] is some(other) {
        one.lot != other.lot
          and not (are_neighbors(a, b) and crop_of(one.lot).crosses_with(crop_of(other.lot)))
      }
    }
  }

pub Field is Json

pub fn Field.empty() -> Field {
  claim every planting in result.plots { planting is none }

  Field { plots: List<Planting?>.filled(plot_count, none) }
}

pub fn Field.lot_in(self, plot: Plot) -> LotId? { @plots[plot]?.lot }

pub fn Field.plot_of(self, lot: LotId) -> Plot? {
  claim every plot in 0..plot_count { (@lot_in(plot) == lot) == (result == plot) }

  for plot in 0..plot_count {
    if @lot_in(plot) == lot { return plot }
  }

  none
}

// The seeds that this season's planting wants from a lot, which is 0 if it isn't planted.
pub fn Field.seeds_wanted(self, lot: LotId) -> Size {
  claim result <= crop_of(lot).reserve()
  claim every entry in @plots {
    if entry is some(planting) and planting.lot == lot { result == planting.seeds }
  }

  claim if @plot_of(lot) is none { result == 0 }

  plot = @plot_of(lot) else return 0
  @plots[plot]?.seeds else 0
}

// A lot next to this plot that would cross with the given one.
pub fn Field.clash(self, plot: Plot, lot: LotId) -> LotId? {
  claim (result is none) == every other in 0..plot_count {
    if are_neighbors(plot, other) and @lot_in(other) is some(neighbor) {
      not can_cross(lot, neighbor)
    }
  }

  for other in 0..plot_count {
    if are_neighbors(plot, other)
        and @lot_in(other) is some(neighbor)
        and can_cross(lot, neighbor) {
      return neighbor
    }
  }

  none
}

// Puts a lot in a plot, in place of whatever was there. If it was in another plot, it moves.
// Returns false, and changes nothing, if it would cross with a neighbor.
pub fn Field.plant(edit self, plot: Plot, planting: Planting) -> Bool {
  claim result == (old @clash(plot, planting.lot) is none)
  claim if result { @plots[plot] == planting } else { identical(self, old self) }
  claim every other in 0..plot_count {
    if other != plot {
      has_moved = result and (old self).lot_in(other) == planting.lot
      @plots[other] == if has_moved { none } else { (old @plots)[other] }
    }
  }

  if @clash(plot, planting.lot) is not none { return false }
  if @plot_of(planting.lot) is some(earlier) { @plots[earlier] = none }
  @plots[plot] = planting
  true
}

pub fn Field.clear(edit self, plot: Plot) { @plots[plot] = none }
