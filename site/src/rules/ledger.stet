// The lines of a lot's ledger, which records every seed that comes in or goes out.
import ./requester { Requester }

// Some seeds that were given the chance to sprout, in a dish or in a plot.
pub data Trial { seeds: Size, sprouted: Size } where sprouted <= seeds and seeds >= 1

pub fn Trial.percent(self) -> Int { (@sprouted * 100 + @seeds / 2) / @seeds }

pub type Source = collection | harvest | grower(Requester) | arctic

pub type Mishap = hail | blight | drought | voles

pub type Event =
  | stored(seeds: Size, source: Source)
  | tested(Trial)
  | sown(Trial)
  | shipped(seeds: Size, to: Requester)
  // What was left of the old seed when fresh seed or a box took its place.
  | retired(seeds: Size)
  // A freezer failure aged the seed by this many years.
  | thawed(years: Size)
  | ruined(Mishap)
  // A box was sent to the Arctic.
  | deposited(seeds: Size)
  // The box that was there was thrown away, to make room for a new one.
  | discarded(seeds: Size)

pub data Entry { year: Int, event: Event }

// The seeds that went into a test, a planting, a shipment or a deposit.
pub fn Entry.used(self) -> Size {
  match @event {
    :tested(trial) | :sown(trial) => trial.seeds
    :shipped(seeds, _) | :deposited(seeds) => seeds
    :stored(_, _) | :retired(_) | :thawed(_) | :ruined(_) | :discarded(_) => 0
  }
}

// What this line adds to the count of seeds, which is negative if it takes some away.
pub fn Entry.change(self) -> Int {
  // The lots' claims add up lines by this and by `used`, so both are pinned down here.
  claim (result, @used()) == match @event {
    :tested(trial) | :sown(trial) => (-trial.seeds, trial.seeds)
    :shipped(seeds, _) | :deposited(seeds) => (-seeds, seeds)
    :stored(seeds, _) => (seeds, 0)
    :retired(seeds) => (-seeds, 0)
    :thawed(_) | :ruined(_) | :discarded(_) => (0, 0)
  }

  match @event {
    :stored(seeds, _) => seeds
    :retired(seeds) => -seeds
    else => -@used()
  }
}

// What this line adds to the seeds that are in the Arctic.
pub fn Entry.arctic_change(self) -> Int {
  match @event {
    :deposited(seeds) => seeds
    :discarded(seeds) | :stored(seeds, :arctic) => -seeds
    else => 0
  }
}

// Whether any box that this line moves has just this many seeds.
pub fn Entry.fits_box(self, reserve: Int) -> Bool {
  match @event {
    :deposited(seeds) | :discarded(seeds) | :stored(seeds, :arctic) => seeds == reserve
    else => true
  }
}

pub type Destination = dish | plot | requester(Requester) | arctic

// What claims read in a line: when seeds were used, how many, and where they went.
pub spec data Withdrawal { year: Int, seeds: Int, to: Destination }

// A line records one withdrawal, or none.
pub spec fn Entry.withdrawals(self) -> [Withdrawal] {
  match @event {
    :tested(trial) => [Withdrawal { year: @year, seeds: trial.seeds, to: :dish }]
    :sown(trial) => [Withdrawal { year: @year, seeds: trial.seeds, to: :plot }]
    :shipped(seeds, to) => [Withdrawal { year: @year, seeds, to: :requester(to) }]
    :deposited(seeds) => [Withdrawal { year: @year, seeds, to: :arctic }]
    :stored(_, _) | :retired(_) | :thawed(_) | :ruined(_) | :discarded(_) => []
  }
}

// A line records the plants that came up in one plot, or in none.
pub spec fn Entry.stands(self) -> [Size] {
  if @event is :sown(trial) { [trial.sprouted] } else { [] }
}
