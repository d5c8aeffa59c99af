// The lines of a lot's ledger, which records every seed that comes in or goes out.
import ./requester { Requester }

// Some seeds that were given the chance to sprout, in a dish or in a plot.
pub data Trial { seeds: Size, sprouted: Size } where sprouted <= seeds and seeds >= 1

pub fn Trial.percent(self) -> Int { (@sprouted * 100 + @seeds / 2) / @seeds }

pub type Source = collection | harvest | grower(Requester)

pub type Mishap = hail | blight | drought | voles

pub type Event =
  | stored(seeds: Size, source: Source)
  | tested(Trial)
  | sown(Trial)
  | shipped(seeds: Size, to: Requester)
  // What was left of the old seed when fresh seed took its place.
  | retired(seeds: Size)
  // A freezer failure aged the seed by this many years.
  | thawed(years: Size)
  | ruined(Mishap)

pub data Entry { year: Int, event: Event }

// The seeds that went into a test, a planting or a shipment.
pub fn Entry.used(self) -> Size {
  match @event {
    :tested(trial) | :sown(trial) => trial.seeds
    :shipped(seeds, _) => seeds
    :stored(_, _) | :retired(_) | :thawed(_) | :ruined(_) => 0
  }
}

// What this line adds to the count of seeds, which is negative if it takes some away.
pub fn Entry.change(self) -> Int {
  match @event {
    :stored(seeds, _) => seeds
    :retired(seeds) => -seeds
    else => -@used()
  }
}
