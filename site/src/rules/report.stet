// What came of one year's plan. It's read out of the ledgers, so it can't disagree with them.
import ./catalog { LotId }
import ./forecast { expected_percent }
import ./game { Game }
import ./ledger { Entry, Trial }
import ./lot { Lot }
import ./nature { Harvest }
import ./requester { Requester }
import ./vault { first_year }

pub data Sowing { lot: LotId, trial: Trial, harvest: Harvest }

pub data Shipment { lot: LotId, seeds: Size, to: Requester }

// Seed that a grower sent back, unasked, when the lot was given up.
pub data Gift { lot: LotId, grower: Requester }

// `expected` is the percentage that the console thought most likely, before it saw the dish.
pub data TestResult { lot: LotId, trial: Trial, expected: Int }

pub fn TestResult.surprise(self) -> Int { @trial.percent() - @expected }

pub data Report {
  year: Int,
  sowings: List<Sowing> = [],
  // The worst surprises come first.
  tests: List<TestResult> = [],
  shipments: List<Shipment> = [],
  sent_back: List<Gift> = [],
  deposits: List<LotId> = [],
  // The lots whose boxes came back from the Arctic.
  returns: List<LotId> = [],
  thawed: List<LotId> = [],
  given_up: List<LotId> = [],
}

// Returns none unless the curator has closed that year.
pub fn Report.of(played: Game, year: Int) -> Report? {
  before = try played.censuses.get(year - first_year)
  after = try played.censuses.get(year - first_year + 1)
  var report = Report { year, given_up: after.lost.filter(id => not before.lost.has(id)) }
  for lot in played.vault.lots { report.read_ledger(lot) }
  report.tests.sort_by(test => test.surprise())
  report
}

pub fn Report.harvests(self) -> Size { @sowings.count(sowing => sowing.harvest is :gathered(_)) }

fn Report.read_ledger(edit self, lot: Lot) {
  for line, entry in lot.ledger {
    if entry.year != @year { continue }
    match entry.event {
      :tested(trial) => {
        expected = expected_percent(lot.crop(), lot.ledger[..line], @year)
        @tests.push(TestResult { lot: lot.id, trial, expected })
      }
      :sown(trial) =>
        @sowings.push(Sowing { lot: lot.id, trial, harvest: harvest_in(lot.ledger, @year) })
      :shipped(seeds, to) => @shipments.push(Shipment { lot: lot.id, seeds, to })
      :stored(_, :grower(grower)) => @sent_back.push(Gift { lot: lot.id, grower })
      :deposited(_) => @deposits.push(lot.id)
      :stored(_, :arctic) => @returns.push(lot.id)
      :thawed(_) => @thawed.push(lot.id)
      :stored(_, _) | :retired(_) | :ruined(_) | :discarded(_) => {}
    }
  }
}

fn harvest_in(entries: [Entry], year: Int) -> Harvest {
  for entry in entries {
    if entry.year != year { continue }
    if entry.event is :stored(seeds, :harvest) { return :gathered(seeds) }
    if entry.event is :ruined(mishap) { return :ruined(mishap) }
  }

  :too_thin
}
