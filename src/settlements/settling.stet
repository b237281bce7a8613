// The steps of a settlement, in order. It takes every unsettled receipt for its month or an earlier
// one, apart from the fees that it leaves waiting, and reworks every month that has been reopened.
import error
import json { Json }
import time { YearMonth }
import server/db { Tx }
import ../access { Treasurer }
import ../money { BasisPoints }
import ../paying { MonthEntry, draw_up }
import ../reckoning { reckon }
import ../reworking { differences }
import ../sharing { Entry }
import ../time_zones { earliest_month }
import ../withholding { withhold }
import ./loading
import ./saving { Outcome, Rework, Settlement, save }

// `unused_fees` has the ids of the fees whose clients, the treasurer knows, used nothing.
pub data NewSettlement is Json {
  month: YearMonth,
  commission_basis_points: BasisPoints,
  unused_fees: List<Int> = [],
}

pub fn settle(treasurer: Treasurer, edit tx: Tx, new: NewSettlement) -> Settlement {
  check_can_settle(treasurer, edit tx, new.month)

  // Divide the receipts among pictures, and find each photographer's part of each match.
  receipts = loading.due_receipts(treasurer, edit tx, new.month, Set.of(new.unused_fees))
  members = loading.members(treasurer, edit tx, receipts)
  reckoning = reckon(receipts, members, new.commission_basis_points)

  // Do that again for each reopened month, and add the differences.
  reworks = loading.reopened(treasurer, edit tx).map(terms => rework(treasurer, edit tx, terms))
  entries = of_month(new.month, reckoning.entries)
    + reworks.flat_map(done => of_month(done.month, done.differences.entries))

  // Set each part against its match's advances, and each payout against any overpayment.
  standings = loading.standings(treasurer, edit tx, entries.map(counted => counted.entry))
  lines = draw_up(new.month, entries, standings)
  transfers = withhold(lines, loading.overpaid(treasurer, edit tx))

  // Add up the totals, and save it all.
  settled = receipts.filter(receipt => not receipt.is_left_waiting())
  settlement = Settlement {
    month: new.month,
    commission_basis_points: new.commission_basis_points,
    receipts_cents: settled.sum(receipt => Int(receipt.cents)),
    payout_cents: lines.sum(line => line.payout_cents),
    recovered_cents: lines.sum(line => line.recovered_cents),
    commission_cents: lines.sum(line => line.entry.commission_cents),
    unused_cents: reckoning.unused_cents + reworks.sum(done => done.differences.unused_cents),
    waiting_cents: reckoning.waiting_cents,
    reworked: reworks.map(done => done.month),
  }

  save(treasurer, edit tx, Outcome {
    settlement,
    unused_fees: new.unused_fees,
    receipt_ids: settled.map(receipt => receipt.id),
    allocations: reckoning.allocations,
    reworks,
    entries,
    lines,
    transfers,
  })

  settlement
}

fn check_can_settle(treasurer: Treasurer, edit tx: Tx, month: YearMonth) {
  if month >= earliest_month(Clock.now()) {
    fail error.conflict("that month hasn't ended", code: "month_not_over")
  }

  settlements = access.all_settlements(treasurer)
  if tx.one<Text>("select month from {settlements} where month >= {month} limit 1") is not none {
    fail error.conflict("that month, or a later one, has been settled", code: "already_settled")
  }
}

fn rework(treasurer: Treasurer, edit tx: Tx, terms: loading.Terms) -> Rework {
  receipts = loading.settled_receipts(treasurer, edit tx, terms.month)
  counted = loading.counted(treasurer, edit tx, terms.month)
  members = loading.members(treasurer, edit tx, receipts)
  now = reckon(receipts, members, terms.commission_basis_points)
  Rework { month: terms.month, differences: differences(counted, now) }
}

fn of_month(month: YearMonth, entries: [Entry]) -> List<MonthEntry> {
  entries.map(entry => MonthEntry { month, entry })
}
