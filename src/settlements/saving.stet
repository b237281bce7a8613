// Saves a settlement that has been worked out. The database checks it as the transaction commits.
import json { Json }
import sql { Row }
import time { YearMonth }
import server/db { Tx }
import ../access { Treasurer }
import ../division { Allocation }
import ../paying { Line, MonthEntry }
import ../reworking { Differences, Reallocation }
import ../withholding { Transfer }

// The cooperative's share is `commission_cents` and `unused_cents`. `waiting_cents` is in none of
// the other totals. `reworked` has the months whose differences are in them.
pub data Settlement is Json, Row {
  month: YearMonth,
  commission_basis_points: Int,
  receipts_cents: Int,
  payout_cents: Int,
  recovered_cents: Int,
  commission_cents: Int,
  unused_cents: Int,
  waiting_cents: Int,
  reworked: List<YearMonth>,
}

pub data Rework { month: YearMonth, differences: Differences }

// All that a settlement saves.
pub data Outcome {
  settlement: Settlement,
  unused_fees: [Int],
  receipt_ids: [Int],
  allocations: [Allocation],
  reworks: [Rework],
  entries: [MonthEntry],
  lines: [Line],
  transfers: [Transfer],
}

data SavedSettlement is Row { settlement: Settlement, unused_fees: List<Int> }
data SettledAllocation is Row { settled_in: YearMonth, allocation: Allocation }
data SettledReallocation is Row { settled_in: YearMonth, reworked: YearMonth, change: Reallocation }
data SettledEntry is Row { settled_in: YearMonth, counted: MonthEntry }
data SettledLine is Row { settled_in: YearMonth, line: Line }
data SettledTransfer is Row { settled_in: YearMonth, transfer: Transfer }

pub fn save(treasurer: Treasurer, edit tx: Tx, outcome: Outcome) {
  settled_in = outcome.settlement.month
  tx.insert(access.all_settlements(treasurer), SavedSettlement {
    settlement: outcome.settlement,
    unused_fees: outcome.unused_fees,
  })

  tx.execute("""
    update {access.all_receipts(treasurer)} set settled_in = {settled_in}
    where id = any({outcome.receipt_ids})
    """)
  _ = tx.insert_all(
    access.all_allocations(treasurer),
    outcome.allocations.map(allocation => SettledAllocation { settled_in, allocation }),
  )
  _ = tx.insert_all(
    access.all_allocations(treasurer),
    outcome.reworks.flat_map(rework => rework.reallocations(settled_in)),
  )
  _ = tx.insert_all(
    access.all_lines(treasurer),
    outcome.lines.map(line => SettledLine { settled_in, line }),
  )
  _ = tx.insert_all(
    access.all_entries(treasurer),
    outcome.entries.map(counted => SettledEntry { settled_in, counted }),
  )
  _ = tx.insert_all(
    access.all_transfers(treasurer),
    outcome.transfers.map(transfer => SettledTransfer { settled_in, transfer }),
  )
  tx.execute("""
    delete from {access.reopened_months(treasurer)}
    where month = any({outcome.settlement.reworked})
    """)
}

fn Rework.reallocations(self, settled_in: YearMonth) -> List<SettledReallocation> {
  @differences.reallocations.map(change => SettledReallocation {
    settled_in,
    reworked: @month,
    change,
  })
}
